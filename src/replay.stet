// Replays one hop of a path. A channel's counts depend only on its own events, so each hop is
// replayed by itself.
import ./channel { Action, BufferSize, Channel, EventNumber, Time, Wait, brought_late }
import ./in_flight { Credit, matching, without_oldest_matches }

// `logged_held` is the sender's own counter just after the event, if the log has it.
pub data Event { number: EventNumber, action: Action, logged_held: Int? = none, time: Time? = none }

// An event after which the sender's counter and the credits in flight didn't add up.
pub data Imbalance { event: EventNumber, logged_held: Int, in_flight: Size }

pub data Outcome { channel: Channel, first_imbalance: Imbalance?, refused: List<Event> }

pub fn replay(buffer: BufferSize, events: [Event], deadline: Time? = none) -> Outcome {
  claim result.channel.buffer == buffer and result.channel.deadline == deadline
  claim result.channel.in_flight.items() == unreturned(buffer, events)
  claim result.channel.wait == wait_after(buffer, events)
  claim result.channel.late == late_returns(buffer, events, deadline)
  claim result.refused == refused_among(buffer, events)
  claim is_first_imbalance(result.first_imbalance, buffer, events)

  // No credit comes from nowhere, or vanishes. This checks `unreturned` and `refused_among` from a
  // second side.
  claim result.channel.in_flight.size == net_sends(events) - net_sends(result.refused)

  // A channel is never left waiting on a wait that isn't in its log, or that has ended. This checks
  // `wait_after` from a second side.
  claim if result.channel.wait is some(wait) { still_stands(wait, buffer, events) }

  var channel = Channel(buffer, deadline)
  var first_imbalance: Imbalance? = none
  var refused = List<Event>()
  for at, event in events {
    invariant channel.buffer == buffer and channel.deadline == deadline
    invariant channel.in_flight.items() == unreturned(buffer, events[..at])
    invariant channel.wait == wait_after(buffer, events[..at])
    invariant if channel.wait is some(wait) { still_stands(wait, buffer, events[..at]) }
    invariant channel.late == late_returns(buffer, events[..at], deadline)
    invariant refused == refused_among(buffer, events[..at])
    invariant is_first_imbalance(first_imbalance, buffer, events[..at])
    invariant channel.in_flight.size == net_sends(events[..at]) - net_sends(refused)

    if not channel.apply(event.action, event.number, event.time) { refused.push(event) }

    // The replay keeps its own count, so that one bad counter doesn't spoil the rest of the log.
    if first_imbalance is none and event.logged_held is some(held) and held != channel.held {
      first_imbalance = Imbalance {
        event: event.number,
        logged_held: held,
        in_flight: channel.in_flight.size,
      }
    }
  }

  Outcome { channel, first_imbalance, refused }
}

// ## The rules, in the spec's terms

spec fn is_refused(action: Action, buffer: Int, credits: [Credit]) -> Bool {
  match action {
    :send(_) => buffer - credits.size - 1 < 0
    :return_credit(flit, count) => matching(credits, flit).size - count < 0
    :wait_on(_) => credits.size == 0
  }
}

spec fn credits_spent(action: Action) -> Int {
  match action {
    :send(_) => 1
    :return_credit(_, count) => -Int(count)
    :wait_on(_) => 0
  }
}

spec fn net_sends(events: [Event]) -> Int { events.sum(event => credits_spent(event.action)) }

// The credits that are in flight after the events, oldest first.
pub spec fn unreturned(buffer: Int, events: [Event]) -> [Credit] {
  claim every credit in result {
    any event in events {
      event.number == credit.send
        and event.time == credit.time
        and event.action == :send(credit.flit)
    }
  }

  last = events.last() else return []
  before = unreturned(buffer, events[..events.size - 1])
  if is_refused(last.action, buffer, before) { return before }
  match last.action {
    :send(flit) => before + [Credit { send: last.number, time: last.time, flit }]
    :return_credit(flit, count) => without_oldest_matches(before, flit, count)
    :wait_on(_) => before
  }
}

pub spec fn in_flight_after(buffer: Int, events: [Event]) -> Int { unreturned(buffer, events).size }

// A wait needs a flit, and lasts until the channel's next wait, or its next return that's applied.
pub spec fn wait_after(buffer: Int, events: [Event]) -> Wait? {
  claim if result is some(wait) {
    any event in events { event.number == wait.since }
  }

  last = events.last() else return none
  earlier = events[..events.size - 1]
  if is_refused(last.action, buffer, unreturned(buffer, earlier)) {
    return wait_after(buffer, earlier)
  }

  match last.action {
    :send(_) => wait_after(buffer, earlier)
    :return_credit(_, _) => none
    :wait_on(on) => Wait { on, since: last.number }
  }
}

// The wait is one of the events, and only sends and refused events come after it.
spec fn still_stands(wait: Wait, buffer: Int, events: [Event]) -> Bool {
  any at in 0..events.size {
    events[at].number == wait.since
      and events[at].action == :wait_on(wait.on)
      and every later in at + 1..events.size {
        events[later].action is :send(_)
          or is_refused(events[later].action, buffer, unreturned(buffer, events[..later]))
      }
  }
}

pub spec fn refused_among(buffer: Int, events: [Event]) -> [Event] {
  claim every event in result { events.has(event) }

  last = events.last() else return []
  earlier = events[..events.size - 1]
  refused = refused_among(buffer, earlier)
  if is_refused(last.action, buffer, unreturned(buffer, earlier)) {
    refused + [last]
  } else {
    refused
  }
}

// A return is listed once for each late credit that it brought.
pub spec fn late_returns(buffer: Int, events: [Event], deadline: Time?) -> [EventNumber] {
  claim deadline is not none or result.size == 0
  claim every number in result {
    any event in events {
      event.number == number and event.action is :return_credit(_, _)
    }
  }

  last = events.last() else return []
  earlier = events[..events.size - 1]
  late = brought_late(last.action, last.time, unreturned(buffer, earlier), deadline)
  late_returns(buffer, earlier, deadline) + late.map(_ => last.number)
}

// Whether the sender's counter and the credits in flight add up to the buffer after each event.
pub spec fn always_balances(buffer: Int, events: [Event]) -> Bool {
  last = events.last() else return true
  if last.logged_held is some(held) and held + in_flight_after(buffer, events) != buffer {
    return false
  }

  always_balances(buffer, events[..events.size - 1])
}

pub spec fn is_first_imbalance(flagged: Imbalance?, buffer: Int, events: [Event]) -> Bool {
  imbalance = flagged else return always_balances(buffer, events)
  any at in 0..events.size {
    always_balances(buffer, events[..at])
      and events[at].number == imbalance.event
      and events[at].logged_held == imbalance.logged_held
      and in_flight_after(buffer, events[..at + 1]) == imbalance.in_flight
      and imbalance.logged_held + imbalance.in_flight != buffer
  }
}
