// The log that a designer uploads, and how its events are sorted into hops.
import error
import json { Json }
import ./channel { Action, BufferSize, CreditCount, EventNumber, PackedCount, Time }
import ./replay { Event }

// This bounds a log's findings too, so that they can be compared and exported in one reply.
pub const max_channels = 5_000

pub type Name = Text
  where 1 <= it.size <= 100 and not it.chars.any(char => char.is_unsafe_to_print()),
    "must be 1 to 100 bytes, with no control characters"

// A channel is one hop of a path, from a sender's node to a receiver's. Its own deadline
// overrides the log's.
pub data Declared is Json {
  name: Name,
  from: Name,
  to: Name,
  buffer: BufferSize,
  deadline: Time? = none,
}

pub type EventKind = send | return_credit | wait
pub EventKind is Json { return_credit as "return" }

pub data Logged is Json {
  channel: Name,
  event: EventKind,
  on: Name? = none,
  held: Int? = none,
  time: Time? = none,
  flit: Name? = none,
  // Only here is a null turned away, and not taken as missing. So the outer optional says whether
  // the field is there, and the inner one is none for a null.
  credits: CreditCount?? = none,
}

pub data Trace is Json {
  design: Name,
  revision: Name,
  deadline: Time? = none,
  end: Time? = none,
  channels: List<Declared>,
  events: List<Logged>,
}

pub data Hop { declared: Declared, events: List<Event> }

// Returns each channel's events, in the log's order. Fails with 400 if the log contradicts its own
// list of channels, or its times are missing or out of order.
pub fn Trace.hops(self) -> Map<Text, Hop> {
  claim succeeds == is_well_formed(self)
  claim if succeeds { are_hops_of(result, @channels, @events) }
  claim if succeeds { result.keys() == @channels.map(each => each.name) }

  error.check(1 <= @channels.size <= max_channels, "a log needs 1 to {max_channels} channels")
  @check_times()

  var hops = Map<Text, Hop>()
  for at, declared in @channels {
    invariant are_hops_of(hops, @channels[..at], [])
    invariant hops.keys() == @channels[..at].map(each => each.name)
    invariant @channels[..at].all_distinct(each => each.name)

    error.check(not hops.has(declared.name), "channel {at + 1} has the name of an earlier one")
    hops[declared.name] = Hop { declared, events: [] }
  }

  for at, logged in @events {
    invariant are_hops_of(hops, @channels, @events[..at])
    invariant hops.keys() == @channels.map(each => each.name)
    invariant every earlier in @events[..at] { fits(earlier, @channels) }

    number = at + 1
    hop = hops.get(logged.channel)
      else fail error.bad_request("event {number} is on a channel that isn't declared")
    action = logged.action(number, hop.declared, hops)
    hops[logged.channel].events.push(Event {
      number,
      action,
      logged_held: logged.held,
      time: logged.time,
    })
  }

  hops
}

// When the run stopped. It's none if the log doesn't say, and has no times.
pub fn Trace.stopped_at(self) -> Time? {
  claim result == end_of(self)

  @end else @events.last()?.time
}

fn Trace.check_times(self) {
  claim succeeds == has_good_times(self)

  is_timed = @end is not none
    or @deadline is not none
    or @channels.any(each => each.deadline is not none)
    or @events.any(logged => logged.time is not none)
  if not is_timed { return }

  var latest: Time = 0
  for at, logged in @events {
    time = logged.time else fail error.bad_request(
      "event {at + 1} has no \"time\", but the log has times or deadlines"
    )
    if time < latest {
      fail error.bad_request("event {at + 1} is earlier than the one before")
    }

    latest = time
  }

  if @end is some(end) and end < latest {
    fail error.bad_request("the \"end\" is before the last event")
  }
}

fn Logged.action(self, number: EventNumber, own: Declared, hops: Map<Text, Hop>) -> Action {
  if @event is not :wait and @on is not none {
    fail error.bad_request("event {number} has an \"on\", but isn't a wait")
  }

  if @event is not :return_credit and @credits is not none {
    fail error.bad_request("event {number} has \"credits\", but isn't a return")
  }

  match @event {
    :send => :send(@flit)
    :return_credit => :return_credit(@flit, @returned_count(number))
    :wait => {
      if @flit is not none {
        fail error.bad_request("event {number} is a wait, but has a \"flit\"")
      }

      on = @on else fail error.bad_request("event {number} is a wait, but has no \"on\"")
      next = hops.get(on)
        else fail error.bad_request("event {number} waits on a channel that isn't declared")
      if next.declared.from != own.to {
        fail error.bad_request("event {number} waits on a channel that isn't a next hop")
      }

      :wait_on(on)
    }
  }
}

fn Logged.returned_count(self, number: EventNumber) -> PackedCount {
  count_or_null = @credits else return 1
  count = count_or_null else fail error.bad_request("event {number} has a null for its \"credits\"")
  u32(count)
}

// ## What a log says

pub spec fn is_well_formed(trace: Trace) -> Bool {
  1 <= trace.channels.size <= 5_000
    and trace.channels.all_distinct(each => each.name)
    and has_good_times(trace)
    and every logged in trace.events { fits(logged, trace.channels) }
}

spec fn has_good_times(trace: Trace) -> Bool {
  if are_in_time_order(trace.events) {
    every logged in trace.events {
      if logged.time is some(time) and trace.end is some(end) { time <= end }
    }
  } else {
    trace.end is none
      and trace.deadline is none
      and (every declared in trace.channels { declared.deadline is none })
      and every logged in trace.events { logged.time is none }
  }
}

pub spec fn end_of(trace: Trace) -> Time? {
  if trace.end is not none or trace.events.size == 0 { return trace.end }
  trace.events[trace.events.size - 1].time
}

pub spec fn deadline_of(declared: Declared, trace: Trace) -> Time? {
  if declared.deadline is none { trace.deadline } else { declared.deadline }
}

// Each event has a time, and none is less than an earlier one.
spec fn are_in_time_order(log: [Logged]) -> Bool {
  every at, logged in log {
    logged.time is some(time)
      and every earlier in 0..at { log[earlier].time is some(before) and before <= time }
  }
}

// The event is on a declared channel. Only a wait names another, which is a next hop, and it names
// no flit. Only a return has `credits`, which is a number.
spec fn fits(logged: Logged, channels: [Declared]) -> Bool {
  any own in channels {
    own.name == logged.channel
      and (logged.credits is none
        or (logged.event is :return_credit and stated_count(logged) is not none))
      and if logged.event is :wait {
        logged.flit is none
          and any next in channels { logged.on == next.name and next.from == own.to }
      } else {
        logged.on is none
      }
  }
}

// The number in an event's `credits`, or none if that's missing or null.
spec fn stated_count(logged: Logged) -> CreditCount? { try logged.credits }

spec fn action_of(logged: Logged) -> Action {
  match logged.event {
    :send => :send(logged.flit)
    :return_credit => :return_credit(logged.flit, u32(stated_count(logged) else 1))
    :wait => :wait_on(logged.on else "")
  }
}

// A channel's own events, each once and in order, with its place in the log and its counter.
pub spec fn events_on(name: Str, log: [Logged]) -> [Event] {
  require log.size <= Int.max_value()
  claim every event in result {
    event.number <= log.size
      and log[event.number - 1].channel == name
      and log[event.number - 1].time == event.time
      and action_of(log[event.number - 1]) == event.action
  }

  last = log.last() else return []
  earlier = events_on(name, log[..log.size - 1])
  if last.channel != name { return earlier }
  earlier
    + [Event { number: log.size, action: action_of(last), logged_held: last.held, time: last.time }]
}

pub spec fn are_hops_of(hops: Map<Text, Hop>, channels: [Declared], log: [Logged]) -> Bool {
  require log.size <= Int.max_value()

  (every declared in channels {
    hops.get(declared.name) is some(hop) and hop.declared == declared
  })
    and every name, hop in hops {
      channels.has(hop.declared)
        and hop.declared.name == name
        and hop.events == events_on(name, log)
    }
}
