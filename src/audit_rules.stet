// What a report has to say of its log. This is only for the claims, and none of it runs.
//
// A name that ends in `_by_log` goes by the log's own events, and one that ends in `_by_replay`
// reads a channel that the code has replayed. The proofs show that the two agree.
part of audit

// ## What a finding means

spec fn is_true_of(finding: Finding, trace: Trace) -> Bool {
  if finding.kind == :cycle { return is_true_cycle(finding, trace) }
  any declared in trace.channels {
    finding.channels == [declared.name] and is_true_of_hop(finding, declared, trace)
  }
}

spec fn is_true_of_hop(finding: Finding, declared: Declared, trace: Trace) -> Bool {
  (buffer, events) = (declared.buffer, events_on(declared.name, trace.events))
  match finding.kind {
    :imbalance => finding.count is none and is_first_to_break(finding.event, buffer, events)
    :leak => is_leak_of(finding, leaked_by_log(declared, trace))
    :late => counts_late(finding, late_by_log(declared, trace))
    :cycle => false
    :refused_send | :refused_return | :refused_wait =>
      sums_up(finding, refused_among(buffer, events))
  }
}

// The finding counts these credits, and names the send of the oldest.
spec fn is_leak_of(finding: Finding, credits: [Credit]) -> Bool {
  credits.size > 0
    and finding.event == credits[0].send
    and finding.count is some(n)
    and n == credits.size
}

spec fn leaked_by_log(declared: Declared, trace: Trace) -> [Credit] {
  leaked_among(unreturned_by_log(declared, trace), deadline_of(declared, trace), end_of(trace))
}

spec fn pending_by_log(declared: Declared, trace: Trace) -> Int {
  pending_among(unreturned_by_log(declared, trace), deadline_of(declared, trace), end_of(trace))
}

spec fn unreturned_by_log(declared: Declared, trace: Trace) -> [Credit] {
  unreturned(declared.buffer, events_on(declared.name, trace.events))
}

spec fn leaked_among(credits: [Credit], deadline: Time?, end: Time?) -> [Credit] {
  credits.filter(credit => not is_on_its_way(credit, deadline, end))
}

spec fn pending_among(credits: [Credit], deadline: Time?, end: Time?) -> Int {
  credits.count(credit => is_on_its_way(credit, deadline, end))
}

spec fn sum_of_leak_counts(findings: [Finding]) -> Int {
  findings.sum(finding => if finding.kind == :leak and finding.count is some(n) { n } else { 0 })
}

// The finding counts the late credits, each given by its return, and names the first return.
spec fn counts_late(finding: Finding, returns: [EventNumber]) -> Bool {
  returns.size > 0
    and finding.event == returns[0]
    and finding.count is some(n)
    and n == returns.size
}

spec fn late_by_log(declared: Declared, trace: Trace) -> [EventNumber] {
  late_returns(
    declared.buffer,
    events_on(declared.name, trace.events),
    deadline_of(declared, trace),
  )
}

spec fn is_first_to_break(number: Int, buffer: Int, events: [Event]) -> Bool {
  any at in 0..events.size {
    events[at].number == number
      and always_balances(buffer, events[..at])
      and not always_balances(buffer, events[..at + 1])
  }
}

// The channel is flagged for each kind of thing that went wrong on it.
spec fn flags_all(findings: [Finding], declared: Declared, trace: Trace) -> Bool {
  every kind: Kind {
    if is_due(kind, declared, trace) {
      any finding in findings { finding.kind == kind and finding.channels == [declared.name] }
    }
  }
}

spec fn is_due(kind: Kind, declared: Declared, trace: Trace) -> Bool {
  (buffer, events) = (declared.buffer, events_on(declared.name, trace.events))
  match kind {
    :imbalance => not always_balances(buffer, events)
    :leak => leaked_by_log(declared, trace).size > 0
    :late => late_by_log(declared, trace).size > 0
    :cycle => false
    :refused_send | :refused_return | :refused_wait => any event in refused_among(buffer, events) {
      stands_for(kind, event.action)
    }
  }
}

spec fn stands_for(kind: Kind, refused: Action) -> Bool {
  match refused {
    :send(_) => kind == :refused_send
    :return_credit(_, _) => kind == :refused_return
    :wait_on(_) => kind == :refused_wait
  }
}

// The finding names the first of the refused events of its kind, and counts them.
spec fn sums_up(finding: Finding, refused: [Event]) -> Bool {
  own = refused.filter(event => stands_for(finding.kind, event.action))
  own.size > 0 and finding.event == own[0].number and finding.count is some(n) and n == own.size
}

spec fn are_in_event_order(findings: [Finding]) -> Bool {
  every at in 1..findings.size { findings[at - 1].event <= findings[at].event }
}

spec fn are_totals_of(credits: Credits, trace: Trace) -> Bool {
  credits.total == trace.channels.sum(declared => declared.buffer)
    and credits.in_flight == trace.channels.sum(
      declared => in_flight_after(declared.buffer, events_on(declared.name, trace.events))
    )
    and credits.pending == trace.channels.sum(declared => pending_by_log(declared, trace))
    and credits.held + credits.in_flight == credits.total
}

// Going by the log's own lines, a leak names a send that has had all of its time to come back, and
// a `late` names a return on a channel that has a deadline.
spec fn leak_or_late_fits_its_event(finding: Finding, trace: Trace) -> Bool {
  if finding.kind is not :leak | :late { return true }
  trace.events.get(finding.event - 1) is some(logged) and any declared in trace.channels {
    finding.channels == [declared.name]
      and logged.channel == declared.name
      and if finding.kind == :late {
        logged.event == :return_credit and deadline_of(declared, trace) is not none
      } else {
        logged.event == :send
          and if deadline_of(declared, trace) is some(deadline) {
            logged.time is some(sent) and end_of(trace) is some(end) and end - sent > deadline
          }
      }
  }
}

proof fn names_its_event(finding: Finding, trace: Trace) {
  require is_well_formed(trace), is_true_of(finding, trace)
  claim finding.event <= trace.events.size
  claim leak_or_late_fits_its_event(finding, trace)
}

// ## What makes a cycle real, in the log's own terms

// The finding's event is the latest of the cycle's waits.
spec fn is_true_cycle(finding: Finding, trace: Trace) -> Bool {
  is_deadlock(finding.channels, trace)
    and starts_at_least(finding.channels)
    and finding.count is none
    and (any name in finding.channels { last_wait(name, trace)?.since == finding.event })
    and every name in finding.channels {
      if last_wait(name, trace) is some(wait) { wait.since <= finding.event }
    }
}

spec fn flags_cycle(findings: [Finding], cycle: [Text]) -> Bool {
  any finding in findings { finding.kind == :cycle and covers(finding.channels, cycle) }
}

spec fn is_deadlock(cycle: [Text], trace: Trace) -> Bool {
  cycle.size > 0
    and cycle.all_distinct(name => name)
    and (every at in 1..cycle.size { ends_starving(cycle[at - 1], cycle[at], trace) })
    and ends_starving(cycle[cycle.size - 1], cycle[0], trace)
}

// The log ends with `name` waiting on `next`, all of whose credits are in flight.
spec fn ends_starving(name: Str, next: Str, trace: Trace) -> Bool {
  last_wait(name, trace) is some(wait) and wait.on == next and any holder in trace.channels {
    holder.name == next
      and in_flight_after(holder.buffer, events_on(next, trace.events)) == holder.buffer
  }
}

spec fn last_wait(name: Str, trace: Trace) -> Wait? {
  declared = try trace.channels.first_where(each => each.name == name)
  wait_after(declared.buffer, events_on(name, trace.events))
}

// ## From the replayed channels back to the log

spec fn ends_as_logged(channels: Channels, declared: Declared, trace: Trace) -> Bool {
  events = events_on(declared.name, trace.events)
  channels.get(declared.name) is some(channel)
    and channel.buffer == declared.buffer
    and channel.in_flight.items() == unreturned_by_log(declared, trace)
    and channel.deadline == deadline_of(declared, trace)
    and channel.wait == wait_after(declared.buffer, events)
}

spec fn leaked_by_replay(channel: Channel, end: Time?) -> [Credit] {
  leaked_among(channel.in_flight.items(), channel.deadline, end)
}

spec fn pending_by_replay(channel: Channel, end: Time?) -> Int {
  pending_among(channel.in_flight.items(), channel.deadline, end)
}

spec fn is_end_of(channels: Channels, trace: Trace) -> Bool {
  (every declared in trace.channels { ends_as_logged(channels, declared, trace) })
    and every name, _ in channels {
      any declared in trace.channels { declared.name == name }
    }
}

// The finding is a cycle's, and names the latest of its channels' waits.
spec fn marks_latest_wait(finding: Finding, channels: Channels) -> Bool {
  finding.kind == :cycle
    and finding.count is none
    and (any name in finding.channels { channels.get(name)?.wait?.since == finding.event })
    and every name in finding.channels {
      if channels.get(name)?.wait is some(wait) { wait.since <= finding.event }
    }
}

proof fn real_is_deadlock(cycle: [Text], channels: Channels, trace: Trace) {
  require is_end_of(channels, trace)
  claim is_real(cycle, channels) == is_deadlock(cycle, trace)

  prove every at in 1..cycle.size {
    starves_for(cycle[at - 1], cycle[at], channels)
      == ends_starving(cycle[at - 1], cycle[at], trace)
  }
}

proof fn cycles_agree(channels: Channels, trace: Trace) {
  require is_end_of(channels, trace)
  claim every name: Text { channels.get(name)?.wait == last_wait(name, trace) }

  claim every cycle: List<Text> { is_real(cycle, channels) == is_deadlock(cycle, trace) } by {
    real_is_deadlock(cycle, channels, trace)
  }
}

proof fn totals_agree(channels: Channels, trace: Trace) {
  require is_end_of(channels, trace), channels.keys() == trace.channels.map(each => each.name)
  claim channels.values().sum(channel => channel.buffer)
    == trace.channels.sum(declared => declared.buffer)
  claim channels.values().sum(channel => channel.in_flight.size) == trace.channels.sum(
    declared => in_flight_after(declared.buffer, events_on(declared.name, trace.events))
  )
  claim channels.values().sum(channel => pending_by_replay(channel, end_of(trace)))
    == trace.channels.sum(declared => pending_by_log(declared, trace))

  prove every at, declared in trace.channels {
    identical(channels.values()[at], channels[declared.name])
  }
}

proof fn leaked_or_pending(channels: [Channel], end: Time?) {
  claim channels.sum(channel => leaked_by_replay(channel, end).size)
      + channels.sum(channel => pending_by_replay(channel, end))
    == channels.sum(channel => channel.in_flight.size)
}
