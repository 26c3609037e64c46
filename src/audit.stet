// Replays a whole log, and words what it finds.
import json { Json }
import maps
import sql { Row }
import ./channel { Action, EventNumber, Wait }
import ./cycles { Channels, covers, is_real, starts_at_least, starves_for }
import ./replay {
  Event, Outcome, always_balances, in_flight_after, refused_among, unreturned_sends, wait_after,
}
import ./trace { Declared, Trace, events_on, is_well_formed }

pub type Kind = imbalance | leak | cycle | refused_send | refused_return | refused_wait
pub Kind is Json
pub Kind is Row

// A log has at most one finding for each kind and list of channels. Only a cycle has several
// channels. `count` is how many credits leaked, or how many events were refused.
pub data Finding { kind: Kind, channels: List<Text>, event: EventNumber, count: Int?, detail: Text }
pub Finding is Json
pub Finding is Row

// Where all of the channels' credits are at the end of the log.
pub data Credits { total: Int, held: Int, in_flight: Int }
pub Credits is Json

pub Credits is Row {
  total as "credits_total"
  held as "credits_held"
  in_flight as "credits_in_flight"
}

// The findings are in the order of their events.
pub data Report { credits: Credits, findings: List<Finding> }

pub fn audit(trace: Trace) -> Report {
  claim succeeds == is_well_formed(trace)

  // Nothing is flagged that didn't happen, and nothing that happened is left out.
  claim if succeeds {
    every finding in result.findings { is_true_of(finding, trace) }
  }

  claim if succeeds {
    every declared in trace.channels { flags_all(result.findings, declared, trace) }
  }

  claim if succeeds {
    every cycle: List<Text> {
      if is_deadlock(cycle, trace) { flags_cycle(result.findings, cycle) }
    }
  }

  // A comparison tells findings apart by their kind and channels.
  claim if succeeds {
    result.findings.all_distinct(finding => (finding.kind, finding.channels))
  }

  claim if succeeds { are_totals_of(result.credits, trace) }
  claim if succeeds {
    every at in 1..result.findings.size {
      result.findings[at - 1].event <= result.findings[at].event
    }
  }

  hops = trace.hops()
  var channels = Channels(), findings = List<Finding>()
  for name, hop in hops {
    invariant every finding in findings { is_true_of(finding, trace) }
    invariant every declared in trace.channels {
      _rest.has(declared.name) or flags_all(findings, declared, trace)
    }

    invariant findings.all_distinct(finding => (finding.kind, finding.channels))
    invariant every finding in findings {
      finding.kind != :cycle and finding.channels.size == 1 and not _rest.has(finding.channels[0])
    }

    invariant every done, _ in channels { not _rest.has(done) }
    invariant channels.size + _rest.size() == hops.size
    invariant channels.keys() == hops.keys()[..channels.size]
    invariant every name_done, _ in channels { hops.has(name_done) }
    invariant every declared in trace.channels {
      _rest.has(declared.name) or ends_as_logged(channels, declared, trace)
    }

    outcome = replay.replay(hop.declared.buffer, hop.events)
    found = hop_findings(name, outcome)
    prove every finding in found { is_true_of_hop(finding, hop.declared.buffer, hop.events) }
    prove every finding in found { is_true_of(finding, trace) }
    prove flags_all(found, hop.declared, trace)
    findings.append(found)
    channels[name] = outcome.channel
  }

  prove is_end_of(channels, trace)
  prove every cycle: List<Text> { is_real(cycle, channels) == is_deadlock(cycle, trace) } by {
    real_is_deadlock(cycle, channels, trace)
  }

  found_cycles = cycles.find(channels)
  for at, cycle in found_cycles {
    invariant every finding in findings { is_true_of(finding, trace) }
    invariant every declared in trace.channels { flags_all(findings, declared, trace) }
    invariant findings.all_distinct(finding => (finding.kind, finding.channels))
    invariant every finding in findings {
      finding.kind != :cycle or found_cycles[..at].has(finding.channels)
    }

    invariant every done in found_cycles[..at] {
      any finding in findings { finding.kind == :cycle and finding.channels == done }
    }

    finding = cycle_finding(cycle, channels)
    prove every name in cycle { channels.get(name)?.wait == last_wait(name, trace) } by {
      waits_agree(name, channels, trace)
    }

    prove is_true_of(finding, trace)
    prove every earlier in found_cycles[..at] { not earlier.has(cycle[0]) }
    prove not found_cycles[..at].has(cycle)
    prove every other in findings { other.kind != :cycle or other.channels != cycle }
    proof distinct_push(findings, finding, each => (each.kind, each.channels))
    findings.push(finding)
  }

  findings.sort_by(finding => finding.event)
  proof totals_agree(channels, trace)
  Report { credits: count_credits(channels), findings }
}

fn count_credits(channels: Channels) -> Credits {
  claim result.held + result.in_flight == result.total
  claim result.total == channels.values().sum(channel => channel.buffer)
  claim result.in_flight == channels.values().sum(channel => channel.in_flight.size)

  Credits {
    total: Int(maps.sum(channels, channel => channel.buffer)),
    held: Int(maps.sum(channels, channel => channel.held)),
    in_flight: Int(maps.sum(channels, channel => channel.in_flight.size)),
  }
}

fn hop_findings(name: Str, outcome: Outcome) -> List<Finding> {
  claim result.filter(finding => finding.kind == :imbalance).map(finding => finding.event)
    == if outcome.first_imbalance is some(first) { [first.event] } else { [] }

  spec missing = outcome.channel.buffer - outcome.channel.held
  claim result.count(finding => finding.kind == :leak) == if missing > 0 { 1 } else { 0 }
  claim every finding in result {
    if finding.kind == :leak {
      finding.count == missing and outcome.channel.in_flight.first() == finding.event
    }
  }

  claim every event in outcome.refused {
    any finding in result { stands_for(finding.kind, event.action) }
  }

  claim every finding in result {
    match finding.kind {
      :imbalance => finding.count is none
      :leak => true
      :cycle => false
      :refused_send | :refused_return | :refused_wait => sums_up(finding, outcome.refused)
    }
  }

  claim result.all_distinct(finding => finding.kind)
  claim every finding in result { finding.channels.size == 1 and finding.channels[0] == name }

  [
    imbalance(name, outcome),
    leak(name, outcome),
    refusals(name, outcome, :refused_send, "The sender had no credit to spend."),
    refusals(name, outcome, :refused_return, "No credit was in flight to return."),
    refusals(name, outcome, :refused_wait, "No flit was in the buffer to wait."),
  ].filter_map(finding => finding)
}

fn imbalance(name: Str, outcome: Outcome) -> Finding? {
  first = try outcome.first_imbalance
  counts = "{first.logged_held} held plus {first.in_flight} in flight"
  detail = "The log's {counts} isn't the buffer's {outcome.channel.buffer}."
  Finding { kind: :imbalance, channels: [name], event: first.event, count: none, detail }
}

fn leak(name: Str, outcome: Outcome) -> Finding? {
  oldest = try outcome.channel.in_flight.first()
  count = outcome.channel.in_flight.size
  detail = "{count} of {outcome.channel.buffer.with_noun("credit", "credits")} never came back."
  Finding { kind: :leak, channels: [name], event: oldest, count, detail }
}

table refusal_kind(action: Action) -> Kind {
  :send          => :refused_send
  :return_credit => :refused_return
  :wait_on(_)    => :refused_wait
}

// One finding stands for them all, since a channel that has gone wrong may have thousands.
fn refusals(name: Str, outcome: Outcome, kind: Kind, detail: Str) -> Finding? {
  claim (result is not none) == any event in outcome.refused { stands_for(kind, event.action) }
  claim if result is some(finding) {
    finding.kind == kind and finding.channels == [name] and sums_up(finding, outcome.refused)
  }

  refused = outcome.refused.filter(event => refusal_kind(event.action) == kind)
  first = try refused.first()
  Finding { kind, channels: [name], event: first.number, count: refused.size, detail }
}

fn cycle_finding(cycle: [Text], channels: Channels) -> Finding {
  claim result.kind == :cycle and result.channels == cycle and result.count is none
  claim any name in cycle { channels.get(name)?.wait?.since == result.event }
  claim every name in cycle {
    if channels.get(name)?.wait is some(wait) { wait.since <= result.event }
  }

  latest = cycle.filter_map(name => channels[name].wait?.since).max()
    else panic("each channel of a cycle waits")
  detail = "Each channel starves for the credits of the next, and the last for the first's."
  Finding { kind: :cycle, channels: cycle, event: latest, count: none, detail }
}

// ## What a finding means

spec fn is_true_of(finding: Finding, trace: Trace) -> Bool {
  if finding.kind == :cycle { return is_true_cycle(finding, trace) }
  any declared in trace.channels {
    finding.channels == [declared.name]
      and is_true_of_hop(finding, declared.buffer, events_on(declared.name, trace.events))
  }
}

spec fn is_true_of_hop(finding: Finding, buffer: Int, events: [Event]) -> Bool {
  match finding.kind {
    :imbalance => finding.count is none and is_first_to_break(finding.event, buffer, events)
    :leak => finding.count is some(count)
      and count == in_flight_after(buffer, events)
      and unreturned_sends(buffer, events).first() == finding.event
    :cycle => false
    :refused_send | :refused_return | :refused_wait =>
      sums_up(finding, refused_among(buffer, events))
  }
}

spec fn is_first_to_break(number: Int, buffer: Int, events: [Event]) -> Bool {
  any at in 0..events.size {
    events[at].number == number
      and always_balances(buffer, events[..at])
      and not always_balances(buffer, events[..at + 1])
  }
}

// The channel is flagged for each kind of thing that went wrong on it.
spec fn flags_all(findings: [Finding], declared: Declared, trace: Trace) -> Bool {
  every kind: Kind {
    if is_due(kind, declared.buffer, events_on(declared.name, trace.events)) {
      any finding in findings { finding.kind == kind and finding.channels == [declared.name] }
    }
  }
}

spec fn is_due(kind: Kind, buffer: Int, events: [Event]) -> Bool {
  match kind {
    :imbalance => not always_balances(buffer, events)
    :leak => in_flight_after(buffer, events) > 0
    :cycle => false
    :refused_send | :refused_return | :refused_wait => any event in refused_among(buffer, events) {
      stands_for(kind, event.action)
    }
  }
}

spec fn stands_for(kind: Kind, refused: Action) -> Bool {
  match refused {
    :send => kind == :refused_send
    :return_credit => kind == :refused_return
    :wait_on(_) => kind == :refused_wait
  }
}

// The finding names the first of the refused events of its kind, and counts them.
spec fn sums_up(finding: Finding, refused: [Event]) -> Bool {
  own = refused.filter(event => stands_for(finding.kind, event.action))
  own.size > 0 and finding.event == own[0].number and finding.count is some(n) and n == own.size
}

spec fn are_totals_of(credits: Credits, trace: Trace) -> Bool {
  credits.total == trace.channels.sum(declared => declared.buffer)
    and credits.in_flight == trace.channels.sum(
      declared => in_flight_after(declared.buffer, events_on(declared.name, trace.events))
    )
    and credits.held + credits.in_flight == credits.total
}

// ## What makes a cycle real, in the log's own terms

// The finding's event is the latest of the cycle's waits.
spec fn is_true_cycle(finding: Finding, trace: Trace) -> Bool {
  is_deadlock(finding.channels, trace)
    and starts_at_least(finding.channels)
    and finding.count is none
    and (any name in finding.channels { last_wait(name, trace)?.since == finding.event })
    and every name in finding.channels {
      if last_wait(name, trace) is some(wait) { wait.since <= finding.event }
    }
}

spec fn flags_cycle(findings: [Finding], cycle: [Text]) -> Bool {
  any finding in findings { finding.kind == :cycle and covers(finding.channels, cycle) }
}

spec fn is_deadlock(cycle: [Text], trace: Trace) -> Bool {
  cycle.size > 0
    and cycle.all_distinct(name => name)
    and (every at in 1..cycle.size { ends_starving(cycle[at - 1], cycle[at], trace) })
    and ends_starving(cycle[cycle.size - 1], cycle[0], trace)
}

// The log ends with `name` waiting on `next`, all of whose credits are in flight.
spec fn ends_starving(name: Str, next: Str, trace: Trace) -> Bool {
  last_wait(name, trace) is some(wait) and wait.on == next and any holder in trace.channels {
    holder.name == next
      and in_flight_after(holder.buffer, events_on(next, trace.events)) == holder.buffer
  }
}

spec fn last_wait(name: Str, trace: Trace) -> Wait? {
  declared = try trace.channels.first_where(each => each.name == name)
  wait_after(declared.buffer, events_on(name, trace.events))
}

// ## From the replayed channels back to the log

spec fn ends_as_logged(channels: Channels, declared: Declared, trace: Trace) -> Bool {
  events = events_on(declared.name, trace.events)
  channels.get(declared.name) is some(channel)
    and channel.buffer == declared.buffer
    and channel.in_flight.size == in_flight_after(declared.buffer, events)
    and channel.wait == wait_after(declared.buffer, events)
}

spec fn is_end_of(channels: Channels, trace: Trace) -> Bool {
  (every declared in trace.channels { ends_as_logged(channels, declared, trace) })
    and every name, _ in channels {
      any declared in trace.channels { declared.name == name }
    }
}

proof fn waits_agree(name: Str, channels: Channels, trace: Trace) {
  require is_end_of(channels, trace)
  claim channels.get(name)?.wait == last_wait(name, trace)
}

proof fn real_is_deadlock(cycle: [Text], channels: Channels, trace: Trace) {
  require is_end_of(channels, trace)
  claim is_real(cycle, channels) == is_deadlock(cycle, trace)

  prove every at in 1..cycle.size {
    starves_for(cycle[at - 1], cycle[at], channels)
      == ends_starving(cycle[at - 1], cycle[at], trace)
  }
}

proof fn totals_agree(channels: Channels, trace: Trace) {
  require is_end_of(channels, trace), channels.keys() == trace.channels.map(each => each.name)
  claim channels.values().sum(channel => channel.buffer)
    == trace.channels.sum(declared => declared.buffer)
  claim channels.values().sum(channel => channel.in_flight.size) == trace.channels.sum(
    declared => in_flight_after(declared.buffer, events_on(declared.name, trace.events))
  )

  prove every at, declared in trace.channels {
    identical(channels.values()[at], channels[declared.name])
  }
}
