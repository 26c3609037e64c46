// Replays a whole log, and words what it finds.
import json { Json }
import maps
import sql { Row }
import ./channel { Action, EventNumber }
import ./cycles { Channels }
import ./replay {
  Event, Outcome, always_balances, in_flight_after, refused_among, unreturned_sends,
}
import ./trace { Declared, Trace, events_on, is_well_formed }

pub type Kind = imbalance | leak | cycle | refused_send | refused_return | refused_wait
pub Kind is Json
pub Kind is Row

// A log has at most one finding for each kind and list of channels. Only a cycle has several
// channels. `count` is how many credits leaked, or how many events were refused.
pub data Finding { kind: Kind, channels: List<Text>, event: EventNumber, count: Int?, detail: Text }
pub Finding is Json
pub Finding is Row

// Where all of the channels' credits are at the end of the log.
pub data Credits { total: Int, held: Int, in_flight: Int }
pub Credits is Json

pub Credits is Row {
  total as "credits_total"
  held as "credits_held"
  in_flight as "credits_in_flight"
}

// The findings are in the order of their events.
pub data Report { credits: Credits, findings: List<Finding> }

pub fn audit(trace: Trace) -> Report {
  claim succeeds == is_well_formed(trace)

  // Nothing is flagged that didn't happen, and nothing that happened is left out.
  claim if succeeds {
    every finding in result.findings { is_true_of(finding, trace) }
  }

  claim if succeeds {
    every declared in trace.channels { flags_all(result.findings, declared, trace) }
  }

  claim if succeeds {
    every at in 1..result.findings.size {
      result.findings[at - 1].event <= result.findings[at].event
    }
  }

  hops = trace.hops()
  var channels = Channels(), findings = List<Finding>()
  for name, hop in hops {
    invariant every finding in findings { is_true_of(finding, trace) }
    invariant every declared in trace.channels {
      _rest.has(declared.name) or flags_all(findings, declared, trace)
    }

    outcome = replay.replay(hop.declared.buffer, hop.events)
    found = hop_findings(name, outcome)
    prove every finding in found { is_true_of_hop(finding, hop.declared.buffer, hop.events) }
    prove every finding in found { is_true_of(finding, trace) }
    prove flags_all(found, hop.declared, trace)
    findings.append(found)
    channels[name] = outcome.channel
  }

  for cycle in cycles.find(channels) { findings.push(cycle_finding(cycle, channels)) }
  findings.sort_by(finding => finding.event)
  Report { credits: count_credits(channels), findings }
}

fn count_credits(channels: Channels) -> Credits {
  claim result.held + result.in_flight == result.total

  Credits {
    total: Int(maps.sum(channels, channel => channel.buffer)),
    held: Int(maps.sum(channels, channel => channel.held)),
    in_flight: Int(maps.sum(channels, channel => channel.in_flight.size)),
  }
}

fn hop_findings(name: Str, outcome: Outcome) -> List<Finding> {
  claim result.filter(finding => finding.kind == :imbalance).map(finding => finding.event)
    == if outcome.first_imbalance is some(first) { [first.event] } else { [] }

  spec missing = outcome.channel.buffer - outcome.channel.held
  claim result.count(finding => finding.kind == :leak) == if missing > 0 { 1 } else { 0 }
  claim every finding in result {
    if finding.kind == :leak {
      finding.count == missing and outcome.channel.in_flight.first() == finding.event
    }
  }

  claim every event in outcome.refused {
    any finding in result { stands_for(finding.kind, event.action) }
  }

  claim every finding in result {
    match finding.kind {
      :imbalance => finding.count is none
      :leak => true
      :cycle => false
      :refused_send | :refused_return | :refused_wait => sums_up(finding, outcome.refused)
    }
  }

  claim result.all_distinct(finding => finding.kind)
  claim every finding in result { finding.channels.size == 1 and finding.channels[0] == name }

  [
    imbalance(name, outcome),
    leak(name, outcome),
    refusals(name, outcome, :refused_send, "The sender had no credit to spend."),
    refusals(name, outcome, :refused_return, "No credit was in flight to return."),
    refusals(name, outcome, :refused_wait, "No flit was in the buffer to wait."),
  ].filter_map(finding => finding)
}

fn imbalance(name: Str, outcome: Outcome) -> Finding? {
  first = try outcome.first_imbalance
  counts = "{first.logged_held} held plus {first.in_flight} in flight"
  detail = "The log's {counts} isn't the buffer's {outcome.channel.buffer}."
  Finding { kind: :imbalance, channels: [name], event: first.event, count: none, detail }
}

fn leak(name: Str, outcome: Outcome) -> Finding? {
  oldest = try outcome.channel.in_flight.first()
  count = outcome.channel.in_flight.size
  detail = "{count} of {outcome.channel.buffer.with_noun("credit", "credits")} never came back."
  Finding { kind: :leak, channels: [name], event: oldest, count, detail }
}

table refusal_kind(action: Action) -> Kind {
  :send          => :refused_send
  :return_credit => :refused_return
  :wait_on(_)    => :refused_wait
}

// One finding stands for them all, since a channel that has gone wrong may have thousands.
fn refusals(name: Str, outcome: Outcome, kind: Kind, detail: Str) -> Finding? {
  claim (result is not none) == any event in outcome.refused { stands_for(kind, event.action) }
  claim if result is some(finding) {
    finding.kind == kind and finding.channels == [name] and sums_up(finding, outcome.refused)
  }

  refused = outcome.refused.filter(event => refusal_kind(event.action) == kind)
  first = try refused.first()
  Finding { kind, channels: [name], event: first.number, count: refused.size, detail }
}

fn cycle_finding(cycle: [Text], channels: Channels) -> Finding {
  claim result.kind == :cycle

  last_wait = cycle.filter_map(name => channels[name].wait?.since).max()
    else panic("each channel of a cycle waits")
  detail = "Each channel starves for the credits of the next, and the last for the first's."
  Finding { kind: :cycle, channels: cycle, event: last_wait, count: none, detail }
}

// ## What a finding means

spec fn is_true_of(finding: Finding, trace: Trace) -> Bool {
  finding.kind == :cycle or any declared in trace.channels {
    finding.channels == [declared.name]
      and is_true_of_hop(finding, declared.buffer, events_on(declared.name, trace.events))
  }
}

spec fn is_true_of_hop(finding: Finding, buffer: Int, events: [Event]) -> Bool {
  match finding.kind {
    :imbalance => finding.count is none and is_first_to_break(finding.event, buffer, events)
    :leak => finding.count is some(count)
      and count == in_flight_after(buffer, events)
      and unreturned_sends(buffer, events).first() == finding.event
    :cycle => false
    :refused_send | :refused_return | :refused_wait =>
      sums_up(finding, refused_among(buffer, events))
  }
}

spec fn is_first_to_break(number: Int, buffer: Int, events: [Event]) -> Bool {
  any at in 0..events.size {
    events[at].number == number
      and always_balances(buffer, events[..at])
      and not always_balances(buffer, events[..at + 1])
  }
}

// The channel is flagged for each kind of thing that went wrong on it.
spec fn flags_all(findings: [Finding], declared: Declared, trace: Trace) -> Bool {
  every kind: Kind {
    if is_due(kind, declared.buffer, events_on(declared.name, trace.events)) {
      any finding in findings { finding.kind == kind and finding.channels == [declared.name] }
    }
  }
}

spec fn is_due(kind: Kind, buffer: Int, events: [Event]) -> Bool {
  match kind {
    :imbalance => not always_balances(buffer, events)
    :leak => in_flight_after(buffer, events) > 0
    :cycle => false
    :refused_send | :refused_return | :refused_wait => any event in refused_among(buffer, events) {
      stands_for(kind, event.action)
    }
  }
}

spec fn stands_for(kind: Kind, refused: Action) -> Bool {
  match refused {
    :send => kind == :refused_send
    :return_credit => kind == :refused_return
    :wait_on(_) => kind == :refused_wait
  }
}

// The finding names the first of the refused events of its kind, and counts them.
spec fn sums_up(finding: Finding, refused: [Event]) -> Bool {
  own = refused.filter(event => stands_for(finding.kind, event.action))
  own.size > 0 and finding.event == own[0].number and finding.count is some(n) and n == own.size
}
