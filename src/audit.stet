// Replays a whole log, and words what it finds.
part audit_rules

import json { Json }
import maps
import sql { Row }
import ./channel { Action, Channel, EventNumber, Time, Wait, is_on_its_way }
import ./cycles { Channels, covers, is_real, starts_at_least, starves_for }
import ./in_flight { Credit }
import ./replay {
  Event, Outcome, always_balances, in_flight_after, late_returns, refused_among, unreturned,
  wait_after,
}
import ./trace { Declared, Trace, deadline_of, end_of, events_on, is_well_formed }

pub type Kind = imbalance | leak | late | cycle | refused_send | refused_return | refused_wait
pub Kind is Json
pub Kind is Row

// A log has at most one finding for each kind and list of channels. Only a cycle has several
// channels. `count` is how many credits leaked or were late, or how many events were refused.
// `time` is the event's, if the log has times.
pub data Finding {
  kind: Kind,
  channels: List<Text>,
  event: EventNumber,
  time: Time? = none,
  count: Int?,
  detail: Text,
}

pub Finding is Json
pub Finding is Row

// Where all of the channels' credits are at the end of the log. Those in flight include the
// pending ones, which are still within their deadlines.
pub data Credits { total: Int, held: Int, in_flight: Int, pending: Int }
pub Credits is Json

pub Credits is Row {
  total as "credits_total"
  held as "credits_held"
  in_flight as "credits_in_flight"
  pending as "credits_pending"
}

// The findings are in the order of their events.
pub data Report { credits: Credits, findings: List<Finding> }

pub fn audit(trace: Trace) -> Report {
  claim succeeds == is_well_formed(trace)
  claim never panics
  claim terminates

  // Nothing is flagged that didn't happen, and each finding has its event's time.
  claim if succeeds {
    every finding in result.findings {
      is_true_of(finding, trace) and finding.time == trace.events[finding.event - 1].time
    }
  }

  // Nothing that happened is left out, on a channel or in a cycle.
  claim if succeeds {
    every declared in trace.channels { flags_all(result.findings, declared, trace) }
  }

  claim if succeeds {
    every cycle: List<Text> {
      if is_deadlock(cycle, trace) { flags_cycle(result.findings, cycle) }
    }
  }

  // The findings are in order, and a comparison can tell them apart by their kind and channels.
  claim if succeeds {
    are_in_event_order(result.findings)
      and result.findings.all_distinct(finding => (finding.kind, finding.channels))
  }

  // The totals are the sums of the channels'.
  claim if succeeds { are_totals_of(result.credits, trace) }

  // Healthy traffic isn't blamed. This checks `is_true_of` from a second side.
  claim if succeeds {
    every finding in result.findings { leak_or_late_fits_its_event(finding, trace) }
  }

  // No credit in flight goes uncounted, or is counted twice. This checks `leaked_by_log` and
  // `pending_by_log` from a second side.
  claim if succeeds {
    sum_of_leak_counts(result.findings) + result.credits.pending == result.credits.in_flight
  }

  (channels, on_hops) = replay_hops(trace)
  on_cycles = cycle_findings(channels)
  proof cycles_agree(channels, trace)

  prove sum_of_leak_counts(on_cycles) == 0
  untimed = on_hops + on_cycles
  prove every finding in untimed {
    finding.event <= trace.events.size and leak_or_late_fits_its_event(finding, trace)
  } by {
    names_its_event(finding, trace)
  }

  var findings =
    untimed.map(finding => Finding { ..finding, time: trace.events[finding.event - 1].time })

  prove findings.all_distinct(finding => (finding.kind, finding.channels))

  proof leaked_or_pending(channels.values(), end_of(trace))

  findings.sort_by(finding => finding.event)
  proof totals_agree(channels, trace)
  Report { credits: count_credits(channels, trace.stopped_at()), findings }
}

// Returns each channel as the log leaves it, and all of the findings but the cycles.
fn replay_hops(trace: Trace) -> (Channels, List<Finding>) {
  claim succeeds == is_well_formed(trace)
  claim if succeeds {
    is_end_of(result.0, trace) and result.0.keys() == trace.channels.map(each => each.name)
  }

  claim if succeeds {
    every finding in result.1 { finding.kind != :cycle and is_true_of(finding, trace) }
  }

  claim if succeeds {
    every declared in trace.channels { flags_all(result.1, declared, trace) }
  }

  claim if succeeds {
    result.1.all_distinct(finding => (finding.kind, finding.channels))
  }

  claim if succeeds {
    sum_of_leak_counts(result.1)
      == result.0.values().sum(channel => leaked_by_replay(channel, end_of(trace)).size)
  }

  hops = trace.hops()
  var channels = Channels(), findings = List<Finding>()
  for name, hop in hops {
    invariant channels.size + _rest.size() == hops.size
    invariant channels.keys() == hops.keys()[..channels.size]
    invariant every done, _ in channels { hops.has(done) and not _rest.has(done) }
    invariant sum_of_leak_counts(findings)
      == channels.values().sum(channel => leaked_by_replay(channel, end_of(trace)).size)
    invariant findings.all_distinct(finding => (finding.kind, finding.channels))
    invariant every finding in findings {
      finding.kind != :cycle and is_true_of(finding, trace) and not _rest.has(finding.channels[0])
    }

    invariant every declared in trace.channels {
      _rest.has(declared.name)
        or (flags_all(findings, declared, trace) and ends_as_logged(channels, declared, trace))
    }

    outcome =
      replay.replay(hop.declared.buffer, hop.events, hop.declared.deadline else trace.deadline)
    found = hop_findings(name, outcome, trace.stopped_at())
    prove every finding in found { is_true_of_hop(finding, hop.declared, trace) }
    prove every finding in found { is_true_of(finding, trace) }
    prove flags_all(found, hop.declared, trace)
    findings.append(found)
    channels[name] = outcome.channel
  }

  (channels, findings)
}

fn count_credits(channels: Channels, end: Time?) -> Credits {
  claim result.held + result.in_flight == result.total
  claim result.total == channels.values().sum(channel => channel.buffer)
  claim result.in_flight == channels.values().sum(channel => channel.in_flight.size)
  claim result.pending == channels.values().sum(channel => pending_by_replay(channel, end))

  Credits {
    total: Int(maps.sum(channels, channel => channel.buffer)),
    held: Int(maps.sum(channels, channel => channel.held)),
    in_flight: Int(maps.sum(channels, channel => channel.in_flight.size)),
    pending: Int(maps.sum(channels, channel => channel.pending(end))),
  }
}

fn hop_findings(name: Str, outcome: Outcome, end: Time?) -> List<Finding> {
  claim result.filter(finding => finding.kind == :imbalance).map(finding => finding.event)
    == if outcome.first_imbalance is some(first) { [first.event] } else { [] }

  spec leaked = leaked_by_replay(outcome.channel, end)
  claim result.count(finding => finding.kind == :leak) == if leaked.size > 0 { 1 } else { 0 }
  claim sum_of_leak_counts(result) == leaked.size
  claim every finding in result {
    if finding.kind == :leak { is_leak_of(finding, leaked) }
  }

  claim result.any(finding => finding.kind == :late) == (outcome.channel.late.size > 0)
  claim every event in outcome.refused {
    any finding in result { stands_for(finding.kind, event.action) }
  }

  claim every finding in result {
    match finding.kind {
      :imbalance => finding.count is none
      :leak => true
      :late => counts_late(finding, outcome.channel.late)
      :cycle => false
      :refused_send | :refused_return | :refused_wait => sums_up(finding, outcome.refused)
    }
  }

  claim result.all_distinct(finding => finding.kind)
  claim every finding in result { finding.channels.size == 1 and finding.channels[0] == name }

  [
    imbalance(name, outcome),
    leak(name, outcome, end),
    late(name, outcome),
    refusals(name, outcome, :refused_send, "The sender had no credit to spend."),
    refusals(name, outcome, :refused_return, why_returns_were_refused(outcome)),
    refusals(name, outcome, :refused_wait, "No flit was in the buffer to wait."),
  ].filter_map(finding => finding)
}

fn imbalance(name: Str, outcome: Outcome) -> Finding? {
  first = try outcome.first_imbalance
  counts = "{first.logged_held} held plus {first.in_flight} in flight"
  detail = "The log's {counts} isn't the buffer's {outcome.channel.buffer}."
  Finding { kind: :imbalance, channels: [name], event: first.event, count: none, detail }
}

fn leak(name: Str, outcome: Outcome, end: Time?) -> Finding? {
  spec leaked = leaked_by_replay(outcome.channel, end)
  claim (result is not none) == (leaked.size > 0)
  claim if result is some(finding) {
    finding.kind == :leak and finding.channels == [name] and is_leak_of(finding, leaked)
  }

  oldest = try outcome.channel.oldest_leaked(end)
  count = outcome.channel.in_flight.size - outcome.channel.pending(end)
  detail = "{count} of {outcome.channel.buffer.with_noun("credit", "credits")} never came back."
  Finding { kind: :leak, channels: [name], event: oldest.send, count, detail }
}

fn late(name: Str, outcome: Outcome) -> Finding? {
  first = try outcome.channel.late.first()
  count = outcome.channel.late.size
  detail = "{count.with_noun("credit", "credits")} came back after the deadline."
  Finding { kind: :late, channels: [name], event: first, count, detail }
}

table refusal_kind(action: Action) -> Kind {
  :send(_)             => :refused_send
  :return_credit(_, _) => :refused_return
  :wait_on(_)          => :refused_wait
}

// A return that names a flit, or has several credits, can be refused while some are in flight.
fn why_returns_were_refused(outcome: Outcome) -> Text {
  shortage(
    outcome.refused.any(event => event.action is :return_credit(some(_), _)),
    outcome.refused.any(event => event.action is :return_credit(_, count) and count > 1),
  )
}

table shortage(names_flit: Bool, has_several: Bool) -> Str {
  false | false => "No credit was in flight to return."
  true  | false => "No matching credit was in flight to return."
  false | true  => "Too few credits were in flight to return."
  true  | true  => "Too few matching credits were in flight to return."
}

// One finding stands for them all, since a channel that has gone wrong may have thousands.
fn refusals(name: Str, outcome: Outcome, kind: Kind, detail: Str) -> Finding? {
  claim (result is not none) == any event in outcome.refused { stands_for(kind, event.action) }
  claim if result is some(finding) {
    finding.kind == kind and finding.channels == [name] and sums_up(finding, outcome.refused)
  }

  refused = outcome.refused.filter(event => refusal_kind(event.action) == kind)
  first = try refused.first()
  Finding { kind, channels: [name], event: first.number, count: refused.size, detail }
}

fn cycle_findings(channels: Channels) -> List<Finding> {
  claim every finding in result {
    is_real(finding.channels, channels)
      and starts_at_least(finding.channels)
      and marks_latest_wait(finding, channels)
  }

  claim every cycle: List<Text> {
    if is_real(cycle, channels) { flags_cycle(result, cycle) }
  }

  claim result.all_distinct(finding => (finding.kind, finding.channels))

  found = cycles.find(channels)
  findings = found.map(cycle => cycle_finding(cycle, channels))
  prove every at, cycle in found {
    findings[at].kind == :cycle and findings[at].channels == cycle
  }

  prove every at, cycle in found {
    every earlier in 0..at { not found[earlier].has(cycle[0]) and found[earlier] != cycle }
  }

  findings
}

fn cycle_finding(cycle: [Text], channels: Channels) -> Finding {
  claim result.channels == cycle and marks_latest_wait(result, channels)

  latest = cycle.filter_map(name => channels[name].wait?.since).max()
    else panic("each channel of a cycle waits")
  detail = "Each channel starves for the credits of the next, and the last for the first's."
  Finding { kind: :cycle, channels: cycle, event: latest, count: none, detail }
}
