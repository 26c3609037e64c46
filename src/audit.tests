import ./model { Model, random_log }
import ./samples { deadlock, in_brief, on_ring, ring }
import ./trace { EventKind }

fn summary(events: Str) -> List<Text> { summary_of(on_ring(events)) }

fn summary_of(trace: Trace) -> List<Text> {
  audit(trace).findings.map(finding => in_brief(finding))
}

test "a flit that crosses two hops and leaves has no findings" {
  expect summary("a send 0, a wait b, a return 1, b send 0, b return 1").is_empty()
  expect summary("").is_empty()
}

test "a leak names the oldest send whose credit never came back" {
  events = "spur send, spur send, spur return, spur send"
  expect summary(events) == ["leak spur at 2 x2"]

  report = audit(on_ring(events))
  expect report.findings[0].detail == "2 of 2 credits never came back."
  expect report.credits == Credits { total: 5, held: 3, in_flight: 2, pending: 0 }
}

test "each channel's first imbalance is flagged" {
  events = "b send 1, a send 0, a return 0, b return 2"
  expect summary(events) == ["imbalance b at 1", "imbalance a at 3"]
  expect audit(on_ring(events)).findings[0].detail
    == "The log's 1 held plus 1 in flight isn't the buffer's 1."
}

test "a finding's detail has its own numbers" {
  findings = audit(on_ring("spur send -3")).findings
  expect findings.map(finding => finding.detail) == [
    "The log's -3 held plus 1 in flight isn't the buffer's 2.",
    "1 of 2 credits never came back.",
  ]
}

test "each kind of refusal says why" {
  expect audit(on_ring("a return, a wait b, a send, a send, a return")).findings
      .map(each => each.detail)
    == [
      "No credit was in flight to return.",
      "No flit was in the buffer to wait.",
      "The sender had no credit to spend.",
    ]
}

test "refusals are counted by channel and kind" {
  expect summary("a return, a wait b, a send, a send, a send, a return, b return") == [
    "refused_return a at 1 x1",
    "refused_wait a at 2 x1",
    "refused_send a at 4 x2",
    "refused_return b at 7 x1",
  ]
}

test "a deadlock is a cycle, and its credits never come back" {
  expect summary(deadlock)
    == ["leak a at 1 x1", "leak b at 2 x1", "leak c at 3 x1", "cycle a>b>c at 6"]
}

test "a cycle that clears isn't reported" {
  expect summary("{deadlock}, b return, b send")
    == ["leak a at 1 x1", "leak c at 3 x1", "leak b at 8 x1"]
}

test "a finding has the time of its event" {
  expect summary(
    "a return @1, a send @2, b send 1 @3, c send @3, b wait c @5, c wait a @8, a wait b @9"
  )
    == [
      "refused_return a at 1 @1 x1",
      "leak a at 2 @2 x1",
      "imbalance b at 3 @3",
      "leak b at 3 @3 x1",
      "leak c at 4 @3 x1",
      "cycle a>b>c at 7 @9",
    ]
}

test "a return gives back the oldest credit of its flit, whose name has to match exactly" {
  expect summary("spur send #p, spur send #q, spur return #q") == ["leak spur at 1 x1"]
  expect summary("spur send #p, spur send #p, spur return #p") == ["leak spur at 2 x1"]
  expect summary("spur send #p, spur send #q, spur return") == ["leak spur at 2 x1"]
  for other in ["a send #P", "a send", "b send #p"] {
    expect summary("{other}, a return #p")[1] == "refused_return a at 2 x1"
  }
}

test "a refused return's detail is true of each that it counts" {
  findings = audit(on_ring("a return, a send #p, a return #x, a return #p")).findings
  expect findings.map(each => (each.count, each.detail))
    == [(some(2), "No matching credit was in flight to return.")]
}

test "a return that's refused for having too many credits doesn't say that none was in flight" {
  for (returns, detail) in [
    ("spur return *2", "Too few credits were in flight to return."),
    ("spur return #p *2", "Too few matching credits were in flight to return."),
    ("spur return #x, spur return *2", "Too few matching credits were in flight to return."),
    ("spur return #x *1", "No matching credit was in flight to return."),
    ("spur send, spur return *2, spur return *1", "No credit was in flight to return."),
  ] {
    findings = audit(on_ring("spur send #p, {returns}")).findings
    expect findings.first_where(each => each.kind == :refused_return)?.detail == detail
  }
}

test "a run ends at its last event on any channel, even one that's refused" {
  trace = Trace { ..on_ring("spur send @0, spur send @1, b return @11"), deadline: 10 }
  expect summary_of(trace) == ["leak spur at 1 @0 x1", "refused_return b at 3 @11 x1"]
  expect audit(trace).credits.pending == 1
  expect audit(trace).findings[0].detail == "1 of 2 credits never came back."
}

test "a channel's own deadline overrides the log's, whether it's longer or shorter" {
  var trace = Trace { ..on_ring("a send @0, b send @0, c send @9"), deadline: 5, end: 10 }
  trace.channels[0].deadline = 999_999_999_999_999
  trace.channels[2].deadline = 0
  expect summary_of(trace) == ["leak b at 2 @0 x1", "leak c at 3 @9 x1"]
  expect audit(trace).credits.pending == 1
}

test "a return is late by the credit that it gives back, and a refused one never is" {
  events =
    "spur send #p @0, spur send #q @8, spur return #q @12, spur return #x @12, spur return @12"
  trace = Trace { ..on_ring(events), deadline: 4 }
  expect summary_of(trace) == ["refused_return spur at 4 @12 x1", "late spur at 5 @12 x1"]
  expect audit(trace).findings[1].detail == "1 credit came back after the deadline."
  expect summary(events) == ["refused_return spur at 4 @12 x1"]
}

// ## Against the plain model

type Place = a | b | c | spur

table Counter | error: Int? {
  unlogged    | none
  right       | 0
  one_over    | 1
  one_under   | -1
}

data Step { place: Place, event: EventKind, counter: Counter, takes_spur: Bool }

table next_on_ring(place: Place, takes_spur: Bool) -> Str {
  :a    | true  => "spur"
  :a    | false => "b"
  :b    | _     => "c"
  :c    | _     => "a"
  :spur | _     => ""
}

test "an audit of the ring agrees with the plain model" (
  starts_stuck: Bool,
  generated: List<Step>,
) {
  var steps = List<Step>()
  for place in [Place.a, Place.b, Place.c] {
    for event in [EventKind.send, EventKind.wait] {
      if starts_stuck {
        steps.push(Step { place, event, counter: :right, takes_spur: false })
      }
    }
  }

  // Nothing follows the spur, so it can't wait.
  steps.append(generated.filter(step => step.place != :spur or step.event != :wait))

  var model = Model(ring())
  for step in steps {
    next = next_on_ring(step.place, step.takes_spur)
    model.log(step.place.name, step.event, next, step.counter.error)
  }

  expect summary_of(model.trace).sorted() == model.findings().sorted()
}

test "an audit of any network agrees with the plain model" (seed: u64) {
  model = random_log(seed)
  expect summary_of(model.trace).sorted() == model.findings().sorted()
  expect audit(model.trace).credits.pending == model.pending()
}

test "a return of one credit is the same whether or not it says so" (seed: u64) {
  var unsaid = random_log(seed).trace
  for edit logged in unsaid.events { logged.credits = none }

  var said = copy unsaid
  for edit logged in said.events {
    if logged.event == :return_credit { logged.credits = 1 }
  }

  expect audit(said) == audit(unsaid)
}

test "some random logs have a return of several credits that's late, or is refused" {
  kind = each(Kind.late, Kind.refused_return)
  expect List.filled_by(200, seed => random_log(u64(seed)).trace).any(trace => {
    audit(trace).findings.any(finding => {
      credits = trace.events[finding.event - 1].credits else return false
      finding.kind == kind and credits is some(2..=4)
    })
  })
}

test "some random logs have both leaked and pending credits" {
  reports = List.filled_by(50, seed => audit(random_log(u64(seed)).trace))
  expect reports.any(report => 0 < report.credits.pending < report.credits.in_flight)
}

test "random logs have each kind of finding, several cycles, long ones and low counters" {
  reports = List.filled_by(200, seed => audit(random_log(u64(seed)).trace).findings)
  expect reports.any(found => found.count(finding => finding.kind == :cycle) >= 3)

  findings = reports.flat_map(found => found)
  expect Kind.all.all(kind => findings.any(finding => finding.kind == kind))
  expect Kind.all.all(
    kind => findings.any(finding => finding.kind == kind and finding.time is not none)
  )
  expect findings.any(finding => finding.channels.size >= 5)
  expect findings.any(finding => finding.detail.starts_with("The log's -"))
}
