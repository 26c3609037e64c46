import ./samples { on_ring }

fn complaint(trace: Trace) -> Text {
  _ = trace.hops() catch e {
    expect e.status == 400
    return e.reason
  }

  "accepted"
}

test "each hop gets its own events, numbered by their place in the log" {
  hops = on_ring("a send 0, b send, a wait b, a return").hops()
  expect hops.keys() == ["a", "b", "c", "spur"]
  expect hops["a"].events == [
    Event { number: 1, action: :send(none), logged_held: 0 },
    Event { number: 3, action: :wait_on("b") },
    Event { number: 4, action: :return_credit(none, 1) },
  ]
  expect hops["b"].events == [Event { number: 2, action: :send(none) }]
  expect hops["c"].events.is_empty()
}

test "an event has to fit the declared channels" {
  expect complaint(on_ring("a send, x send")) == "event 2 is on a channel that isn't declared"
  expect complaint(on_ring("a wait x")) == "event 1 waits on a channel that isn't declared"
  expect complaint(on_ring("a wait c")) == "event 1 waits on a channel that isn't a next hop"
  expect complaint(on_ring("a wait")) == `event 1 is a wait, but has no "on"`
  expect complaint(on_ring("a send b")) == `event 1 has an "on", but isn't a wait`
  expect complaint(on_ring("a wait b #p")) == `event 1 is a wait, but has a "flit"`
  expect complaint(on_ring("a wait spur")) == "accepted"
}

test "only a return has credits, and it has one unless it says" {
  expect on_ring("a return, a return *1, a return #p *3")
      .hops()["a"].events
      .map(each => each.action)
    == [:return_credit(none, 1), :return_credit(none, 1), :return_credit("p", 3)]
  expect complaint(on_ring("a send *1")) == `event 1 has "credits", but isn't a return`
  expect complaint(on_ring("a send, a wait b *1")) == `event 2 has "credits", but isn't a return`

  var null_credits = on_ring("")
  null_credits.events.push(json.decode<Logged>(`{"channel":"a","event":"return","credits":null}`))
  expect complaint(null_credits) == `event 1 has a null for its "credits"`
}

test "every event has a time or none does, and time never goes back" {
  expect complaint(on_ring("a send @5, b send @4")) == "event 2 is earlier than the one before"
  expect complaint(on_ring("a send @5, a return"))
    == `event 2 has no "time", but the log has times or deadlines`
  expect complaint(on_ring("a send, a return @0"))
    == `event 1 has no "time", but the log has times or deadlines`
  expect complaint(on_ring("a send @0, b send @0, a return @7")) == "accepted"
}

test "an end or a deadline needs times, and the end can't come before an event" {
  untimed = on_ring("a send")
  var own_deadline = untimed
  own_deadline.channels[3].deadline = 0
  for trace in [Trace { ..untimed, end: 0 }, Trace { ..untimed, deadline: 0 }, own_deadline] {
    expect complaint(trace) == `event 1 has no "time", but the log has times or deadlines`
    expect complaint(Trace { ..trace, events: [] }) == "accepted"
  }

  timed = on_ring("a send @1, b send @5")
  expect complaint(Trace { ..timed, end: 4 }) == `the "end" is before the last event`
  expect complaint(Trace { ..timed, end: 5 }) == "accepted"
}

test "channels have different names, and there's a limit to them" {
  var trace = on_ring("")
  trace.channels[2].name = "a"
  expect complaint(trace) == "channel 3 has the name of an earlier one"

  for (count, is_accepted) in [(0, false), (1, true), (5_000, true), (5_001, false)] {
    trace.channels =
      List.filled_by(count, at => Declared { name: "c{at}", from: "x", to: "y", buffer: 1 })
    expect complaint(trace)
      == if is_accepted { "accepted" } else { "a log needs 1 to 5000 channels" }
  }
}

test "a channel needs a printable name and some room" {
  expect json.try_decode<Declared>(`{"name":"a","from":"x","to":"y","buffer":1}`) is not none
  expect json.try_decode<Declared>(`{"name":"a","from":"x","to":"y","buffer":0}`) is none
  expect json.try_decode<Declared>(`{"name":"","from":"x","to":"y","buffer":1}`) is none
  expect json.try_decode<Declared>(`{"name":"a\u0000","from":"x","to":"y","buffer":1}`) is none
}

test "a name can't have anything that a terminal would act on" {
  // Delete, next line, the start of an escape sequence, a line break, and right-to-left override.
  for unsafe in ["\u{7f}", "\u{85}", "\u{9b}", "\u{2028}", "\u{202e}"] {
    expect Name.of("a{unsafe}b") is none
  }

  expect Name.of("vc0 \u{2192} \u{6771} \u{5d0} \u{e9}") is not none
}
