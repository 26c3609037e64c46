import ./samples { deadlock, on_ring }

fn summary(events: Str) -> List<Text> {
  audit(on_ring(events)).findings.map(finding => {
    count = finding.count.map(n => " x{n}") else ""
    "{finding.kind} {finding.channels.join(">")} at {finding.event}{count}"
  })
}

test "a flit that crosses two hops and leaves has no findings" {
  expect summary("a send 0, a wait b, a return 1, b send 0, b return 1").is_empty()
  expect summary("").is_empty()
}

test "a leak names the oldest send whose credit never came back" {
  events = "spur send, spur send, spur return, spur send"
  expect summary(events) == ["leak spur at 2 x2"]

  report = audit(on_ring(events))
  expect report.findings[0].detail == "2 of 2 credits never came back."
  expect report.credits == Credits { total: 5, held: 3, in_flight: 2 }
}

test "each channel's first imbalance is flagged" {
  events = "b send 1, a send 0, a return 0, b return 2"
  expect summary(events) == ["imbalance b at 1", "imbalance a at 3"]
  expect audit(on_ring(events)).findings[0].detail
    == "The log's 1 held plus 1 in flight isn't the buffer's 1."
}

test "refusals are counted by channel and kind" {
  expect summary("a return, a wait b, a send, a send, a send, a return, b return") == [
    "refused_return a at 1 x1",
    "refused_wait a at 2 x1",
    "refused_send a at 4 x2",
    "refused_return b at 7 x1",
  ]
}

test "a deadlock is a cycle, and its credits never come back" {
  expect summary(deadlock)
    == ["leak a at 1 x1", "leak b at 2 x1", "leak c at 3 x1", "cycle a>b>c at 6"]
}

test "a cycle that clears isn't reported" {
  expect summary("{deadlock}, b return, b send")
    == ["leak a at 1 x1", "leak c at 3 x1", "leak b at 8 x1"]
}

// ## A plain model, which takes the whole log in order and keeps only counters

type Place = a | b | c | spur
type Counter = unlogged | right | one_over
type Move = send | give_back | wait
data Step { place: Place, move: Move, counter: Counter, takes_spur: Bool }

data Tally { buffer: Int, sends: List<Int> = [], returns: Int = 0, on: Text = "", since: Int = 0 }

fn Tally.in_flight(self) -> Int { @sends.size - @returns }

table next_on_ring(place: Place, takes_spur: Bool) -> Str {
  :a    | true  => "spur"
  :a    | false => "b"
  :b    | _     => "c"
  :c    | _     => "a"
  :spur | _     => ""
}

test "an audit agrees with the plain model" (starts_stuck: Bool, generated: List<Step>) {
  var steps = List<Step>()
  for place in [Place.a, Place.b, Place.c] {
    for move in [Move.send, Move.wait] {
      if starts_stuck {
        steps.push(Step { place, move, counter: :right, takes_spur: false })
      }
    }
  }

  // Nothing follows the spur, so it can't wait.
  steps.append(generated.filter(step => step.place != :spur or step.move != :wait))

  var tallies = Map.of(Place.all, place => {
    (place.name, Tally { buffer: if place == :spur { 2 } else { 1 } })
  })

  var events = List<Text>(), refused = Map<Text, List<Int>>(), broken = Map<Text, Int>()
  for at, step in steps {
    (name, number, next) = (step.place.name, at + 1, next_on_ring(step.place, step.takes_spur))
    edit tally = tallies[name]
    word = if step.move == :give_back { "return" } else { step.move.name }
    if tally.in_flight() == if step.move == :send { tally.buffer } else { 0 } {
      refused.get_or_insert("refused_{word} {name}", []).push(number)
    } else {
      match step.move {
        :send => tally.sends.push(number)
        :give_back => {
          tally.returns += 1
          tally.on = ""
        }
        :wait => {
          tally.on = next
          tally.since = number
        }
      }
    }

    held = tally.buffer - tally.in_flight() + if step.counter == :one_over { 1 } else { 0 }
    if step.counter == :one_over and not broken.has(name) { broken[name] = number }
    on = if step.move == :wait { next } else { "" }
    events.push("{name} {word} {on} {if step.counter == :unlogged { "" } else { "{held}" }}")
  }

  var expected = broken.map((name, number) => "imbalance {name} at {number}")
  for what, numbers in refused { expected.push("{what} at {numbers[0]} x{numbers.size}") }
  for name, tally in tallies {
    if tally.in_flight() > 0 {
      expected.push("leak {name} at {tally.sends[tally.returns]} x{tally.in_flight()}")
    }
  }

  (a, b, c) = (tallies["a"], tallies["b"], tallies["c"])
  if a.on == "b" and b.on == "c" and c.on == "a" {
    expected.push("cycle a>b>c at {max(a.since, max(b.since, c.since))}")
  }

  expect summary(events.join(",")).sorted() == expected.sorted()
}
