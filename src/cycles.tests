// A channel with one flit in its buffer, which is full unless it's given more room.
fn with_flit(waits_on: Str?, is_full: Bool = true) -> Channel {
  var channel = Channel(if is_full { 1 } else { 2 })
  expect channel.apply(:send(none), 1)
  if waits_on is some(next) { expect channel.apply(:wait_on(next), 2) }
  channel
}

fn all_full(waits: [(Text, Text)]) -> Channels {
  Map.of(waits, ((name, next)) => (name, with_flit(next)))
}

test "a cycle starts at its least name, and leaves out the channels that lead into it" {
  channels = all_full([("a", "z"), ("z", "x"), ("x", "y"), ("y", "z")])
  expect find(channels) == [["x", "y", "z"]]
}

test "separate cycles are each found" {
  expect find(all_full([("a", "b"), ("c", "c"), ("b", "a")])) == [["a", "b"], ["c"]]
}

test "there's no cycle while one of its channels has a credit to give" {
  var channels = all_full([("a", "b")])
  channels["b"] = with_flit("a", is_full: false)
  expect find(channels).is_empty()
}

const names: List<Text> = ["c", "a", "d", "b"]

// The plain way: from each channel, follow the waits and see whether they come back to it.
fn cycle_through(start: Int, waits: [Int], is_full: [Bool]) -> List<Text>? {
  var cycle = List<Text>(), at = start
  for _ in names {
    cycle.push(names[at])
    at = waits[at]
    if at == names.size or not is_full[at] { return none }
    if at == start { return cycle }
  }

  none
}

test "every cycle among four channels is found, exactly once" {
  // Each channel waits on one of the four, or on none.
  for choice in 0..5.pow(4) {
    waits = List.filled_by(4, at => choice / 5.pow(at) % 5)
    for fullness in 0..16 {
      is_full = List.filled_by(4, at => ((fullness >> at) & 1) == 1)
      var channels = Channels(), expected = List<List<Text>>()
      for at, name in names {
        channels[name] = with_flit(names.get(waits[at]), is_full[at])
        if cycle_through(at, waits, is_full) is some(cycle) and cycle.all(other => name <= other) {
          expected.push(cycle)
        }
      }

      expect find(channels).sorted() == expected.sorted()
    }
  }
}
