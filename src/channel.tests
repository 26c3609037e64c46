// The sends whose credits are in flight, oldest first.
fn sends_of(channel: Channel) -> List<Int> {
  var left = channel.in_flight, sends = List<Int>()
  while left.give_back(none) is some(credit) { sends.push(credit.send) }
  sends
}

test "a sender can't spend more credits than the buffer has" {
  var channel = Channel(2)
  expect channel.apply(:send(none), 1) and channel.apply(:send(none), 2)
  expect not channel.apply(:send(none), 3)
  expect channel.held == 0 and sends_of(channel) == [1, 2]
}

test "credits come back oldest first, and no more than were spent" {
  var channel = Channel(2)
  expect channel.apply(:send(none), 1)
    and channel.apply(:send(none), 2)
    and channel.apply(:return_credit(none, 1), 3)
  expect sends_of(channel) == [2]
  expect channel.apply(:return_credit(none, 1), 4)
  expect not channel.apply(:return_credit(none, 1), 5)
  expect channel.held == 2
}

test "a wait needs a flit, and outlasts a send but not a return" {
  var channel = Channel(2)
  expect not channel.apply(:wait_on("b"), 1)
  expect channel.apply(:send(none), 2)
    and channel.apply(:wait_on("b"), 3)
    and channel.apply(:send(none), 4)
  expect channel.wait == Wait { on: "b", since: 3 }
  expect channel.apply(:return_credit(none, 1), 5)
  expect channel.wait is none
}

test "only a return that's applied ends a wait, whichever flit it names" {
  var channel = Channel(2)
  expect channel.apply(:send("p"), 1) and channel.apply(:send("q"), 2)
  expect channel.apply(:wait_on("b"), 3) and not channel.apply(:return_credit("x", 1), 4)
  expect channel.wait == Wait { on: "b", since: 3 } and channel.held == 0
  expect channel.apply(:return_credit("q", 1), 5)
  expect channel.wait is none and sends_of(channel) == [1]
}

// A channel of four credits, which has sent these flits at the times 0, 1, 2 and 3.
fn after_sending(flits: [Text], deadline: Time? = none) -> Channel {
  var channel = Channel(4, deadline)
  for at, flit in flits { expect channel.apply(:send(flit), at + 1, time: at) }
  channel
}

test "a return of several credits takes the oldest, or the oldest of its flit" {
  for (flit, left) in [(none, [3, 4]), (some(Text("p")), [2, 4])] {
    var channel = after_sending(["p", "q", "p", "p"])
    expect channel.apply(:wait_on("b"), 5) and channel.apply(:return_credit(flit, 2), 6)
    expect sends_of(channel) == left and channel.held == 2 and channel.wait is none
  }
}

test "a return of more credits than it can find gives none back, and isn't late" {
  var channel = after_sending(["p", "q", "p"], deadline: 0)
  expect channel.apply(:wait_on("b"), 4)
  expect not channel.apply(:return_credit(none, each(4, 1_000_000)), 5, time: 9)
  expect not channel.apply(:return_credit("p", 3), 6, time: 9)
  expect sends_of(channel) == [1, 2, 3] and channel.held == 1 and channel.late.is_empty()
  expect channel.wait == Wait { on: "b", since: 4 }
}

test "each credit of a return is late or not by its own send" {
  for (time, late_credits) in [(10, 0), (11, 1), (12, 1), (13, 2), (14, 3)] {
    var channel = after_sending(["p", "q", "p", "p"], deadline: 10)
    expect channel.apply(:return_credit("p", 3), 5, time)
    expect channel.late == List.filled(late_credits, 5)
  }
}
