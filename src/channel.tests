// The sends whose credits are in flight, oldest first.
fn sends_of(channel: Channel) -> List<Int> {
  var left = channel.in_flight, sends = List<Int>()
  while left.give_back(none) is some(credit) { sends.push(credit.send) }
  sends
}

test "a sender can't spend more credits than the buffer has" {
  var channel = Channel(2)
  expect channel.apply(:send(none), 1) and channel.apply(:send(none), 2)
  expect not channel.apply(:send(none), 3)
  expect channel.held == 0 and sends_of(channel) == [1, 2]
}

test "credits come back oldest first, and no more than were spent" {
  var channel = Channel(2)
  expect channel.apply(:send(none), 1)
    and channel.apply(:send(none), 2)
    and channel.apply(:return_credit(none), 3)
  expect sends_of(channel) == [2]
  expect channel.apply(:return_credit(none), 4)
  expect not channel.apply(:return_credit(none), 5)
  expect channel.held == 2
}

test "a wait needs a flit, and lasts until that flit leaves" {
  var channel = Channel(2)
  expect not channel.apply(:wait_on("b"), 1)
  expect channel.apply(:send(none), 2)
    and channel.apply(:wait_on("b"), 3)
    and channel.apply(:send(none), 4)
  expect channel.wait == Wait { on: "b", since: 3 }
  expect channel.apply(:return_credit(none), 5)
  expect channel.wait is none
}

test "only a return that's applied ends a wait, whichever flit it names" {
  var channel = Channel(2)
  expect channel.apply(:send("p"), 1) and channel.apply(:send("q"), 2)
  expect channel.apply(:wait_on("b"), 3) and not channel.apply(:return_credit("x"), 4)
  expect channel.wait == Wait { on: "b", since: 3 } and channel.held == 0
  expect channel.apply(:return_credit("q"), 5)
  expect channel.wait is none and sends_of(channel) == [1]
}
