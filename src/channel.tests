test "a sender can't spend more credits than the buffer has" {
  var channel = Channel(2)
  expect channel.apply(:send, 1) and channel.apply(:send, 2)
  expect not channel.apply(:send, 3)
  expect channel.held == 0 and channel.in_flight == Deque.of([1, 2])
}

test "credits come back oldest first, and no more than were spent" {
  var channel = Channel(2)
  expect channel.apply(:send, 1) and channel.apply(:send, 2) and channel.apply(:return_credit, 3)
  expect channel.in_flight == Deque.of([2])
  expect channel.apply(:return_credit, 4)
  expect not channel.apply(:return_credit, 5)
  expect channel.held == 2
}

test "a wait needs a flit, and lasts until that flit leaves" {
  var channel = Channel(2)
  expect not channel.apply(:wait_on("b"), 1)
  expect channel.apply(:send, 2) and channel.apply(:wait_on("b"), 3) and channel.apply(:send, 4)
  expect channel.wait == Wait { on: "b", since: 3 }
  expect channel.apply(:return_credit, 5)
  expect channel.wait is none
}
