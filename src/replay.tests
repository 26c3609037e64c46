fn numbered(steps: [(Action, Int?)]) -> List<Event> {
  List.filled_by(steps.size, at => Event {
    number: at + 1,
    action: steps[at].0,
    logged_held: steps[at].1,
  })
}

test "a hop whose counter follows its events has no imbalance" {
  outcome = replay(2, numbered([
    (:send(none), 1),
    (:send(none), 0),
    (:return_credit(none, 1), none),
    (:return_credit(none, 1), 2),
  ]))
  expect outcome.first_imbalance is none and outcome.refused.is_empty()
  expect outcome.channel.held == 2
}

test "only the first event that breaks the balance is flagged" {
  // The sender misses the first return, so its counter is one short from then on.
  outcome = replay(2, numbered([
    (:send(none), 1),
    (:return_credit(none, 1), 1),
    (:send(none), 0),
    (:return_credit(none, 1), 1),
  ]))
  expect outcome.first_imbalance == Imbalance { event: 2, logged_held: 1, in_flight: 0 }
  expect outcome.channel.held == 2
}

test "a counter is flagged however far out it is" {
  held = each(-1, 2, Int.min_value(), Int.max_value())
  outcome = replay(2, numbered([(:send(none), held)]))
  expect outcome.first_imbalance == Imbalance { event: 1, logged_held: held, in_flight: 1 }
}

test "the replay goes on after a refusal" {
  outcome = replay(1, numbered([
    (:return_credit(none, 1), 1),
    (:send(none), 0),
    (:send(none), 0),
    (:return_credit(none, 1), 1),
  ]))
  expect outcome.refused.map(event => event.number) == [1, 3]
  expect outcome.first_imbalance is none and outcome.channel.held == 1
}
