import sim

// More than there's ever room for, so it runs alone.
const everything = limit_in_tests

// The second in which a job that takes `time` began, or none if it was turned away.
fn turn_of(time: Duration, bytes: Size = everything) -> Int? {
  asked = Clock.monotonic()
  in_turn(bytes, () => {
    waited = Clock.monotonic() - asked
    _ = tasks.sleep(time)
    waited.seconds()
  }) catch e {
    expect e.status == 503 and e.client_code() == "no_room" and e.had_no_effect()
    return none
  }
}

test "work that doesn't fit waits its turn, and is turned away after 30 s" {
  expect tasks.map_index(5, _ => turn_of(12s)) == [0, 12, 24, none, none]
}

test "work that fits together doesn't wait" {
  expect tasks.map_index(5, _ => turn_of(12s, limit_in_tests / 8)) == [0, 0, 0, 0, 12]
}

test "a failure is passed on as it is, and ends its turn" {
  expect in_turn<()>(everything, () => fail error.conflict()) fails error.Error { status: 409, .. }
  expect turn_of(1s) == 0
}

test "a panic isn't blamed on memory, and ends its turn" {
  sim.allow_panics(1)
  expect in_turn<()>(everything, () => panic("a bug")) fails error.Error { status: 500, .. }
  expect turn_of(1s) == 0
}

test "work that's stopped after it saved isn't said to have saved nothing" {
  sim.allow_panics(1)
  in_turn<()>(everything, () => {
    tasks.mark_side_effect()
    panic("a bug")
  }) catch e {
    expect not e.had_no_effect()
    return
  }

  expect false
}
