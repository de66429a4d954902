test "a full queue refuses a check-in until somebody leaves it" {
  var state = State {}
  for _ in 0..1_000 { _ = state.check_in(1, nine_am, 9h) }
  expect state.check_in(5, nine_am, 9h) fails error.Error { status: 409, .. }
  state.move_to_room(7, "A")
  expect state.check_in(5, nine_am, 9h) == 1_001

  state.call(8, "B")
  expect state.check_in(5, nine_am, 9h) fails error.Error { status: 409, .. }
  state.mark_answered(8, none)
  expect state.check_in(5, nine_am, 9h) == 1_002
}

test "a check-in that read the time early doesn't go ahead of a patient who comes back" {
  var state = State {}
  state.mark_gone(state.check_in(2, nine_am, 9h), 9h)
  _ = state.check_in(2, nine_am, 9h - 1s)
  state.undo_gone(1, 9h)
  expect state.queue(9h, 15).map(patient => patient.number) == [1, 2]
}
