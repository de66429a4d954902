test "a full queue refuses an undo that would add to it, and no other" {
  var state = State {}
  for _ in 0..3 { _ = state.check_in(1, nine_am, 9h) }
  state.call(2, "A")
  state.move_to_room(3, "B")
  for number in 1..=3 { state.mark_gone(number, 9h) }
  for _ in 0..1_000 { _ = state.check_in(1, nine_am, 9h) }
  for number in [1, 2] {
    expect state.undo_gone(number, 9h) fails error.Error { code: "queue_full", .. }
  }

  state.undo_gone(3, 9h)
  state.mark_gone(4, 9h)
  state.undo_gone(each(1, 2), 9h)
  expect state.undo_gone(4, 9h) fails error.Error { code: "queue_full", .. }
}

test "it's too late to undo what an earlier release marked gone, even a minute ago" {
  var state = State { last_number: 1 }
  state.tickets.insert(1, Ticket {
    acuity: 2,
    arrived_at: nine_am,
    waiting_since: 0s,
    status: :gone,
  })

  expect state.undo_gone(1, 1m) fails error.Error { code: "too_late", .. }
}
