const nine_am = Moment.from_seconds(1_800_003_600)

// Returns whether the rules allow this edit to a State in which ticket 1 is waiting, 2 is in a room
// and 3 is gone. The routes never break a rule, so nothing else would notice if one were weakened.
fn is_allowed(make_edit: fn(edit State)) -> Bool {
  var before = State {}
  for _ in 0..3 { _ = before.check_in(2, nine_am) }
  before.move_to_room(2, "A")
  before.mark_gone(3)
  var after = copy before, tx = saved_state.fake_tx("nurse", nine_am)
  make_edit(edit after)
  saved_state.run_rules(before, after, edit tx)
  tx.broken_rule is none
}

test "a ticket is never removed" {
  expect is_allowed(state => { _ = state.check_in(3, nine_am) })
  expect not is_allowed(state => state.tickets.remove(1))
}

test "an arrival time never changes" {
  expect is_allowed(state => { _ = state.tickets.update(1, ticket => ticket.acuity = 4) })
  expect not is_allowed(state => {
    _ = state.tickets.update(1, ticket => ticket.arrived_at += 1m)
  })
}

fn may_rate(number: Int, status: Status) -> Bool {
  is_allowed(state => {
    _ = state.tickets.update(number, ticket => {
      ticket.acuity = 1
      ticket.status = status
    })
  })
}

test "an acuity only changes while its patient stays waiting" {
  expect may_rate(1, :waiting)
  expect not may_rate(1, :in_room("B")) and not may_rate(1, :gone)
  expect not may_rate(2, :in_room("A")) and not may_rate(2, :gone) and not may_rate(3, :gone)
}

fn may_set_status(number: Int, status: Status) -> Bool {
  is_allowed(state => {
    _ = state.tickets.update(number, ticket => ticket.status = status)
  })
}

test "a patient who has left the queue can only be marked gone" {
  expect may_set_status(1, :in_room("B")) and may_set_status(1, :gone) and may_set_status(2, :gone)
  for number in [2, 3] {
    expect not may_set_status(number, :waiting) and not may_set_status(number, :in_room("B"))
  }
}

test "a full queue refuses a check-in until somebody leaves it" {
  var state = State {}
  for _ in 0..1_000 { _ = state.check_in(1, nine_am) }
  expect state.check_in(5, nine_am) fails error.Error { status: 409, .. }
  state.move_to_room(7, "A")
  expect state.check_in(5, nine_am) == 1_001
}
