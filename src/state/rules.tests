// Returns whether the rules allow this edit to a State in which ticket 1 is waiting, 2 is in the
// room A, 3 is gone and 4 is called to C. An earlier release marked 3 gone, and this one has marked
// 5, 6 and 7, who were waiting, in D and in A. The admin m1 has been removed. The routes never
// break a rule, so nothing else would notice if one were weakened.
fn is_allowed(make_edit: fn(edit State)) -> Bool {
  var before = State {}
  for _ in 0..7 { _ = before.check_in(2, nine_am, 9h) }
  before.move_to_room(6, "D")
  before.move_to_room(7, "A")
  for number in 5..=7 { before.mark_gone(number, 9h) }
  before.move_to_room(2, "A")
  _ = before.tickets.update(3, ticket => ticket.status = :gone)
  before.call(4, "C")
  before.removed_admins.insert("m1", "zoe")
  var after = copy before, tx = saved_state.fake_tx("nurse", nine_am)
  make_edit(edit after)
  saved_state.run_rules(before, after, edit tx)
  tx.broken_rule is none
}

test "a ticket is never removed" {
  expect is_allowed(state => { _ = state.check_in(3, nine_am, 9h) })
  expect not is_allowed(state => state.tickets.remove(1))
}

test "a removed admin's name is never forgotten" {
  expect is_allowed(state => state.removed_admins.insert("m2", "max"))
  expect not is_allowed(state => state.removed_admins.remove("m1"))
  expect not is_allowed(state => state.removed_admins.put("m1", "max"))
}

test "an arrival time never changes" {
  expect is_allowed(state => { _ = state.tickets.update(1, ticket => ticket.acuity = 4) })
  expect not is_allowed(state => {
    _ = state.tickets.update(1, ticket => ticket.arrived_at += 1m)
  })

  expect not is_allowed(state => {
    _ = state.tickets.update(1, ticket => ticket.waiting_since += 1m)
  })
}

fn called_to(room: Room) -> Status { :called(Call { room, turn: 2 }) }

// Keeps `departure` in step, so that an edit isn't refused just for that.
fn Ticket.set_status(edit self, status: Status) {
  if status is not :gone {
    @departure = none
  } else if @status is not :gone {
    @departure = Departure { at: 9h, from: @status }
  }

  @status = status
}

fn may_rate(number: Int, status: Status) -> Bool {
  is_allowed(state => {
    _ = state.tickets.update(number, ticket => {
      ticket.acuity = 1
      ticket.set_status(status)
    })
  })
}

test "an acuity only changes while its patient stays waiting" {
  expect may_rate(1, :waiting)
  expect not may_rate(1, :in_room("B")) and not may_rate(1, :gone)
  expect not may_rate(2, :in_room("A")) and not may_rate(2, :gone) and not may_rate(3, :gone)
  expect not may_rate(1, called_to("B")) and not may_rate(4, :in_room("C"))
}

fn may_set_status(number: Int, status: Status) -> Bool {
  is_allowed(state => {
    _ = state.tickets.update(number, ticket => ticket.set_status(status))
  })
}

test "a patient who is in a room, or whom an earlier release marked gone, can only be marked gone" {
  expect may_set_status(1, :in_room("B")) and may_set_status(1, :gone) and may_set_status(2, :gone)
  for number in [2, 3] {
    expect not may_set_status(number, :waiting) and not may_set_status(number, :in_room("B"))
    expect not may_set_status(number, called_to("A")) and not may_set_status(number, called_to("B"))
  }
}

test "a gone patient comes back only as they were, and not to a taken room" {
  expect may_set_status(5, :waiting) and may_set_status(6, :in_room("D"))
  expect not may_set_status(5, :in_room("B")) and not may_set_status(5, called_to("B"))
  expect not may_set_status(6, :waiting) and not may_set_status(6, :in_room("B"))
  expect not may_set_status(6, called_to("D")) and not may_set_status(7, :in_room("A"))
  expect not may_rate(5, :waiting)
}

fn may_record(number: Int, status: Status, departure: Departure?) -> Bool {
  is_allowed(state => {
    _ = state.tickets.update(number, ticket => {
      ticket.status = status
      ticket.departure = departure
    })
  })
}

test "a gone ticket remembers what it was, and since when" {
  (from_queue, from_room) =
    (Departure { at: 9h, from: :waiting }, Departure { at: 9h, from: :in_room("A") })
  expect may_record(1, :gone, from_queue) and may_record(2, :gone, from_room)
  expect not may_record(1, :gone, none) and not may_record(2, :gone, from_queue)
  expect not may_record(1, :waiting, from_queue)

  expect is_allowed(state => state.mark_gone(each(3, 5), 10h))
  for changed in [none, some(from_room), some(Departure { at: 10h, from: :waiting })] {
    expect not may_record(5, :gone, changed)
  }

  expect not may_record(3, :gone, from_queue) and not may_record(5, :waiting, from_queue)
}

test "a called patient goes to no other room" {
  expect may_set_status(1, called_to("B"))
  expect may_set_status(4, :in_room("C")) and may_set_status(4, :gone)
  expect not may_set_status(4, :in_room("B")) and not may_set_status(4, called_to("B"))
}

fn may_miss(number: Int, status: Status, missed_calls: Int) -> Bool {
  is_allowed(state => {
    _ = state.tickets.update(number, ticket => {
      ticket.set_status(status)
      ticket.missed_calls = missed_calls
    })
  })
}

test "each missed call is counted, and nothing else is" {
  expect may_miss(4, :waiting, 1)
  expect not may_miss(4, :waiting, 0) and not may_miss(4, :waiting, 2) and not may_miss(4, :gone, 1)
  for number in [1, 2, 3, 5] { expect not may_miss(number, :waiting, 1) }
  expect not is_allowed(state => { _ = state.tickets.update(1, ticket => ticket.missed_at = 9h) })
}

test "a room's name that's newly saved hides nothing" {
  expect may_set_status(1, :in_room("Exam  2"))
  for name in ["a\nb", "2\u{200b}", "a\u{2028}b", "a\u{2029}b", " 2", "2\u{3000}"] {
    expect not may_set_status(1, :in_room(name)) and not may_set_status(1, called_to(name))
  }
}

test "nobody is sent to a room that's taken" {
  for name in ["A", "a", "C", "c"] {
    expect not may_set_status(1, :in_room(name)) and not may_set_status(1, called_to(name))
  }

  // Nor are two sent to a free one together.
  expect not is_allowed(state => {
    for number in [1, state.check_in(2, nine_am, 9h)] {
      _ = state.tickets.update(number, ticket => ticket.status = :in_room("B"))
    }
  })
}
