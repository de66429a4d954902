// The routes never break a rule, so nothing but these tests would notice if one were weakened.

// The tickets in `busy_clinic`.
const in_queue = 1
const in_room_a = 2
const gone_by_old_release = 3  // one that kept no departure
const called_to_c = 4
const gone_from_queue = 5
const gone_from_d = 6
const gone_from_a = 7  // which has been taken since

fn busy_clinic() -> State {
  var state = State {}
  for _ in 0..7 { _ = state.check_in(2, nine_am, 9h) }
  state.move_to_room(gone_from_d, "D")
  state.move_to_room(gone_from_a, "A")
  for number in [gone_from_queue, gone_from_d, gone_from_a] { state.mark_gone(number, 9h) }
  state.move_to_room(in_room_a, "A")
  _ = state.tickets.update(gone_by_old_release, ticket => ticket.status = :gone)
  state.call(called_to_c, "C")
  state.removed_admins.insert("m1", "zoe")
  state
}

// Whether the rules allow this edit to `busy_clinic`.
fn is_allowed(make_edit: fn(edit State)) -> Bool {
  before = busy_clinic()
  var after = copy before, tx = saved_state.fake_tx("nurse", nine_am)
  make_edit(edit after)
  saved_state.run_rules(before, after, edit tx)
  tx.broken_rule is none
}

test "a ticket is never removed" {
  expect is_allowed(state => { _ = state.check_in(3, nine_am, 9h) })
  expect not is_allowed(state => state.tickets.remove(in_queue))
}

test "a removed admin's name is never forgotten" {
  expect is_allowed(state => state.removed_admins.insert("m2", "max"))
  expect not is_allowed(state => state.removed_admins.remove("m1"))
  expect not is_allowed(state => state.removed_admins.put("m1", "max"))
}

test "an arrival time never changes" {
  expect is_allowed(state => {
    _ = state.tickets.update(in_queue, ticket => ticket.acuity = 4)
  })

  expect not is_allowed(state => {
    _ = state.tickets.update(in_queue, ticket => ticket.arrived_at += 1m)
  })

  expect not is_allowed(state => {
    _ = state.tickets.update(in_queue, ticket => ticket.waiting_since += 1m)
  })
}

fn called_to(room: Room) -> Status { :called(Call { room, turn: 2 }) }

// Keeps `departure` in step, so that an edit isn't refused just for that.
fn Ticket.set_status(edit self, status: Status) {
  if status is not :gone {
    @departure = none
  } else if @status is not :gone {
    @departure = Departure { at: 9h, from: @status }
  }

  @status = status
}

fn may_rate(number: Int, status: Status) -> Bool {
  is_allowed(state => {
    _ = state.tickets.update(number, ticket => {
      ticket.acuity = 1
      ticket.set_status(status)
    })
  })
}

test "an acuity only changes while its patient stays waiting" {
  expect may_rate(in_queue, :waiting)
  expect not may_rate(in_queue, :in_room("B")) and not may_rate(in_queue, :gone)
  expect not may_rate(in_room_a, :in_room("A"))
  expect not may_rate(in_room_a, :gone)
  expect not may_rate(gone_by_old_release, :gone)
  expect not may_rate(in_queue, called_to("B")) and not may_rate(called_to_c, :in_room("C"))
}

fn may_set_status(number: Int, status: Status) -> Bool {
  is_allowed(state => {
    _ = state.tickets.update(number, ticket => ticket.set_status(status))
  })
}

test "a patient who is in a room, or whom an earlier release marked gone, can only be marked gone" {
  expect may_set_status(in_queue, :in_room("B"))
  expect may_set_status(in_queue, :gone)
  expect may_set_status(in_room_a, :gone)
  for number in [in_room_a, gone_by_old_release] {
    expect not may_set_status(number, :waiting) and not may_set_status(number, :in_room("B"))
    expect not may_set_status(number, called_to("A")) and not may_set_status(number, called_to("B"))
  }
}

test "a gone patient comes back only as they were, and not to a taken room" {
  expect may_set_status(gone_from_queue, :waiting) and may_set_status(gone_from_d, :in_room("D"))
  expect not may_set_status(gone_from_queue, :in_room("B"))
  expect not may_set_status(gone_from_queue, called_to("B"))
  expect not may_set_status(gone_from_d, :waiting)
  expect not may_set_status(gone_from_d, :in_room("B"))
  expect not may_set_status(gone_from_d, called_to("D"))
  expect not may_set_status(gone_from_a, :in_room("A"))
  expect not may_rate(gone_from_queue, :waiting)
}

fn may_record(number: Int, status: Status, departure: Departure?) -> Bool {
  is_allowed(state => {
    _ = state.tickets.update(number, ticket => {
      ticket.status = status
      ticket.departure = departure
    })
  })
}

test "a gone ticket remembers what it was, and since when" {
  (from_queue, from_room) =
    (Departure { at: 9h, from: :waiting }, Departure { at: 9h, from: :in_room("A") })
  expect may_record(in_queue, :gone, from_queue) and may_record(in_room_a, :gone, from_room)
  expect not may_record(in_queue, :gone, none) and not may_record(in_room_a, :gone, from_queue)
  expect not may_record(in_queue, :waiting, from_queue)

  expect is_allowed(state => state.mark_gone(each(gone_by_old_release, gone_from_queue), 10h))
  for changed in [none, some(from_room), some(Departure { at: 10h, from: :waiting })] {
    expect not may_record(gone_from_queue, :gone, changed)
  }

  expect not may_record(gone_by_old_release, :gone, from_queue)
  expect not may_record(gone_from_queue, :waiting, from_queue)
}

test "a called patient goes to no other room" {
  expect may_set_status(in_queue, called_to("B"))
  expect may_set_status(called_to_c, :in_room("C")) and may_set_status(called_to_c, :gone)
  expect not may_set_status(called_to_c, :in_room("B"))
  expect not may_set_status(called_to_c, called_to("B"))
}

fn may_miss(number: Int, status: Status, missed_calls: Int) -> Bool {
  is_allowed(state => {
    _ = state.tickets.update(number, ticket => {
      ticket.set_status(status)
      ticket.missed_calls = missed_calls
    })
  })
}

test "each missed call is counted, and nothing else is" {
  expect may_miss(called_to_c, :waiting, 1)
  expect not may_miss(called_to_c, :waiting, 0)
  expect not may_miss(called_to_c, :waiting, 2)
  expect not may_miss(called_to_c, :gone, 1)
  for number in [in_queue, in_room_a, gone_by_old_release, gone_from_queue] {
    expect not may_miss(number, :waiting, 1)
  }

  expect not is_allowed(state => {
    _ = state.tickets.update(in_queue, ticket => ticket.missed_at = 9h)
  })
}

test "a room's name that's newly saved hides nothing" {
  expect may_set_status(in_queue, :in_room("Exam  2"))
  for name in ["a\nb", "2\u{200b}", "a\u{2028}b", "a\u{2029}b", " 2", "2\u{3000}"] {
    expect not may_set_status(in_queue, :in_room(name))
    expect not may_set_status(in_queue, called_to(name))
  }
}

test "nobody is sent to a room that's taken" {
  for name in ["A", "a", "C", "c"] {
    expect not may_set_status(in_queue, :in_room(name))
    expect not may_set_status(in_queue, called_to(name))
  }

  // Nor are two sent to a free one together.
  expect not is_allowed(state => {
    for number in [in_queue, state.check_in(2, nine_am, 9h)] {
      _ = state.tickets.update(number, ticket => ticket.status = :in_room("B"))
    }
  })
}
