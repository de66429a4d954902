// The terms that claims use for a State. None of them runs.
part of state

pub spec fn State.is_waiting(self, number: Int) -> Bool {
  @tickets.row(number) is some(ticket) and ticket.status is :waiting
}

pub spec fn State.is_called(self, number: Int) -> Bool {
  @tickets.row(number) is some(ticket) and ticket.status is :called(_)
}

pub spec fn State.is_in_line(self, number: Int) -> Bool {
  @is_waiting(number) or @is_called(number)
}

spec fn State.has_place(self, number: Int) -> Bool {
  @tickets.row(number) is some(ticket) and ticket.has_place()
}

// This is 0 for anyone who isn't called.
pub spec fn State.turn_of(self, number: Int) -> Int {
  if @tickets.row(number)?.status is some(:called(call)) { call.turn } else { 0 }
}

pub spec fn State.departure_of(self, number: Int) -> Departure? { @tickets.row(number)?.departure }

// The room that this patient is called to or in.
pub spec fn State.room_of(self, number: Int) -> Room? {
  match @tickets.row(number)?.status {
    some(:called(call)) => call.room
    some(:in_room(room)) => room
    else => none
  }
}

spec fn State.takes(self, number: Int, room: Str) -> Bool {
  @room_of(number) is some(name) and rooms.key(name) == rooms.key(room)
}

pub spec fn State.is_taken(self, room: Str) -> Bool {
  any number: Int { @takes(number, room) }
}

// This gives the limit again, and not as `max_in_line`, so that a slip in that fails a proof.
pub spec fn State.is_full(self) -> Bool {
  @tickets.rows_with(it => it.is_in_line, true).size() >= 1_000
}
