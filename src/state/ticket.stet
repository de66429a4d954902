// What's stored about one visit.
part of state

// `turn` counts the clinic's calls, so a later call has a higher one whatever the clock does.
pub data Call { room: Room, turn: Int }

pub type Status = waiting | called(Call) | in_room(Room) | gone

// A called patient is still in line, since they go on waiting if they miss the call.
pub fn Status.is_in_line(self) -> Bool { self is :waiting | :called(_) }

pub fn Status.label(self) -> Literal {
  match self {
    :waiting => "waiting"
    :called(_) => "called"
    :in_room(_) => "in_room"
    :gone => "gone"
  }
}

// The room that this patient takes.
pub fn Status.room(self) -> Room? {
  match self {
    :called(call) => call.room
    :in_room(room) => room
    :waiting | :gone => none
  }
}

fn Status.turn(self) -> Int {
  :called(call) = self else panic("they're called")
  call.turn
}

pub type NotGone = Status where it is not :gone

// When a patient was marked gone, and their status just before, so that a slip can be undone.
pub data Departure { at: Elapsed, from: NotGone }

// Nothing that identifies the patient is stored.
pub data Ticket {
  acuity: Acuity,
  arrived_at: Moment,  // the machine's date, which is only for showing
  waiting_since: Elapsed,
  status: Status = :waiting,
  missed_calls: Int = 0,
  missed_at: Elapsed? = none,  // when they last missed one
  // only while they're gone, and not if an earlier release marked them
  departure: Departure? = none,
}

// Whether they're in line, or were when they were marked gone. An undo would put them back in the
// same place, so no later check-in may seem to have come before them.
fn Ticket.has_place(self) -> Bool {
  @status.is_in_line() or (@departure is some(departure) and departure.from.is_in_line())
}
