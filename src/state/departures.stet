// Marking a patient gone, and undoing that.
part of state

const time_to_undo = 10m

// For a patient who has left, from the waiting room or after being seen.
pub fn State.mark_gone(edit self, number: Int, now: Elapsed) {
  claim succeeds == ((old self).tickets.row(number) is not none)
  claim if succeeds { @tickets.row(number)?.status == :gone }
  claim if succeeds and (old self).tickets.row(number) is some(was) {
    @tickets.row(number)?.departure
      == if was.status is :gone { was.departure } else { Departure { at: now, from: was.status } }
  }

  claim @tickets.row(number)?.acuity == (old self).tickets.row(number)?.acuity
  claim @tickets.differs_only_at(old @tickets, number)

  ticket = error.found(@tickets.get(number))
  if ticket.status is :gone { return }
  @last_departure = max(@last_departure, now)
  departure = Departure { at: now, from: ticket.status }
  @tickets.put(number, Ticket { ..ticket, status: :gone, departure })
}

pub spec fn State.may_come_back(self, number: Int, now: Elapsed) -> Bool {
  @tickets.row(number)?.status == :gone
    and @departure_of(number) is some(departure)
    and now.micros() < departure.at.micros() + 10m.micros()
    and not (departure.from.room() is some(room) and @is_taken(room))
    and not (departure.from.is_in_line() and @is_full())
}

// Puts a patient back as they were just before they were marked gone.
pub fn State.undo_gone(edit self, number: Int, now: Elapsed) {
  claim succeeds == (old self).may_come_back(number, now)
  claim if succeeds {
    (old self).tickets.row(number) is some(was)
      and was.departure is some(departure)
      and @tickets.row(number) == Ticket { ..was, status: departure.from, departure: none }
  }

  claim @tickets.differs_only_at(old @tickets, number)

  ticket = error.found(@tickets.get(number))
  if ticket.status is not :gone {
    fail error.conflict("That patient isn't gone.", code: "not_gone")
  }

  status = ticket.status_to_restore(now)
    else fail error.conflict("It's too late to undo that.", code: "too_late")
  if status.room() is some(room) { @check_free(room) }
  if status.is_in_line() { @check_not_full() }
  @tickets.put(number, Ticket { ..ticket, status, departure: none })
}

fn Ticket.status_to_restore(self, now: Elapsed) -> Status? {
  departure = try @departure
  if now - departure.at < time_to_undo { departure.from } else { none }
}
