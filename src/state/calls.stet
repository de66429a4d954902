// Calling a patient to a room, and the answer or the miss that ends the call.
part of state

pub fn State.call(edit self, number: Int, room: NewRoom) {
  claim succeeds == ((old self).is_waiting(number) and not (old self).is_taken(room))
  claim if succeeds {
    @is_called(number) and @room_of(number) == room and @occupants(room) <= 1
  }

  claim if succeeds and (old self).is_valid() {
    every other: Int { other == number or @turn_of(other) < @turn_of(number) }
  }

  claim @tickets.row(number)?.acuity == (old self).tickets.row(number)?.acuity
  claim @tickets.differs_only_at(old @tickets, number)

  ticket = @waiting_ticket(number)
  @check_free(room)
  @last_turn += 1
  @tickets.put(number, Ticket { ..ticket, status: :called(Call { room, turn: @last_turn }) })
}

// Calls whoever's turn it is, and returns their number.
pub fn State.call_next(edit self, room: NewRoom, now: Elapsed, period: AgingPeriod) -> Int {
  claim succeeds
    == (not (old self).is_taken(room) and any number: Int { (old self).is_waiting(number) })
  claim if succeeds {
    (old self).next_to_call(now, period) == result
      and @is_called(result)
      and @room_of(result) == room
      and @occupants(room) <= 1
      and @tickets.row(result)?.acuity == (old self).tickets.row(result)?.acuity
      and @tickets.differs_only_at(old @tickets, result)
  }

  @check_free(room)
  number = @next_to_call(now, period)
    else fail error.conflict("Nobody is waiting.", code: "nobody_waiting")
  @call(number, room)
  number
}

// The first in the order who isn't passed over for a missed call, or else the very first.
pub fn State.next_to_call(self, now: Elapsed, period: AgingPeriod) -> Int? {
  spec patients = @queue(now, period)
  claim (result is not none) == any number: Int { @is_waiting(number) }
  claim if result is some(number) { @is_waiting(number) }
  claim every at, patient in patients {
    if not @is_passed_over(patient.number, now)
        and every i in 0..at { @is_passed_over(patients[i].number, now) } {
      result == patient.number
    }
  }

  claim if every patient in patients { @is_passed_over(patient.number, now) } {
    result == patients.first()?.number
  }

  // Whatever calls they've missed, an emergency never loses their turn to someone behind them.
  claim every j in 0..patients.size {
    every i in 0..j {
      if patients[i].acuity == 5 { result != patients[j].number }
    }
  }

  order = @queue(now, period)
  ready = order.first_where(patient => not @passes_over(patient.number, now))
  (ready else order.first())?.number
}

spec fn State.is_passed_over(self, number: Int, now: Elapsed) -> Bool {
  @tickets.row(number) is some(ticket)
    and triage.is_passed_over(ticket.acuity, ticket.missed_at, now)
}

fn State.passes_over(self, number: Int, now: Elapsed) -> Bool {
  ticket = @tickets.get(number) else panic("they have a ticket")
  triage.is_passed_over(ticket.acuity, ticket.missed_at, now)
}

// Whether this patient is called, and to the room that's named, if one is.
pub spec fn State.is_called_to(self, number: Int, named: NewRoom?) -> Bool {
  @is_called(number) and if named is some(room) { @takes(number, room) }
}

fn State.called_ticket(self, number: Int, named: NewRoom?) -> (Ticket, Call) {
  ticket = error.found(@tickets.get(number))
  :called(call) =
    ticket.status else fail error.conflict("That patient isn't being called.", code: "not_called")
  if named is some(room) and rooms.key(room) != rooms.key(call.room) {
    fail error.conflict("That patient is called to another room.", code: "wrong_room")
  }

  (ticket, call)
}

pub fn State.mark_answered(edit self, number: Int, named: NewRoom?) {
  claim succeeds == (old self).is_called_to(number, named)
  claim if succeeds {
    @tickets.row(number)?.status is some(:in_room(room)) and (old self).room_of(number) == room
  }

  claim @tickets.row(number)?.acuity == (old self).tickets.row(number)?.acuity
  claim @tickets.differs_only_at(old @tickets, number)

  (ticket, call) = @called_ticket(number, named)
  @tickets.put(number, Ticket { ..ticket, status: :in_room(call.room) })
}

pub fn State.mark_missed(edit self, number: Int, named: NewRoom?, now: Elapsed) {
  claim succeeds == (old self).is_called_to(number, named)
  claim if succeeds and (old self).tickets.row(number) is some(was) {
    @is_waiting(number) and @tickets.row(number)?.missed_calls == was.missed_calls + 1
  }

  claim if succeeds { @tickets.row(number)?.missed_at == now }
  claim @tickets.row(number)?.acuity == (old self).tickets.row(number)?.acuity
  claim @tickets.differs_only_at(old @tickets, number)

  (ticket, _) = @called_ticket(number, named)
  missed_calls = ticket.missed_calls + 1
  @tickets.put(number, Ticket { ..ticket, status: :waiting, missed_calls, missed_at: now })
}
