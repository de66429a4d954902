// The lists of patients that the screen and the tablets are shown.
part of state

// The waiting patients, by number.
pub fn State.waiting(self) -> List<Patient> {
  @tickets.all_with_key(it => it.is_waiting, true).to_list().map(((number, ticket)) => {
    Patient { number, acuity: ticket.acuity, waiting_since: ticket.waiting_since }
  })
}

// The waiting patients, in the order that they're to be seen.
pub fn State.queue(self, now: Elapsed, period: AgingPeriod) -> List<Patient> {
  // Every waiting ticket is there exactly once, as it's stored, and no other is.
  claim every number: Int {
    if @is_waiting(number) { result.any(patient => patient.number == number) }
  }

  claim every j in 0..result.size {
    every i in 0..j { result[i].number != result[j].number }
  }

  claim every patient in result {
    @tickets.row(patient.number) is some(ticket)
      and ticket.status is :waiting
      and ticket.acuity == patient.acuity
      and ticket.waiting_since == patient.waiting_since
  }

  claim every j in 0..result.size {
    every i in 0..j { triage.goes_before(result[i], result[j], now, period) }
  }

  // Whatever the clock has done, only someone more urgent goes ahead of an earlier check-in.
  claim if @is_valid() {
    every j in 0..result.size {
      every i in 0..j {
        result[i].number < result[j].number or result[i].acuity > result[j].acuity
      }
    }
  }

  triage.order(@waiting(), now, period)
}

// The numbers of the called patients, latest call first.
pub fn State.called(self) -> List<Int> {
  claim every number: Int { result.has(number) == @is_called(number) }
  claim every j in 0..result.size {
    every i in 0..j {
      result[i] != result[j] and @turn_of(result[i]) >= @turn_of(result[j])
    }
  }

  tickets = @tickets.all_with_key(it => it.is_called, true).to_list()
  tickets.sorted_by(((_, ticket)) => -ticket.status.turn()).map(((number, _)) => number)
}

// The tickets that take a room, by number.
pub fn State.with_rooms(self) -> List<(Int, Ticket)> {
  @tickets.all_with_key(it => it.has_room, true).to_list()
}
