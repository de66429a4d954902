// Checking a patient in, and reassessing them while they wait.
part of state

// This bounds the work of sorting and sending the queue.
const max_in_line = 1_000

// Puts a patient in the queue, and returns their ticket's number.
pub fn State.check_in(edit self, acuity: Acuity, date: Moment, now: Elapsed) -> Int {
  claim fails == (old self).is_full()
  claim if succeeds {
    (old self).tickets.row(result) is none and @is_waiting(result)
  }

  claim if succeeds { result == (old self).last_number + 1 }
  claim if succeeds { @tickets.row(result)?.acuity == acuity }
  claim if succeeds { @tickets.row(result)?.arrived_at == date }
  claim if succeeds { @tickets.differs_only_at(old @tickets, result) }

  // Their wait begins now, unless a later request has already checked somebody in.
  spec is_latest = every other: Int {
    if (old self).tickets.row(other) is some(ticket) and (old self).has_place(other) {
      ticket.waiting_since <= now
    }
  }

  claim if succeeds and is_latest { @tickets.row(result)?.waiting_since == now }

  // Otherwise it begins together with that patient's, so they never seem to have come first.
  claim if succeeds and not is_latest and (old self).is_valid() {
    any other: Int {
      (old self).has_place(other)
        and @tickets.row(result)?.waiting_since == (old self).tickets.row(other)?.waiting_since
    }
  }

  claim if (old self).is_valid() { @is_valid() }

  @check_not_full()
  waiting_since = @not_before_arrivals(now)
  @last_number += 1
  @tickets.insert(@last_number, Ticket { acuity, arrived_at: date, waiting_since })
  @last_number
}

fn State.check_not_full(self) {
  if @tickets.count_by(it => it.is_in_line, true) >= max_in_line {
    fail error.conflict("The queue is full.", code: "queue_full")
  }
}

// Returns `time`, or when the wait of the newest patient with a place began if that's later.
fn State.not_before_arrivals(self, time: Elapsed) -> Elapsed {
  if @newest_with_place() is some((_, ticket)) { max(time, ticket.waiting_since) } else { time }
}

// Of the patients with places, the one who was checked in last.
fn State.newest_with_place(self) -> (Int, Ticket)? {
  claim if result is some((number, ticket)) {
    @has_place(number) and @tickets.row(number) == ticket
  }

  claim every other: Int {
    if @has_place(other) { result is some((number, _)) and other <= number }
  }

  @tickets.all_with_key(it => it.has_place, true).reversed().limit(1).to_list().first()
}

pub fn State.reassess(edit self, number: Int, acuity: Acuity) {
  claim succeeds == (old self).is_waiting(number)
  claim if succeeds {
    @is_waiting(number) and @tickets.row(number)?.acuity == acuity
  }

  claim @tickets.row(number)?.arrived_at == (old self).tickets.row(number)?.arrived_at
  claim @tickets.row(number)?.waiting_since == (old self).tickets.row(number)?.waiting_since
  claim @tickets.differs_only_at(old @tickets, number)

  ticket = @waiting_ticket(number)
  @tickets.put(number, Ticket { ..ticket, acuity })
}

fn State.waiting_ticket(self, number: Int) -> Ticket {
  ticket = error.found(@tickets.get(number))
  if ticket.status is not :waiting {
    fail error.conflict("That patient is no longer waiting.", code: "not_waiting")
  }

  ticket
}
