// Where the stopwatch goes on from after a restart.
part of state

// What the stopwatch shows when the server starts on this date.
pub fn State.elapsed_at_start(self, date: Moment) -> Elapsed {
  // Whatever the date is, the waits that were saved aren't shortened, and all go on at once.
  claim result >= @last_reading.elapsed
  claim @has_no_miss_after(result)
  claim if @is_valid() { @has_no_departure_after(result) }
  claim if @is_valid() {
    every number: Int {
      if @has_place(number) and @tickets.row(number) is some(ticket) {
        ticket.waiting_since <= result
      }
    }
  }

  carried = max(@last_reading.carried_to(date), @last_departure)
  @not_before_arrivals(@not_before_misses(carried))
}

spec fn State.has_no_miss_after(self, time: Elapsed) -> Bool {
  every number: Int {
    if @is_waiting(number) and @tickets.row(number)?.missed_at is some(missed) { missed <= time }
  }
}

// Returns `time`, or when a waiting patient last missed a call if that's later.
fn State.not_before_misses(self, time: Elapsed) -> Elapsed {
  claim result >= time and @has_no_miss_after(result)

  waiting = @tickets.all_with_key(it => it.is_waiting, true).to_list()
  misses = waiting.filter_map(((_, ticket)) => ticket.missed_at)
  if misses.max() is some(latest) { max(time, latest) } else { time }
}
