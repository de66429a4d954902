// Facts about all of the tickets together, which other proofs rely on.
part of state

// What's true of every State that the server can reach. It's true of a new one, and `rules` proves
// that each change keeps it true. Nothing tests it as the server runs.
pub spec fn State.is_valid(self) -> Bool {
  @is_numbered_in_turn()
    and @has_arrivals_in_turn()
    and @has_calls_in_turn()
    and @has_no_departure_after(@last_departure)
}

pub proof fn new_state_is_valid() { claim State {}.is_valid() }

// The tickets are numbered from 1 to `last_number`, so the next number is always unused.
pub spec fn State.is_numbered_in_turn(self) -> Bool {
  @last_number >= 0 and every number: Int {
    (@tickets.row(number) is not none) == (1 <= number <= @last_number)
  }
}

// Of two patients with places, the one who was checked in later never seems to have come earlier.
pub spec fn State.has_arrivals_in_turn(self) -> Bool {
  every earlier: Int {
    every later: Int {
      if earlier < later and @tickets.row(earlier) is some(a) and @tickets.row(later) is some(b) {
        if @has_place(earlier) and @has_place(later) { a.waiting_since <= b.waiting_since }
      }
    }
  }
}

// So the next call's turn is higher than that of any call that's going on, or could be restored.
pub spec fn State.has_calls_in_turn(self) -> Bool {
  every number: Int {
    @turn_of(number) <= @last_turn
      and if @departure_of(number)?.from is some(:called(call)) { call.turn <= @last_turn }
  }
}

spec fn State.has_no_departure_after(self, time: Elapsed) -> Bool {
  every number: Int {
    if @departure_of(number) is some(departure) { departure.at <= time }
  }
}
