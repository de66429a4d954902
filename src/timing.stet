// The stopwatch and the aging period that the routes go by.
import settings
import tasks
import server/rules
import ./state { database }
import ./stopwatch { Elapsed, Reading, Stopwatch }
import ./triage { AgingPeriod }

pub data Timing { aging_period: AgingPeriod, stopwatch: Stopwatch }

pub fn Timing.new(aging_period: AgingPeriod) -> Timing {
  Timing { aging_period, stopwatch: Stopwatch(database.state().elapsed_at_start(Clock.now())) }
}

pub fn aging_period() -> AgingPeriod {
  claim any settings.Given<Timing>.get() returned given { result == given.aging_period }

  settings.Given<Timing>.get().aging_period
}

pub fn now() -> Elapsed {
  claim never uses Clock.now

  settings.Given<Timing>.get().stopwatch.elapsed()
}

// A restart takes all that the date has advanced since the saved reading for downtime. So this
// saves a new one within a second of the date being set, and a last one as the server stops.
pub fn save_readings() {
  var saved: Reading? = none
  loop {
    if saved is not some(last) or last.is_stale(reading()) {
      // A failure would put off the next try for up to a minute. The store has logged it.
      saved = save_reading() catch _ { none }
    }

    if tasks.sleep(1s) is not :woke { break }
  }

  _ = tasks.uncanceled(5s, () => save_reading())
}

fn reading() -> Reading { Reading { elapsed: now(), date: Clock.now() } }

fn save_reading() -> Reading {
  latest = reading()
  database.change(rules.no_caller(), (state, _) => {
    claim every number: Int { state.tickets.row(number) == (old state).tickets.row(number) }

    state.last_reading = latest
  })

  latest
}
