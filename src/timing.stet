// The stopwatch and the aging period that the routes go by.
import settings
import tasks
import server/rules
import ./state { database }
import ./stopwatch { Elapsed, Reading, Stopwatch }
import ./triage { AgingPeriod }

pub data Timing { aging_period: AgingPeriod, stopwatch: Stopwatch }

pub fn Timing.new(aging_period: AgingPeriod) -> Timing {
  Timing { aging_period, stopwatch: Stopwatch(database.state().elapsed_at_start(Clock.now())) }
}

pub fn aging_period() -> AgingPeriod {
  claim any settings.Given<Timing>.get() returned given { result == given.aging_period }

  settings.Given<Timing>.get().aging_period
}

pub fn now() -> Elapsed {
  claim never uses Clock.now

  settings.Given<Timing>.get().stopwatch.elapsed()
}

// Saves a reading every minute, so that a restart relies on the date for as short a time as it can.
pub fn save_readings() {
  loop {
    reading = Reading { elapsed: now(), date: Clock.now() }
    database.change(rules.no_caller(), (state, _) => {
      claim every number: Int { state.tickets.row(number) == (old state).tickets.row(number) }

      state.last_reading = reading
    })

    if tasks.sleep(1m) is not :woke { return }
  }
}
