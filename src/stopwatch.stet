// Measures waits. The machine's date can't, since it jumps whenever somebody puts it right.

// What the stopwatch shows. Only the difference between two of these means anything.
pub type Elapsed = Duration where it >= 0s

// What the stopwatch showed on some date. The last one is saved, to go on from after a restart.
pub data Reading { elapsed: Elapsed = 0s, date: Moment = Moment.epoch() }

// What the stopwatch shows at a later start. Only the date can say how long the server was down.
pub fn Reading.carried_to(self, date: Moment) -> Elapsed {
  claim result >= @elapsed

  @elapsed + max(date - @date, 0s)
}

// Whether a minute has passed, or the date has been set. The two clocks aren't read at the same
// instant, so they always seem to have drifted a little.
pub fn Reading.is_stale(self, latest: Reading) -> Bool {
  passed = latest.elapsed - @elapsed
  drift = (latest.date - @date) - passed
  passed >= 1m or not -10ms <= drift <= 10ms
}

pub data Stopwatch { at_start: Elapsed, started: MonotonicTime }

pub fn Stopwatch.new(at_start: Elapsed) -> Stopwatch {
  Stopwatch { at_start, started: Clock.monotonic() }
}

pub fn Stopwatch.elapsed(self) -> Elapsed {
  claim never uses Clock.now

  @at_start + (Clock.monotonic() - @started)
}
