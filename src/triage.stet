// Decides who is seen next. Nothing here reads the clock or the store.
import ./stopwatch { Elapsed }

// 5 is the most urgent.
pub type Acuity = Int where 1 <= it <= 5

// How many minutes of waiting add 1 to a priority.
pub type AgingPeriod = Int where it >= 1

pub const default_aging_period: AgingPeriod = 15

pub data Patient { number: Int, acuity: Acuity, waiting_since: Elapsed }

// Aging has no cap, so only the gap below 5 keeps a long wait from outranking an emergency.
table weight(acuity: Acuity) -> Int {
  1 => 1
  2 => 2
  3 => 4
  4 => 8
  5 => 100
}

// In whole minutes. A request may have read `now` just before they were checked in.
pub fn Patient.minutes_waited(self, now: Elapsed) -> Int {
  spec micros = max(now.micros() - @waiting_since.micros(), 0)
  claim result * 1m.micros() <= micros < (result + 1) * 1m.micros()

  if now < @waiting_since { 0 } else { (now - @waiting_since) / 1m }
}

pub fn Patient.priority(self, now: Elapsed, period: AgingPeriod) -> Int {
  // What's added to the weight is the number of whole periods that they've waited.
  spec periods = result - weight(@acuity)
  claim periods * period <= @minutes_waited(now) < (periods + 1) * period

  weight(@acuity) + @minutes_waited(now) / period
}

pub proof fn waiting_never_lowers_priority(
  patient: Patient,
  now: Elapsed,
  later: Elapsed,
  period: AgingPeriod,
) {
  require now <= later

  claim patient.priority(now, period) <= patient.priority(later, period)
}

pub proof fn higher_acuity_raises_priority(
  patient: Patient,
  higher: Acuity,
  now: Elapsed,
  period: AgingPeriod,
) {
  require patient.acuity < higher

  claim patient.priority(now, period) < Patient { ..patient, acuity: higher }.priority(now, period)
}

// Whether `a` has to be seen before `b`. Numbers settle arrivals at the same instant.
pub spec fn goes_before(a: Patient, b: Patient, now: Elapsed, period: AgingPeriod) -> Bool {
  if a.priority(now, period) != b.priority(now, period) {
    a.priority(now, period) > b.priority(now, period)
  } else if a.waiting_since != b.waiting_since {
    a.waiting_since < b.waiting_since
  } else {
    a.number < b.number
  }
}

// Returns the patients in the order that they're to be seen.
pub fn order(patients: [Patient], now: Elapsed, period: AgingPeriod) -> List<Patient> {
  claim is_permutation(result, patients)
  claim every j in 0..result.size {
    every i in 0..j { not goes_before(result[j], result[i], now, period) }
  }

  patients.sorted_by(
    patient => (-patient.priority(now, period), patient.waiting_since, patient.number)
  )
}

// Whether calling the next passes over a patient, who last missed a call at `missed_at`.
pub fn is_passed_over(acuity: Acuity, missed_at: Elapsed?, now: Elapsed) -> Bool {
  claim result
    == (acuity != 5 and missed_at is some(at) and now.micros() < at.micros() + 5m.micros())

  acuity < 5 and missed_at is some(missed) and now - missed < 5m
}

// In the order, nobody is behind a later arrival who is no more urgent.
pub proof fn no_queue_jumping(first: Patient, later: Patient, now: Elapsed, period: AgingPeriod) {
  require first.waiting_since < later.waiting_since and first.acuity >= later.acuity

  claim goes_before(first, later, now, period)
}

// Someone with a minor complaint is never behind a patient of acuity 2 who came a period after
// them, or anyone short of an emergency who came seven periods after them.
pub proof fn minor_complaints_get_their_turn(
  first: Patient,
  later: Patient,
  now: Elapsed,
  period: AgingPeriod,
) {
  require later.waiting_since <= now

  spec head_start = first.minutes_waited(later.waiting_since)
  claim if later.acuity <= 2 and head_start >= period { goes_before(first, later, now, period) }
  claim if later.acuity <= 4 and head_start >= 7 * period { goes_before(first, later, now, period) }
}

// An emergency goes ahead of everyone less urgent who has waited under 92 periods.
pub proof fn emergencies_go_first(
  emergency: Patient,
  other: Patient,
  now: Elapsed,
  period: AgingPeriod,
) {
  require emergency.acuity == 5 and other.acuity < 5
  require other.minutes_waited(now) < 92 * period

  claim goes_before(emergency, other, now, period)
}

// How many minutes of waiting it takes to change a view: one for a tablet, which shows the minutes,
// and an aging period for a screen.
pub type StepMinutes = Int where it >= 1

// How many whole steps the patients have waited, in all.
pub fn steps_waited(patients: [Patient], now: Elapsed, step_minutes: StepMinutes) -> Int {
  patients.sum(patient => patient.minutes_waited(now) / step_minutes)
}

// Time moves every patient's count the same way, so if the total is the same, each count is.
proof fn steps_only_rise(patients: [Patient], was: Elapsed, now: Elapsed, step: StepMinutes) {
  require was <= now

  claim steps_waited(patients, was, step) <= steps_waited(patients, now, step)
  claim if steps_waited(patients, was, step) == steps_waited(patients, now, step) {
    every patient in patients {
      patient.minutes_waited(was) / step == patient.minutes_waited(now) / step
    }
  }

  if patients.last() is some(last) {
    steps_only_rise(patients[..patients.size - 1], was, now, step)
  }
}

pub proof fn same_steps_same_order(
  patients: [Patient],
  was: Elapsed,
  now: Elapsed,
  step: StepMinutes,
  period: AgingPeriod,
) {
  require step == 1 or step == period
  require steps_waited(patients, was, step) == steps_waited(patients, now, step)

  claim every patient in patients {
    patient.minutes_waited(was) / step == patient.minutes_waited(now) / step
  }

  claim order(patients, was, period) == order(patients, now, period)

  steps_only_rise(patients, min(was, now), max(was, now), step)
  prove every patient in patients {
    patient.priority(was, period) == patient.priority(now, period)
  }

  permutation_sorted(
    order(patients, was, period),
    order(patients, now, period),
    (a, b) => goes_before(a, b, was, period),
  )
}
