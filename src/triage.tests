const noon: Elapsed = 100h

fn patient(number: Int, acuity: Acuity, waited: Duration) -> Patient {
  Patient { number, acuity, waiting_since: noon - waited }
}

fn numbers_at_noon(patients: [Patient]) -> List<Int> {
  order(patients, noon, 15).map(each_one => each_one.number)
}

test "a new arrival's priority is their acuity's weight" {
  acuities: List<Acuity> = [1, 2, 3, 4, 5]
  expect acuities.map(acuity => patient(1, acuity, 0s).priority(noon, 15)) == [1, 2, 4, 8, 100]
}

test "priority rises at the end of each whole period" {
  expect patient(1, 3, 15m - 1ms).priority(noon, 15) == 4
  expect patient(1, 3, 15m).priority(noon, 15) == 5
  expect patient(1, 3, 44m).priority(noon, 15) == 6
  expect patient(1, 3, 44m).priority(noon, 1) == 48
}

test "an arrival in the future counts as no wait" {
  expect patient(1, 3, -100_000h).priority(noon, 15) == 4
}

test "an empty queue has an empty order" { expect numbers_at_noon([]).is_empty() }

test "a minor complaint goes ahead of a slightly more urgent arrival after one period" {
  expect numbers_at_noon([patient(1, 1, 14m), patient(2, 2, 0s)]) == [2, 1]
  expect numbers_at_noon([patient(1, 1, 15m), patient(2, 2, 0s)]) == [1, 2]
}

test "a tie goes to the earlier arrival, and then to the lower number" {
  expect numbers_at_noon([patient(3, 2, 1m), patient(2, 2, 1m), patient(4, 2, 2m)]) == [4, 2, 3]
}

test "only a wait of 23 hours outranks an emergency" {
  expect numbers_at_noon([patient(1, 4, 23h - 1ms), patient(2, 5, 0s)]) == [2, 1]
  expect numbers_at_noon([patient(1, 4, 23h), patient(2, 5, 0s)]) == [1, 2]
}

test "a patient who missed a call is passed over for five minutes, unless they're an emergency" {
  expect is_passed_over(4, noon, noon) and is_passed_over(1, noon - 5m + 1us, noon)
  expect not is_passed_over(4, noon - 5m, noon) and not is_passed_over(1, none, noon)
  expect not is_passed_over(5, noon, noon)
}
