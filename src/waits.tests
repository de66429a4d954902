// A wait is the time that has really passed, whatever is done to the machine's date.
import server/scenarios {
  TestClient, kill, move_clock, power_loss, send_sigterm, set_disk_fault, start, wait,
}
import ./clinic {
  arrive, before_first_start, call_next, conflict, current_order, leave, log_in, undo, wait_until,
  with_server,
}

with scenarios

fn longest_wait(nurse: TestClient) -> Int {
  view = nurse.get("/queue")
  List
      .filled_by(view.int_at("waiting.size"), at => view.int_at("waiting.{at}.minutes_waited"))
      .max()
    else panic("somebody is waiting")
}

test "patients go on aging after a date that was a day ahead is put right" {
  with_server(() => {
    nurse = log_in("admin")
    move_clock(24h)
    _ = arrive(nurse, 2)
    move_clock(-24h)
    _ = arrive(nurse, 1)
    _ = leave(nurse, 1)
    wait(5h)
    _ = arrive(nurse, 2)
    expect current_order(nurse) == [2, 3] and longest_wait(nurse) == 300
  })
}

test "setting the date back costs nobody their place" {
  with_server(() => {
    nurse = log_in("admin")
    _ = arrive(nurse, 1)
    wait(50m)
    _ = arrive(nurse, 3)
    expect current_order(nurse) == [1, 2]
    move_clock(-1h)
    expect current_order(nurse) == [1, 2] and longest_wait(nurse) == 50
  })
}

test "setting the date back doesn't let a newcomer jump the queue" {
  with_server(() => {
    nurse = log_in("admin")
    _ = arrive(nurse, 2)
    move_clock(-1h)
    _ = arrive(nurse, 2)
    for _ in 0..3 {
      expect current_order(nurse) == [1, 2]
      wait(40m)
    }
  })
}

test "a date that's set back to between two arrivals doesn't let a newcomer jump the second" {
  with_server(() => {
    nurse = log_in("admin")
    _ = arrive(nurse, 2)
    wait(20m)
    _ = arrive(nurse, 2)
    move_clock(-10m)
    expect arrive(nurse, 2).is_time_near("arrived_at", 0s)
    for _ in 0..3 {
      expect current_order(nurse) == [1, 2, 3]
      wait(10m)
    }
  })
}

test "a check-in shows the date that it was made on, even after one whose date was far ahead" {
  with_server(() => {
    nurse = log_in("admin")
    move_clock(240h)
    _ = arrive(nurse, 2)
    move_clock(-240h)
    _ = leave(nurse, 1)
    expect arrive(nurse, 2).is_time_near("arrived_at", 0s)
  })
}

test "setting the date forward doesn't put a minor complaint ahead of an emergency" {
  with_server(() => {
    nurse = log_in("admin")
    _ = arrive(nurse, 1)
    move_clock(25h)
    _ = arrive(nurse, 5)
    expect current_order(nurse) == [2, 1] and longest_wait(nurse) == 0
  })
}

test "a restart with the date set back takes under a minute off a wait, and it then goes on" {
  with_server(() => {
    nurse = log_in("admin")
    _ = arrive(nurse, 1)
    wait(9m + 30s)
    kill()
    move_clock(-240h)
    start([])
    resumed = longest_wait(nurse)
    expect resumed is 8 | 9
    wait(5m)
    expect longest_wait(nurse) == resumed + 5
  })
}

test "a restart with the date ahead adds to a wait, and putting it right doesn't undo that" {
  with_server(() => {
    nurse = log_in("admin")
    _ = arrive(nurse, 1)
    kill()
    move_clock(25h)
    start([])
    move_clock(-25h)
    _ = arrive(nurse, 5)
    expect current_order(nurse) == [1, 2] and longest_wait(nurse) == 25 * 60
  })
}

test "waits go on while the disk is full, and survive a power failure once it has room" {
  with_server(() => {
    nurse = log_in("admin")
    _ = arrive(nurse, 1)
    set_disk_fault(:full)
    move_clock(25h)
    wait(10m)
    expect longest_wait(nurse) == 10

    set_disk_fault(:ok)
    wait(3m)
    power_loss()
    start([])
    expect longest_wait(nurse) == 13
  })
}

test "whatever fails while patients wait, they keep the time that they've waited" {
  with_server(() => {
    nurse = log_in("admin")
    _ = arrive(nurse, 1)
    began = Clock.monotonic()
    move_clock(-25h)
    wait(2m)
    simulate(() => {
      wait(1m)
      _ = arrive(nurse, 1)
    })

    expect longest_wait(nurse) == (Clock.monotonic() - began) / 1m
  })
}

// The service starts with the date wrong by `error`, and two patients check in. A little later the
// second is marked gone, and the date is set right.
fn after_correction(error: Duration, scene: fn(TestClient)) {
  before_first_start(() => {
    move_clock(error)
    clinic.start_with_admin("admin")
    nurse = log_in("admin")
    for acuity in [1, 2] { _ = arrive(nurse, acuity) }
    wait(2m + 5s)
    _ = leave(nurse, 2)
    move_clock(-error)
    scene(nurse)
  })
}

test "setting the date forward just before a restart adds nothing to a wait or the ten minutes" {
  after_correction(-48h, nurse => {
    (pause, is_crash) = each((5s, false), (0s, false), (5s, true))
    if pause > 0s { wait(pause) }
    if is_crash { kill() } else { send_sigterm() }
    start([])

    _ = arrive(nurse, 5)
    expect current_order(nurse) == [3, 1] and longest_wait(nurse) == 2
    expect nurse.get("/queue").int_at("waiting.1.priority") == 1
    expect undo(nurse, 2).text_at("status") == "waiting" and current_order(nurse) == [3, 2, 1]
    expect call_next(nurse, "A").int_at("number") == 3
  })
}

test "setting the date back just before a stop or a crash loses none of the downtime" {
  after_correction(1h, nurse => {
    wait(5s)
    if each(false, true) { kill() } else { send_sigterm() }
    wait(30m)
    start([])
    expect longest_wait(nurse) == 32 and nurse.get("/queue").int_at("waiting.0.priority") == 3
    expect conflict(undo(nurse, 2)) == "too_late"
  })
}

type Millis = Int where 0 <= it <= 70_000  // around the minute between two saves
type Jump = Int where -48 <= it <= 48
type Unit = seconds | minutes | hours
type Stop = clean | crash | power_failure

data Setting { after: Millis, by: Jump, unit: Unit }
data Run { settings: [Setting; 2], disk_full_for: Millis?, stop: Stop, down_for: Millis }

fn set_date(setting: Setting) {
  wait(1ms * setting.after)
  move_clock(match setting.unit {
    :seconds => 1s * setting.by
    :minutes => 1m * setting.by
    :hours => 1h * setting.by
  })
}

// Each stop comes as soon after the date is set, or the disk has room again, as README.md allows.
fn play(run: Run) {
  set_date(run.settings[0])
  if run.disk_full_for is not none { set_disk_fault(:full, optional: true) }
  set_date(run.settings[1])
  if run.disk_full_for is some(millis) {
    wait(1ms * millis)
    set_disk_fault(:ok)
  }

  if run.stop is not :clean { wait(5s) }
  match run.stop {
    :clean => send_sigterm()
    :crash => kill()
    :power_failure => power_loss()
  }

  wait(1ms * run.down_for)
  start([])
}

test "however the date is set between stops, a wait and the five and ten minutes keep real time" (
  runs: [Run; 2],
) {
  set_time_limit(120s)
  with_server(() => {
    nurse = log_in("admin")
    for acuity in [4, 1, 1, 1] { _ = arrive(nurse, acuity) }
    for number in [3, 4] { _ = leave(nurse, number) }
    began = Clock.monotonic()
    play(runs[0])

    _ = call_next(nurse, "A")
    _ = clinic.miss(nurse, 1)
    missed_at = Clock.monotonic()
    play(runs[1])

    // Each is looked at half a second before it should turn, and half a second after.
    wait_until(missed_at + 5m - 500ms)
    expect call_next(nurse, "A").int_at("number") == 2
    _ = arrive(nurse, 1)
    wait(1s)
    expect call_next(nurse, "B").int_at("number") == 1
    _ = clinic.miss(nurse, 1)

    wait_until(began + 10m - 500ms)
    expect longest_wait(nurse) == 9 and undo(nurse, 3).status() == 200
    wait(1s)
    expect longest_wait(nurse) == 10 and conflict(undo(nurse, 4)) == "too_late"
  })
}

test "after a start that was ten days behind, the date can be put right while the service runs" {
  with_server(() => {
    nurse = log_in("admin")
    _ = arrive(nurse, 1)
    wait(5m)
    send_sigterm()
    move_clock(-240h)
    start([])
    wait(5m + 10s)
    move_clock(240h)
    start([])
    expect longest_wait(nurse) == 10
  })
}

test "a reading that a full disk refuses neither floods the log nor holds up a stop" {
  with_server(() => {
    set_disk_fault(:full)
    since = scenarios.checkpoint()
    wait(9m)
    began = Clock.monotonic()
    send_sigterm()
    expect Clock.monotonic() - began < 1s and since.exit_codes() == [0]
    expect since.was_logged("the disk is full") and since.log_lines().size <= 30
    set_disk_fault(:ok)
  })
}
