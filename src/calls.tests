// Calling patients to rooms, and how a call ends.
import json
import tasks
import server/scenarios { TestClient, kill, move_clock, power_loss, start, wait }
import ./clinic {
  Outcome, answer, arrive, call_next, call_to, conflict, current_order, end_call_to, expect_changed,
  leave, log_in, miss, move_to, new_screen, open_streams, outcome, rate, wait_until, with_server,
}

with scenarios

test "a called patient leaves the queue and takes the room, until they're gone" {
  with_server(() => {
    (nurse, screen) = (log_in("admin"), new_screen("lobby"))
    arrived_at = arrive(nurse, 2).text_at("arrived_at")
    _ = arrive(nurse, 4)
    ticket = json.object().put("number", 1).put("acuity", 2).put("arrived_at", arrived_at)
    called = call_to(nurse, 1, " A ")
    expect called.status() == 200
    expect called.body == ticket.put("status", "called").put("room", "A").finish()

    wait(48h)
    expect nurse.get("/tickets/1").body == called.body and current_order(nurse) == [2]
    expect screen.get("/screen").body == `{"waiting":[2],"called":[1]}`
    expect conflict(call_to(nurse, 2, "a")) == "room_taken"

    if each(false, true) {
      expect answer(nurse, 1).body == ticket.put("status", "in_room").put("room", "A").finish()
      expect conflict(call_to(nurse, 2, "a")) == "room_taken"
    }

    expect leave(nurse, 1).body == ticket.put("status", "gone").finish()
    expect screen.get("/screen").body == `{"waiting":[2],"called":[]}`
    expect conflict(answer(nurse, 1)) == "not_called" and answer(nurse, 3).status() == 404
    expect call_to(nurse, 2, "a").text_at("room") == "a"
  })
}

test "the screen has the latest call first, even after a restart with the date set back" {
  with_server(() => {
    nurse = log_in("admin")
    for _ in 0..3 { _ = arrive(nurse, 2) }
    wait(30s)
    for number in [2, 3] { _ = call_to(nurse, number, "Bay {number}") }
    kill()
    move_clock(-1h)
    start([])
    _ = call_to(nurse, 1, "Bay 1")
    expect nurse.get("/screen").body == `{"waiting":[],"called":[1,3,2]}`
  })
}

test "a call needs a room, and any number has to be a real ticket's" {
  with_server(() => {
    nurse = log_in("admin")
    given = arrive(nurse, 2)
    for body in [`{"number":1}`, `{"room":"A","number":"1"}`, `{"room":"A","ticket":1}`] {
      expect nurse.post("/calls", body).status() == 400
    }

    for number in [0, -1, 2] { expect call_to(nurse, number, "A").status() == 404 }
    expect nurse.get("/tickets/1").body == given.body
  })
}

test "however many calls a patient misses, they keep their arrival time and all of their wait" {
  with_server(() => {
    nurse = log_in("admin")
    given = arrive(nurse, 2)
    for missed in 1..=3 {
      _ = call_to(nurse, 1, "A")
      wait(5m)
      _ = arrive(nurse, 2)
      expect miss(nurse, 1).body == given.body and nurse.get("/rooms").body == `{"rooms":[]}`
      expect conflict(miss(nurse, 1)) == "not_called" and conflict(answer(nurse, 1)) == "not_called"

      view = nurse.get("/queue")
      expect view.int_at("waiting.0.number") == 1
      expect view.int_at("waiting.0.minutes_waited") == 5 * missed
      expect view.int_at("waiting.0.missed_calls") == missed
    }

    _ = leave(nurse, 1)
    expect conflict(miss(nurse, 1)) == "not_called" and miss(nurse, 9).status() == 404
  })
}

test "a restart with the date set back doesn't put a newcomer ahead of a called patient" {
  with_server(() => {
    nurse = log_in("admin")
    wait(50s)  // The stopwatch was last saved at the start.
    _ = arrive(nurse, 2)
    _ = call_to(nurse, 1, "A")
    kill()
    move_clock(-1h)
    start([])
    _ = arrive(nurse, 2)
    _ = miss(nurse, 1)
    expect current_order(nurse) == [1, 2]
  })
}

test "a late answer or miss that names its room doesn't end a call to another" {
  with_server(() => {
    nurse = log_in("admin")
    for _ in 0..2 { _ = arrive(nurse, 3) }
    _ = call_next(nurse, "A")
    _ = miss(nurse, 1)
    called = call_to(nurse, 1, "B")
    for ending in ["answered", "missed"] {
      expect conflict(end_call_to(nurse, 1, "A", ending)) == "wrong_room"
    }

    expect nurse.get("/tickets/1").body == called.body
    expect nurse.get("/screen").body == `{"waiting":[2],"called":[1]}`

    answered = end_call_to(nurse, 1, " b ", "answered")
    expect answered.text_at("status") == "in_room" and answered.text_at("room") == "B"
    expect conflict(end_call_to(nurse, 1, "A", "answered")) == "not_called"
  })
}

test "an answer's or a miss's room is optional, but a malformed body is refused" {
  with_server(() => {
    nurse = log_in("admin")
    _ = arrive(nurse, 3)
    called = call_to(nurse, 1, "A")
    for ending in ["answered", "missed"] {
      for body in [`{"room":7}`, `{"rom":"B"}`, `{"room"`, "[]"] {
        for number in [1, 9] {
          expect nurse.post("/tickets/{number}/{ending}", body).status() == 400
        }
      }

      expect end_call_to(nurse, 9, "A", ending).status() == 404
    }

    expect nurse.get("/tickets/1").body == called.body
    expect end_call_to(nurse, 1, "a", "missed").text_at("status") == "waiting"
    expect nurse.get("/queue").int_at("waiting.0.missed_calls") == 1

    body = each("", `{}`, `{"room":null}`)
    _ = call_to(nurse, 1, "C")
    expect nurse.post("/tickets/1/missed", body).text_at("status") == "waiting"
    _ = call_to(nurse, 1, "B")
    answered = nurse.post("/tickets/1/answered", body)
    expect answered.text_at("status") == "in_room" and answered.text_at("room") == "B"
  })
}

// Calls the next to the room, and returns their number.
fn next_to(nurse: TestClient, room: Str) -> Int { call_next(nurse, room).int_at("number") }

// Leaves ticket 2 called to A, 1 called to B, and 3 waiting.
fn call_two_of_three(nurse: TestClient) {
  for acuity in [2, 4, 2] { _ = arrive(nurse, acuity) }
  for (typed, number, room) in [("A", 2, "A"), (" B ", 1, "B")] {
    called = call_next(nurse, typed)
    expect called.status() == 200 and called.int_at("number") == number
    expect called.text_at("status") == "called" and called.text_at("room") == room
  }
}

test "calling the next takes the first in the order, whom the screen and the tablets then show" {
  with_server(() => {
    (nurse, screen) = (clinic.new_nurse("ann"), new_screen("lobby"))
    call_two_of_three(nurse)
    expect screen.get("/screen").body == `{"waiting":[3],"called":[1,2]}`
    expect current_order(nurse) == [3]

    first = `{"number":1,"acuity":2,"status":"called","room":"B"}`
    second = `{"number":2,"acuity":4,"status":"called","room":"A"}`
    expect nurse.get("/rooms").body == `{"rooms":[` + "{first},{second}" + `]}`
  })
}

test "both streams announce a call, and its end" {
  with_server(() => {
    (nurse, screen) = (log_in("admin"), new_screen("lobby"))
    _ = arrive(nurse, 2)
    streams = open_streams(nurse, screen)

    _ = call_next(nurse, "A")
    expect_changed(streams)

    ended = nurse.post("/tickets/1/{each("answered", "missed", "gone")}", "")
    expect ended.status() == 200
    expect_changed(streams)
  })
}

test "a refusal changes nothing, and the first that applies is given" {
  with_server(() => {
    nurse = log_in("admin")
    call_two_of_three(nurse)
    views = ["/screen", "/queue", "/rooms"]
    shown = views.map(path => nurse.get(path).body)
    for refused in [call_next(nurse, "a"), move_to(nurse, 3, "b"), call_to(nurse, 3, "b")] {
      expect conflict(refused) == "room_taken"
    }

    for refused in [call_to(nurse, 2, "B"), move_to(nurse, 2, "C"), rate(nurse, 2, 5)] {
      expect conflict(refused) == "not_waiting"
    }

    expect call_to(nurse, 9, "A").status() == 404 and call_to(nurse, 9, "a\nb").status() == 400
    expect views.map(path => nurse.get(path).body) == shown

    answered = answer(nurse, 2)
    expect answered.text_at("status") == "in_room" and answered.text_at("room") == "A"
    expect nurse.get("/screen").json_at("called") == "[1]"
    expect conflict(call_next(nurse, "A")) == "room_taken"
    for number in [2, 3] {
      expect conflict(answer(nurse, number)) == "not_called"
      expect conflict(miss(nurse, number)) == "not_called"
    }

    _ = leave(nurse, 2)
    last = call_next(nurse, "a")
    expect last.int_at("number") == 3 and last.text_at("room") == "a"
    expect conflict(call_next(nurse, "B")) == "room_taken"
    expect conflict(call_next(nurse, "C")) == "nobody_waiting"
  })
}

test "a call whose number is null calls the next" {
  with_server(() => {
    nurse = log_in("admin")
    for acuity in [2, 4] { _ = arrive(nurse, acuity) }
    expect nurse.post("/calls", `{"room":"A","number":null}`).int_at("number") == 2
  })
}

test "a missed patient keeps their place, but calling the next passes over them for five minutes" {
  with_server(() => {
    nurse = log_in("admin")
    arrived_at = arrive(nurse, 1).text_at("arrived_at")
    wait(44m)
    expect next_to(nurse, "A") == 1
    for _ in 0..2 { _ = arrive(nurse, 3) }
    wait(2m)
    expect miss(nurse, 1).status() == 200
    missed_at = Clock.monotonic()

    expect nurse.get("/rooms").body == `{"rooms":[]}`
    expect nurse.get("/screen").body == `{"waiting":[1,2,3],"called":[]}`
    view = nurse.get("/queue")
    expect view.text_at("waiting.0.arrived_at") == arrived_at
    expect view.int_at("waiting.0.minutes_waited") == 46
    for at, missed_calls in [1, 0, 0] {
      expect view.int_at("waiting.{at}.priority") == 4
      expect view.int_at("waiting.{at}.missed_calls") == missed_calls
    }

    wait(2m)
    match each("nothing", "restart", "date") {
      "restart" => start([])
      "date" => move_clock(1h)
      else => {}
    }

    wait_until(missed_at + 5m - 1s)
    expect next_to(nurse, "A") == 2
    wait(1s)
    expect next_to(nurse, "B") == 1
  })
}

test "an emergency isn't passed over, nor is anyone called by number, nor is everyone" {
  with_server(() => {
    nurse = log_in("admin")
    for acuity in [5, 4, 1] { _ = arrive(nurse, acuity) }
    expect next_to(nurse, "A") == 1 and miss(nurse, 1).status() == 200
    expect next_to(nurse, "A") == 1 and leave(nurse, 1).status() == 200
    expect nurse.get("/screen").body == `{"waiting":[2,3],"called":[]}`

    for number in [2, 3, 2] {
      expect next_to(nurse, "A") == number and miss(nurse, number).status() == 200
    }

    expect nurse.get("/queue").int_at("waiting.0.missed_calls") == 2
    _ = arrive(nurse, 1)
    expect current_order(nurse) == [2, 3, 4]
    expect call_to(nurse, 3, "A").int_at("number") == 3 and miss(nurse, 3).status() == 200
    expect next_to(nurse, "A") == 4 and miss(nurse, 4).status() == 200

    _ = arrive(nurse, 1)
    _ = rate(nurse, 3, 5)
    expect next_to(nurse, "A") == 3
  })
}

test "the five minutes count from the latest miss, and go on at once after any restart" {
  with_server(() => {
    nurse = log_in("admin")
    for acuity in [4, 1, 1] { _ = arrive(nurse, acuity) }
    for _ in 0..2 {
      wait(2m + 25s)  // The second miss comes 50 seconds after the stopwatch was saved.
      _ = call_to(nurse, 1, "A")
      _ = miss(nurse, 1)
    }

    kill()
    move_clock(-1h)
    start([])
    wait(5m - 2s)
    expect next_to(nurse, "A") == 2
    wait(2s)
    expect next_to(nurse, "B") == 1
  })
}

fn call_ten_at_once(nurse: TestClient, rooms: [Text]) -> List<Outcome> {
  for acuity in [1, 3, 4, 3, 2] { _ = arrive(nurse, acuity) }
  replies = simulate(only: [], () => tasks.map_index(10, at => call_next(nurse, rooms[at])))
  replies.map(reply => outcome(reply))
}

test "ten calls at once to different rooms get different patients, until nobody is waiting" {
  with_server(() => {
    outcomes = call_ten_at_once(log_in("admin"), List.filled_by(10, at => "Bay {at}"))
    for number in 1..=5 { expect outcomes.has(:ticket(200, number, "called")) }
    expect outcomes.count(got => got == :refused(409, "nobody_waiting")) == 5
    expect log_in("admin").get("/screen").json_at("called") == "[1,5,4,2,3]"
  })
}

test "of ten calls at once to one room, one gets the first in the order" {
  with_server(() => {
    outcomes = call_ten_at_once(log_in("admin"), List.filled_by(10, _ => "A"))
    expect outcomes.has(:ticket(200, 3, "called"))
    expect outcomes.count(got => got == :refused(409, "room_taken")) == 9
  })
}

test "a call races a move for a room, and an answer races a miss, and one of each wins" {
  with_server(() => {
    nurse = log_in("admin")
    for _ in 0..3 { _ = arrive(nurse, 2) }
    _ = call_to(nurse, 3, "B")
    (called, moved, answered, missed) = simulate(
      only: [],
      () => tasks.all(
        () => outcome(call_to(nurse, 1, "A")),
        () => outcome(move_to(nurse, 2, "a")),
        () => outcome(answer(nurse, 3)),
        () => outcome(miss(nurse, 3)),
      ),
    )

    order = current_order(nurse)
    if order.has(2) {
      expect called == :ticket(200, 1, "called") and moved == :refused(409, "room_taken")
    } else {
      expect moved == :ticket(200, 2, "in_room") and called == :refused(409, "room_taken")
    }

    if order.has(3) {
      expect missed == :ticket(200, 3, "waiting") and answered == :refused(409, "not_called")
    } else {
      expect answered == :ticket(200, 3, "in_room") and missed == :refused(409, "not_called")
    }
  })
}

test "an answer for one room races a miss and a call to another, and never ends that call" {
  with_server(() => {
    nurse = log_in("admin")
    _ = arrive(nurse, 2)
    _ = call_to(nurse, 1, "A")
    (answered, recalled) = simulate(
      only: [],
      () => tasks.all(
        () => outcome(end_call_to(nurse, 1, "A", "answered")),
        () => {
          _ = end_call_to(nurse, 1, "A", "missed")
          outcome(call_to(nurse, 1, "B"))
        },
      ),
    )

    ticket = nurse.get("/tickets/1")
    shown = [ticket.text_at("status"), ticket.text_at("room")]
    if answered == :ticket(200, 1, "in_room") {
      expect recalled == :refused(409, "not_waiting") and shown == ["in_room", "A"]
    } else {
      expect answered is :refused(409, "not_called" | "wrong_room")
      expect recalled == :ticket(200, 1, "called") and shown == ["called", "B"]
    }
  })
}

fn call_once(nurse: TestClient, room: Str) -> scenarios.Reply {
  call_next(nurse.with_header("idempotency-key", "call-{room}"), room)
}

test "a retried call gets the same patient, who is still called after a kill" {
  with_server(() => {
    nurse = log_in("admin")
    for _ in 0..2 { _ = arrive(nurse, 3) }
    for _ in 0..2 { expect call_once(nurse, "A").int_at("number") == 1 }
    kill()
    start([])
    expect nurse.get("/screen").body == `{"waiting":[2],"called":[1]}`
    expect conflict(move_to(nurse, 2, "A")) == "room_taken"

    // Even once the room is free again, a late retry calls nobody.
    _ = leave(nurse, 1)
    expect call_once(nurse, "A").int_at("number") == 1 and current_order(nurse) == [2]
  })
}

test "whatever fails, a call or its end is kept once it's confirmed, and a retry calls nobody else" {
  with_server(() => {
    nurse = log_in("admin")
    for _ in 0..5 { _ = arrive(nurse, 2) }
    for number in [4, 5] { _ = call_to(nurse, number, "Bay {number}") }
    (to_a, to_b, answered, missed) = simulate(
      () => tasks.all(
        () => call_once(nurse, "A"),
        () => call_once(nurse, "B"),
        () => answer(nurse, 4),
        () => miss(nurse, 5),
      )
    )

    power_loss()
    start([])
    if answered.end is :status(200) { expect nurse.get("/tickets/4").body == answered.body }
    if missed.end is :status(200) { expect nurse.get("/queue").contains(`"missed_calls":1`) }
    for (room, first) in [("A", to_a), ("B", to_b)] {
      retried = call_once(nurse, room)
      expect nurse.get("/tickets/{retried.int_at("number")}").text_at("room") == room
      if first.end is :status(200) { expect retried.body == first.body }
    }

    expect current_order(nurse).filter(number => number <= 3) == [3]
  })
}
