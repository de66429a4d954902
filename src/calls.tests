// Calling patients to rooms, and how a call ends.
import json
import server/scenarios { kill, move_clock, start, wait }
import ./clinic {
  answer, arrive, call_to, conflict, current_order, leave, log_in, miss, move_to, new_screen, rate,
  with_server,
}

with scenarios

test "a called patient leaves the queue and takes the room, until they're gone" {
  with_server(() => {
    (nurse, screen) = (log_in("admin"), new_screen("lobby"))
    arrived_at = arrive(nurse, 2).text_at("arrived_at")
    _ = arrive(nurse, 4)
    ticket = json.object().put("number", 1).put("acuity", 2).put("arrived_at", arrived_at)
    called = call_to(nurse, 1, " A ")
    expect called.status() == 200
    expect called.body == ticket.put("status", "called").put("room", "A").finish()

    wait(48h)
    expect nurse.get("/tickets/1").body == called.body and current_order(nurse) == [2]
    expect screen.get("/screen").body == `{"waiting":[2],"called":[1]}`
    expect conflict(call_to(nurse, 2, "a")) == "room_taken"

    if each(false, true) {
      expect answer(nurse, 1).body == ticket.put("status", "in_room").put("room", "A").finish()
      expect conflict(call_to(nurse, 2, "a")) == "room_taken"
    }

    expect leave(nurse, 1).body == ticket.put("status", "gone").finish()
    expect screen.get("/screen").body == `{"waiting":[2],"called":[]}`
    expect conflict(answer(nurse, 1)) == "not_called" and answer(nurse, 3).status() == 404
    expect call_to(nurse, 2, "a").text_at("room") == "a"
  })
}

test "the screen has the latest call first, even after a restart with the date set back" {
  with_server(() => {
    nurse = log_in("admin")
    for _ in 0..3 { _ = arrive(nurse, 2) }
    wait(30s)
    for number in [2, 3] { _ = call_to(nurse, number, "Bay {number}") }
    kill()
    move_clock(-1h)
    start([])
    _ = call_to(nurse, 1, "Bay 1")
    expect nurse.get("/screen").body == `{"waiting":[],"called":[1,3,2]}`
  })
}

test "a call's room has to follow the rules for a name, and its number has to be whole" {
  with_server(() => {
    nurse = log_in("admin")
    given = arrive(nurse, 2)
    for room in ["", " ", "é".repeat(41), "A\t", "2\u{200b}"] {
      expect call_to(nurse, 1, room).status() == 400
    }

    for body in [`{"number":1}`, `{"room":"A","number":"1"}`, `{"room":"A","ticket":1}`] {
      expect nurse.post("/calls", body).status() == 400
    }

    for number in [0, -1, 2] { expect call_to(nurse, number, "A").status() == 404 }
    expect nurse.get("/tickets/1").body == given.body
  })
}

test "however many calls a patient misses, they keep their arrival time and all of their wait" {
  with_server(() => {
    nurse = log_in("admin")
    given = arrive(nurse, 2)
    for missed in 1..=3 {
      _ = call_to(nurse, 1, "A")
      wait(5m)
      _ = arrive(nurse, 2)
      expect miss(nurse, 1).body == given.body and nurse.get("/rooms").body == `{"rooms":[]}`
      expect conflict(miss(nurse, 1)) == "not_called" and conflict(answer(nurse, 1)) == "not_called"

      view = nurse.get("/queue")
      expect view.int_at("waiting.0.number") == 1
      expect view.int_at("waiting.0.minutes_waited") == 5 * missed
      expect view.int_at("waiting.0.missed_calls") == missed
    }

    _ = leave(nurse, 1)
    expect conflict(miss(nurse, 1)) == "not_called" and miss(nurse, 9).status() == 404
  })
}

test "a restart with the date set back doesn't put a newcomer ahead of a called patient" {
  with_server(() => {
    nurse = log_in("admin")
    wait(50s)  // The stopwatch was last saved at the start.
    _ = arrive(nurse, 2)
    _ = call_to(nurse, 1, "A")
    kill()
    move_clock(-1h)
    start([])
    _ = arrive(nurse, 2)
    _ = miss(nurse, 1)
    expect current_order(nurse) == [1, 2]
  })
}
