import json
import tasks
import server/scenarios { TestClient, anonymous, power_loss, start, wait }
import ./clinic { arrive, conflict, move_to, current_order, leave, log_in, rate, with_server }

with scenarios

test "patients get rising ticket numbers, even across a power failure" {
  with_server(() => {
    nurse = log_in("admin")
    first = arrive(nurse, 3)
    expect first.status() == 201 and first.int_at("number") == 1 and first.int_at("acuity") == 3
    expect first.is_time_near("arrived_at", 0s)

    power_loss()
    start([])
    expect arrive(nurse, 1).int_at("number") == 2
  })
}

test "a check-in needs a login, and an acuity from 1 to 5" {
  with_server(() => {
    nurse = log_in("admin")
    expect arrive(anonymous(), 3).status() == 401
    for body in [`{"acuity":0}`, `{"acuity":6}`, `{"acuity":2.5}`, `{}`] {
      expect nurse.post("/tickets", body).status() == 400
    }

    expect arrive(nurse, 5).int_at("number") == 1
  })
}

fn arrive_once(nurse: TestClient, patient: Int) -> scenarios.Reply {
  arrive(nurse.with_header("idempotency-key", "patient-{patient}"), patient + 1)
}

test "whatever fails, a ticket that was given is kept, and a retry doesn't give a second" {
  with_server(() => {
    nurse = log_in("admin")
    replies = simulate(() => tasks.map_index(3, patient => arrive_once(nurse, patient)))

    numbers = tasks.map_index(3, patient => arrive_once(nurse, patient).int_at("number"))
    expect numbers.sorted() == [1, 2, 3]
    for patient, reply in replies {
      if reply.end is :status(201) { expect reply.int_at("number") == numbers[patient] }
    }
  })
}

test "a check-in's idempotency key lasts a day, and belongs to one nurse" {
  with_server(() => {
    (ann, bo) = (clinic.new_nurse("ann"), clinic.new_nurse("bo"))
    expect arrive_once(ann, 0).int_at("number") == 1 and arrive_once(bo, 0).int_at("number") == 2
    wait(23h)
    expect arrive_once(log_in("ann"), 0).int_at("number") == 1
    wait(2h)
    expect arrive_once(ann, 0).int_at("number") == 3
  })
}

test "a reassessed patient keeps the time that they've waited" {
  with_server(() => {
    nurse = log_in("admin")
    arrived_at = arrive(nurse, 1).text_at("arrived_at")
    wait(31m)
    _ = arrive(nurse, 3)
    expect current_order(nurse) == [2, 1]

    raised = rate(nurse, 1, 3)
    expect raised.int_at("acuity") == 3 and raised.text_at("arrived_at") == arrived_at
    expect nurse.get("/tickets/1").body == raised.body
    view = nurse.get("/queue")
    expect view.int_at("waiting.0.number") == 1 and view.int_at("waiting.0.minutes_waited") == 31
    expect view.int_at("waiting.0.priority") == 6

    expect rate(nurse, 1, 2).text_at("arrived_at") == arrived_at
    expect current_order(nurse) == [1, 2]  // They tie at 4, and ticket 1 came first.
  })
}

test "a reassessment needs a real ticket and a real acuity" {
  with_server(() => {
    nurse = log_in("admin")
    given = arrive(nurse, 2)
    expect rate(nurse, 2, 3).status() == 404 and nurse.get("/tickets/2").status() == 404
    expect rate(nurse, 1, 6).status() == 400
    expect nurse.put("/tickets/1/acuity", `{"acuity":3,"arrived_at":"2027-01-01T00:00:00Z"}`)
        .status()
      == 400
    expect nurse.get("/tickets/1").body == given.body
  })
}

test "a patient who is in a room or gone leaves the queue, and can't be reassessed or moved" {
  with_server(() => {
    nurse = log_in("admin")
    for _ in 0..3 { expect arrive(nurse, 2).text_at("status") == "waiting" }
    moved = move_to(nurse, 2, "Exam 1")
    expect moved.text_at("status") == "in_room" and moved.text_at("room") == "Exam 1"
    expect leave(nurse, 1).text_at("status") == "gone"

    for number in [1, 2] {
      for refused in [rate(nurse, number, 5), move_to(nurse, number, "Exam 2")] {
        expect refused.status() == 409 and refused.text_at("error") == "not_waiting"
      }
    }

    power_loss()
    start([])
    expect current_order(nurse) == [3] and nurse.get("/tickets/2").body == moved.body
    for _ in 0..2 { expect leave(nurse, 2).text_at("status") == "gone" }
    expect arrive(nurse, 2).int_at("number") == 4
  })
}

test "a patient who is moved or marked gone keeps their acuity, and a gone one has no room" {
  with_server(() => {
    nurse = log_in("admin")
    arrived_at = arrive(nurse, 4).text_at("arrived_at")
    ticket = json.object().put("number", 1).put("acuity", 4).put("arrived_at", arrived_at)
    if each(false, true) {
      expect move_to(nurse, 1, "A").body
        == ticket.put("status", "in_room").put("room", "A").finish()
    }

    gone = ticket.put("status", "gone").finish()
    expect leave(nurse, 1).body == gone and nurse.get("/tickets/1").body == gone
  })
}

test "a move or a departure needs a real ticket" {
  with_server(() => {
    nurse = log_in("admin")
    _ = arrive(nurse, 2)
    expect move_to(nurse, 2, "A").status() == 404 and leave(nurse, 2).status() == 404
  })
}

test "when two nurses move the same patient as a third reassesses them, only one gets them" {
  with_server(() => {
    nurse = log_in("admin")
    _ = arrive(nurse, 2)
    (to_a, to_b, rated) = simulate(
      only: [],
      () => tasks.all(
        () => move_to(nurse, 1, "A").status(),
        () => move_to(nurse, 1, "B").status(),
        () => rate(nurse, 1, 4).status(),
      ),
    )

    ticket = nurse.get("/tickets/1")
    expect (to_a, to_b) == if ticket.text_at("room") == "A" { (200, 409) } else { (409, 200) }
    expect (rated, ticket.int_at("acuity")) is (200, 4) | (409, 2)
    expect current_order(nurse).is_empty()
  })
}

test "nobody is moved to a taken room, and nobody is moved to their own twice" {
  with_server(() => {
    nurse = log_in("admin")
    for _ in 0..2 { _ = arrive(nurse, 2) }
    expect move_to(nurse, 1, "A").status() == 200
    expect conflict(move_to(nurse, 2, "A")) == "room_taken" and current_order(nurse) == [2]
    expect conflict(move_to(nurse, 1, "A")) == "not_waiting"
    expect move_to(nurse, 3, "A").status() == 404

    _ = leave(nurse, 1)
    expect move_to(nurse, 2, "A").status() == 200
  })
}

test "whatever fails, what a nurse was told is done stays done, and only one gets a patient" {
  with_server(() => {
    nurse = log_in("admin")
    for _ in 0..3 { _ = arrive(nurse, 2) }
    (to_a, to_b, rated, left) = simulate(
      () => tasks.all(
        () => move_to(nurse, 1, "A"),
        () => move_to(nurse, 1, "B"),
        () => rate(nurse, 2, 4),
        () => leave(nurse, 3),
      )
    )

    power_loss()
    start([])
    if to_a.end is :status(200) { expect nurse.get("/tickets/1").text_at("room") == "A" }
    if to_b.end is :status(200) { expect nurse.get("/tickets/1").text_at("room") == "B" }
    if rated.end is :status(200) { expect nurse.get("/tickets/2").int_at("acuity") == 4 }
    if left.end is :status(200) { expect nurse.get("/tickets/3").text_at("status") == "gone" }
    expect current_order(nurse).count(number => number == 2) == 1
  })
}
