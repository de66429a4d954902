import tasks
import server/scenarios { TestClient, anonymous, power_loss, start }
import ./clinic { arrive, log_in, with_server }

with scenarios

test "patients get rising ticket numbers, even across a power failure" {
  with_server(() => {
    nurse = log_in("admin")
    first = arrive(nurse, 3)
    expect first.status() == 201 and first.int_at("number") == 1 and first.int_at("acuity") == 3
    expect first.is_time_near("arrived_at", 0s)

    power_loss()
    start([])
    expect arrive(nurse, 1).int_at("number") == 2
  })
}

test "a check-in needs a login, and an acuity from 1 to 5" {
  with_server(() => {
    nurse = log_in("admin")
    expect arrive(anonymous(), 3).status() == 401
    for body in [`{"acuity":0}`, `{"acuity":6}`, `{"acuity":2.5}`, `{}`] {
      expect nurse.post("/tickets", body).status() == 400
    }

    expect arrive(nurse, 5).int_at("number") == 1
  })
}

fn arrive_once(nurse: TestClient, patient: Int) -> scenarios.Reply {
  arrive(nurse.with_header("idempotency-key", "patient-{patient}"), patient + 1)
}

test "whatever fails, a ticket that was given is kept, and a retry doesn't give a second" {
  with_server(() => {
    nurse = log_in("admin")
    replies = simulate(() => tasks.map_index(3, patient => arrive_once(nurse, patient)))

    numbers = tasks.map_index(3, patient => arrive_once(nurse, patient).int_at("number"))
    expect numbers.sorted() == [1, 2, 3]
    for patient, reply in replies {
      if reply.end is :status(201) { expect reply.int_at("number") == numbers[patient] }
    }
  })
}
