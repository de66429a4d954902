import server/scenarios { anonymous, kill, move_clock, start }
import ./clinic { arrive, current_order, leave, log_in, new_screen, with_server }

with scenarios

test "nurses see the most urgent first, and equals in order of arrival" {
  with_server(() => {
    nurse = log_in("admin")
    expect nurse.get("/queue").body == `{"waiting":[]}`
    for acuity in [1, 3, 5, 3, 2] { _ = arrive(nurse, acuity) }
    expect current_order(nurse) == [3, 2, 4, 5, 1]
    expect anonymous().get("/queue").status() == 401
  })
}

test "waiting raises a priority, and counts while the server is down" {
  with_server(() => {
    nurse = log_in("admin")
    arrived_at = arrive(nurse, 1).text_at("arrived_at")
    kill()
    move_clock(46m)
    start([])
    _ = arrive(nurse, 3)

    view = nurse.get("/queue")
    expect view.json_at("waiting.0")
      == json.object()
        .put("number", 1)
        .put("acuity", 1)
        .put("arrived_at", arrived_at)
        .put("minutes_waited", 46)
        .put("priority", 4)
        .finish()
    expect view.int_at("waiting.1.priority") == 4
  })
}

test "AGING_MINUTES sets the aging period" {
  with_server(() => {
    nurse = log_in("admin")
    _ = arrive(nurse, 1)
    start(["AGING_MINUTES=5"])
    move_clock(16m)
    expect nurse.get("/queue").int_at("waiting.0.priority") == 4
  })
}

test "setting the clock back doesn't let a newcomer jump the queue" {
  with_server(() => {
    nurse = log_in("admin")
    _ = arrive(nurse, 2)
    move_clock(-1h)
    _ = arrive(nurse, 2)
    for _ in 0..3 {
      expect current_order(nurse) == [1, 2]
      move_clock(40m)
    }
  })
}

test "a clock that was far ahead stops mattering once the queue has emptied" {
  with_server(() => {
    nurse = log_in("admin")
    move_clock(240h)
    _ = arrive(nurse, 2)
    move_clock(-240h)
    _ = leave(nurse, 1)
    expect arrive(nurse, 2).is_time_near("arrived_at", 0s)
  })
}

test "the screen shows the same order, as ticket numbers alone" {
  with_server(() => {
    (nurse, screen) = (log_in("admin"), new_screen("lobby"))
    for acuity in [1, 3, 5, 3, 2] { _ = arrive(nurse, acuity) }
    _ = clinic.call_to_room(nurse, 2, "A")
    expect screen.get("/screen").body == `{"waiting":[3,4,5,1]}`
    expect nurse.get("/screen").body == `{"waiting":[3,4,5,1]}`
  })
}
