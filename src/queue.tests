import tasks
import server/scenarios { anonymous, kill, move_clock, send_sigterm, start, wait }
import ./clinic { arrive, current_order, leave, log_in, new_screen, numbers_in, with_server }

with scenarios

test "nurses see the most urgent first, and equals in order of arrival" {
  with_server(() => {
    nurse = log_in("admin")
    expect nurse.get("/queue").body == `{"waiting":[]}`
    for acuity in [1, 3, 5, 3, 2] { _ = arrive(nurse, acuity) }
    expect current_order(nurse) == [3, 2, 4, 5, 1]
    expect anonymous().get("/queue").status() == 401
  })
}

test "waiting raises a priority, and counts while the server is down" {
  with_server(() => {
    nurse = log_in("admin")
    arrived_at = arrive(nurse, 1).text_at("arrived_at")
    kill()
    move_clock(46m)
    start([])
    _ = arrive(nurse, 3)

    view = nurse.get("/queue")
    expect view.json_at("waiting.0")
      == json.object()
        .put("number", 1)
        .put("acuity", 1)
        .put("arrived_at", arrived_at)
        .put("minutes_waited", 46)
        .put("priority", 4)
        .finish()
    expect view.int_at("waiting.1.priority") == 4
  })
}

test "AGING_MINUTES sets the aging period" {
  with_server(() => {
    nurse = log_in("admin")
    _ = arrive(nurse, 1)
    start(["AGING_MINUTES=5"])
    move_clock(16m)
    expect nurse.get("/queue").int_at("waiting.0.priority") == 4
  })
}

test "setting the clock back doesn't let a newcomer jump the queue" {
  with_server(() => {
    nurse = log_in("admin")
    _ = arrive(nurse, 2)
    move_clock(-1h)
    _ = arrive(nurse, 2)
    for _ in 0..3 {
      expect current_order(nurse) == [1, 2]
      move_clock(40m)
    }
  })
}

test "a clock that was far ahead stops mattering once the queue has emptied" {
  with_server(() => {
    nurse = log_in("admin")
    move_clock(240h)
    _ = arrive(nurse, 2)
    move_clock(-240h)
    _ = leave(nurse, 1)
    expect arrive(nurse, 2).is_time_near("arrived_at", 0s)
  })
}

test "the screen shows the same order, as ticket numbers alone" {
  with_server(() => {
    (nurse, screen) = (log_in("admin"), new_screen("lobby"))
    for acuity in [1, 3, 5, 3, 2] { _ = arrive(nurse, acuity) }
    _ = clinic.call_to_room(nurse, 2, "A")
    expect screen.get("/screen").body == `{"waiting":[3,4,5,1]}`
    expect nurse.get("/screen").body == `{"waiting":[3,4,5,1]}`
  })
}

test "the screen and the tablets are sent each change" {
  with_server(() => {
    nurse = log_in("admin")
    tablet = nurse.stream("/queue/events")
    screen = new_screen("lobby").stream("/screen/events")
    expect screen.next(100ms).body == `{"waiting":[]}` and numbers_in(tablet.next(100ms)) == []

    for step, order in [[1], [1, 2], [2, 1], [1], List<Int>()] {
      _ = match step {
        0 | 1 => arrive(nurse, 2)
        2 => clinic.rate(nurse, 2, 4)
        3 => clinic.call_to_room(nurse, 2, "A")
        else => leave(nurse, 1)
      }

      shown = screen.next(100ms)
      expect shown.header("event") == "queue" and shown.json_at("waiting") == json.encode(order)
      expect tablet.next(100ms).body == nurse.get("/queue").body
    }
  })
}

test "the screen is sent a new order when waiting alone changes it" {
  with_server(() => {
    nurse = log_in("admin")
    _ = arrive(nurse, 1)
    move_clock(14m + 50s)
    _ = arrive(nurse, 2)
    screen = new_screen("lobby").stream("/screen/events")
    expect screen.read_for(8s).map(event => event.body) == [`{"waiting":[2,1]}`]
    expect screen.read_for(3s).map(event => event.body) == [`{"waiting":[1,2]}`]
  })
}

test "the screen isn't told of a reassessment that leaves the order as it was" {
  with_server(() => {
    nurse = log_in("admin")
    _ = arrive(nurse, 1)
    screen = new_screen("lobby").stream("/screen/events")
    _ = clinic.rate(nurse, 1, 5)
    expect screen.read_for(5s).map(event => event.body) == [`{"waiting":[1]}`]
  })
}

test "when several nurses act at once, the screen ends up with the current order" {
  with_server(() => {
    nurse = log_in("admin")
    for _ in 0..3 { _ = arrive(nurse, 2) }
    screen = new_screen("lobby").stream("/screen/events")
    _ = simulate(
      only: [],
      () => tasks.all(
        () => arrive(nurse, 3),
        () => clinic.rate(nurse, 3, 5),
        () => leave(nurse, 1),
      ),
    )

    expect screen.read_for(2s).last()?.body == `{"waiting":[3,4,2]}`
  })
}

test "a stream ends as soon as its key is revoked, or its nurse is removed" {
  with_server(() => {
    (admin, key, ann_id) = (log_in("admin"), clinic.issue_key("lobby"), clinic.hire("ann"))
    streams = [
      clinic.screen_with(key).stream("/screen/events"),
      log_in("ann").stream("/queue/events"),
    ]
    for live in streams { expect live.next(100ms).body == `{"waiting":[]}` }

    _ = admin.delete("/screen-keys/{key.text_at("id")}")
    _ = admin.delete("/nurses/{ann_id}")
    _ = arrive(admin, 3)
    for live in streams {
      expect live.wait_for_close(2s) is not none
      expect live.next(0s).end is :truncated
    }
  })
}
