import tasks
import time
import server/scenarios { anonymous, kill, start, wait }
import ./clinic {
  arrive, current_order, expect_changed, leave, log_in, new_screen, open_streams, with_server,
}

with scenarios

test "nurses see the most urgent first, and equals in order of arrival" {
  with_server(() => {
    nurse = log_in("admin")
    expect nurse.get("/queue").body == `{"waiting":[]}`
    for acuity in [1, 3, 5, 3, 2] { _ = arrive(nurse, acuity) }
    expect current_order(nurse) == [3, 2, 4, 5, 1]
    expect anonymous().get("/queue").status() == 401
  })
}

test "waiting raises a priority, and counts while the server is down" {
  with_server(() => {
    nurse = log_in("admin")
    arrived_at = arrive(nurse, 1).text_at("arrived_at")
    kill()
    wait(46m)
    start([])
    _ = arrive(nurse, 3)

    view = nurse.get("/queue")
    expect view.json_at("waiting.0")
      == json.object()
        .put("number", 1)
        .put("acuity", 1)
        .put("arrived_at", arrived_at)
        .put("minutes_waited", 46)
        .put("priority", 4)
        .put("missed_calls", 0)
        .finish()
    expect view.int_at("waiting.1.priority") == 4
  })
}

test "AGING_MINUTES sets the aging period" {
  with_server(() => {
    nurse = log_in("admin")
    _ = arrive(nurse, 1)
    start(["AGING_MINUTES=5"])
    wait(16m)
    expect nurse.get("/queue").int_at("waiting.0.priority") == 4
  })
}

test "the screen and the tablets go by the same aging period, and are told when it runs out" {
  minutes = each(1, 5, 40)
  with_server(() => {
    start(["AGING_MINUTES={minutes}"])
    (nurse, screen) = (log_in("admin"), new_screen("lobby"))
    _ = arrive(nurse, 1)
    wait(1m * minutes - 10s)
    _ = arrive(nurse, 2)
    streams = [screen.stream("/screen/events"), nurse.stream("/queue/events")]

    wait(8s)
    expect streams.all(live => live.read_for(0s).size == 1)
    expect screen.get("/screen").body == `{"waiting":[2,1],"called":[]}`
      and current_order(nurse) == [2, 1]

    wait(3s)
    expect streams.all(live => live.read_for(0s).size == 1)
    expect screen.get("/screen").body == `{"waiting":[1,2],"called":[]}`
      and current_order(nurse) == [1, 2]
  })
}

test "the screen shows the same order, as ticket numbers alone" {
  with_server(() => {
    (nurse, screen) = (log_in("admin"), new_screen("lobby"))
    for acuity in [1, 3, 5, 3, 2] { _ = arrive(nurse, acuity) }
    _ = clinic.move_to(nurse, 2, "A")
    expect screen.get("/screen").body == `{"waiting":[3,4,5,1],"called":[]}`
    expect nurse.get("/screen").body == `{"waiting":[3,4,5,1],"called":[]}`
  })
}

test "nurses see who is in a room, by ticket number" {
  with_server(() => {
    nurse = log_in("admin")
    expect nurse.get("/rooms").body == `{"rooms":[]}`
    for acuity in [1, 3, 5, 2] { _ = arrive(nurse, acuity) }
    for (number, room) in [(3, "A"), (4, "C"), (1, "b")] { _ = clinic.move_to(nurse, number, room) }
    _ = leave(nurse, 4)

    first = `{"number":1,"acuity":1,"status":"in_room","room":"b"}`
    second = `{"number":3,"acuity":5,"status":"in_room","room":"A"}`
    expect nurse.get("/rooms").json_at("rooms") == "[{first},{second}]"
  })
}

test "the screen and the tablets are told of each change" {
  with_server(() => {
    (nurse, screen) = (log_in("admin"), new_screen("lobby"))
    streams = open_streams(nurse, screen)

    for step, order in [[1], [1, 2], [2, 1], [1], List<Int>()] {
      _ = match step {
        0 | 1 => arrive(nurse, 2)
        2 => clinic.rate(nurse, 2, 4)
        3 => clinic.move_to(nurse, 2, "A")
        else => leave(nurse, 1)
      }

      expect_changed(streams)
      expect screen.get("/screen").json_at("waiting") == json.encode(order)
      expect current_order(nurse) == order
    }
  })
}

test "the screen is told when waiting alone changes the order" {
  with_server(() => {
    (nurse, screen) = (log_in("admin"), new_screen("lobby"))
    _ = arrive(nurse, 1)
    wait(14m + 50s)
    _ = arrive(nurse, 2)
    live = screen.stream("/screen/events")
    expect live.read_for(8s).size == 1
      and screen.get("/screen").body == `{"waiting":[2,1],"called":[]}`
    expect live.read_for(3s).size == 1
      and screen.get("/screen").body == `{"waiting":[1,2],"called":[]}`
  })
}

fn server_time() -> Moment { Moment.from_ms(scenarios.checkpoint().at) }

test "the screen is told when aging swaps two patients for under a second" {
  with_server(() => {
    (nurse, screen) = (log_in("admin"), new_screen("lobby"))
    first = time.parse(arrive(nurse, 1).text_at("arrived_at")) else panic("it's a time")
    wait(first + 15m - 200ms - server_time())
    _ = arrive(nurse, 2)
    wait(15m - 5s)
    live = screen.stream("/screen/events")
    expect live.read_for(2s).size == 1
      and screen.get("/screen").body == `{"waiting":[1,2],"called":[]}`
    wait(first + 30m - 100ms - server_time())
    expect screen.get("/screen").body == `{"waiting":[2,1],"called":[]}`
    expect not live.read_for(2s).is_empty()
      and screen.get("/screen").body == `{"waiting":[1,2],"called":[]}`
  })
}

test "tablets are told of each minute waited, and screens aren't" {
  with_server(() => {
    nurse = log_in("admin")
    _ = arrive(nurse, 1)
    tablet = nurse.stream("/queue/events")
    screen = new_screen("lobby").stream("/screen/events")
    _ = log_in("admin")  // This is saved, but changes no ticket.
    expect tablet.read_for(130s).size == 3 and screen.read_for(0s).size == 1
  })
}

test "the screen's events say nothing about a patient" {
  with_server(() => {
    nurse = log_in("admin")
    screen = new_screen("lobby").stream("/screen/events")
    _ = arrive(nurse, 1)
    wait(1s)
    _ = clinic.rate(nurse, 1, 5)

    // An event has to have data, so the library sends a constant.
    expect screen.read_for(5s).map(event => event.body) == ["1", "1", "1"]
  })
}

// Does what a screen does for 10 seconds, and returns what it shows at the end. It reconnects,
// since the library may end a stream when the server's tasks run late, as they do in some
// simulations.
fn follow(screen: scenarios.TestClient) -> Text {
  until = Clock.monotonic() + 10s
  var live = screen.stream("/screen/events"), shown = ""
  while Clock.monotonic() < until {
    match live.next(1s).end {
      :gave_up => {}
      :truncated => {
        expect live.wait_for_close(0s) == 1000
        live = screen.stream("/screen/events")
      }
      else => shown = screen.get("/screen").body
    }
  }

  shown
}

test "when several nurses act at once, the screen ends up with the current order" {
  with_server(() => {
    (nurse, screen) = (log_in("admin"), new_screen("lobby"))
    for _ in 0..3 { _ = arrive(nurse, 2) }
    (shown, _, _, _) = simulate(
      only: [],
      () => tasks.all(
        () => follow(screen),
        () => arrive(nurse, 3),
        () => clinic.rate(nurse, 3, 5),
        () => leave(nurse, 1),
      ),
    )

    expect shown == `{"waiting":[3,4,2],"called":[]}`
  })
}

test "a stream ends as soon as its key is revoked, or its nurse is removed" {
  with_server(() => {
    (admin, key, ann_id) = (log_in("admin"), clinic.issue_key("lobby"), clinic.hire("ann"))
    streams = open_streams(log_in("ann"), clinic.screen_with(key))

    _ = admin.delete("/screen-keys/{key.text_at("id")}")
    _ = admin.delete("/nurses/{ann_id}")
    _ = arrive(admin, 3)
    for live in streams {
      expect live.wait_for_close(2s) is not none
      expect live.next(0s).end is :truncated
    }
  })
}

test "a stream ends within 30 seconds of its nurse logging out or changing their password" {
  with_server(() => {
    nurse = log_in("admin")
    live = nurse.stream("/queue/events")
    if each(true, false) {
      expect nurse.post("/logout", "").status() == 204
    } else {
      change = `{"password":"admin password","new_password":"another password"}`
      expect nurse.post("/password", change).status() == 200
    }

    expect live.wait_for_close(31s) is not none
  })
}

test "each key may have 100 streams open" {
  with_server(() => {
    (lobby, hall) = (new_screen("lobby"), new_screen("hall"))
    streams = List.filled_by(100, _ => lobby.stream("/screen/events"))
    expect streams.all(live => live.response.status() == 200)
    expect lobby.stream("/screen/events").response.status() == 429
    expect hall.stream("/screen/events").response.status() == 200
  })
}

test "each nurse may have 100 streams open, whatever their kinds and tokens" {
  with_server(() => {
    (tablet, phone, bob) = (clinic.new_nurse("ann"), log_in("ann"), clinic.new_nurse("bob"))
    streams = List.filled_by(60, _ => tablet.stream("/queue/events"))
      + List.filled_by(40, _ => phone.stream("/screen/events"))
    expect streams.all(live => live.response.status() == 200)
    for ann in [tablet, phone] {
      for path in ["/queue/events", "/screen/events"] {
        expect ann.stream(path).response.status() == 429
      }

      expect ann.get("/queue").status() == 200
    }

    expect bob.stream("/queue/events").response.status() == 200
  })
}
