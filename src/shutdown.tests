// What screens and tablets see when the service stops.
import tasks
import server/fakes
import server/scenarios { kill, send_sigterm, start, wait }
import ./clinic { arrive, issue_key, log_in, new_screen, with_server }

with scenarios

test "at SIGTERM a screen's stream ends with its last chunk, without holding up the exit" {
  with_server(() => {
    _ = arrive(log_in("admin"), 3)
    key = issue_key("lobby").text_at("key")
    request =
      "GET /screen/events HTTP/1.1\r\nhost: 127.0.0.1\r\nauthorization: Bearer {key}\r\n\r\n"
    began = Clock.monotonic()
    ((received, ended), _) = tasks.all(
      () => fakes.send_request(8090, request, half_close: false, read_delay_ms: 0),
      () => {
        wait(3s)
        send_sigterm()
      },
    )

    expect received.starts_with("HTTP/1.1 200") and received.contains("event: changed")
    expect received.ends_with("\r\n0\r\n\r\n")
    expect 3s <= ended - began and Clock.monotonic() - began < 4s
  })
}

test "streams close cleanly at a stop but not at a crash, and reconnect to the same order" {
  with_server(() => {
    (nurse, screen) = (log_in("admin"), new_screen("lobby"))
    for acuity in [1, 4] { _ = arrive(nurse, acuity) }
    streams = [screen.stream("/screen/events"), nurse.stream("/queue/events")]
    is_crash = each(false, true)
    if is_crash { kill() } else { send_sigterm() }
    for live in streams {
      expect live.wait_for_close(1s) == if is_crash { 1006 } else { 1000 }
    }

    start([])
    expect screen.stream("/screen/events").next(100ms).header("event") == "changed"
    expect screen.get("/screen").body == `{"waiting":[2,1],"called":[]}`
  })
}
