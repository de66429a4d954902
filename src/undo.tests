// Undoing the slip of marking the wrong patient gone.
import tasks
import server/scenarios { kill, move_clock, power_loss, start, wait }
import ./clinic {
  answer, arrive, call_next, call_to, conflict, current_order, expect_changed, leave, log_in, miss,
  move_to, new_screen, open_streams, outcome, undo, wait_until, with_server,
}

with scenarios

test "a waiting patient gets their place back, and both streams announce it" {
  with_server(() => {
    (nurse, screen) = (clinic.new_nurse("ann"), new_screen("lobby"))
    given = List.filled_by(3, _ => arrive(nurse, 2))
    _ = leave(nurse, 2)
    _ = arrive(nurse, 2)
    streams = open_streams(nurse, screen)

    back = undo(nurse, 2)
    expect back.status() == 200 and back.body == given[1].body
    expect_changed(streams)
    expect screen.get("/screen").body == `{"waiting":[1,2,3,4],"called":[]}`
    expect nurse.get("/queue").int_at("waiting.1.missed_calls") == 0
  })
}

test "the time while a patient was gone counts as waiting" {
  with_server(() => {
    nurse = log_in("admin")
    _ = arrive(nurse, 1)
    wait(40m)
    _ = leave(nurse, 1)
    wait(2m)
    if each(false, true) { start([]) }
    wait(2m)
    _ = arrive(nurse, 3)
    wait(2m)
    expect undo(nurse, 1).status() == 200

    view = nurse.get("/queue")
    expect current_order(nurse) == [1, 2] and view.int_at("waiting.0.minutes_waited") == 46
    for at in 0..2 { expect view.int_at("waiting.{at}.priority") == 4 }
  })
}

test "a patient is back in their room, which wasn't shown while they were gone" {
  with_server(() => {
    nurse = log_in("admin")
    _ = arrive(nurse, 2)
    moved = move_to(nurse, 1, "Exam 1")
    for shown in [leave(nurse, 1), nurse.get("/tickets/1")] {
      expect shown.text_at("status") == "gone" and not shown.body.contains("room")
    }

    expect nurse.get("/rooms").body == `{"rooms":[]}`
    kill()
    start([])
    expect undo(nurse, 1).body == moved.body
    expect nurse.get("/rooms").body
      == `{"rooms":[{"number":1,"acuity":2,"status":"in_room","room":"Exam 1"}]}`
    expect nurse.get("/screen").body == `{"waiting":[],"called":[]}`
    expect conflict(undo(nurse, 1)) == "not_gone"
  })
}

test "a called patient gets back their room, and their call's place on the screen" {
  with_server(() => {
    nurse = log_in("admin")
    for room in ["A", "B", "C"] { _ = call_to(nurse, arrive(nurse, 2).int_at("number"), room) }
    _ = leave(nurse, 2)
    expect nurse.get("/screen").json_at("called") == "[3,1]"

    back = undo(nurse, 2)
    expect back.text_at("status") == "called" and back.text_at("room") == "B"
    expect nurse.get("/screen").json_at("called") == "[3,2,1]"
    answered = answer(nurse, 2)
    expect answered.text_at("status") == "in_room" and answered.text_at("room") == "B"
  })
}

test "an undo isn't a missed call, and neither starts nor ends the five minutes after one" {
  with_server(() => {
    nurse = log_in("admin")
    for _ in 0..3 { _ = arrive(nurse, 3) }
    _ = call_to(nurse, 1, "A")
    wait(1m)
    _ = miss(nurse, 1)
    wait(1m)
    _ = leave(nurse, 1)
    wait(1m)
    _ = undo(nurse, 1)
    expect nurse.get("/screen").json_at("waiting") == "[1,2,3]"
    expect nurse.get("/queue").int_at("waiting.0.missed_calls") == 1

    wait(1m)
    expect call_next(nurse, "A").int_at("number") == 2
    wait(2m)
    expect call_next(nurse, "B").int_at("number") == 1
  })
}

test "a slip can be undone for ten minutes, which a second tap doesn't start again" {
  with_server(() => {
    nurse = log_in("admin")
    for _ in 0..2 { _ = arrive(nurse, 2) }
    for number in [1, 2] { _ = leave(nurse, number) }
    left_at = Clock.monotonic()
    wait(3m)
    match each("nothing", "restart", "date") {
      "restart" => start([])
      "date" => move_clock(1h)
      else => {}
    }

    wait_until(left_at + 5m)
    for number in [1, 2] { expect leave(nurse, number).status() == 200 }
    wait_until(left_at + 10m - 1s)
    expect undo(nurse, 1).text_at("status") == "waiting"
    wait_until(left_at + 10m)
    expect conflict(undo(nurse, 2)) == "too_late"
    expect nurse.get("/tickets/2").text_at("status") == "gone"

    wait_until(left_at + 15m)
    _ = leave(nurse, 1)
    wait_until(left_at + 24m)
    expect undo(nurse, 1).text_at("status") == "waiting"
  })
}

test "only a gone patient can be brought back, and not by a screen" {
  with_server(() => {
    (nurse, screen) = (log_in("admin"), new_screen("lobby"))
    for _ in 0..4 { _ = arrive(nurse, 2) }
    _ = call_to(nurse, 2, "A")
    _ = move_to(nurse, 3, "B")
    _ = leave(nurse, 4)
    views = ["/screen", "/queue", "/rooms", "/tickets/4"]
    shown = views.map(path => nurse.get(path).body)

    for number in 1..=3 { expect conflict(undo(nurse, number)) == "not_gone" }
    expect undo(nurse, 9).status() == 404
    (refused, at_queue) = (undo(screen, 4), screen.get("/queue"))
    expect refused.status() == at_queue.status() and refused.body == at_queue.body
    expect views.map(path => nurse.get(path).body) == shown
  })
}

test "nobody is brought back to a room that's been taken since, until it's free again" {
  with_server(() => {
    nurse = log_in("admin")
    for _ in 0..2 { _ = arrive(nurse, 2) }
    first = if each(false, true) { call_to(nurse, 1, "A") } else { move_to(nurse, 1, "A") }
    gone = leave(nurse, 1)
    second = if each(false, true) { call_to(nurse, 2, "a") } else { move_to(nurse, 2, "a") }
    expect conflict(undo(nurse, 1)) == "room_taken"
    expect nurse.get("/tickets/1").body == gone.body and nurse.get("/tickets/2").body == second.body

    _ = leave(nurse, 2)
    expect undo(nurse, 1).body == first.body and conflict(undo(nurse, 2)) == "room_taken"
    wait(10m)
    expect conflict(undo(nurse, 2)) == "too_late"
  })
}

test "an undo that needs both is refused for its taken room, and then for the full queue" {
  with_server(() => {
    nurse = log_in("admin")
    for _ in 0..2 { _ = arrive(nurse, 3) }
    _ = call_to(nurse, 1, "A")
    _ = leave(nurse, 1)
    _ = move_to(nurse, 2, "a")
    for _ in 0..1_000 { expect arrive(nurse, 3).status() == 201 }
    expect conflict(undo(nurse, 1)) == "room_taken"

    _ = leave(nurse, 2)
    expect conflict(undo(nurse, 1)) == "queue_full"

    _ = leave(nurse, 3)
    back = undo(nurse, 1)
    expect back.int_at("number") == 1
    expect back.text_at("status") == "called" and back.text_at("room") == "A"
    expect nurse.get("/screen").json_at("called") == "[1]"
  })
}

test "a restart with the date set back doesn't put a newcomer ahead of a patient who comes back" {
  with_server(() => {
    nurse = log_in("admin")
    wait(50s)  // The stopwatch was last saved at the start.
    _ = arrive(nurse, 2)
    _ = leave(nurse, 1)
    kill()
    move_clock(-1h)
    start([])
    _ = arrive(nurse, 2)
    _ = undo(nurse, 1)
    expect current_order(nurse) == [1, 2]
  })
}

test "the ten minutes go on at once after a restart with the date set back" {
  with_server(() => {
    nurse = log_in("admin")
    for _ in 0..2 { _ = arrive(nurse, 2) }
    wait(50s)
    for number in [1, 2] { _ = leave(nurse, number) }
    kill()
    move_clock(-1h)
    start([])
    wait(10m - 2s)
    expect undo(nurse, 1).status() == 200
    wait(2s)
    expect conflict(undo(nurse, 2)) == "too_late"
  })
}

test "two undos race a call for the room, and only one of the three gets it" {
  with_server(() => {
    nurse = log_in("admin")
    for _ in 0..2 { _ = arrive(nurse, 2) }
    _ = move_to(nurse, 1, "A")
    _ = leave(nurse, 1)
    replies = simulate(only: [], () => tasks.map_index(3, at => if at < 2 {
      undo(nurse, 1)
    } else {
      call_next(nurse, "a")
    }))

    listed = nurse.get("/rooms")
    expect listed.int_at("rooms.size") == 1
    (undos, called) = (replies[..2].map(reply => outcome(reply)), outcome(replies[2]))
    if listed.int_at("rooms.0.number") == 1 {
      expect undos.has(:ticket(200, 1, "in_room")) and undos.has(:refused(409, "not_gone"))
      expect called == :refused(409, "room_taken")
    } else {
      expect undos.all(got => got == :refused(409, "room_taken"))
      expect called == :ticket(200, 2, "called")
    }
  })
}

test "whatever fails, an undo is kept once it's confirmed, and a slip can still be undone" {
  with_server(() => {
    nurse = log_in("admin")
    for _ in 0..2 { _ = arrive(nurse, 2) }
    placed = [move_to(nurse, 1, "A"), call_to(nurse, 2, "B")]
    _ = leave(nurse, 1)
    (undone, left) = simulate(() => tasks.all(() => undo(nurse, 1), () => leave(nurse, 2)))

    power_loss()
    start([])
    if undone.end is :status(200) { expect nurse.get("/tickets/1").body == placed[0].body }
    if left.end is :status(200) { expect nurse.get("/tickets/2").text_at("status") == "gone" }
    for at, ticket in placed {
      _ = undo(nurse, at + 1)
      expect nurse.get("/tickets/{at + 1}").body == ticket.body
    }
  })
}
