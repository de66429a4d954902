// Tests that find every route by themselves.
import json
import server/access_test { Customer }
import server/request_search
import server/scenarios
import server/two_worlds
import ./clinic { arrive, move_to, hire, issue_key, leave, log_in, rate, screen_with, with_server }

with scenarios

// There's only one clinic, so each "customer" is some more of its nurses and screens.
fn set_up_clinic(name: Str) -> Customer {
  for title in ["founder", "chief"] { clinic.start_with_admin("{name}-{title}") }
  (admin, founder, chief) = (log_in("admin"), log_in("{name}-founder"), log_in("{name}-chief"))

  first_session = clinic.new_nurse(name)
  change = json.object().put("password", "{name} password").put("new_password", "{name} password")
  nurse = scenarios.as_user(name).with_login(first_session.post("/password", change.finish()))
  screen = clinic.new_screen("{name}-lobby")

  numbers = List.filled_by(6, _ => arrive(nurse, 3).int_at("number"))
  _ = rate(nurse, numbers[0], 4)
  _ = move_to(nurse, numbers[1], "{name}'s room")
  for number in numbers[1..3] { _ = leave(nurse, number) }
  _ = clinic.undo(nurse, numbers[1])
  for number in numbers[3..] { _ = clinic.call_to(nurse, number, "{name}'s bay {number}") }
  _ = clinic.answer(nurse, numbers[3])
  _ = clinic.miss(nurse, numbers[4])
  _ = clinic.call_next(nurse, "{name}'s office")

  (leaver_id, old_key) = (hire("{name}-leaver"), issue_key("{name}-hall"))
  leaver = log_in("{name}-leaver")
  _ = admin.delete("/nurses/{leaver_id}")
  _ = admin.delete("/screen-keys/{old_key.text_at("id")}")
  _ = chief.delete("/admins/{clinic.id_of("{name}-founder")}")

  Customer {
    people: [nurse, screen],
    staff: [admin, chief],
    staff_only: ["/admins/*", "/nurses/*", "/screen-keys/*"],
    refused: [
      (screen, "/* except /screen /screen/events /login /healthz"),
      (screen, "POST PUT PATCH DELETE /* except /login"),
      (leaver, "/* except /login /healthz"),
      (founder, "/* except /login /healthz"),
      (screen_with(old_key), "/* except /login /healthz"),
    ],
  }
}

test "each route refuses those who may not use it" {
  set_time_limit(5m)
  access_test.run(with_server, set_up_clinic, [
    :shared("/tickets/*"),
    :shared("/queue/*"),
    :shared("/calls"),
    :shared("/rooms"),
    :shared("/screen/*"),
  ])
}

test "no sequence of requests breaks a rule" (seed: request_search.Seed) {
  request_search.run(with_server, seed, set_up_clinic)
}

type Secret =
  | acuity
  | reassessment
  | room
  | whether_seen
  | room_called_to
  | whether_answered
  | room_back_in

fn act(nurse: scenarios.TestClient, secret: Secret, is_first: Bool) -> scenarios.Reply {
  match secret {
    :acuity => arrive(nurse, if is_first { 4 } else { 5 })
    :reassessment => rate(nurse, 1, if is_first { 2 } else { 5 })
    :room => move_to(nurse, 1, if is_first { "Trauma" } else { "Exam 1" })
    :whether_seen => if is_first { move_to(nurse, 1, "Exam 1") } else { leave(nurse, 1) }
    :room_called_to => clinic.call_next(nurse, if is_first { "Trauma" } else { "Exam 1" })
    :whether_answered => if is_first { clinic.answer(nurse, 1) } else { leave(nurse, 1) }
    :room_back_in => {
      _ = move_to(nurse, 1, if is_first { "Trauma" } else { "Exam 1" })
      _ = leave(nurse, 1)
      clinic.undo(nurse, 1)
    }
  }
}

test "no route tells a screen or a stranger more about a patient than their place in the order" {
  set_time_limit(5m)
  secret = each(Secret.all)
  two_worlds.run(with_server, worlds => {
    nurse = log_in("admin")
    outsiders = [clinic.new_screen("lobby"), scenarios.anonymous()]
    for acuity in [3, 1] { _ = arrive(nurse, acuity) }
    if secret is :whether_answered { _ = clinic.call_next(nurse, "Exam 1") }

    // Both worlds end up with the same order.
    _ = worlds.secretly_either(
      owner: nurse,
      outsiders,
      () => act(nurse, secret, is_first: true),
      () => act(nurse, secret, is_first: false),
    )

    // two_worlds tries the other routes by itself, but can't make up an acuity or a room.
    for outsider in outsiders {
      _ = rate(outsider, 1, 5)
      _ = move_to(outsider, 2, "Trauma")
      _ = clinic.call_next(outsider, "Trauma")
    }
  })
}
