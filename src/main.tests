// Tests that find every route by themselves.
import json
import server/access_test { Customer }
import server/request_search
import server/scenarios
import ./clinic {
  arrive, call_to_room, hire, issue_key, leave, log_in, rate, screen_with, with_server,
}

with scenarios

// There's only one clinic, so each "customer" is some more of its nurses and screens.
fn set_up_clinic(name: Str) -> Customer {
  admin = log_in("admin")
  first_session = clinic.new_nurse(name)
  change = json.object().put("password", "{name} password").put("new_password", "{name} password")
  nurse = scenarios.as_user(name).with_login(first_session.post("/password", change.finish()))
  screen = clinic.new_screen("{name}-lobby")

  numbers = List.filled_by(3, _ => arrive(nurse, 3).int_at("number"))
  _ = rate(nurse, numbers[0], 4)
  _ = call_to_room(nurse, numbers[1], "{name}'s room")
  _ = leave(nurse, numbers[2])

  (leaver_id, old_key) = (hire("{name}-leaver"), issue_key("{name}-hall"))
  leaver = log_in("{name}-leaver")
  _ = admin.delete("/nurses/{leaver_id}")
  _ = admin.delete("/screen-keys/{old_key.text_at("id")}")

  Customer {
    people: [nurse, screen],
    staff: [admin],
    staff_only: ["/nurses/*", "/screen-keys/*"],
    refused: [
      (screen, "/* except /screen/* /login /healthz"),
      (leaver, "/* except /login /healthz"),
      (screen_with(old_key), "/* except /login /healthz"),
    ],
  }
}

test "each route refuses those who may not use it" {
  set_time_limit(5m)
  access_test.run(with_server, set_up_clinic, [
    :shared("/tickets/*"),
    :shared("/queue/*"),
    :shared("/screen/*"),
  ])
}

test "no sequence of requests breaks a rule" (seed: request_search.Seed) {
  request_search.run(with_server, seed, set_up_clinic)
}
