import server/scenarios { anonymous, kill, start, wait }
import ./clinic { arrive, issue_key, log_in, new_nurse, new_screen, screen_with, with_server }

with scenarios

test "a screen's key works across a restart, until it's revoked" {
  with_server(() => {
    admin = log_in("admin")
    issued = issue_key("lobby")
    (lobby, hall) = (screen_with(issued), new_screen("hall"))
    kill()
    start([])
    expect lobby.get("/screen").status() == 200

    listed = admin.get("/screen-keys")
    expect listed.text_at("keys.0.label") == "lobby" and not listed.contains(issued.text_at("key"))
    expect admin.delete("/screen-keys/{issued.text_at("id")}").status() == 204
    expect lobby.get("/screen").status() == 401 and hall.get("/screen").status() == 200
  })
}

test "a key's label is listed as it was sent, even with hidden characters or spaces at its ends" {
  with_server(() => {
    label = " lob\u{200b}by "
    expect issue_key(label).status() == 201
    start([])
    expect log_in("admin").get("/screen-keys").text_at("keys.0.label") == label
  })
}

test "only the admin manages keys, and making one takes their password" {
  with_server(() => {
    (ann, id) = (new_nurse("ann"), issue_key("lobby").text_at("id"))
    body = `{"label":"mine","password":"ann password"}`
    expect ann.post("/screen-keys", body).status() == 403
    expect ann.get("/screen-keys").status() == 403
    expect ann.delete("/screen-keys/{id}").status() == 403
    expect log_in("admin").post("/screen-keys", body).text_at("error") == "bad_password"
  })
}

test "a screen's key can't read an acuity or change a ticket" {
  with_server(() => {
    (nurse, screen) = (log_in("admin"), new_screen("lobby"))
    given = arrive(nurse, 3)
    for refused in [
      screen.get("/queue"),
      screen.get("/rooms"),
      screen.get("/tickets/1"),
      arrive(screen, 5),
      clinic.rate(screen, 1, 5),
      clinic.move_to(screen, 1, "A"),
      clinic.call_to(screen, 1, "A"),
      clinic.call_next(screen, "A"),
      clinic.answer(screen, 1),
      clinic.miss(screen, 1),
      clinic.leave(screen, 1),
    ] {
      expect refused.status() == 401
    }

    expect nurse.get("/tickets/1").body == given.body
    expect anonymous().get("/screen").status() == 401
  })
}

test "there can be 100 keys at a time" {
  with_server(() => {
    ids = List.filled_by(100, at => {
      wait(1m)  // Passwords can only be tried so often.
      issue_key("screen {at}").text_at("id")
    })

    expect issue_key("one more").status() == 409
    expect log_in("admin").delete("/screen-keys/{ids[0]}").status() == 204
    expect issue_key("one more").status() == 201
  })
}

test "another site's page isn't allowed to read the order" {
  with_server(() => {
    page = new_screen("lobby").with_header("origin", "https://other.example")
    preflight =
      page.with_header("access-control-request-method", "GET").call("OPTIONS", "/screen", "")
    expect preflight.status() == 405
    for reply in [preflight, page.get("/screen")] { expect not reply.contains("access-control") }
  })
}
