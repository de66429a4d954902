import server/scenarios { as_user, checkpoint, count_writes_containing, day, move_clock }
import ./clinic { arrive, credentials, hire, id_of, new_nurse, try_login, with_server }

with scenarios

test "a nurse can work from when they're added until they're removed" {
  with_server(() => {
    expect try_login("ann").status() == 401
    id = hire("ann")
    (admin, ann) = (clinic.log_in("admin"), clinic.log_in("ann"))
    expect arrive(ann, 3).status() == 201
    expect admin.get("/nurses").json_at("nurses")
      == "[{json.object().put("id", id).put("name", "ann").finish()}]"
    expect admin.post("/nurses", credentials("ann")).status() == 409

    expect admin.delete("/nurses/{id}").status() == 204
    expect arrive(ann, 3).status() == 401
    expect admin.delete("/nurses/{id}").status() == 404
    expect admin.get("/tickets/1").text_at("status") == "waiting"
  })
}

test "only the admin manages nurses, and can't remove themselves" {
  with_server(() => {
    (ann, bo_id) = (new_nurse("ann"), hire("bo"))
    expect ann.post("/nurses", credentials("cy")).status() == 403
    expect ann.get("/nurses").status() == 403 and ann.delete("/nurses/{bo_id}").status() == 403

    admin_id = id_of("admin")
    expect clinic.log_in("admin").delete("/nurses/{admin_id}").status() == 403
  })
}

test "a nurse can replace the password that the admin chose" {
  with_server(() => {
    since = checkpoint()
    ann = new_nurse("ann")
    expect ann.post("/password", `{"password":"a bad guess","new_password":"only ann knows"}`)
        .status()
      == 403
    changed = ann.post("/password", `{"password":"ann password","new_password":"only ann knows"}`)
    expect as_user("ann").with_login(changed).get("/queue").status() == 200
    expect ann.get("/queue").status() == 401
    expect try_login("ann").status() == 401
    for password in ["ann password", "only ann knows"] {
      expect count_writes_containing(password) == 0 and not since.was_logged(password)
    }
  })
}

test "logging out ends the session" {
  with_server(() => {
    ann = new_nurse("ann")
    expect ann.post("/logout", "").status() == 204 and ann.get("/queue").status() == 401
  })
}

test "a login lasts 30 days however much it's used, and a screen's key goes on working" {
  with_server(() => {
    (ann, screen) = (new_nurse("ann"), clinic.new_screen("lobby"))
    move_clock(day * 30 - 1m)
    expect ann.get("/queue").status() == 200
    move_clock(2m)
    expect ann.get("/queue").status() == 401
    move_clock(day * 3_650)
    expect screen.get("/screen").status() == 200
  })
}

test "an account's 21st login ends its least recently used one" {
  with_server(() => {
    _ = hire("ann")
    tablets = List.filled_by(21, _ => clinic.log_in("ann"))
    expect tablets[0].get("/queue").status() == 401
    expect tablets[1..].all(tablet => tablet.get("/queue").status() == 200)
  })
}
