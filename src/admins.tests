import json
import server/scenarios { TestClient, anonymous, start }
import ./clinic { credentials, log_in, new_nurse, new_screen, with_server }

with scenarios

fn start_with_admin(name: Str) {
  start(["ADMIN_NAME={name}", "ADMIN_PASSWORD={name} password"])
}

fn id_of(name: Str) -> Text { anonymous().post("/login", credentials(name)).text_at("id") }

fn admin_names(admin: TestClient) -> List<Text> {
  listed = admin.get("/admins")
  List.filled_by(listed.int_at("admins.size"), at => listed.text_at("admins.{at}.name"))
}

test "only admins are shown the admins, and no admin is listed as a nurse" {
  with_server(() => {
    (ann, screen) = (new_nurse("ann"), new_screen("lobby"))
    start_with_admin("abe")
    entries = ["abe", "admin"].map(name => {
      json.object().put("id", id_of(name)).put("name", name).finish()
    })

    for admin in [log_in("abe"), log_in("admin")] {
      expect admin.get("/admins").body == `{"admins":[` + entries.join(",") + "]}"
      nurses = admin.get("/nurses")
      expect nurses.int_at("nurses.size") == 1 and nurses.text_at("nurses.0.name") == "ann"
    }

    expect ann.get("/admins").status() == 403 and anonymous().get("/admins").status() == 401
    expect screen.get("/admins").status() == 401
    expect screen.get("/admins").body == screen.get("/nurses").body
  })
}

test "admins are listed in order of name, whatever its case" {
  with_server(() => {
    for name in ["Zoe", "max", "Kim"] { start_with_admin(name) }
    expect admin_names(log_in("max")) == ["admin", "Kim", "max", "Zoe"]
  })
}
