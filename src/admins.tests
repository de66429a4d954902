import json
import tasks
import server/scenarios { TestClient, anonymous, as_user, kill, power_loss, wait }
import ./clinic {
  before_first_start, credentials, id_of, log_in, new_nurse, new_screen, start_with_admin,
  try_login, with_server,
}

with scenarios

fn admin_names(admin: TestClient) -> List<Text> {
  listed = admin.get("/admins")
  List.filled_by(listed.int_at("admins.size"), at => listed.text_at("admins.{at}.name"))
}

test "a new ADMIN_NAME adds an admin, who can manage the nurses and keys that are there" {
  with_server(() => {
    (ann_id, key_id) = (clinic.hire("ann"), clinic.issue_key("lobby").text_at("id"))
    start_with_admin("second")
    second = log_in("second")
    expect second.delete("/nurses/{ann_id}").status() == 204
    expect second.delete("/screen-keys/{key_id}").status() == 204

    // Only /admins removes an admin.
    first_id = id_of("admin")
    expect second.delete("/nurses/{first_id}").status() == 403
  })
}

test "only admins are shown the admins, and no admin is listed as a nurse" {
  with_server(() => {
    (ann, screen) = (new_nurse("ann"), new_screen("lobby"))
    start_with_admin("abe")
    entries = ["abe", "admin"].map(name => {
      json.object().put("id", id_of(name)).put("name", name).finish()
    })

    for admin in [log_in("abe"), log_in("admin")] {
      expect admin.get("/admins").body == `{"admins":[` + entries.join(",") + "]}"
      nurses = admin.get("/nurses")
      expect nurses.int_at("nurses.size") == 1 and nurses.text_at("nurses.0.name") == "ann"
    }

    expect ann.get("/admins").status() == 403 and anonymous().get("/admins").status() == 401
    expect screen.get("/admins").status() == 401
    expect screen.get("/admins").body == screen.get("/nurses").body
  })
}

test "admins are listed in order of name, whatever its case" {
  with_server(() => {
    for name in ["Zoe", "max", "Kim"] { start_with_admin(name) }
    expect admin_names(log_in("max")) == ["admin", "Kim", "max", "Zoe"]
  })
}

test "an admin whose name begins with an accent is listed after z" {
  with_server(() => {
    for name in ["Émile", "zoe", "Eve"] { start_with_admin(name) }
    expect admin_names(log_in("admin")) == ["admin", "Eve", "zoe", "Émile"]
  })
}

// zoe adds the nurse ann, makes a screen's key and checks a patient in. Then max is added.
fn after_handover(scene: fn(TestClient)) {
  before_first_start(() => {
    start_with_admin("zoe")
    zoe = log_in("zoe")
    _ = zoe.post("/nurses", credentials("ann"))
    key = zoe.post("/screen-keys", `{"label":"lobby","password":"zoe password"}`)
    _ = clinic.arrive(zoe, 2)
    wait(20m)
    start_with_admin("max")
    scene(clinic.screen_with(key))
  })
}

fn remove_as(caller: TestClient, id: Str) -> Int { caller.delete("/admins/{id}").status() }

test "nobody removes themselves or a later admin, even if their name is used again" {
  after_handover(screen => {
    (zoe, max, ann) = (log_in("zoe"), log_in("max"), log_in("ann"))
    (zoe_id, max_id) = (id_of("zoe"), id_of("max"))
    expect admin_names(zoe) == ["max", "zoe"] and admin_names(max) == ["max", "zoe"]
    expect remove_as(zoe, max_id) == 403 and remove_as(zoe, zoe_id) == 403
    expect remove_as(max, max_id) == 403 and remove_as(ann, zoe_id) == 403
    expect remove_as(screen, zoe_id) == 401 and remove_as(anonymous(), zoe_id) == 401

    start_with_admin(each("zoe", "ZOE"))
    expect remove_as(zoe, max_id) == 403 and admin_names(zoe) == ["max", "zoe"]
  })
}

test "/nurses removes no admin, and /admins removes nothing else" {
  after_handover(_ => {
    max = log_in("max")
    refused = max.delete("/nurses/{id_of("zoe")}")
    expect refused.status() == 403 and refused.body == `{"error":"outranked","message":"outranked"}`
    for id in [id_of("ann"), max.get("/screen-keys").text_at("keys.0.id"), "nobody"] {
      expect remove_as(max, id) == 404
    }

    expect admin_names(max) == ["max", "zoe"] and max.get("/nurses").int_at("nurses.size") == 1
  })
}

test "a removed admin is shut out at once, and what they made stays" {
  after_handover(screen => {
    (zoe, max, ann, zoe_id) = (log_in("zoe"), log_in("max"), log_in("ann"), id_of("zoe"))
    waiting = ann.get("/queue").body
    live = zoe.stream("/queue/events")
    expect live.next(100ms).header("event") == "changed"

    expect remove_as(max, zoe_id) == 204
    expect live.wait_for_close(2s) is not none
    expect zoe.get("/queue").status() == 401
    expect try_login("zoe").status() == 401
    expect remove_as(max, zoe_id) == 404

    expect ann.get("/queue").body == waiting and screen.get("/screen").json_at("waiting") == "[1]"
    expect ann.get("/queue").int_at("waiting.0.minutes_waited") == 20
    expect max.get("/screen-keys").text_at("keys.0.creator") == zoe_id
  })
}

test "a removed admin's name doesn't bring them back, and their remover can be removed in turn" {
  after_handover(_ => {
    (zoe, max, max_id) = (log_in("zoe"), log_in("max"), id_of("max"))
    expect remove_as(max, id_of("zoe")) == 204
    kill()
    name = each("zoe", "ZOE")
    start_with_admin(name, "zoe password")
    expect try_login("zoe").status() == 401
    expect zoe.get("/queue").status() == 401 and admin_names(max) == ["max"]

    start_with_admin("kim")
    expect remove_as(max, id_of("kim")) == 403 and remove_as(log_in("kim"), max_id) == 204
  })
}

// Adds max, who removes the admin of this name and "old password". Returns max.
fn replace_by_max(name: Str) -> TestClient {
  id = try_login(name, "old password").text_at("id")
  start_with_admin("max")
  max = log_in("max")
  expect remove_as(max, id) == 204
  max
}

fn after_removal(name: Str, scene: fn(TestClient)) {
  before_first_start(() => {
    start_with_admin(name, "old password")
    scene(replace_by_max(name))
  })
}

test "a removed admin doesn't come back in another case, or with an accent typed another way" {
  (name, spelling) = each(
    ("Émile", "émile"),
    ("Ольга", "ольга"),
    ("zoë", "ZOË"),
    ("\u{e9}mile", "e\u{301}mile"),
    ("e\u{301}mile", "\u{e9}mile"),
  )

  after_removal(name, max => {
    since = scenarios.checkpoint()
    start_with_admin(spelling, "old password")
    for typed in [name, spelling] { expect try_login(typed, "old password").status() == 401 }
    expect admin_names(max) == ["max"] and since.was_logged("WARNING")
  })
}

// I with a dot above is İ, which logs in to another account than i with one.
test "a name that differs from a removed admin's only in ASCII's case is always refused" {
  after_removal("i\u{307}a", max => {
    expect notices_at_start("I\u{307}a", "old password") == [:warning]
    expect admin_names(max) == ["max"]
  })
}

test "a name that only looks like a removed admin's adds an admin" {
  (name, other) = each(("Émile", "Emile"), ("Strauß", "Strauss"))
  after_removal(name, _ => {
    start_with_admin(other)
    expect remove_as(log_in(other), id_of("max")) == 204
  })
}

// Each row has ways to write a letter. Some of them log in to the same account, and some don't.
const letters: [[Str; 4]; 9] = [
  ["a", "A", "а", "Ａ"],
  ["\u{e9}", "\u{c9}", "e\u{301}", "E\u{301}"],
  ["ж", "Ж", "ӂ", "ж\u{306}"],
  ["ß", "ẞ", "ss", "SS"],
  ["σ", "ς", "Σ", "ϲ"],
  ["i", "I", "ı", "İ"],
  ["İ", "I\u{307}", "i\u{307}", "i"],
  ["k", "K", "\u{212a}", "к"],
  ["\u{1ec7}", "e\u{323}\u{302}", "e\u{302}\u{323}", "\u{ca}\u{323}"],
]

type Row = Int where 0 <= it < 9
type Way = Int where 0 <= it < 4
data Letter { row: Row, first: Way, second: Way }

test "a removed admin's name is any that logged in as them, or differs only in ASCII's case" (
  word: [Letter; 2],
  is_address: Bool,
) {
  ending = if is_address { "@clinic.example" } else { "" }
  name = word.map(letter => letters[letter.row][letter.first]).join("") + ending
  spelling = word.map(letter => letters[letter.row][letter.second]).join("") + ending
  before_first_start(() => {
    start_with_admin(name, "old password")
    is_same_account = try_login(spelling, "old password").status() == 200
    max = replace_by_max(name)

    kill()
    start_with_admin(spelling, "old password")
    expect try_login(name, "old password").status() == 401
    is_used = is_same_account or spelling.lower_ascii() == name.lower_ascii()
    expect try_login(spelling, "old password").status() == if is_used { 401 } else { 200 }
    expect admin_names(max).size == if is_used { 1 } else { 2 }
  })
}

test "a nurse's name as ADMIN_NAME adds no admin" {
  after_handover(_ => {
    start_with_admin("ann")
    expect admin_names(log_in("max")) == ["max", "zoe"]
    expect log_in("ann").get("/admins").status() == 403
  })
}

type Notice = already_there | warning

// Starts the service, and returns what its log says about the admin.
fn notices_at_start(name: Str, password: Str) -> List<Notice> {
  if scenarios.program_is_running() { scenarios.send_sigterm() }  // Its last lines don't count.
  since = scenarios.checkpoint()
  start_with_admin(name, password)
  since.log_lines().filter(line => line.lower_ascii().contains("admin")).map(line => {
    if line.contains("WARNING") { return Notice.warning }
    expect line.contains("already there") and line.contains("keeps their password")
    Notice.already_there
  })
}

test "a start warns of a removed admin's name or a nurse's, but not of a working admin's" {
  before_first_start(() => {
    expect notices_at_start("admin", "admin password") == []
    expect notices_at_start("admin", "admin password") == [:already_there]
    expect notices_at_start("ADMIN", "old password") == [:already_there]
    expect notices_at_start("max", "max password") == []
    expect notices_at_start("admin", "admin password") == [:already_there]
    expect try_login("admin", "old password").status() == 401

    max = log_in("max")
    expect max.post("/nurses", credentials("ann")).status() == 201
    expect remove_as(max, id_of("admin")) == 204
    for name in ["ann", "admin"] {
      expect notices_at_start(name, "old password") == [:warning]
      expect try_login(name, "old password").status() == 401 and admin_names(max) == ["max"]
    }
  })
}

test "a removed admin's name can be given to a nurse, who is a new account" {
  with_server(() => {
    (admin, admin_id) = (log_in("admin"), id_of("admin"))
    start_with_admin("max")
    max = log_in("max")
    expect remove_as(max, admin_id) == 204

    added = max.post("/nurses", credentials("admin", "another password"))
    expect added.status() == 201 and added.text_at("id") != admin_id
    expect try_login("admin").status() == 401
    expect admin.get("/queue").status() == 401
    expect try_login("admin", "another password").int_at("role") == 0

    expect notices_at_start("admin", "admin password") == [:warning]
    expect admin_names(max) == ["max"]
    nurses = max.get("/nurses")
    expect nurses.int_at("nurses.size") == 1 and nurses.text_at("nurses.0.name") == "admin"
  })
}

test "a start with too short a password, or with neither setting, serves and adds nobody" {
  with_server(() => {
    since_short = scenarios.checkpoint()
    start_with_admin("max", "short")
    warnings = since_short.log_lines().filter(line => line.contains("WARNING"))
    expect warnings.any(line => line.contains("ADMIN_PASSWORD"))
    expect try_login("max", "short").status() == 401
    expect admin_names(log_in("admin")) == ["admin"]

    // That didn't use up the name.
    expect notices_at_start("max", "max password") == []
    expect admin_names(log_in("max")) == ["admin", "max"]

    expect notices_at_start("", "") == []  // A scene unsets a setting that's empty.
    expect admin_names(log_in("max")) == ["admin", "max"]
  })
}

test "a working admin is already there under any spelling of their name" {
  (name, spelling) = each(("Émile", "e\u{301}mile"), ("zoë@clinic.example", "ZOË@clinic.example"))
  before_first_start(() => {
    start_with_admin(name, "old password")
    expect notices_at_start(spelling, "another password") == [:already_there]
    expect try_login(spelling, "old password").status() == 200
  })
}

test "a client is told the role 1 for every admin, and 0 for a nurse" {
  after_handover(_ => {
    for (name, role) in [("zoe", 1), ("max", 1), ("ann", 0)] {
      expect try_login(name).int_at("role") == role
      change = json.object().put("password", "{name} password").put("new_password", "a new one!")
      expect log_in(name).post("/password", change.finish()).int_at("role") == role
    }
  })
}

test "whatever fails, an admin who tries to stay in as they're removed is left with no way in" {
  after_handover(_ => {
    (zoe, max, zoe_id) = (log_in("zoe"), log_in("max"), id_of("zoe"))
    retrying = anonymous().with_header("idempotency-key", "login")
    change = `{"password":"zoe password","new_password":"a thief's own"}`
    (removed, login, changed) = simulate(
      () => tasks.all(
        () => max.delete("/admins/{zoe_id}"),
        () => retrying.post("/login", credentials("zoe")),
        () => zoe.post("/password", change),
      )
    )

    power_loss()
    start_with_admin("zoe")
    if removed.end is not :status(204) { expect remove_as(max, zoe_id) is 204 | 404 }

    expect admin_names(max) == ["max"] and zoe.get("/queue").status() == 401
    for reply in [login, changed] {
      if reply.end is :status(200) {
        expect as_user("zoe").with_login(reply).get("/queue").status() == 401
      }
    }

    expect retrying.post("/login", credentials("zoe")).status() == 401
    expect try_login("zoe", "a thief's own").status() == 401
  })
}

test "when three admins all remove each other at once, the newest is left" {
  after_handover(_ => {
    start_with_admin("kim")
    names = ["zoe", "max", "kim"]
    (clients, ids) = (names.map(name => log_in(name)), names.map(name => id_of(name)))
    statuses =
      simulate(only: [], () => tasks.map_index(9, at => remove_as(clients[at / 3], ids[at % 3])))

    for at, status in statuses {
      if at / 3 <= at % 3 { expect status is 401 | 403 | 404 }
    }

    expect statuses.count(status => status == 204) == 2 and admin_names(clients[2]) == ["kim"]
  })
}

type Person = abe | bea | cy | di
type Step = start_as(Person) | remove(by: Person, whom: Person)
type Steps = List<Step> where it.size <= 12

// Everyone who was ever added, in order.
data Added { person: Person, id: Text, client: TestClient, is_removed: Bool = false }

test "who can remove whom, who can still get in and what a start logs all follow a plain list" (
  opening: [Person; 3],
  steps: Steps,
) {
  set_time_limit(120s)
  before_first_start(() => {
    var added = List<Added>()
    for step in opening.map(person => Step.start_as(person)) + steps {
      match step {
        :start_as(person) => {
          notices = notices_at_start(person.name, "{person} password")
          if added.first_where(admin => admin.person == person) is some(earlier) {
            expect notices == [if earlier.is_removed { :warning } else { :already_there }]
          } else {
            expect notices == []
            added.push(Added { person, id: id_of(person.name), client: log_in(person.name) })
          }
        }
        :remove(by, whom) => {
          caller = added.find_where(admin => admin.person == by) else continue
          target = added.find_where(admin => admin.person == whom) else continue
          expected = if added[caller].is_removed {
            401
          } else if added[target].is_removed {
            404
          } else if target < caller {
            204
          } else {
            403
          }

          expect remove_as(added[caller].client, added[target].id) == expected
          if expected == 204 { added[target].is_removed = true }
        }
      }

      left = added.filter(admin => not admin.is_removed).map(admin => "{admin.person}").sorted()
      for admin in added {
        if admin.is_removed {
          expect admin.client.get("/queue").status() == 401
          expect try_login(admin.person.name).status() == 401
        } else {
          expect admin_names(admin.client) == left
        }
      }
    }
  })
}
