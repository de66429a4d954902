// Helpers for the scenes, which run the real server on a simulated network, disk and clock.
import json
import server/scenarios { OpenStream, Reply, TestClient, anonymous, as_user, start, wait }
import ./main

pub fn with_server(scene: fn()) {
  scenarios.run(main.main, settings: ["ADMIN_NAME=admin", "ADMIN_PASSWORD=admin password"], scene)
}

// For a scene that makes the first start itself.
pub fn before_first_start(scene: fn()) { scenarios.run(main.main, autostart: false, scene) }

// Everyone has this password, unless a test gives another.
fn usual_password(name: Str) -> Text { "{name} password" }

pub fn credentials(name: Str, password: Text? = none) -> Text {
  json.object().put("name", name).put("password", password else usual_password(name)).finish()
}

pub fn try_login(name: Str, password: Text? = none) -> Reply {
  anonymous().post("/login", credentials(name, password))
}

pub fn log_in(name: Str) -> TestClient { as_user(name).with_login(try_login(name)) }

pub fn start_with_admin(name: Str, password: Text? = none) {
  start(["ADMIN_NAME={name}", "ADMIN_PASSWORD={password else usual_password(name)}"])
}

pub fn id_of(name: Str) -> Text { try_login(name).text_at("id") }

// Has the admin add a nurse, and returns the nurse's id.
pub fn hire(name: Str) -> Text {
  log_in("admin").post("/nurses", credentials(name)).text_at("id")
}

pub fn new_nurse(name: Str) -> TestClient {
  _ = hire(name)
  log_in(name)
}

pub fn issue_key(label: Str) -> Reply {
  body = json.object().put("label", label).put("password", "admin password").finish()
  log_in("admin").post("/screen-keys", body)
}

pub fn screen_with(issued: Reply) -> TestClient {
  as_user(issued.text_at("label")).with_header("authorization", "Bearer {issued.text_at("key")}")
}

pub fn new_screen(label: Str) -> TestClient { screen_with(issue_key(label)) }

pub fn rating(acuity: Int) -> Text { json.object().put("acuity", acuity).finish() }

pub fn arrive(nurse: TestClient, acuity: Int) -> Reply { nurse.post("/tickets", rating(acuity)) }

pub fn rate(nurse: TestClient, number: Int, acuity: Int) -> Reply {
  nurse.put("/tickets/{number}/acuity", rating(acuity))
}

pub fn move_to(nurse: TestClient, number: Int, room: Str) -> Reply {
  nurse.post("/tickets/{number}/room", json.object().put("room", room).finish())
}

pub fn call_to(nurse: TestClient, number: Int, room: Str) -> Reply {
  nurse.post("/calls", json.object().put("room", room).put("number", number).finish())
}

pub fn call_next(nurse: TestClient, room: Str) -> Reply {
  nurse.post("/calls", json.object().put("room", room).finish())
}

pub fn answer(nurse: TestClient, number: Int) -> Reply {
  nurse.post("/tickets/{number}/answered", "")
}

pub fn miss(nurse: TestClient, number: Int) -> Reply { nurse.post("/tickets/{number}/missed", "") }

// `ending` is "answered" or "missed".
pub fn end_call_to(nurse: TestClient, number: Int, room: Str, ending: Str) -> Reply {
  nurse.post("/tickets/{number}/{ending}", json.object().put("room", room).finish())
}

pub fn leave(nurse: TestClient, number: Int) -> Reply { nurse.post("/tickets/{number}/gone", "") }

pub fn undo(nurse: TestClient, number: Int) -> Reply {
  nurse.post("/tickets/{number}/undo-gone", "")
}

// A ticket as a reply shows it, or a refusal's status and code.
pub type Outcome = ticket(status_code: Int, number: Int, status: Text) | refused(Int, Text)

pub fn outcome(reply: Reply) -> Outcome {
  if reply.status() >= 400 { return :refused(reply.status(), reply.text_at("error")) }
  :ticket(reply.status(), reply.int_at("number"), reply.text_at("status"))
}

// The code of a 409.
pub fn conflict(reply: Reply) -> Text {
  expect reply.status() == 409
  reply.text_at("error")
}

// The ticket numbers in a nurse's view of the queue.
pub fn numbers_in(view: Reply) -> List<Int> {
  List.filled_by(view.int_at("waiting.size"), at => view.int_at("waiting.{at}.number"))
}

pub fn current_order(nurse: TestClient) -> List<Int> { numbers_in(nurse.get("/queue")) }

// A start or a login takes a little time, so a test of a limit counts from one moment.
pub fn wait_until(time: MonotonicTime) { wait(time - Clock.monotonic()) }

pub fn expect_changed(streams: [OpenStream]) {
  for live in streams { expect live.next(100ms).header("event") == "changed" }
}

// Opens a tablet's stream and a screen's, and reads the event that each begins with.
pub fn open_streams(nurse: TestClient, screen: TestClient) -> [OpenStream; 2] {
  streams = [nurse.stream("/queue/events"), screen.stream("/screen/events")]
  expect_changed(streams)
  streams
}
