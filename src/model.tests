// Runs generated afternoons on the real server and on a plain model, which is written from SPEC.md
// and NOTES.md and shares no code with the server.
import json
import server/scenarios { OpenStream, Reply, TestClient, kill, move_clock, start, wait }
import ./clinic { arrive, move_to, leave, log_in, new_screen, rate, with_server }

with scenarios

type Rating = Int where 1 <= it <= 5
type Number = Int where 1 <= it <= 4  // With so few, steps often name the same ticket.
type Door = Int where 0 <= it <= 2    // a place in `room_names`
type Minutes = Int where 1 <= it <= 20
type Shift = Int where -1_800 <= it <= 1_800  // in minutes: over a day, and too few to end a login

type Step =
  | check_in(Rating)
  | reassess(Number, Rating)
  | move_to_room(Number, Door)
  | mark_gone(Number)
  | pass_time(Minutes)
  | set_date(Shift)
  | restart(period: Minutes, down_for: Minutes)

// The model counts whole minutes. That's exact as long as the steps' own seconds add up to under
// one.
type Steps = List<Step> where it.size <= 20

const room_names: List<Text> = ["A", "a", "B"]

data Visit { number: Int, acuity: Int, arrived: Int, status: Literal = "waiting", room: Text = "" }

// `now` is how many minutes have really passed. The model has no date.
data Model { period: Int, now: Int = 0, visits: List<Visit> = [] }

// A line of the nurses' view.
data Line { number: Int, acuity: Int, minutes_waited: Int, priority: Int }

fn Model.is_taken(self, door: Door) -> Bool {
  @visits.any(visit => visit.room.lower_ascii() == room_names[door].lower_ascii())
}

// Takes the step, and returns the status that its request should get, if it has one.
fn Model.take_step(edit self, step: Step) -> Int? {
  match step {
    :check_in(acuity) => {
      @visits.push(Visit { number: @visits.size + 1, acuity, arrived: @now })
      return 201
    }
    :reassess(number, acuity) => {
      edit visit = @visits.get(number - 1) else return 404
      if visit.status != "waiting" { return 409 }
      visit.acuity = acuity
      return 200
    }
    :move_to_room(number, door) => {
      is_taken = @is_taken(door)
      edit visit = @visits.get(number - 1) else return 404
      if visit.status != "waiting" or is_taken { return 409 }
      visit.status = "in_room"
      visit.room = room_names[door]
      return 200
    }
    :mark_gone(number) => {
      edit visit = @visits.get(number - 1) else return 404
      visit.status = "gone"
      visit.room = ""
      return 200
    }
    :pass_time(minutes) => @now += 2 * minutes
    :set_date(_) => {}
    :restart(period, down_for) => {
      @period = period
      @now += 1 + down_for
    }
  }

  none
}

// The sort is stable, so equal priorities stay in the order that they were checked in.
fn Model.queue(self) -> List<Line> {
  lines = @visits.filter(visit => visit.status == "waiting").map(visit => {
    minutes_waited = @now - visit.arrived
    priority = [1, 2, 4, 8, 100][visit.acuity - 1] + minutes_waited / @period
    Line { number: visit.number, acuity: visit.acuity, minutes_waited, priority }
  })

  lines.sorted_by(line => -line.priority)
}

// A screen or a tablet, which reads its view again only when its stream says to.
data Device { client: TestClient, path: Text, live: OpenStream, shown: Reply }

fn Device.new(client: TestClient, path: Str) -> Device {
  Device { client, path, live: client.stream("{path}/events"), shown: client.get(path) }
}

fn Device.catch_up(edit self) {
  if not @live.read_for(0s).is_empty() { @shown = @client.get(@path) }
}

fn lines_in(view: Reply) -> List<Line> {
  List.filled_by(view.int_at("waiting.size"), at => Line {
    number: view.int_at("waiting.{at}.number"),
    acuity: view.int_at("waiting.{at}.acuity"),
    minutes_waited: view.int_at("waiting.{at}.minutes_waited"),
    priority: view.int_at("waiting.{at}.priority"),
  })
}

fn take_step(nurse: TestClient, step: Step) -> Int? {
  match step {
    :check_in(acuity) => return arrive(nurse, acuity).status()
    :reassess(number, acuity) => return rate(nurse, number, acuity).status()
    :move_to_room(number, door) => return move_to(nurse, number, room_names[door]).status()
    :mark_gone(number) => return leave(nurse, number).status()
    :pass_time(minutes) => wait(2m * minutes)
    :set_date(minutes) => move_clock(1m * minutes)
    :restart(period, down_for) => {
      // Only the date can say how long the server was down, so it's left alone around a stop.
      wait(1m)
      kill()
      wait(1m * down_for)
      start(["AGING_MINUTES={period}"])
    }
  }

  none
}

fn play(period: Minutes, steps: [Step]) {
  with_server(() => {
    start(["AGING_MINUTES={period}"])
    (nurse, lobby) = (log_in("admin"), new_screen("lobby"))
    var model = Model { period }
    var screen = Device(lobby, "/screen"), tablet = Device(nurse, "/queue")
    for step in steps {
      expect take_step(nurse, step) == model.take_step(step)
      if step is :restart(_, _) {
        screen = Device(lobby, "/screen")
        tablet = Device(nurse, "/queue")
      }

      wait(1200ms)
      screen.catch_up()
      tablet.catch_up()
      expect lines_in(tablet.shown) == model.queue()
      expect screen.shown.body
        == json.object()
          .put("waiting", model.queue().map(line => line.number))
          .put("called", List<Int>())
          .finish()
    }

    for visit in model.visits {
      ticket = nurse.get("/tickets/{visit.number}")
      expect ticket.int_at("acuity") == visit.acuity and ticket.text_at("status") == visit.status
    }
  })
}

test "the screen and the tablets always show what a plain model does" (
  period: Minutes,
  already_there: [(Rating, Minutes, Shift); 3],
  steps: Steps,
) {
  set_time_limit(120s)

  // Random steps alone seldom have several patients waiting, or set the date while they are.
  var opening = List<Step>()
  for (acuity, gap, shift) in already_there {
    opening.extend([:check_in(acuity), :pass_time(gap), :set_date(shift)])
  }

  play(period, opening + steps)
}
