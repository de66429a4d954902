// Runs generated afternoons on the real server and on a plain model, which is written from SPEC.md,
// README.md and NOTES.md and shares no code with the server.
import json
import server/scenarios {
  OpenStream, Reply, TestClient, kill, move_clock, send_sigterm, start, wait,
}
import ./clinic {
  Outcome, answer, arrive, call_next, call_to, end_call_to, leave, log_in, miss, move_to,
  new_screen, outcome, rate, undo, with_server,
}

with scenarios

type Rating = Int where 1 <= it <= 5
type Number = Int where 1 <= it <= 4  // With so few, steps often name the same ticket.
type Door = Int where 0 <= it <= 2    // a place in `room_names`
type Minutes = Int where 1 <= it <= 20
type Pause = Int where 0 <= it <= 5           // in minutes, around how long a missed call counts
type Shift = Int where -1_800 <= it <= 1_800  // in minutes: over a day, and too few to end a login

type Step =
  | check_in(Rating)
  | reassess(Number, Rating)
  | move_to_room(Number, Door)
  | call(Number, Door)
  | call_next(Door)
  | mark_answered(Number, Door?)
  | mark_missed(Number, Door?)
  | no_show(Door)  // The next is called, and missed.
  | mark_gone(Number)
  | undo_gone(Number)
  | pause(Pause)
  | pass_time(Minutes)
  | set_date(Shift)
  | restart(period: Minutes, down_for: Minutes, date_just_set: Shift, is_crash: Bool)

// The model counts whole minutes. That's exact as long as the steps' own seconds add up to under
// one.
type Steps = List<Step> where it.size <= 20
type Pauses = List<Pause> where it.size <= 4

const room_names: List<Text> = ["A", "a", "B"]

data Visit {
  number: Int,
  acuity: Int,
  arrived: Int,
  status: Literal = "waiting",
  room: Text = "",
  misses: List<Int> = [],  // the minute of each
  gone_at: Int = 0,
  before_gone: (Literal, Text) = ("waiting", ""),  // their status and room
}

// `now` is how many minutes have really passed. The model has no date. `calls` has everyone who has
// ever been called, by their latest call.
data Model { period: Int, now: Int = 0, visits: List<Visit> = [], calls: List<Int> = [] }

// A line of the nurses' view.
data Line { number: Int, acuity: Int, minutes_waited: Int, priority: Int, missed_calls: Int }

fn Model.is_taken(self, room: Str) -> Bool {
  @visits.any(visit => visit.room.lower_ascii() == room.lower_ascii())
}

fn Model.send(edit self, number: Int, door: Door, status: Literal) -> Outcome {
  is_taken = @is_taken(room_names[door])
  edit visit = @visits.get(number - 1) else return :refused(404, "not_found")
  if visit.status != "waiting" { return :refused(409, "not_waiting") }
  if is_taken { return :refused(409, "room_taken") }
  visit.status = status
  visit.room = room_names[door]
  if status == "called" {
    @calls = [number] + @calls.filter(called => called != number)
  }

  :ticket(200, number, status)
}

fn Model.call_next(edit self, door: Door) -> Outcome {
  if @is_taken(room_names[door]) { return :refused(409, "room_taken") }
  lines = @queue()
  if lines.is_empty() { return :refused(409, "nobody_waiting") }
  for line in lines {
    if line.acuity == 5 or @visits[line.number - 1].misses.all(minute => minute + 5 <= @now) {
      return @send(line.number, door, "called")
    }
  }

  @send(lines[0].number, door, "called")
}

fn Model.end_call(edit self, number: Int, named: Door?, status: Literal) -> Outcome {
  edit visit = @visits.get(number - 1) else return :refused(404, "not_found")
  if visit.status != "called" { return :refused(409, "not_called") }
  if named is some(door) and room_names[door].lower_ascii() != visit.room.lower_ascii() {
    return :refused(409, "wrong_room")
  }

  visit.status = status
  if status == "waiting" {
    visit.room = ""
    visit.misses.push(@now)
  }

  :ticket(200, number, status)
}

fn Model.undo_gone(edit self, number: Int) -> Outcome {
  visit = @visits.get(number - 1) else return :refused(404, "not_found")
  if visit.status != "gone" { return :refused(409, "not_gone") }
  if @now >= visit.gone_at + 10 { return :refused(409, "too_late") }
  (status, room) = visit.before_gone
  if room != "" and @is_taken(room) { return :refused(409, "room_taken") }
  @visits[number - 1] = Visit { ..visit, status, room }
  :ticket(200, number, status)
}

// Takes the step, and returns what its request should get, if it has one.
fn Model.take_step(edit self, step: Step) -> Outcome? {
  match step {
    :check_in(acuity) => {
      @visits.push(Visit { number: @visits.size + 1, acuity, arrived: @now })
      return :ticket(201, @visits.size, "waiting")
    }
    :reassess(number, acuity) => {
      edit visit = @visits.get(number - 1) else return :refused(404, "not_found")
      if visit.status != "waiting" { return :refused(409, "not_waiting") }
      visit.acuity = acuity
      return :ticket(200, number, "waiting")
    }
    :move_to_room(number, door) => return @send(number, door, "in_room")
    :call(number, door) => return @send(number, door, "called")
    :call_next(door) => return @call_next(door)
    :mark_answered(number, named) => return @end_call(number, named, "in_room")
    :mark_missed(number, named) => return @end_call(number, named, "waiting")
    :no_show(door) => {
      called = @call_next(door)
      :ticket(_, number, _) = called else return called
      return @end_call(number, none, "waiting")
    }
    :mark_gone(number) => {
      edit visit = @visits.get(number - 1) else return :refused(404, "not_found")
      if visit.status != "gone" {
        visit.gone_at = @now
        visit.before_gone = (visit.status, visit.room)
      }

      visit.status = "gone"
      visit.room = ""
      return :ticket(200, number, "gone")
    }
    :undo_gone(number) => return @undo_gone(number)
    :pause(minutes) => @now += minutes
    :pass_time(minutes) => @now += 2 * minutes
    :set_date(_) => {}
    :restart(period, down_for, _, _) => {
      @period = period
      @now += 1 + down_for
    }
  }

  none
}

fn Model.rooms(self) -> Text {
  entries = @visits.filter(visit => visit.room != "").map(visit => {
    entry = json.object().put("number", visit.number).put("acuity", visit.acuity)
    entry.put("status", visit.status).put("room", visit.room).finish()
  })

  "[{entries.join(",")}]"
}

// The sort is stable, so equal priorities stay in the order that they were checked in.
fn Model.queue(self) -> List<Line> {
  lines = @visits.filter(visit => visit.status == "waiting").map(visit => {
    minutes_waited = @now - visit.arrived
    priority = [1, 2, 4, 8, 100][visit.acuity - 1] + minutes_waited / @period
    missed_calls = visit.misses.size
    Line { number: visit.number, acuity: visit.acuity, minutes_waited, priority, missed_calls }
  })

  lines.sorted_by(line => -line.priority)
}

// A screen or a tablet, which reads its view again only when its stream says to.
data Device { client: TestClient, path: Text, live: OpenStream, shown: Reply }

fn Device.new(client: TestClient, path: Str) -> Device {
  events = if path == "/screen" { "/screen/events" } else { "/queue/events" }
  Device { client, path, live: client.stream(events), shown: client.get(path) }
}

fn Device.catch_up(edit self) {
  if not @live.read_for(0s).is_empty() { @shown = @client.get(@path) }
}

fn lines_in(view: Reply) -> List<Line> {
  List.filled_by(view.int_at("waiting.size"), at => Line {
    number: view.int_at("waiting.{at}.number"),
    acuity: view.int_at("waiting.{at}.acuity"),
    minutes_waited: view.int_at("waiting.{at}.minutes_waited"),
    priority: view.int_at("waiting.{at}.priority"),
    missed_calls: view.int_at("waiting.{at}.missed_calls"),
  })
}

fn take_step(nurse: TestClient, step: Step) -> Reply? {
  match step {
    :check_in(acuity) => return arrive(nurse, acuity)
    :reassess(number, acuity) => return rate(nurse, number, acuity)
    :move_to_room(number, door) => return move_to(nurse, number, room_names[door])
    :call(number, door) => return call_to(nurse, number, room_names[door])
    :call_next(door) => return call_next(nurse, room_names[door])
    :mark_answered(number, none) => return answer(nurse, number)
    :mark_answered(number, some(door)) =>
      return end_call_to(nurse, number, room_names[door], "answered")
    :mark_missed(number, none) => return miss(nurse, number)
    :mark_missed(number, some(door)) =>
      return end_call_to(nurse, number, room_names[door], "missed")
    :no_show(door) => {
      called = call_next(nurse, room_names[door])
      return if called.status() == 200 { miss(nurse, called.int_at("number")) } else { called }
    }
    :mark_gone(number) => return leave(nurse, number)
    :undo_gone(number) => return undo(nurse, number)
    :pause(minutes) => wait(1m * minutes)
    :pass_time(minutes) => wait(2m * minutes)
    :set_date(minutes) => move_clock(1m * minutes)
    :restart(period, down_for, date_just_set, is_crash) => {
      move_clock(1m * date_just_set)
      if is_crash {
        wait(5s)  // A sooner crash can't be told from downtime.
        kill()
        wait(55s)
      } else {
        send_sigterm()
        wait(1m)
      }

      wait(1m * down_for)
      start(["AGING_MINUTES={period}"])
    }
  }

  none
}

fn play(period: Minutes, steps: [Step]) {
  with_server(() => {
    start(["AGING_MINUTES={period}"])
    (nurse, lobby) = (log_in("admin"), new_screen("lobby"))
    var model = Model { period }
    var screen = Device(lobby, "/screen"), tablet = Device(nurse, "/queue")
    var board = Device(nurse, "/rooms")
    for step in steps {
      expect take_step(nurse, step).map(reply => outcome(reply)) == model.take_step(step)
      if step is :restart(_, _, _, _) {
        screen = Device(lobby, "/screen")
        tablet = Device(nurse, "/queue")
        board = Device(nurse, "/rooms")
      }

      wait(1200ms)
      screen.catch_up()
      tablet.catch_up()
      board.catch_up()
      expect board.shown.json_at("rooms") == model.rooms()
      expect lines_in(tablet.shown) == model.queue()
      expect screen.shown.body
        == json.object()
          .put("waiting", model.queue().map(line => line.number))
          .put("called", model.calls.filter(number => model.visits[number - 1].status == "called"))
          .finish()
    }

    for visit in model.visits {
      ticket = nurse.get("/tickets/{visit.number}")
      expect ticket.int_at("acuity") == visit.acuity and ticket.text_at("status") == visit.status
    }
  })
}

test "the screen and the tablets always show what a plain model does" (
  period: Minutes,
  already_there: [(Rating, Minutes, Shift); 3],
  after_no_shows: Pauses,
  steps: Steps,
) {
  set_time_limit(120s)

  // Random steps alone seldom have several patients waiting, or set the date while they are.
  var opening = List<Step>()
  for (acuity, gap, shift) in already_there {
    opening.extend([:check_in(acuity), :pass_time(gap), :set_date(shift)])
  }

  // Nor do they often call the next soon after a missed call.
  for minutes in after_no_shows { opening.extend([:no_show(0), :pause(minutes)]) }

  play(period, opening + steps)
}

// Random steps seldom undo a patient who has just been marked gone.
data Slip { number: Number, meanwhile: [Step; 2], noticed_after: [Pause; 2] }

test "they do when slips are undone too, whatever happens meanwhile" (
  period: Minutes,
  acuities: [Rating; 4],
  slips: [Slip; 4],
) {
  set_time_limit(120s)

  var steps = List<Step>()
  for acuity in acuities { steps.push(:check_in(acuity)) }
  steps.extend([:no_show(0), :call_next(0), :move_to_room(3, 2)])
  for slip in slips {
    steps.push(:mark_gone(slip.number))
    for at, step in slip.meanwhile { steps.extend([step, :pause(slip.noticed_after[at])]) }
    steps.push(:undo_gone(slip.number))
  }

  play(period, steps)
}

// Nor do they often end a call by its room, after the patient has been called again.
data Recall { number: Number, doors: [Door; 2], meanwhile: Step, named: Door, is_answer: Bool }

test "they do when an answer or a miss comes late too" (period: Minutes, recalls: [Recall; 4]) {
  set_time_limit(120s)

  var steps = List.filled(4, Step.check_in(3))
  for Recall { number, doors, meanwhile, named, is_answer } in recalls {
    steps.extend([:call(number, doors[0]), :mark_missed(number, none), :call(number, doors[1])])
    steps.push(meanwhile)
    steps.push(if is_answer { :mark_answered(number, named) } else { :mark_missed(number, named) })
  }

  play(period, steps)
}
