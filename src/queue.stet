// The routes that show the queue and the rooms.
import json { Json }
import server/api_keys
import server/http { Request, SignedIn }
import server/saved_state
import server/updates
import server/verbs { Verbs }
import ./state { database, State }
import ./stopwatch { Elapsed }
import ./timing { aging_period }
import ./triage { Acuity, AgingPeriod, StepMinutes }

pub fn add_routes(edit router: http.Router<Text>) {
  router.read("GET /queue", show_queue)
  router.read("GET /rooms", show_rooms)
  router.stream("GET /queue/events", stream_queue)
  add_screen_routes(edit router)
}

// No other route takes a screen's key.
fn add_screen_routes(edit router: http.Router<Text>) {
  claim before http.Router.adds(_, route, _) { not route.writes }

  router.with(http.Options { caller_kinds: ["_", "team_key"] }, group => {
    group.read("GET /screen", show_screen)
    group.stream("GET /screen/events", stream_screen)
  })
}

data Entry is Json {
  number: Int,
  acuity: Acuity,
  arrived_at: Moment,
  minutes_waited: Int,
  priority: Int,
  missed_calls: Int,
}

data NurseView is Json { waiting: List<Entry> }

fn nurse_view(state: State, now: Elapsed, period: AgingPeriod) -> NurseView {
  spec patients = state.queue(now, period)
  claim result.waiting.size == patients.size
  claim every at, entry in result.waiting {
    entry.number == patients[at].number
      and entry.acuity == patients[at].acuity
      and entry.arrived_at == state.tickets.row(entry.number)?.arrived_at
      and entry.minutes_waited == patients[at].minutes_waited(now)
      and entry.priority == patients[at].priority(now, period)
      and entry.missed_calls == state.tickets.row(entry.number)?.missed_calls
  }

  waiting = state.queue(now, period).map(patient => {
    ticket = state.tickets.get(patient.number) else panic("they have a ticket")
    Entry {
      number: patient.number,
      acuity: patient.acuity,
      arrived_at: ticket.arrived_at,
      minutes_waited: patient.minutes_waited(now),
      priority: patient.priority(now, period),
      missed_calls: ticket.missed_calls,
    }
  })

  NurseView { waiting }
}

data Occupant is Json { number: Int, acuity: Acuity, status: Literal, room: Text }
data RoomsView is Json { rooms: List<Occupant> }

fn rooms_view(state: State) -> RoomsView {
  claim every number: Int {
    if state.room_of(number) is not none { result.rooms.any(entry => entry.number == number) }
  }

  claim every j in 0..result.rooms.size {
    every i in 0..j { result.rooms[i].number < result.rooms[j].number }
  }

  claim every entry in result.rooms {
    state.room_of(entry.number) is some(room)
      and entry.room == room
      and entry.acuity == state.tickets.row(entry.number)?.acuity
      and entry.status == if state.is_called(entry.number) { "called" } else { "in_room" }
  }

  occupants = state.with_rooms().map(((number, ticket)) => Occupant {
    number,
    acuity: ticket.acuity,
    status: ticket.status.label(),
    room: ticket.status.room() else panic("they have a room"),
  })

  RoomsView { rooms: occupants }
}

data ScreenView is Json { waiting: List<Int>, called: List<Int> }

fn screen_view(state: State, now: Elapsed, period: AgingPeriod) -> ScreenView fails nothing {
  // This follows from State's claims, and says it of what's shown.
  claim every number: Int { result.waiting.has(number) == state.is_waiting(number) }
  claim every number: Int { result.called.has(number) == state.is_called(number) }
  spec shown = result.waiting + result.called
  claim every j in 0..shown.size {
    every i in 0..j { shown[i] != shown[j] }
  }

  claim result.waiting == state.queue(now, period).map(patient => patient.number)
  claim result.called == state.called()

  ScreenView {
    waiting: state.queue(now, period).map(patient => patient.number),
    called: state.called(),
  }
}

// The order of the numbers is all that a screen's view gives away. Whatever else differs between
// two clinics, such as an acuity, a wait or a room, their screens are shown the same.
pub proof fn screens_see_only_numbers(a: State, b: State, now: Elapsed, period: AgingPeriod) {
  require a.queue(now, period).map(patient => patient.number)
    == b.queue(now, period).map(patient => patient.number)
  require a.called() == b.called()

  claim identical(screen_view(a, now, period), screen_view(b, now, period))
}

// Whether these are the time and the period that this request has read. Both views go by them, so
// the screen and the tablets agree.
spec fn is_current(now: Elapsed, period: AgingPeriod) -> Bool {
  last timing.now returned now and aging_period returned period
}

fn show_queue(_: SignedIn<Text>, request: Request) -> NurseView {
  claim before nurse_view(_, at, by) { is_current(at, by) }
  claim if succeeds { nurse_view returned result }

  (now, period) = (timing.now(), aging_period())
  database.read(request, state => nurse_view(state, now, period))
}

fn show_rooms(_: SignedIn<Text>, request: Request) -> RoomsView {
  claim if succeeds { rooms_view returned result }

  database.read(request, state => rooms_view(state))
}

fn show_screen(_: SignedIn<Text>, request: Request) -> ScreenView {
  claim before screen_view(_, at, by) { is_current(at, by) }
  claim if succeeds { screen_view returned result }

  (now, period) = (timing.now(), aging_period())
  database.read(request, state => screen_view(state, now, period))
}

fn stream_queue(nurse: SignedIn<Text>, edit out: http.Stream, request: Request) {
  claim before announce_changes(step_minutes: step) { step == 1 }

  announce_changes(nurse, edit out, request, step_minutes: 1)
}

fn stream_screen(screen: SignedIn<Text>, edit out: http.Stream, request: Request) {
  claim before announce_changes(step_minutes: step) { aging_period returned step }

  announce_changes(screen, edit out, request, step_minutes: aging_period())
}

// Sends `changed` when a ticket changes, and each time that a patient has waited for another step.
//
// It watches two counts that only rise, and not the view. Aging can swap two patients and swap them
// back between two checks, and a client that read the order meanwhile would never be told.
fn announce_changes(
  caller: SignedIn<Text>,
  edit out: http.Stream,
  request: Request,
  step_minutes: StepMinutes,
) {
  updates.notify_on_change(request, caller.id, edit out, () => {
    claim if succeeds and result is some((revision, steps)) {
      last saved_state.Database<State>.state returned saved
        and last timing.now returned now
        and revision == saved.revision
        and steps == triage.steps_waited(saved.waiting(), now, step_minutes)
    }

    if not still_has_access(caller) { return none }
    (state, now) = (database.state(), timing.now())
    (state.revision, triage.steps_waited(state.waiting(), now, step_minutes))
  })
}

// If a screen's stream finds no more periods waited, then waiting alone hasn't changed its view.
pub proof fn screens_miss_no_aging(state: State, was: Elapsed, now: Elapsed, period: AgingPeriod) {
  require triage.steps_waited(state.waiting(), was, period)
    == triage.steps_waited(state.waiting(), now, period)

  claim screen_view(state, was, period) == screen_view(state, now, period)

  triage.same_steps_same_order(state.waiting(), was, now, period, period)
}

// The same for a tablet, whose stream counts minutes.
pub proof fn tablets_miss_no_aging(state: State, was: Elapsed, now: Elapsed, period: AgingPeriod) {
  require triage.steps_waited(state.waiting(), was, 1)
    == triage.steps_waited(state.waiting(), now, 1)

  claim nurse_view(state, was, period) == nurse_view(state, now, period)

  triage.same_steps_same_order(state.waiting(), was, now, 1, period)
}

// Without this, a stream would outlast its nurse or its key by up to 30 seconds.
fn still_has_access(caller: SignedIn<Text>) -> Bool {
  everyone = database.members()
  everyone.get(caller.id) is not none or api_keys.team_of(everyone, caller) is not none
}
