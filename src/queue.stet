// The routes that show the queue.
import json { Json }
import settings
import sse
import server/http { Request, SignedIn }
import server/rules
import server/updates
import server/verbs { Verbs }
import ./state { database, State }
import ./triage { Acuity, AgingPeriod, Patient }

pub data Settings { aging_period: AgingPeriod }

pub fn add_routes(edit router: http.Router<Text>) {
  router.read("GET /queue", show_queue)
  router.stream("GET /queue/events", stream_queue)

  // No other route takes a screen's key.
  router.with(http.Options { caller_kinds: ["_", "team_key"] }, group => {
    group.read("GET /screen", show_screen)
    group.stream("GET /screen/events", stream_screen)
  })
}

data Entry is Json {
  number: Int,
  acuity: Acuity,
  arrived_at: Moment,
  minutes_waited: Int,
  priority: Int,
}

data NurseView is Json { waiting: List<Entry> }

fn nurse_view(state: State, now: Moment, period: AgingPeriod) -> NurseView {
  spec patients = state.queue(now, period)
  claim result.waiting.size == patients.size
  claim every at, entry in result.waiting {
    Patient { number: entry.number, acuity: entry.acuity, arrived_at: entry.arrived_at }
        == patients[at]
      and entry.minutes_waited == patients[at].minutes_waited(now)
      and entry.priority == patients[at].priority(now, period)
  }

  waiting = state.queue(now, period).map(patient => Entry {
    number: patient.number,
    acuity: patient.acuity,
    arrived_at: patient.arrived_at,
    minutes_waited: patient.minutes_waited(now),
    priority: patient.priority(now, period),
  })

  NurseView { waiting }
}

data ScreenView is Json { waiting: List<Int> }

fn screen_view(state: State, now: Moment, period: AgingPeriod) -> ScreenView {
  // This follows from the queue's claims, and says it of what's shown.
  claim every number: Int { result.waiting.has(number) == state.is_waiting(number) }
  claim every j in 0..result.waiting.size {
    every i in 0..j { result.waiting[i] != result.waiting[j] }
  }

  claim result.waiting == state.queue(now, period).map(patient => patient.number)

  ScreenView { waiting: state.queue(now, period).map(patient => patient.number) }
}

fn aging_period() -> AgingPeriod { settings.Given<Settings>.get().aging_period }

fn show_queue(_: SignedIn<Text>, request: Request) -> NurseView {
  (now, period) = (Clock.now(), aging_period())
  database.read(request, state => nurse_view(state, now, period))
}

fn show_screen(_: SignedIn<Text>, request: Request) -> ScreenView {
  (now, period) = (Clock.now(), aging_period())
  database.read(request, state => screen_view(state, now, period))
}

fn stream_queue(nurse: SignedIn<Text>, edit out: http.Stream, request: Request) {
  stream(nurse, edit out, request, nurse_view)
}

fn stream_screen(screen: SignedIn<Text>, edit out: http.Stream, request: Request) {
  stream(screen, edit out, request, screen_view)
}

data Snapshot { state: Frozen<State>, now: Moment }

// Aging changes the order with nothing being saved, and a stream only notices that at a heartbeat.
const stream_options = updates.Options { heartbeat: 1s }

// Sends the whole view at once, and again whenever it changes, so a client that reconnects has
// nothing to catch up on.
fn stream<View: Json>(
  caller: SignedIn<Text>,
  edit out: http.Stream,
  request: Request,
  view: pure fn(State, Moment, AgingPeriod) -> View,
) {
  period = aging_period()
  updates.stream(
    request,
    rules.caller(caller),
    stream_options,
    edit out,
    Text(),
    () => (Frozen.of(Snapshot { state: database.state(), now: Clock.now() }), database.members()),
    (snapshot, last_sent, events) => {
      current = json.encode(view(snapshot.state, snapshot.now, period))
      if current != last_sent {
        events.push(sse.Event { name: "queue", data: current })
        last_sent = current
      }

      :wait
    },
  )
}
