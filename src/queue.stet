// The routes that show the queue.
import json { Json }
import settings
import server/http { Request, SignedIn }
import server/verbs { Verbs }
import ./state { database, State }
import ./triage { Acuity, AgingPeriod }

pub data Settings { aging_period: AgingPeriod }

pub fn add_routes(edit router: http.Router<Text>) {
  router.read("GET /queue", show_queue)

  // No other route takes a screen's key.
  router.with(http.Options { caller_kinds: ["_", "team_key"] }, group => {
    group.read("GET /screen", show_screen)
  })
}

data Entry is Json {
  number: Int,
  acuity: Acuity,
  arrived_at: Moment,
  minutes_waited: Int,
  priority: Int,
}

data NurseView is Json { waiting: List<Entry> }

fn nurse_view(state: State, now: Moment, period: AgingPeriod) -> NurseView {
  waiting = state.queue(now, period).map(patient => Entry {
    number: patient.number,
    acuity: patient.acuity,
    arrived_at: patient.arrived_at,
    minutes_waited: patient.minutes_waited(now),
    priority: patient.priority(now, period),
  })

  NurseView { waiting }
}

data ScreenView is Json { waiting: List<Int> }

fn screen_view(state: State, now: Moment, period: AgingPeriod) -> ScreenView {
  ScreenView { waiting: state.queue(now, period).map(patient => patient.number) }
}

fn aging_period() -> AgingPeriod { settings.Given<Settings>.get().aging_period }

fn show_queue(_: SignedIn<Text>, request: Request) -> NurseView {
  (now, period) = (Clock.now(), aging_period())
  database.read(request, state => nurse_view(state, now, period))
}

fn show_screen(_: SignedIn<Text>, request: Request) -> ScreenView {
  (now, period) = (Clock.now(), aging_period())
  database.read(request, state => screen_view(state, now, period))
}
