// A walk-in clinic's triage queue. NOTES.md lists the rules that must always hold.
import cores
import settings
import system
import server/auth
import server/config
import server/http
import server/members
import server/saved_state
import ./accounts
import ./admins
import ./queue
import ./screen_keys
import ./state { database }
import ./tickets
import ./timing { Timing }
import ./triage

// No other route reassesses a patient. State's other methods each claim to leave acuities alone.
claim never uses state.State.reassess except [tickets.reassess]

// No other route, and no background task, takes a patient out of the queue, adds one or ends a
// call.
claim never uses state.State.move_to_room except [tickets.move_to_room]
claim never uses state.State.call except [tickets.call]
claim never uses state.State.call_next except [tickets.call]
claim never uses state.State.mark_answered except [tickets.mark_answered]
claim never uses state.State.mark_missed except [tickets.mark_missed]
claim never uses state.State.mark_gone except [tickets.mark_gone]
claim never uses state.State.undo_gone except [tickets.undo_gone]
claim never uses state.State.check_in except [tickets.check_in]

// No other route removes an account.
claim never uses members.remove_account except [accounts.remove_nurse, admins.remove]

fn add_routes(edit router: http.Router<Text>) {
  accounts.add_routes(edit router)
  admins.add_routes(edit router)
  screen_keys.add_routes(edit router)
  tickets.add_routes(edit router)
  queue.add_routes(edit router)
  router.background(timing.save_readings)
  router.health("/healthz", () => true)
}

fn sign_in(request: http.SignInRequest) -> auth.SignIn<Text> {
  members.identify_caller(request, database.members())
}

pub fn main() {
  system.private_file_modes()  // so that this machine's other users can't read what it saves
  host = settings.host("HOST") else "127.0.0.1"
  port = settings.port("PORT") else 8080
  aging_period = settings.int("AGING_MINUTES", min: 1) else triage.default_aging_period
  http_config = http.Config {
    max_body: 65_536,
    staff_role: accounts.admin_role,
    logged_params: ["number", "id"],
  }

  // Check the settings first, since opening the data may upgrade it, and that can't be undone.
  http_config.validate(host)
  with saved_state.Store = database.open(), settings.Given = settings.give(Timing(aging_period)) {
    admins.add_from_env()
    cores.each(config.core_count(port), _ => {
      http.serve(
        host,
        port,
        http_config,
        sign_in,
        http.coded_errors,
        add_routes,
        store: database.upkeep(),
      )
    })
  }
}
