// The stored data, and the rules that every change to it follows.
import error
import server/saved_state { Tx }
import server/store
import ./triage { Acuity, AgingPeriod, Patient }

// Nothing that identifies the patient is stored.
pub data Ticket { acuity: Acuity, arrived_at: Moment }

pub type State {
  pub readonly tickets: store.Table<Int, Ticket> = store.Table(),  // by number
  pub readonly last_number: Int = 0,
}

pub State is store.Tables

pub const database = saved_state.Database<State>.new()

// Puts a patient in the queue, and returns their ticket's number.
pub fn State.check_in(edit self, acuity: Acuity, now: Moment) -> Int {
  @last_number += 1
  @tickets.insert(@last_number, Ticket { acuity, arrived_at: now })
  @last_number
}

pub fn State.reassess(edit self, number: Int, acuity: Acuity) {
  ticket = error.found(@tickets.get(number))
  @tickets.put(number, Ticket { ..ticket, acuity })
}

// The waiting patients, in the order that they're to be seen.
pub fn State.queue(self, now: Moment, period: AgingPeriod) -> List<Patient> {
  waiting = @tickets.all().to_list().map(((number, ticket)) => {
    Patient { number, acuity: ticket.acuity, arrived_at: ticket.arrived_at }
  })

  triage.order(waiting, now, period)
}

pub State is saved_state.Stored {
  keeps_members = true

  fn rules(before: State, after: State, edit tx: Tx) {
    // A new table won't compile until it's listed here.
    State { tickets, last_number: _ } = after

    none_lost = tickets.all_changes(before.tickets, (_, _, now) => now is not none)
    tx.guard_rule("a ticket is never removed", none_lost)

    arrivals_fixed = tickets.all_changes(before.tickets, (_, was, now) => {
      was is none or was?.arrived_at == now?.arrived_at
    })

    tx.guard_rule("an arrival time never changes", arrivals_fixed)
  }
}
