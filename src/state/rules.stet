// The rules that every change follows, whichever route or task makes it.
//
// Each rule has a `keeps_rule` and a `proved require` of its own. If they shared those, a failed
// proof wouldn't say which rule was broken, and `stet review` would miss one that was deleted.
part of state

pub State is saved_state.Stored {
  keeps_members = true

  fn add_to_change(before: State, edit after: State, edit _tx: Tx) {
    if not all_ticket_changes(before, after, (was, new) => was == new) { after.revision += 1 }
  }

  fn rules(before: State, after: State, edit tx: Tx) {
    // A new table won't compile until it's listed here.
    State {
      tickets,
      last_number: _,
      last_turn: _,
      last_departure: _,
      revision: _,
      last_reading: _,
      removed_admins: _,
    } = after

    keep_removed_admins(before, after, edit tx)
    keep_every_ticket(before, after, edit tx)
    keep_arrivals_fixed(before, after, edit tx)
    keep_ratings_in_queue(before, after, edit tx)
    keep_departures_true(before, after, edit tx)
    keep_statuses_in_order(before, after, edit tx)
    keep_misses_counted(before, after, edit tx)
    keep_rooms_readable(before, after, edit tx)
    keep_rooms_unshared(before, after, edit tx)

    // Only the tests skip the proof, since they break rules on purpose.
    if not tx.skips_proof {
      proved require if before.is_valid() { after.is_valid() }

      // The streams count on this to notice each change to a ticket.
      proved require after.revision >= before.revision
      proved require if after.revision == before.revision {
        every number: Int { tickets.row(number) == before.tickets.row(number) }
      }
    }
  }
}

// Whether each ticket that changed passes `allows(was, new)`. `was` is none for a ticket that's
// added, and `new` for one that's removed.
fn all_ticket_changes(before: State, after: State, allows: fn(Ticket?, Ticket?) -> Bool) -> Bool {
  after.tickets.all_changes(before.tickets, (_, was, new) => allows(was, new))
}

fn keep_removed_admins(before: State, after: State, edit tx: Tx) {
  holds = after.removed_admins.all_changes(before.removed_admins, (_, was, new) => {
    was is none or was == new
  })

  kept = tx.keeps_rule("a removed admin's name is never forgotten", holds)
  proved require kept
}

fn keep_every_ticket(before: State, after: State, edit tx: Tx) {
  holds = all_ticket_changes(before, after, (_, new) => new is not none)
  kept = tx.keeps_rule("a ticket is never removed", holds)
  proved require kept
}

fn keep_arrivals_fixed(before: State, after: State, edit tx: Tx) {
  holds = all_ticket_changes(before, after, (was, new) => {
    was is none or (was?.arrived_at == new?.arrived_at and was?.waiting_since == new?.waiting_since)
  })

  kept = tx.keeps_rule("an arrival time never changes", holds)
  proved require kept
}

fn keep_ratings_in_queue(before: State, after: State, edit tx: Tx) {
  holds = all_ticket_changes(before, after, (was, new) => {
    was is none
      or was?.acuity == new?.acuity
      or (was?.status == :waiting and new?.status == :waiting)
  })

  kept = tx.keeps_rule("an acuity only changes while its patient stays waiting", holds)
  proved require kept
}

fn keep_departures_true(before: State, after: State, edit tx: Tx) {
  holds = all_ticket_changes(before, after, (was, new) => {
    (was_gone, is_gone) = (was?.status == :gone, new?.status == :gone)
    if was_gone == is_gone { return new?.departure == was?.departure }
    if is_gone { new?.departure?.from == was?.status } else { new?.departure is none }
  })

  kept = tx.keeps_rule("a gone ticket remembers what it was, and since when", holds)
  proved require kept
}

fn keep_statuses_in_order(before: State, after: State, edit tx: Tx) {
  holds = all_ticket_changes(before, after, (was, new) => {
    match was?.status {
      none | some(:waiting) => true
      some(:called(call)) => {
        new?.status == was?.status
          or new?.status == :in_room(call.room)
          or new?.status is some(:waiting | :gone)
      }
      some(:in_room(_)) => new?.status == was?.status or new?.status == :gone
      some(:gone) => new?.status == :gone or new?.status == was?.departure?.from
    }
  })

  kept = tx.keeps_rule(
    "nobody changes rooms, or goes back except from a call or to what they were before gone",
    holds,
  )
  proved require kept
}

fn keep_misses_counted(before: State, after: State, edit tx: Tx) {
  holds = all_ticket_changes(before, after, (was, new) => {
    is_miss = was?.status is some(:called(_)) and new?.status == :waiting
    added = (new?.missed_calls else 0) - (was?.missed_calls else 0)
    if is_miss { added == 1 } else { added == 0 and was?.missed_at == new?.missed_at }
  })

  kept = tx.keeps_rule("just a return from a call to the queue is a missed call", holds)
  proved require kept
}

fn keep_rooms_readable(before: State, after: State, edit tx: Tx) {
  holds = all_ticket_changes(before, after, (was, new) => {
    room = new?.status.room() else return true
    was?.status.room() == room or was?.departure?.from.room() == room or rooms.is_readable(room)
  })

  kept = tx.keeps_rule("a room's name that's newly saved hides nothing", holds)
  proved require kept
}

fn keep_rooms_unshared(before: State, after: State, edit tx: Tx) {
  holds = all_ticket_changes(before, after, (was, new) => {
    room = new?.status.room() else return true
    was?.status.room() == room or after.occupants(room) <= 1
  })

  kept = tx.keeps_rule("nobody is sent to a room that's taken", holds)
  proved require kept
}
