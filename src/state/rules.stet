// The rules that every change follows, whichever route or task makes it.
part of state

pub State is saved_state.Stored {
  keeps_members = true

  fn add_to_change(before: State, edit after: State, edit _tx: Tx) {
    is_unchanged = after.tickets.all_changes(before.tickets, (_, was, new) => was == new)
    if not is_unchanged { after.revision += 1 }
  }

  fn rules(before: State, after: State, edit tx: Tx) {
    // A new table won't compile until it's listed here.
    State {
      tickets,
      last_number: _,
      last_turn: _,
      last_departure: _,
      revision: _,
      last_reading: _,
      removed_admins,
    } = after

    remembered = removed_admins.all_changes(before.removed_admins, (_, was, new) => {
      was is none or was == new
    })

    kept_remembered = tx.keeps_rule("a removed admin's name is never forgotten", remembered)
    proved require kept_remembered

    none_lost = tickets.all_changes(before.tickets, (_, _, new) => new is not none)
    kept_none_lost = tx.keeps_rule("a ticket is never removed", none_lost)
    proved require kept_none_lost

    arrivals_fixed = tickets.all_changes(before.tickets, (_, was, new) => {
      was is none
        or (was?.arrived_at == new?.arrived_at and was?.waiting_since == new?.waiting_since)
    })

    kept_arrivals_fixed = tx.keeps_rule("an arrival time never changes", arrivals_fixed)
    proved require kept_arrivals_fixed

    rated_in_queue = tickets.all_changes(before.tickets, (_, was, new) => {
      was is none
        or was?.acuity == new?.acuity
        or (was?.status == :waiting and new?.status == :waiting)
    })

    kept_rated_in_queue =
      tx.keeps_rule("an acuity only changes while its patient stays waiting", rated_in_queue)
    proved require kept_rated_in_queue

    departures_true = tickets.all_changes(before.tickets, (_, was, new) => {
      (was_gone, is_gone) = (was?.status == :gone, new?.status == :gone)
      if was_gone == is_gone { return new?.departure == was?.departure }
      if is_gone { new?.departure?.from == was?.status } else { new?.departure is none }
    })

    kept_departures_true =
      tx.keeps_rule("a gone ticket remembers what it was, and since when", departures_true)
    proved require kept_departures_true

    called_once = tickets.all_changes(before.tickets, (_, was, new) => {
      match was?.status {
        none | some(:waiting) => true
        some(:called(call)) => {
          new?.status == was?.status
            or new?.status == :in_room(call.room)
            or new?.status is some(:waiting | :gone)
        }
        some(:in_room(_)) => new?.status == was?.status or new?.status == :gone
        some(:gone) => new?.status == :gone or new?.status == was?.departure?.from
      }
    })

    kept_called_once = tx.keeps_rule(
      "nobody changes rooms, or goes back except from a call or to what they were before gone",
      called_once,
    )
    proved require kept_called_once

    misses_counted = tickets.all_changes(before.tickets, (_, was, new) => {
      is_miss = was?.status is some(:called(_)) and new?.status == :waiting
      added = (new?.missed_calls else 0) - (was?.missed_calls else 0)
      if is_miss { added == 1 } else { added == 0 and was?.missed_at == new?.missed_at }
    })

    kept_misses_counted =
      tx.keeps_rule("just a return from a call to the queue is a missed call", misses_counted)
    proved require kept_misses_counted

    rooms_readable = tickets.all_changes(before.tickets, (_, was, new) => {
      room = new?.status.room() else return true
      was?.status.room() == room or was?.departure?.from.room() == room or rooms.is_readable(room)
    })

    kept_rooms_readable =
      tx.keeps_rule("a room's name that's newly saved hides nothing", rooms_readable)
    proved require kept_rooms_readable

    rooms_free = tickets.all_changes(before.tickets, (_, was, new) => {
      room = new?.status.room() else return true
      was?.status.room() == room or after.occupants(room) <= 1
    })

    kept_rooms_free = tx.keeps_rule("nobody is sent to a room that's taken", rooms_free)
    proved require kept_rooms_free

    // Only the tests skip the proof, since they break rules on purpose.
    if not tx.skips_proof {
      proved require if before.is_valid() { after.is_valid() }

      // The streams count on this to notice each change to a ticket.
      proved require after.revision >= before.revision
      proved require if after.revision == before.revision {
        every number: Int { tickets.row(number) == before.tickets.row(number) }
      }
    }
  }
}
