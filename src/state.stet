// The stored data. Only this module, with its parts in state/, can edit a ticket.
import error
import server/saved_state { Tx }
import server/store
import ./rooms { NewRoom, Room }
import ./stopwatch { Elapsed, Reading }
import ./triage { Acuity, AgingPeriod, Patient }

part state/ticket, state/upgrade, state/terms, state/invariants, state/rules
part state/arrivals, state/occupancy, state/calls, state/departures
part state/reads, state/restart

// A flag's index has only the tickets that it's true of, since nothing looks up the others.
pub data TicketIndexes {
  is_waiting: store.Index<Bool>,
  is_called: store.Index<Bool>,
  is_in_line: store.Index<Bool>,
  has_place: store.Index<Bool>,
  has_room: store.Index<Bool>,
  room: store.Index<Text>,  // Not unique, since earlier releases let patients share a room.
}

pub TicketIndexes is store.Indexes<Int, Ticket> {
  fn add_keys(edit self, _number: Int, ticket: Ticket) {
    if ticket.status is :waiting { @is_waiting.add(true) }
    if ticket.status is :called(_) { @is_called.add(true) }
    if ticket.status.is_in_line() { @is_in_line.add(true) }
    if ticket.has_place() { @has_place.add(true) }
    if ticket.status.room() is some(room) {
      @has_room.add(true)
      @room.add(rooms.key(room))
    }
  }
}

pub type State {
  // A ticket's key is its number.
  pub readonly tickets: store.Table<Int, Ticket, store.InMemory, TicketIndexes> = store.Table(),
  pub readonly last_number: Int = 0,
  pub readonly last_turn: Int = 0,
  // A restart needs this, and finding it would mean reading every ticket there has ever been. The
  // latest arrival and miss aren't stored, since an index leads to one and the queue has the other.
  pub readonly last_departure: Elapsed = 0s,
  pub readonly revision: Int = 0,  // how many changes there have been to the tickets
  pub last_reading: Reading = Reading {},
  pub removed_admins: store.Table<Text, Text> = store.Table(),  // their names, by id
}

pub State is store.Tables

pub const database = saved_state.Database<State>.new()
