// Reads the tickets that were saved before there was a stopwatch.
part of state

data TicketV1 { acuity: Acuity, arrived_at: Moment, status: Status = :waiting }
pub TicketV1 is store.Row

pub Ticket is store.Row {
  version = 2

  // A store that has no reading yet starts its stopwatch from the default one.
  fn upgrade(take old: TicketV1) -> Ticket {
    Ticket {
      acuity: old.acuity,
      arrived_at: old.arrived_at,
      waiting_since: Reading {}.carried_to(old.arrived_at),
      status: old.status,
    }
  }
}
