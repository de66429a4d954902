test "a ticket that was saved before there was a stopwatch keeps its wait" {
  var state = State { last_number: 1 }
  state.tickets.insert(1, Ticket.upgrade(TicketV1 { acuity: 3, arrived_at: nine_am }))
  expect state.tickets.get(1)?.arrived_at == nine_am and state.tickets.get(1)?.acuity == 3
  expect state.waiting()[0].minutes_waited(state.elapsed_at_start(nine_am + 40m)) == 40

  // If it was saved with a date that's still to come, its wait goes on from the start.
  expect state.waiting()[0].minutes_waited(state.elapsed_at_start(nine_am - 24h) + 5m) == 5
}
