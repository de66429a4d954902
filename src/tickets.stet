// The routes by which nurses work with one ticket.
import error
import json { Json }
import server/http { Created, Reply, Request, Response, SignedIn }
import server/verbs { Verbs }
import ./state { database, Room, State }
import ./triage { Acuity }

pub fn add_routes(edit router: http.Router<Text>) {
  router.write("POST /tickets", check_in)
  router.read("GET /tickets/:number", show)
  router.write("PUT /tickets/:number/acuity", reassess)
  router.write("POST /tickets/:number/room", move_to_room)
  router.write("POST /tickets/:number/gone", mark_gone)
}

data TicketView is Json {
  number: Int,
  acuity: Acuity,
  arrived_at: Moment,
  status: Literal,
  room: Text?,
}

fn view(state: State, number: Int) -> TicketView {
  ticket = error.found(state.tickets.get(number))
  status: Literal = match ticket.status {
    :waiting => "waiting"
    :in_room(_) => "in_room"
    :gone => "gone"
  }

  room: Text? = if ticket.status is :in_room(name) { name } else { none }
  TicketView { number, acuity: ticket.acuity, arrived_at: ticket.arrived_at, status, room }
}

data Rating is Json { acuity: Acuity }

fn check_in(nurse: SignedIn<Text>, request: Request, rating: Rating) -> Response {
  database.write(request, nurse, (state, tx) => {
    number = state.check_in(rating.acuity, tx.now)
    Created(view(state, number)).respond()
  })
}

fn show(_: SignedIn<Text>, request: Request, number: Int) -> TicketView {
  database.read(request, state => view(state, number))
}

fn reassess(nurse: SignedIn<Text>, request: Request, number: Int, rating: Rating) -> Response {
  database.write(request, nurse, (state, _) => {
    state.reassess(number, rating.acuity)
    http.json_of(200, view(state, number))
  })
}

data Destination is Json { room: Room }

fn move_to_room(nurse: SignedIn<Text>, request: Request, number: Int, to: Destination) -> Response {
  database.write(request, nurse, (state, _) => {
    state.move_to_room(number, to.room)
    http.json_of(200, view(state, number))
  })
}

fn mark_gone(nurse: SignedIn<Text>, request: Request, number: Int) -> Response {
  database.write(request, nurse, (state, _) => {
    state.mark_gone(number)
    http.json_of(200, view(state, number))
  })
}
