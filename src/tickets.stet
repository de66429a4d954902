// The routes by which nurses work with one ticket.
import error
import json { Json }
import unicode
import server/http { Body, Created, Later, Reply, Request, Response, SignedIn }
import server/verbs { Verbs }
import ./rooms { NewRoom, TypedRoom }
import ./state { database, State }
import ./timing
import ./triage { Acuity }

pub fn add_routes(edit router: http.Router<Text>) {
  router.write("POST /tickets", check_in)
  router.read("GET /tickets/:number", show)
  router.write("PUT /tickets/:number/acuity", reassess)
  router.write("POST /tickets/:number/room", move_to_room)
  router.write("POST /calls", call)
  router.write("POST /tickets/:number/answered", mark_answered)
  router.write("POST /tickets/:number/missed", mark_missed)
  router.write("POST /tickets/:number/gone", mark_gone)
  router.write("POST /tickets/:number/undo-gone", undo_gone)
}

data TicketView is Json {
  number: Int,
  acuity: Acuity,
  arrived_at: Moment,
  status: Literal,
  room: Text?,
}

fn view(state: State, number: Int) -> TicketView {
  claim succeeds == (state.tickets.row(number) is not none)
  claim if succeeds and state.tickets.row(number) is some(ticket) {
    result.number == number
      and result.acuity == ticket.acuity
      and result.arrived_at == ticket.arrived_at
      and match ticket.status {
        :waiting => result.status == "waiting" and result.room is none
        :called(made) => result.status == "called" and result.room == made.room
        :in_room(name) => result.status == "in_room" and result.room == name
        :gone => result.status == "gone" and result.room is none
      }
  }

  ticket = error.found(state.tickets.get(number))
  TicketView {
    number,
    acuity: ticket.acuity,
    arrived_at: ticket.arrived_at,
    status: ticket.status.label(),
    room: ticket.status.room(),
  }
}

data Rating is Json { acuity: Acuity }

fn check_in(nurse: SignedIn<Text>, request: Request, rating: Rating) -> Response {
  claim before State.check_in(now: at) { timing.now returned at }

  // A wait begins at the request, however long its write is held up behind others. The other
  // handlers read the time inside theirs, since the order and the five and ten minutes go by when a
  // change is made.
  now = timing.now()
  database.write(request, nurse, (state, tx) => {
    claim fails == (old state).is_full()
    claim if succeeds {
      State.check_in(acuity: rating.acuity, date: tx.now, now: now) returned (state.last_number)
        and state.tickets.differs_only_at(old state.tickets, state.last_number)
    }

    number = state.check_in(rating.acuity, tx.now, now)
    Created(view(state, number)).respond()
  })
}

fn show(_: SignedIn<Text>, request: Request, number: Int) -> TicketView {
  database.read(request, state => view(state, number))
}

fn reassess(nurse: SignedIn<Text>, request: Request, number: Int, rating: Rating) -> Response {
  database.write(request, nurse, (state, _) => {
    claim succeeds == (old state).is_waiting(number)
    claim if succeeds {
      state.is_waiting(number) and state.tickets.row(number)?.acuity == rating.acuity
    }

    claim state.tickets.differs_only_at(old state.tickets, number)

    state.reassess(number, rating.acuity)
    http.json_of(200, view(state, number))
  })
}

data Destination is Json { room: TypedRoom }

fn move_to_room(nurse: SignedIn<Text>, request: Request, number: Int, to: Destination) -> Response {
  database.write(request, nurse, (state, _) => {
    claim succeeds
      == ((old state).is_waiting(number) and not (old state).is_taken(unicode.trim(to.room)))
    claim if succeeds {
      state.tickets.row(number)?.status is some(:in_room(name)) and name == unicode.trim(to.room)
    }

    claim state.tickets.differs_only_at(old state.tickets, number)

    state.move_to_room(number, rooms.name_to_save(to.room))
    http.json_of(200, view(state, number))
  })
}

data NewCall is Json { room: TypedRoom, number: Int? }

fn call(nurse: SignedIn<Text>, request: Request, new: NewCall) -> Response {
  database.write(request, nurse, (state, _) => {
    claim succeeds
      == (not (old state).is_taken(unicode.trim(new.room)) and any number: Int {
        (old state).is_waiting(number) and (new.number else number) == number
      })

    claim if succeeds {
      any number: Int {
        (new.number == number or (new.number is none and State.call_next returned number))
          and state.is_called(number)
          and state.room_of(number) is some(name)
          and name == unicode.trim(new.room)
          and state.tickets.differs_only_at(old state.tickets, number)
      }
    }

    claim before State.call_next(now: at, period: by) {
      timing.now returned at and timing.aging_period returned by
    }

    room = rooms.name_to_save(new.room)
    number = if new.number is some(chosen) {
      state.call(chosen, room)
      chosen
    } else {
      state.call_next(room, timing.now(), timing.aging_period())
    }

    http.json_of(200, view(state, number))
  })
}

data CallEnd is Json { room: TypedRoom? }

// The room that an answer or a miss is for, if it says. It needn't have a body.
fn named_room(body: Body, end: Later<CallEnd>) -> NewRoom? {
  if body.bytes.is_empty() { return none }
  rooms.name_to_save(try end.read().room)
}

fn mark_answered(
  nurse: SignedIn<Text>,
  request: Request,
  number: Int,
  body: Body,
  end: Later<CallEnd>,
) -> Response {
  named = named_room(body, end)
  database.write(request, nurse, (state, _) => {
    claim succeeds == (old state).is_called_to(number, named)
    claim if fails { state.tickets.row(number) == (old state).tickets.row(number) }
    claim if succeeds {
      state.tickets.row(number)?.status is some(:in_room(room))
        and (old state).room_of(number) == room
    }

    claim state.tickets.differs_only_at(old state.tickets, number)

    state.mark_answered(number, named)
    http.json_of(200, view(state, number))
  })
}

fn mark_missed(
  nurse: SignedIn<Text>,
  request: Request,
  number: Int,
  body: Body,
  end: Later<CallEnd>,
) -> Response {
  named = named_room(body, end)
  database.write(request, nurse, (state, _) => {
    claim succeeds == (old state).is_called_to(number, named)
    claim if fails { state.tickets.row(number) == (old state).tickets.row(number) }
    claim if succeeds { state.is_waiting(number) }
    claim before State.mark_missed(now: at) { timing.now returned at }
    claim state.tickets.differs_only_at(old state.tickets, number)

    state.mark_missed(number, named, timing.now())
    http.json_of(200, view(state, number))
  })
}

fn mark_gone(nurse: SignedIn<Text>, request: Request, number: Int) -> Response {
  database.write(request, nurse, (state, _) => {
    claim succeeds == ((old state).tickets.row(number) is not none)
    claim if succeeds { state.tickets.row(number)?.status == :gone }
    claim before State.mark_gone(now: at) { timing.now returned at }
    claim state.tickets.differs_only_at(old state.tickets, number)

    state.mark_gone(number, timing.now())
    http.json_of(200, view(state, number))
  })
}

fn undo_gone(nurse: SignedIn<Text>, request: Request, number: Int) -> Response {
  database.write(request, nurse, (state, _) => {
    claim if succeeds {
      any timing.now() returned now { (old state).may_come_back(number, now) }
    }

    claim if fails {
      any timing.now() returned now { not (old state).may_come_back(number, now) }
    }

    claim if succeeds {
      state.tickets.row(number)?.status == (old state).departure_of(number)?.from
    }

    claim state.tickets.differs_only_at(old state.tickets, number)

    state.undo_gone(number, timing.now())
    http.json_of(200, view(state, number))
  })
}
