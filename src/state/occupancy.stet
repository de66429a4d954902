// Which rooms are free, and moving a patient straight to one.
part of state

fn State.occupants(self, room: Str) -> Int {
  // `count_by` is only promised to count up to 1 << 50, and a proof allows for a table of any size.
  claim result == min(@tickets.rows_with(it => it.room, rooms.key(room)).size(), 1 << 50)

  // The rule about taken rooms goes by this count, so it mustn't miss anyone.
  claim if result <= 1 {
    every a: Int {
      every b: Int {
        if @takes(a, room) and @takes(b, room) { a == b }
      }
    }
  }

  @tickets.count_by(it => it.room, rooms.key(room))
}

fn State.check_free(self, room: Str) {
  claim fails == @is_taken(room)
  claim if succeeds { @occupants(room) == 0 }

  if @occupants(room) > 0 {
    fail error.conflict("That room is taken.", code: "room_taken")
  }
}

pub fn State.move_to_room(edit self, number: Int, room: NewRoom) {
  claim succeeds == ((old self).is_waiting(number) and not (old self).is_taken(room))
  claim if succeeds { @tickets.row(number)?.status == :in_room(room) }
  claim @tickets.row(number)?.acuity == (old self).tickets.row(number)?.acuity
  claim @tickets.differs_only_at(old @tickets, number)

  ticket = @waiting_ticket(number)
  @check_free(room)
  @tickets.put(number, Ticket { ..ticket, status: :in_room(room) })
}
