import server/scenarios
import ./clinic { arrive, call_to, conflict, end_call_to, leave, log_in, move_to, with_server }

with scenarios

test "a move needs a room name of 1 to 40 characters" {
  with_server(() => {
    nurse = log_in("admin")
    _ = arrive(nurse, 2)
    for room in ["", " ", "é".repeat(41)] { expect move_to(nurse, 1, room).status() == 400 }
    expect move_to(nurse, 1, "é".repeat(40)).status() == 200
  })
}

test "a call's room has to follow the rules for a name" {
  with_server(() => {
    nurse = log_in("admin")
    given = arrive(nurse, 2)
    for room in ["", " ", "é".repeat(41), "A\t", "2\u{200b}"] {
      expect call_to(nurse, 1, room).status() == 400
    }

    expect nurse.get("/tickets/1").body == given.body
  })
}

test "an answer's or a miss's room has to follow the rules for a name" {
  with_server(() => {
    nurse = log_in("admin")
    _ = arrive(nurse, 3)
    called = call_to(nurse, 1, "A")
    for ending in ["answered", "missed"] {
      for room in ["", "A\t", "é".repeat(41)] {
        for number in [1, 9] {
          expect end_call_to(nurse, number, room, ending).status() == 400
        }
      }
    }

    expect nurse.get("/tickets/1").body == called.body
  })
}

test "a room's name that hides a character is refused as a blank one is, and the patient waits on" {
  with_server(() => {
    (nurse, screen) = (log_in("admin"), clinic.new_screen("lobby"))
    _ = arrive(nurse, 2)
    blank = move_to(nurse, 1, " ")
    expect blank.body == `{"error":"bad_request","message":"room: isn't valid","field":"room"}`
    for room in ["a\nb", "a\u{0}b", "2\t", "\u{202e}2", "2\u{200b}", "a\u{2028}b"] {
      refused = move_to(nurse, 1, room)
      expect refused.status() == 400 and refused.body == blank.body
    }

    expect nurse.get("/tickets/1").text_at("status") == "waiting"
    expect screen.get("/screen").json_at("waiting") == "[1]"
  })
}

test "a room's name loses the spaces at its ends, and what's left may have 40 characters" {
  with_server(() => {
    nurse = log_in("admin")
    for _ in 0..2 { _ = arrive(nurse, 2) }
    expect move_to(nurse, 1, " Exam  2\u{a0}").text_at("room") == "Exam  2"
    expect nurse.get("/tickets/1").text_at("room") == "Exam  2"

    longest = "é".repeat(40)
    expect move_to(nurse, 2, " {longest}é ").status() == 400
    expect move_to(nurse, 2, " {longest} ").text_at("room") == longest
  })
}

// Some of a name: one character of a Unicode category, or a word that's long enough to reach 40.
type Piece = hidden(Hidden, Choice) | space(Choice) | shown(Shown, Choice) | word(WordSize)
type Hidden = Int where 0 <= it <= 3
type Shown = Int where 0 <= it <= 5
type Choice = Int where 0 <= it <= 9_999
type WordSize = Int where 37 <= it <= 41
type Pieces = List<Piece> where it.size <= 5

fn character_in(category: Str, choice: Choice) -> Text {
  bounds = unicode.category_ranges(category) else panic("it's a category")
  var codes = List<Int>()
  for range in bounds.chunks(2) {
    for code in range[0]..=range[1] { codes.push(code) }
  }

  "{Char.of(u32(codes[choice % codes.size])) else panic("it's a character")}"
}

fn Piece.text(self) -> Text {
  match self {
    :hidden(kind, choice) => character_in(["Cc", "Cf", "Zl", "Zp"][kind], choice)
    :space(choice) => character_in("Zs", choice)
    :shown(kind, choice) => character_in(["Lu", "Ll", "Mn", "Nd", "Po", "So"][kind], choice)
    :word(size) => "é".repeat(size)
  }
}

fn spell(pieces: [Piece]) -> Text { pieces.map(piece => piece.text()).join("") }

// The name that should be saved, worked out from the pieces and not from their text.
fn expected_name(pieces: [Piece]) -> Text? {
  if pieces.any(piece => piece is :hidden(_, _)) { return none }
  first = try pieces.find_where(piece => piece is not :space(_))
  last = try pieces.find_last_where(piece => piece is not :space(_))
  name = spell(pieces[first..last + 1])
  if name.char_count() <= 40 { name } else { none }
}

test "any name is either saved as a nurse would read it, or refused" (names: [Pieces; 20]) {
  set_time_limit(120s)
  with_server(() => {
    nurse = log_in("admin")
    for pieces in names {
      number = arrive(nurse, 2).int_at("number")
      status = move_to(nurse, number, spell(pieces)).status()
      ticket = nurse.get("/tickets/{number}")
      match expected_name(pieces) {
        some(name) => expect status == 200 and ticket.text_at("room") == name
        none => expect status == 400 and ticket.text_at("status") == "waiting"
      }

      _ = leave(nurse, number)  // The next name may be the same room.
    }
  })
}

test "names that differ only in case, end spaces or how an accent is typed are one room" {
  with_server(() => {
    nurse = log_in("admin")
    next = arrive(nurse, 2).int_at("number")
    for (first, second) in [
      ("Exam 1", "\u{a0}eXAM 1 "),
      ("Étage", "éTAGE"),
      ("Straße", "STRASSE"),
      ("οδος", "ΟΔΟΣ"),
      ("é", "e\u{301}"),
    ] {
      expect move_to(nurse, arrive(nurse, 2).int_at("number"), first).status() == 200
      expect conflict(move_to(nurse, next, second)) == "room_taken"
    }
  })
}

test "an answer's room is compared by the same rule" {
  with_server(() => {
    nurse = log_in("admin")
    for (called_to, other, same) in [
      ("Exam 1", "Exam  1", "\u{a0}eXAM 1 "),
      ("Straße", "Strase", "STRASSE"),
      ("é", "e", "E\u{301}"),
    ] {
      number = arrive(nurse, 2).int_at("number")
      _ = call_to(nurse, number, called_to)
      expect conflict(end_call_to(nurse, number, other, "answered")) == "wrong_room"
      expect end_call_to(nurse, number, same, "answered").text_at("room") == called_to
    }
  })
}

test "any other difference makes another room" {
  with_server(() => {
    nurse = log_in("admin")
    for name in ["Exam 1", "Exam 10", "Exam", "Exam  1", "Exam1", "Éxam 1", "I", "ı"] {
      expect move_to(nurse, arrive(nurse, 2).int_at("number"), name).status() == 200
    }
  })
}
