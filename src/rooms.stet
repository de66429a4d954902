// What a room may be called, and which names are one room.
import unicode

// A name as it's stored. Earlier releases saved some that hide characters, which still have to
// open.
pub type Room = Text where 1 <= it.char_count() <= 40 and not it.is_blank()

// A name that may be saved today.
pub type NewRoom = Room where is_readable(it)

// A name as a nurse may send it. Spaces at the ends are dropped, but a tab or a line break there is
// refused.
pub type TypedRoom = Text
  where not hides_characters(it) and NewRoom.of(unicode.trim(it)) is not none

pub fn name_to_save(typed: TypedRoom) -> NewRoom { unicode.trim(typed) }

// Whether a nurse can see all of the name, with nothing hidden in it or at its ends.
pub fn is_readable(name: Str) -> Bool { not hides_characters(name) and unicode.trim(name) == name }

pub fn hides_characters(name: Str) -> Bool {
  name.chars.any(c => {
    unicode.category(c) is :control | :format | :line_separator | :paragraph_separator
  })
}

// Names with the same key are one room.
pub fn key(name: Str) -> Text { unicode.name_key(name) }
