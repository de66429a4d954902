// What a room may be called, and which names are one room.
import unicode

// Whether a nurse can see all of the name, with nothing hidden in it or at its ends.
pub fn is_readable(name: Str) -> Bool { not hides_characters(name) and unicode.trim(name) == name }

pub fn hides_characters(name: Str) -> Bool {
  name.chars.any(c => {
    unicode.category(c) is :control | :format | :line_separator | :paragraph_separator
  })
}

// Names with the same key are one room.
pub fn key(name: Str) -> Text { unicode.name_key(name) }
