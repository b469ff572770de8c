// Titles as a judge reads them, which isn't always as they were typed.
import unicode

// Titles that differ only in case, spacing or invisible characters have the same key. Letters that
// merely look alike, such as a Latin and a Cyrillic a, are left to the instructor's eye.
pub fn key_of(title: Str) -> Text {
  var visible = ""
  for character in title.chars {
    if character.is_space() or character == braille_blank {
      visible.push(' ')
    } else if not is_invisible(character) {
      visible.push_char(character)
    }
  }

  unicode.name_key(unicode.words(visible).join(" "))
}

pub fn is_readable(title: Str) -> Bool { not key_of(title).is_empty() }

// Unicode counts this as a symbol, but it's drawn as a space.
const braille_blank: Char = '\u{2800}'

fn is_invisible(character: Char) -> Bool {
  unicode.is_default_ignorable(character) or unicode.category(character) is :control
}
