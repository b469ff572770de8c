// Titles and names can be in any script, and must not reorder the words around them.

// An embedding, an override or an isolate, or the character that ends one. Each can set the
// direction of all the text that follows it.
fn is_control(character: Char) -> Bool {
  character is '\u{202a}'..='\u{202e}' | '\u{2066}'..='\u{2069}'
}

pub fn has_controls(text: Str) -> Bool { text.chars.any(is_control) }

// Completes "That name …" or "That title …".
pub const why_refused =
  "has a hidden character that changes the direction of text, so type it afresh."

// A title or a name as it goes on a line with other words, where it can't move any of them. Older
// ones may have controls, which are left out. Right-to-left text would still draw a number or
// another title that follows it to its left, so it's ended with a left-to-right mark. An isolate
// would do that too, but text that was copied from the screen would then be refused.
pub fn in_sentence(text: Str) -> Text {
  var shown = ""
  for character in text.chars {
    if not is_control(character) { shown.push_char(character) }
  }

  if text.chars.any(may_run_leftward) { shown.add("\u{200e}") }
  shown
}

// The right-to-left mark, and the blocks that Unicode keeps for right-to-left scripts.
fn may_run_leftward(character: Char) -> Bool {
  character is '\u{200f}' | '\u{590}'..='\u{8ff}' | '\u{fb1d}'..='\u{fdff}'
    | '\u{fe70}'..='\u{feff}' | '\u{10800}'..='\u{10fff}' | '\u{1e800}'..='\u{1efff}'
}
