// Titles and names can be in any script, and must not reorder the words around them.

// An embedding, an override or an isolate, or the character that ends one. Each can set the
// direction of all the text that follows it.
fn is_control(character: Char) -> Bool {
  character is '\u{202a}'..='\u{202e}' | '\u{2066}'..='\u{2069}'
}

pub fn has_controls(text: Str) -> Bool { text.chars.any(is_control) }

// Completes "That name …" or "That title …".
pub const why_refused =
  "has a hidden character that changes the direction of text, so type it afresh."
