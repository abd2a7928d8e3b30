// Knows a note to the typesetter by its square brackets, wherever it stands. It either opens with
// "Insert" and a figure's name, or opens with a name and ends in "here".
import ./brackets { unbracketed_tokens }
import ./other_names { starts_any_name }
import ./tokens { may_name_either }

// If the text begins with such a note, returns its size in bytes.
pub fn square_note_size(text: Str) -> Int? {
  if not text.starts_with("[") or not may_name_either(text.first_chars(80)) { return none }

  size = try size_of_brackets(text)
  tokens = unbracketed_tokens(text[1..size - 1].trim_end_chars(ascii_set(". ")))
  is_note = if tokens.text(0) == "insert" {
    starts_any_name(tokens, if tokens.text(1) == ":" { 2 } else { 1 })
  } else {
    starts_any_name(tokens, 0) and tokens.text(tokens.all.size - 1) == "here"
  }

  if is_note { size } else { none }
}

// A note can have brackets inside it, as around a reference's number.
fn size_of_brackets(text: Str) -> Int? {
  var depth = 0
  for at, byte in text.bytes {
    if byte == '[' { depth += 1 }
    if byte == ']' { depth -= 1 }
    if depth == 0 { return at + 1 }
  }

  none
}
