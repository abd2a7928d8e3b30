// Reads what stands after "Figure" or "Table" in any series, such as "2b", "A1" or "IV".
import ./numerals { looks_roman }
import ./references { Item, is_dash, read_any_item }
import ./tokens { Tokens }

// "EV2b" is the prefix "EV" and the item "2b". "C" and "IV" have no item.
pub data Designation { prefix: Text, item: Item?, end: Int }

pub fn Designation.spelled(self) -> Text {
  if @item is some(item) { "{@prefix}{item.figure.number}" } else { @prefix }
}

// Whether a figure's number starts here, in any series.
pub fn starts_a_number(tokens: Tokens, at: Int) -> Bool {
  read_designation(tokens, at)?.item is not none
}

pub fn read_designation(tokens: Tokens, start: Int) -> Designation? {
  if read_any_item(tokens, start) is some(item) {
    return Designation { prefix: if item.has_prefix { "S" } else { "" }, item, end: item.end }
  }

  (letters, is_capitalized) = (tokens.text(start).upper_ascii(), tokens.is_capitalized(start))
  is_short = letters.size <= if is_capitalized { 4 } else { 2 }
  if letters.bytes is not ['A'..='Z', ..] or not is_short { return none }

  (gap, at) = read_gap(tokens, start + 1)
  if read_any_item(tokens, at) is some(item)
      and not item.has_prefix
      and (gap != " " or (is_capitalized and letters.size <= 2)) {
    return Designation { prefix: letters + gap, item, end: item.end }
  }

  is_whole = letters.size == 1 or looks_roman(letters)
  if not is_capitalized or not is_whole { return none }

  // A number that no series has, as in "S0", is still part of the name.
  if gap == "" and tokens.is_number(at) {
    return Designation { prefix: letters + tokens.text(at), item: none, end: at + 1 }
  }

  Designation { prefix: letters, item: none, end: start + 1 }
}

// Reads what's between the letter and the number of "A1", "A.1", "A-1" or "A 1".
fn read_gap(tokens: Tokens, at: Int) -> (Text, Int) {
  if not tokens.is_attached(at) { return (" ", at) }
  if tokens.is_attached(at + 1) and tokens.text(at) == "." { return (".", at + 1) }
  if tokens.is_attached(at + 1) and is_dash(tokens.text(at)) { ("-", at + 1) } else { ("", at) }
}
