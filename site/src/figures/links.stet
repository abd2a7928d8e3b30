// Reads what joins one number to the next, in a list or a range.
import ./references { is_dash }
import ./tokens { Tokens }

// A loose range has "to" or a spaced dash, which also have other uses.
pub type Link = comma | serial_comma | conjunction | firm_range | loose_range

pub fn Link.is_range(self) -> Bool { self is :firm_range | :loose_range }

pub fn Link.has_comma(self) -> Bool { self is :comma | :serial_comma }

// "Or" and "&" count as "and".
pub fn Link.has_and(self) -> Bool { self is :conjunction | :serial_comma }

// Also returns the position of the token after it.
pub fn read_link(tokens: Tokens, at: Int) -> (Link, Int)? {
  if is_dash(tokens.text(at)) {
    var end = at + 1
    while tokens.text(end) == "-" { end += 1 }

    is_long = tokens.text(at) is "—" | "―" or end > at + 2
    is_tight = tokens.is_attached(at) and tokens.is_attached(end) and not is_long
    return (if is_tight { :firm_range } else { :loose_range }, end)
  }

  match (tokens.text(at), tokens.text(at + 1)) {
    ("through" | "up", "to") => (:loose_range, at + 2)
    ("through" | "thru", _) => (:firm_range, at + 1)
    (",", "…") if tokens.text(at + 2) == "," => (:loose_range, at + 3)
    (",", ".") if tokens.text(at + 4) == "," => (:loose_range, at + 5)
    ("to", _) => (:loose_range, at + 1)
    ("," | ";", "and" | "&" | "or") => (:serial_comma, at + 2)
    ("and" | "&" | "or", _) => (:conjunction, at + 1)
    ("," | ";", _) => (:comma, at + 1)
    else => none
  }
}
