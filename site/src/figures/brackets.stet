// Lets "Fig. (1)" and "Figs. (1)–(5)" be read as if they had no brackets.
import ./designations { starts_a_number }
import ./links { read_link }
import ./numerals { arabic_tokens }
import ./references { skip_aside }
import ./spans { read_citation }
import ./tokens { Tokens }

pub fn unbracketed_tokens(paragraph: Str) -> Tokens {
  var tokens = arabic_tokens(paragraph), at = 0
  while at < tokens.all.size {
    if bracket_after_name(tokens, at) is some(open) { unbracket_list(edit tokens, open) }

    // The "Fig" of "S1 Fig (12)" has its number already.
    at = if tokens.text(at) == "s" and read_citation(tokens, at) is some(span) {
      span.end
    } else {
      at + 1
    }
  }

  tokens
}

// If this is a word such as "Fig." and a bracket opens after it, returns the bracket's position.
fn bracket_after_name(tokens: Tokens, at: Int) -> Int? {
  open = match tokens.text(at).trim_prefix("e") {
    "fig" | "figs" => if tokens.text(at + 1) == "." { at + 2 } else { at + 1 }
    "figure" | "figures" if not is_plain_noun(tokens, at) => at + 1
    "table" | "tables" => at + 1
    else => return none
  }

  if tokens.text(open) == "(" { open } else { none }
}

const words_before_a_name = [
  "in", "see", "also", "from", "of", "by", "and", "to", "supplementary", "supplemental", "data",
  "appendix",
]

// In "this figure (12)" and "sales figures (3, 4)", the numbers are references.
fn is_plain_noun(tokens: Tokens, at: Int) -> Bool {
  before = tokens.text(at - 1)
  tokens.text(at).starts_with("f")
    and not tokens.is_capitalized(at)
    and before.bytes is ['a'..='z', ..]
    and not words_before_a_name.has(before)
}

// A list only loses its brackets if its first number has them, unlike "Fig. 2 and (3)". This may go
// past the citation's end, which is found later.
fn unbracket_list(edit tokens: Tokens, start: Int) {
  if closer_of_numbers(tokens, start) is none { return }

  var at = start
  while may_be_in_bracketed_list(tokens, at) {
    if closer_of_numbers(tokens, at) is some(close) { tokens.drop_brackets(at, close) }
    at = max(at + 1, skip_aside(tokens, at))
  }
}

// If brackets open here and hold only figures' numbers, returns the position of the closing one.
fn closer_of_numbers(tokens: Tokens, open: Int) -> Int? {
  if tokens.text(open) != "(" or not starts_a_number(tokens, open + 1) { return none }

  var at = open + 2, depth = 1
  while may_be_in_bracketed_list(tokens, at) {
    if tokens.text(at) == "(" { depth += 1 }
    if tokens.text(at) == ")" { depth -= 1 }
    if depth == 0 { return at }
    at += 1
  }

  none
}

// Whether this may be a number, a panel, a link or an aside of one word. That takes in more than
// `may_be_between_numerals`, since brackets may hold "A.1", "1Ai" or "1 (top)".
fn may_be_in_bracketed_list(tokens: Tokens, at: Int) -> Bool {
  word = tokens.text(at)
  tokens.is_number(at)
    or word is "(" | ")" | "."
    or (word.bytes is ['a'..='z', ..] and (word.size == 1 or tokens.is_attached(at)))
    or read_link(tokens, at) is not none
}
