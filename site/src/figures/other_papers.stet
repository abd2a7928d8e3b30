// Tells when a figure that's cited belongs to another paper.
import ./references { is_dash }
import ./tokens { Tokens }

// The citation is the tokens from `start` up to `end`.
pub fn is_in_another_paper(tokens: Tokens, start: Int, end: Int) -> Bool {
  tokens.text(start - 1) == "their"
    or tokens.text(end) == "therein"
    or (tokens.text(end) is "of" | "in" | "from" and names_a_paper(tokens, end + 1))
}

fn names_a_paper(tokens: Tokens, at: Int) -> Bool {
  match tokens.text(at) {
    "ref" | "refs" => true
    "reference" | "references" => tokens.is_number(at + 1) or tokens.text(at + 1) is "[" | "("
    "[" => is_reference_key(tokens, at + 1)
    else => names_authors(tokens, at)
  }
}

// This tells "[12]" and "[Ito19]" from "[0, 1]", "[3H]thymidine" and "[Ca2+]".
fn is_reference_key(tokens: Tokens, at: Int) -> Bool {
  next = tokens.text(at + 1)
  if tokens.text(at).to_int() is some(number) {
    return number > 0 and (next is "]" | "," or is_dash(next))
  }

  next is "," | "et" | "and" | "&" or (tokens.is_number(at + 1) and next.size >= 2)
}

// Reads "van Dijk et al.", "Ito (2019)" or "Ito and Ruiz (2019)".
fn names_authors(tokens: Tokens, start: Int) -> Bool {
  var name = start
  while tokens.text(name) is "van" | "von" | "de" | "der" | "den"
      and tokens.text(name + 1) != "et" {
    name += 1
  }

  if tokens.text(name + 1) == "et" and tokens.text(name + 2) == "al" { return true }

  open = if tokens.text(name + 1) is "and" | "&" { name + 3 } else { name + 1 }
  tokens.is_capitalized(name)
    and tokens.text(open) is "(" | "["
    and tokens.text(open + 1).to_int() is some(1600..=2100)
    and not is_dash(tokens.text(open + 2))
}
