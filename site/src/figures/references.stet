// Reads the pieces of a reference to a figure, which citations and captions both begin with. In
// each piece, `end` is the position of the token after it.
import ./ranges { Figure, FigureNumber, Series }
import ./tokens { Tokens }

// The words before the number, such as "Fig." or "Extended Data Figures".
pub data Opening { series: Series, is_plural: Bool, end: Int }

// One figure's number with any panels, such as "S2" or "3a–c".
pub data Item { figure: Figure, has_prefix: Bool, has_panels: Bool, end: Int }

pub fn is_dash(text: Str) -> Bool { text is "-" | "‐" | "‑" | "‒" | "–" | "—" | "−" | "~" }

pub fn read_opening(tokens: Tokens, start: Int) -> Opening? {
  (series, at) = read_qualifier(tokens, start)
  word = tokens.text(at)
  if word is not "fig" | "figs" | "figure" | "figures" { return none }

  // After the whole word, a full stop ends the sentence.
  var end = if word.size <= 4 and tokens.text(at + 1) == "." { at + 2 } else { at + 1 }

  // LaTeX writes a space that can't be broken as a tilde.
  if tokens.text(end) == "~" { end += 1 }
  Opening { series, is_plural: word.ends_with("s"), end }
}

fn read_qualifier(tokens: Tokens, at: Int) -> (Series, Int) {
  match (tokens.text(at), tokens.text(at + 1)) {
    ("extended", "data") => (:extended, at + 2)
    ("supp" | "suppl", ".") => (:supplementary, at + 2)
    ("supplementary" | "supporting", "information" | "material") => (:supplementary, at + 2)
    ("supplementary" | "supplemental" | "supp" | "suppl" | "si", _) => (:supplementary, at + 1)
    else => (:main, at)
  }
}

pub fn read_item(tokens: Tokens, start: Int, series: Series) -> Item? {
  has_prefix = tokens.text(start) == "s" and tokens.is_attached(start + 1)
  at = if has_prefix { start + 1 } else { start }
  number = try FigureNumber.of(try tokens.text(at).to_int())
  figure = Figure { series: if has_prefix { :supplementary } else { series }, number }
  end = skip_panels(tokens, at + 1)
  Item { figure, has_prefix, has_panels: end > at + 1, end }
}

// Panels follow the number directly, as in "2a, c", or in brackets, as in "2 (a–c)".
fn skip_panels(tokens: Tokens, start: Int) -> Int {
  if not tokens.is_attached(start) and tokens.text(start) != "(" { return start }

  var end = start, at = start, previous = ""
  loop {
    is_bracketed = tokens.text(at) == "("
    if is_bracketed { at += 1 }

    // Panels run up the alphabet, which tells them from the word "a" in "Fig. 2c, a result".
    if not is_panel(tokens, at) or tokens.text(at) <= previous { return end }
    if is_bracketed and not closes_soon(tokens, at) { return end }

    previous = tokens.text(at)
    is_open = tokens.all[start..at].count(token => token.text is "(" | ")") % 2 == 1
    end = if is_open and tokens.text(at + 1) == ")" { at + 2 } else { at + 1 }
    at = end
    while tokens.text(at) is "," | "and" | "&" or is_dash(tokens.text(at)) { at += 1 }
    if at == end { return end }
  }
}

fn is_panel(tokens: Tokens, at: Int) -> Bool {
  letter = tokens.text(at)
  starts_a_number = tokens.is_attached(at + 1) and tokens.text(at + 1).to_int() is not none
  letter.size == 1 and letter[0] is 'a'..='z' and not starts_a_number
}

// This tells "2 (a, b)" from "2 (n = 5)".
fn closes_soon(tokens: Tokens, panel: Int) -> Bool {
  tokens.text(panel + 1) is ")" | "," | "and" or is_dash(tokens.text(panel + 1))
}
