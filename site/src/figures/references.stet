// Reads the pieces of a reference to a figure, which citations and captions both begin with. In
// each piece, `end` is the position of the token after it.
import ./ranges { Figure, FigureNumber, Noun, Series, Tier }
import ./tokens { Tokens }

// The words before the number, such as "Fig." or "Extended Data Tables".
pub data Opening { series: Series, is_plural: Bool, end: Int }

// One figure's number with any panels, such as "S2" or "3a–c". `loose_end` also takes in letters
// that may or may not be panels, as in "3 B" and "3 h". A closed item ends in its noun, as in "S2
// Fig".
pub data Item {
  figure: Figure,
  has_prefix: Bool,
  has_panels: Bool,
  is_closed: Bool = false,
  number_end: Int,
  end: Int,
  loose_end: Int,
}

pub fn Item.has_letters(self) -> Bool { @loose_end > @number_end }

pub fn names_several_panels(tokens: Tokens, item: Item) -> Bool {
  tokens.all[item.number_end..item.loose_end].count(token => token.text.bytes is ['a'..='z']) > 1
}

pub fn is_dash(text: Str) -> Bool {
  text is "-" | "‐" | "‑" | "‒" | "–" | "—" | "―" | "−" | "－" | "~" | "～"
}

pub fn is_closer(text: Str) -> Bool { text is ")" | "]" | ";" }

pub fn read_opening(tokens: Tokens, start: Int) -> Opening? {
  (tier, at) = read_qualifier(tokens, start)
  opening = try read_noun(tokens, at, tier)
  if is_plain_table(tokens, start) { none } else { opening }
}

pub table noun_named(word: Str) -> Noun? {
  "fig" or "figs" or "figure" or "figures" => :figure
  "table" or "tables"                      => :table
  else                                     => none
}

fn read_noun(tokens: Tokens, at: Int, tier: Tier) -> Opening? {
  word = tokens.text(at)
  noun = try noun_named(word)

  // After the whole word, a full stop ends the sentence.
  end = if word.size <= 4 and tokens.text(at + 1) == "." { at + 2 } else { at + 1 }
  Opening { series: Series { noun, tier }, is_plural: word.ends_with("s"), end }
}

const words_before_a_table = [
  "in", "see", "also", "from", "of", "by", "and", "or", "but", "to", "through", "with", "as", "on",
  "per", "cf", "than", "while", "whereas", "insert", "appendix",
]

// In lower case, "table" only begins a name if it opens a phrase or follows one of those words,
// unlike "the water table 2 m down".
fn is_plain_table(tokens: Tokens, at: Int) -> Bool {
  if noun_named(tokens.text(at)) != :table or tokens.is_capitalized(at) { return false }

  is_hyphenated = tokens.text(at - 1) is "-" | "‐" | "‑" and tokens.is_attached(at - 1)
  before = if is_hyphenated and not tokens.is_number(at - 2) { at - 2 } else { at - 1 }
  tokens.is_word(before) and not words_before_a_table.has(tokens.text(before))
}

// Reads a name such as "Extended Data", "Suppl." or "Supporting Information".
fn read_qualifier(tokens: Tokens, start: Int) -> (Tier, Int) {
  word = tokens.text(start)
  is_cut_short = word is "sup" | "supp" | "suppl" | "ext" and tokens.text(start + 1) == "."
  next = if is_cut_short { start + 2 } else { start + 1 }
  has_noun = tokens.text(next) is "data" | "information" | "material" | "materials" | "appendix"
  tier = tier_named(word, has_noun or tokens.is_capitalized(start))
  if tier == :main {
    (:main, start)
  } else {
    (tier, if has_noun { next + 1 } else { next })
  }
}

// Some of these need a capital or a noun, since "the data supporting Figure 2" cites a main figure.
table tier_named(word: Str, is_a_name: Bool) -> Tier {
  "supplementary" or "supplemental"  | _    => :supplementary
  "sup" or "supp" or "suppl" or "si" | _    => :supplementary
  "supporting" or "supplement"       | true => :supplementary
  "extended" or "ext" or "ed"        | true => :extended
  _                                  | _    => :main
}

pub fn read_item(tokens: Tokens, start: Int, series: Series) -> Item? {
  has_prefix = tokens.text(start) == "s" and tokens.is_attached(start + 1)
  at = if has_prefix { start + 1 } else { start }
  number = try FigureNumber.of(try tokens.text(at).to_int())
  tier = if has_prefix { Tier.supplementary } else { series.tier }
  figure = Figure { series: Series { ..series, tier }, number }
  end = skip_panels(tokens, at + 1)
  Item {
    figure,
    has_prefix,
    has_panels: end > at + 1,
    number_end: at + 1,
    end,
    loose_end: skip_loose_panels(tokens, end),
  }
}

// Reads an item for its shape alone, where its series doesn't matter.
pub fn read_any_item(tokens: Tokens, start: Int) -> Item? {
  read_item(tokens, start, Series { noun: :figure })
}

// Reads the "Fig" of "S2 Fig", unless that has its own number, as in "(site S2 Fig. 3)".
pub fn closing_noun(tokens: Tokens, item: Item) -> Noun? {
  word = try read_noun(tokens, item.loose_end, :main)
  has_own_number = read_any_item(tokens, word.end) is some(next)
    and (tokens.text(item.loose_end + 1) != "." or is_closer(tokens.text(next.end)))
  if has_own_number { none } else { word.series.noun }
}

// Takes in that word, if it's the item's own noun.
pub fn with_closing(tokens: Tokens, item: Item) -> Item {
  if closing_noun(tokens, item) != item.figure.series.noun { return item }

  end = item.loose_end + 1
  Item { ..item, is_closed: true, end, loose_end: end }
}

// Skips a few words that say where in a figure to look, as in "(white arrows)" or ", top,".
pub fn skip_aside(tokens: Tokens, start: Int) -> Int {
  if tokens.text(start) == "," and tokens.text(start + 2) is "," | ";" {
    return if places.has(tokens.text(start + 1)) { start + 2 } else { start }
  }

  if tokens.text(start) != "(" { return start }
  for at in start + 1..=start + 4 {
    word = tokens.text(at)
    if word == ")" { return at + 1 }
    if word.bytes is not ['a'..='z', ..] { break }
  }

  start
}

const places = ["top", "middle", "bottom", "left", "center", "centre", "right", "inset", "arrows"]

// Panels follow the number directly, as in "2a, c", or in brackets, as in "2 (a–c)".
fn skip_panels(tokens: Tokens, start: Int) -> Int {
  if not tokens.is_attached(start) and tokens.text(start) != "(" { return start }
  if is_subpanel(tokens.text(start)) { return start + 1 }

  var end = start, at = start, previous = ""
  loop {
    is_bracketed = tokens.text(at) == "("
    if is_bracketed { at += 1 }

    // Panels run up the alphabet, which tells them from the word "a" in "Fig. 2c, a result".
    if not is_panel(tokens, at) or tokens.text(at) <= previous { return end }
    if is_bracketed and not closes_soon(tokens, at) { return end }

    previous = tokens.text(at)
    is_open = tokens.all[start..at].count(token => token.text is "(" | ")") % 2 == 1
    end = if is_open and tokens.text(at + 1) == ")" { at + 2 } else { at + 1 }
    at = end
    while tokens.text(at) is "," | "and" | "&" or is_dash(tokens.text(at)) { at += 1 }
    if at == end { return end }
  }
}

// Skips whatever else could name panels, as in "1 A", "1, A to C", "1AB", "1A′" and "1A(ii)".
fn skip_loose_panels(tokens: Tokens, start: Int) -> Int {
  var end = start, is_open = false
  loop {
    while tokens.is_attached(end) and is_suffix(tokens.text(end)) { end += 1 }
    if is_open and tokens.text(end) == ")" { (end, is_open) = (end + 1, false) }

    at = next_panel(tokens, end) else return end
    if (tokens.text(at) == "a" and end > start) or starts_a_hyphenated_name(tokens, at) {
      return end
    }

    is_open = is_open or tokens.text(at - 1) == "("
    end = at + 1
  }
}

// The position of the panel's letter that comes next, if there's one after any joining words.
fn next_panel(tokens: Tokens, start: Int) -> Int? {
  var at = start
  while tokens.text(at) is "," | "and" | "&" | "to" | "(" or is_dash(tokens.text(at)) { at += 1 }
  word = tokens.text(at)
  if is_panel(tokens, at) or is_subpanel(word) or numerals.has(word) { at } else { none }
}

// Whether this letter begins the name of some other thing, and is no panel. This tells "Fig. 2,
// U-87 cells" from "Figs. 1 A-3 C".
fn starts_a_hyphenated_name(tokens: Tokens, at: Int) -> Bool {
  if not is_dash(tokens.text(at + 1)) or not tokens.is_number(at + 2) { return false }

  is_alone_after_comma = tokens.text(at - 1) == "," and tokens.is_number(at - 2)
  is_alone_after_comma or (tokens.text(at + 1) == "-" and next_panel(tokens, at + 3) is none)
}

fn is_panel(tokens: Tokens, at: Int) -> Bool {
  letter = tokens.text(at)
  starts_a_number = tokens.is_attached(at + 1) and tokens.is_number(at + 1)
  letter.size == 1 and letter[0] is 'a'..='z' and not starts_a_number
}

// "v" is left out, so that "eV" isn't a part of panel e.
const numerals = ["i", "ii", "iii", "iv", "vi", "vii", "viii"]

fn is_subpanel(text: Str) -> Bool { text.get(0) is some('a'..='h') and numerals.has(text[1..]) }

fn is_suffix(text: Str) -> Bool {
  text is "′" | "\u{2033}" | "'" | "’" or text.get(0) is some('a'..='z' | '0'..='9')
}

// This tells "2 (a, b)" from "2 (n = 5)".
fn closes_soon(tokens: Tokens, panel: Int) -> Bool {
  tokens.text(panel + 1) is ")" | "," | "and" or is_dash(tokens.text(panel + 1))
}
