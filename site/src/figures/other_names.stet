// Finds the names that are in no series that the page checks, such as "Figure A1" and "eTable 2".
import ./brackets { unbracketed_tokens }
import ./citations { Link, cannot_be_counted, ends_a_phrase, read_citation, read_link }
import ./other_papers { is_in_another_paper }
import ./references { Item, is_dash, read_any_item, read_opening, skip_note }
import ./tokens { Tokens, may_name_either }

// The words before a label, which `name` spells in full. After them, the page checks just the
// labels with one of `checked_prefixes`.
data Lead { name: Text, is_plural: Bool, checked_prefixes: List<Text>, end: Int }

// "EV2b" is the prefix "EV" and the item "2b". "C" and "IV" have no item.
data Label { prefix: Text, item: Item?, end: Int }

// Names are spelled alike however they were written, so "Fig. A1b" gives "Figure A1".
pub fn find_other_names(text: Str, only_at_start: Bool = false) -> List<Text> {
  if not may_name_either(text) { return [] }

  tokens = unbracketed_tokens(text)
  var names = List<Text>(), at = 0
  while at < tokens.all.size and (at == 0 or not only_at_start) {
    (found, end) = read_names(tokens, at) else {
      // The "Fig" of "S1 Fig. A map" begins no name.
      at = read_citation(tokens, at).map(it => it.1) else (at + 1)
      continue
    }

    if only_at_start or not is_in_another_paper(tokens, at, end) { names += found }
    at = end
  }

  names
}

// Whether a figure's or table's name starts here, in any series.
pub fn starts_any_name(tokens: Tokens, at: Int) -> Bool {
  read_citation(tokens, at) is not none or read_names(tokens, at) is not none
}

// Reads a list such as "Figs. 1 and A1–A3". Also returns the position of the token after it.
fn read_names(tokens: Tokens, start: Int) -> (List<Text>, Int)? {
  lead = try read_lead(tokens, start)
  var previous = try (read_label(tokens, lead.end) else read_table_numeral(tokens, lead))

  // As in "this figure I drew".
  if previous.item is none and not tokens.is_capitalized(start) { return none }

  var labels: List<Text> = []
  if not lead.checks(previous) { labels.push(previous.spelled()) }
  while read_next(tokens, lead, previous) is some((link, next)) {
    if not lead.checks(next) {
      if link.is_range() { labels += spell_between(previous, next) }
      labels.push(next.spelled())
    }

    previous = next
  }

  (labels.map(label => "{lead.name} {label}"), previous.end)
}

fn read_lead(tokens: Tokens, start: Int) -> Lead? {
  word = tokens.text(start)
  if word is "efig" | "efigs" | "efigure" | "efigures" | "sfig" | "sfigs" | "sfigure" | "sfigures" {
    end = if word.size <= 5 and tokens.text(start + 1) == "." { start + 2 } else { start + 1 }
    name = "{word[..1]}Figure"
    return Lead { name, is_plural: word.ends_with("s"), checked_prefixes: [], end }
  }

  if is_lettered_table(tokens, start) {
    name = "{word[..1]}Table"
    return Lead { name, is_plural: word.ends_with("s"), checked_prefixes: [], end: start + 1 }
  }

  opening = try read_opening(tokens, if word == "appendix" { start + 1 } else { start })
  (is_plural, end) = (opening.is_plural, opening.end)
  if word == "appendix" and opening.series.tier == :main {
    return Lead {
      name: "Appendix {opening.series.noun.singular}",
      is_plural,
      checked_prefixes: ["S"],
      end,
    }
  }

  qualifier = if opening.series.tier == :supplementary {
    "Supplementary "
  } else {
    opening.series.tier.qualifier
  }

  Lead {
    name: "{qualifier}{opening.series.noun.singular}",
    is_plural,
    checked_prefixes: ["", "S"],
    end,
  }
}

// Only its capital T tells "sTable 2" from "stable 2", "Stable 2" and "STABLE 2".
pub fn is_lettered_table(tokens: Tokens, at: Int) -> Bool {
  match tokens.text(at) {
    "etable" | "etables" => true
    "stable" | "stables" => not tokens.is_capitalized(at) and tokens.all[at].capital_count > 0
    else => false
  }
}

// Reads a numeral that no main table has, as in "Table XL" and "Table SII".
fn read_table_numeral(tokens: Tokens, lead: Lead) -> Label? {
  token = try tokens.all.get(lead.end)
  is_numeral = token.capital_count == token.text.size
    and token.text.trim_prefix("s").bytes.all(byte => byte is 'i' | 'v' | 'x' | 'l')
  if not is_numeral or not lead.name.ends_with("Table") { return none }
  Label { prefix: token.text.upper_ascii(), item: none, end: lead.end + 1 }
}

fn Lead.checks(self, label: Label) -> Bool {
  label.item is not none and @checked_prefixes.has(label.prefix)
}

// Whether a figure's number starts here, in any series.
pub fn starts_a_number(tokens: Tokens, at: Int) -> Bool { read_label(tokens, at)?.item is not none }

fn read_label(tokens: Tokens, start: Int) -> Label? {
  if read_any_item(tokens, start) is some(item) {
    return Label { prefix: if item.has_prefix { "S" } else { "" }, item, end: item.end }
  }

  (letters, is_capitalized) = (tokens.text(start).upper_ascii(), tokens.is_capitalized(start))
  is_short = letters.size <= if is_capitalized { 4 } else { 2 }
  if letters.bytes is not ['A'..='Z', ..] or not is_short { return none }

  (gap, at) = read_gap(tokens, start + 1)
  if read_any_item(tokens, at) is some(item)
      and not item.has_prefix
      and (gap != " " or (is_capitalized and letters.size <= 2)) {
    return Label { prefix: letters + gap, item, end: item.end }
  }

  is_whole = letters.size == 1 or letters.bytes.all(byte => byte is 'I' | 'V' | 'X')
  if not is_capitalized or not is_whole { return none }

  // A number that no series has, as in "S0", is still part of the name.
  if gap == "" and tokens.is_number(at) {
    return Label { prefix: letters + tokens.text(at), item: none, end: at + 1 }
  }

  Label { prefix: letters, item: none, end: start + 1 }
}

// Reads what's between the letter and the number of "A1", "A.1", "A-1" or "A 1".
fn read_gap(tokens: Tokens, at: Int) -> (Text, Int) {
  if not tokens.is_attached(at) { return (" ", at) }
  if tokens.is_attached(at + 1) and tokens.text(at) == "." { return (".", at + 1) }
  if tokens.is_attached(at + 1) and is_dash(tokens.text(at)) { ("-", at + 1) } else { ("", at) }
}

fn read_next(tokens: Tokens, lead: Lead, previous: Label) -> (Link, Label)? {
  // The nearer end comes first, since the second letter of "A.1 and A.2" looks like a panel.
  for end in [previous.end, previous.item?.loose_end else previous.end] {
    (link, at) = read_link(tokens, skip_note(tokens, end)) else continue
    var next = read_label(tokens, at) else continue
    if link.is_range() and next.prefix.is_empty() { next.prefix = previous.prefix }
    if not may_follow(tokens, previous, next) { continue }

    signs = [
      lead.is_plural or link == :firm_range,
      link != :comma and (link != :loose_range or next.prefix == previous.prefix),
      next.prefix == previous.prefix and not tokens.is_number(at),
      ends_a_phrase(tokens, next.end)
        or cannot_be_counted(tokens.text(next.end))
        or (read_link(tokens, next.end) is some((_, after)) and starts_a_number(tokens, after)),
    ]
    if signs.count(sign => sign) >= 2 { return (link, next) }
  }

  none
}

// A list can go on in another series, but not to "CD4" or "Eq.3", or to the panel of "2A1 and A2".
fn may_follow(tokens: Tokens, previous: Label, next: Label) -> Bool {
  item = previous.item else return next.item is none
  if next.item is none { return false }

  letters = next.prefix.trim_end_chars(ascii_set(".- "))
  has_numbered_panel = item.has_letters() and tokens.is_number(item.loose_end - 1)
  next.prefix == previous.prefix
    or letters is "" | "EV"
    or (letters.size == 1 and not has_numbered_panel)
}

fn Label.spelled(self) -> Text {
  if @item is some(item) { "{@prefix}{item.figure.number}" } else { @prefix }
}

// The labels within a range, without its ends.
fn spell_between(from: Label, to: Label) -> List<Text> {
  var within = List<Text>()
  if from.prefix == to.prefix and from.item is some(first) and to.item is some(last) {
    (one, other) = (first.figure.number, last.figure.number)
    for number in min(one, other) + 1..max(one, other) { within.push("{to.prefix}{number}") }
  }

  within
}
