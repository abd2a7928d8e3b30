// Finds the names that are in no series that the page checks, such as "Figure A1" and "eTable 2".
import ./amounts { cannot_be_counted, ends_a_phrase }
import ./brackets { unbracketed_tokens }
import ./designations { Designation, read_designation, starts_a_number }
import ./links { Link, read_link }
import ./numerals { looks_roman }
import ./other_papers { is_in_another_paper }
import ./references { read_opening, skip_aside }
import ./spans { read_citation }
import ./tokens { Tokens, may_name_either }

// The words before a designation, which `name` spells in full. After them, the page checks just the
// designations with one of `checked_prefixes`.
data Lead { name: Text, is_plural: Bool, checked_prefixes: List<Text>, end: Int }

// Names are spelled alike however they were written, so "Fig. A1b" gives "Figure A1".
pub fn find_other_names(text: Str, only_at_start: Bool = false) -> List<Text> {
  if not may_name_either(text) { return [] }

  tokens = unbracketed_tokens(text)
  var names = List<Text>(), at = 0
  while at < tokens.all.size and (at == 0 or not only_at_start) {
    (found, end) = read_names(tokens, at) else {
      // The "Fig" of "S1 Fig. A map" begins no name.
      at = read_citation(tokens, at)?.end else (at + 1)
      continue
    }

    if only_at_start or not is_in_another_paper(tokens, at, end) { names += found }
    at = end
  }

  names
}

// Whether a figure's or table's name starts here, in any series.
pub fn starts_any_name(tokens: Tokens, at: Int) -> Bool {
  read_citation(tokens, at) is not none or read_names(tokens, at) is not none
}

// Reads a list such as "Figs. 1 and A1–A3". Also returns the position of the token after it.
fn read_names(tokens: Tokens, start: Int) -> (List<Text>, Int)? {
  lead = try read_lead(tokens, start)
  var previous = try (read_designation(tokens, lead.end) else read_table_numeral(tokens, lead))

  // As in "this figure I drew".
  if previous.item is none and not tokens.is_capitalized(start) { return none }

  var designations: List<Text> = []
  if not lead.checks(previous) { designations.push(previous.spelled()) }
  while read_next(tokens, lead, previous) is some((link, next)) {
    if not lead.checks(next) {
      if link.is_range() { designations += spell_between(previous, next) }
      designations.push(next.spelled())
    }

    previous = next
  }

  (designations.map(designation => "{lead.name} {designation}"), previous.end)
}

fn read_lead(tokens: Tokens, start: Int) -> Lead? {
  word = tokens.text(start)
  if word is "efig" | "efigs" | "efigure" | "efigures" | "sfig" | "sfigs" | "sfigure" | "sfigures" {
    end = if word.size <= 5 and tokens.text(start + 1) == "." { start + 2 } else { start + 1 }
    name = "{word[..1]}Figure"
    return Lead { name, is_plural: word.ends_with("s"), checked_prefixes: [], end }
  }

  if is_lettered_table(tokens, start) {
    name = "{word[..1]}Table"
    return Lead { name, is_plural: word.ends_with("s"), checked_prefixes: [], end: start + 1 }
  }

  opening = try read_opening(tokens, if word == "appendix" { start + 1 } else { start })
  (is_plural, end) = (opening.is_plural, opening.end)
  if word == "appendix" and opening.series.tier == :main {
    return Lead {
      name: "Appendix {opening.series.noun.singular}",
      is_plural,
      checked_prefixes: ["S"],
      end,
    }
  }

  qualifier = if opening.series.tier == :supplementary {
    "Supplementary "
  } else {
    opening.series.tier.qualifier
  }

  Lead {
    name: "{qualifier}{opening.series.noun.singular}",
    is_plural,
    checked_prefixes: ["", "S"],
    end,
  }
}

// Only its capital T tells "sTable 2" from "stable 2", "Stable 2" and "STABLE 2".
pub fn is_lettered_table(tokens: Tokens, at: Int) -> Bool {
  match tokens.text(at) {
    "etable" | "etables" => true
    "stable" | "stables" => not tokens.is_capitalized(at) and tokens.all[at].capital_count > 0
    else => false
  }
}

// Reads a numeral that no main table has, as in "Table XL" and "Table SII".
fn read_table_numeral(tokens: Tokens, lead: Lead) -> Designation? {
  token = try tokens.all.get(lead.end)
  if token.capital_count != token.text.size or not lead.name.ends_with("Table") { return none }

  letters = token.text.upper_ascii()
  if not looks_roman(letters.trim_prefix("S"), with_l: true) { return none }
  Designation { prefix: letters, item: none, end: lead.end + 1 }
}

fn Lead.checks(self, designation: Designation) -> Bool {
  designation.item is not none and @checked_prefixes.has(designation.prefix)
}

fn read_next(tokens: Tokens, lead: Lead, previous: Designation) -> (Link, Designation)? {
  // The nearer end comes first, since the second letter of "A.1 and A.2" looks like a panel.
  for end in [previous.end, previous.item?.loose_end else previous.end] {
    (link, at) = read_link(tokens, skip_aside(tokens, end)) else continue
    var next = read_designation(tokens, at) else continue
    if link.is_range() and next.prefix.is_empty() { next.prefix = previous.prefix }
    if not may_follow(tokens, previous, next) { continue }

    signs = [
      lead.is_plural or link == :firm_range,
      link != :comma and (link != :loose_range or next.prefix == previous.prefix),
      next.prefix == previous.prefix and not tokens.is_number(at),
      ends_a_phrase(tokens, next.end)
        or cannot_be_counted(tokens.text(next.end))
        or (read_link(tokens, next.end) is some((_, after)) and starts_a_number(tokens, after)),
    ]
    if signs.count(sign => sign) >= 2 { return (link, next) }
  }

  none
}

// A list can go on in another series, but not to "CD4" or "Eq.3", or to the panel of "2A1 and A2".
fn may_follow(tokens: Tokens, previous: Designation, next: Designation) -> Bool {
  item = previous.item else return next.item is none
  if next.item is none { return false }

  letters = next.prefix.trim_end_chars(ascii_set(".- "))
  has_numbered_panel = item.has_letters() and tokens.is_number(item.loose_end - 1)
  next.prefix == previous.prefix
    or letters is "" | "EV"
    or (letters.size == 1 and not has_numbered_panel)
}

// The designations within a range, without its ends.
fn spell_between(from: Designation, to: Designation) -> List<Text> {
  var within = List<Text>()
  if from.prefix == to.prefix and from.item is some(first) and to.item is some(last) {
    (one, other) = (first.figure.number, last.figure.number)
    for number in min(one, other) + 1..max(one, other) { within.push("{to.prefix}{number}") }
  }

  within
}
