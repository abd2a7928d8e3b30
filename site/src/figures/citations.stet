// Finds the citations of figures and tables in a paragraph. The hard part is knowing where one
// stops, since "Figs. 2, 3" cites two figures, but "In Fig. 2, 3 mice died" cites one.
import ./amounts { has_unit, is_count, may_have_unit, stands_alone, starts_at_a_panel }
import ./brackets { unbracketed_tokens }
import ./other_papers { is_in_another_paper }
import ./ranges { Figure, FigureRange, Noun, Series }
import ./references {
  Item, Opening, closing_noun, is_closer, is_dash, names_several_panels, noun_named, read_any_item,
  read_item, read_opening, skip_note, with_closing,
}
import ./square_notes { square_note_size }
import ./tokens { Token, Tokens, may_name_either }

// `start` and `end` are offsets in the paragraph, in bytes.
pub data Citation { start: Int, end: Int, ranges: List<FigureRange> }

// What joins an item to the one before it. A loose range has "to" or a spaced dash, which also have
// other uses.
pub type Link = comma | serial_comma | conjunction | firm_range | loose_range

pub fn Link.is_range(self) -> Bool { self is :firm_range | :loose_range }

data Step { link: Link, item: Item, has_own_opening: Bool }

// Citations with only links between them. No list runs into a table, so this is how one note can
// place both of "[Table 1 and Fig. 2 about here]". `start` and `next` are tokens' positions.
data Chain { start: Int = 0, next: Int? = none, citations_before: Int = 0, has_table: Bool = false }

// A number that counts something is followed by a noun or a unit, and not by one of these.
const small_words = ["are", "were", "for", "in", "at", "with", "above", "below", "which", "where"]

const verbs = [
  "show", "illustrate", "depict", "present", "display", "compare", "summarize", "summarise", "plot",
  "demonstrate", "reveal", "give", "respectively",
]

// These can also follow a count, as in "In Fig. 2, 3 have died".
const other_verbs = [
  "are", "were", "have", "contain", "indicate", "confirm", "suggest", "support", "provide",
  "represent", "describe", "report", "highlight", "outline", "exhibit", "examine", "explore",
  "explain", "quantify", "visualize", "visualise", "establish",
]

// These can follow "In Figs. 1, 3" with no comma between.
const words_after_a_list = [
  "the", "a", "an", "we", "it", "one", "this", "these", "there", "all", "each", "and", "for",
  "above", "below", "(", "[",
]

// These are numbered S1, S2 and so on too.
const other_supplements = [
  "text", "appendix", "movie", "movies", "video", "videos", "data", "dataset", "file", "note",
  "section",
]

// Whether this is a word for something that has numbers of its own, apart from this noun's.
fn names_another(word: Str, noun: Noun) -> Bool {
  other_supplements.has(word) or (noun_named(word) is some(named) and named != noun)
}

// Whether this is a verb that often has figures as its subject.
pub fn is_verb(word: Str) -> Bool { verbs.has(word) or other_verbs.has(word) }

// Whether a number before this word has to be a figure's, and not an amount.
pub fn cannot_be_counted(word: Str) -> Bool {
  small_words.has(word) or is_verb(word) or word is "shows" | "clearly" | "together" | "the" | "we"
}

// `with_notes` also finds the figures that a note to the typesetter names, but doesn't cite.
pub fn find_citations(paragraph: Str, with_notes: Bool = false) -> List<Citation> {
  if not may_name_either(paragraph) { return [] }

  tokens = unbracketed_tokens(paragraph)
  var citations = List<Citation>(), at = 0, chain = Chain {}
  while at < tokens.all.size {
    offset = tokens.all[at].start
    if not with_notes
        and tokens.text(at) == "["
        and square_note_size(paragraph[offset..]) is some(size) {
      at = tokens.all.partition_point(token => token.start < offset + size)
      continue
    }

    (ranges, end) = read_citation(tokens, at) else {
      at += 1
      continue
    }

    if chain.next != at {
      chain = Chain { start: at, citations_before: citations.size }
    }

    chain.next = read_link(tokens, end).map(it => it.1)
    if ranges[0].series.noun == :table { chain.has_table = true }

    is_elsewhere = is_in_another_paper(tokens, at, end) or is_in_appendix(tokens, at, ranges)
    if chain.has_table and not with_notes and is_being_placed(tokens, chain.start, end) {
      citations.truncate(chain.citations_before)
    } else if not is_elsewhere and (with_notes or not is_being_placed(tokens, at, end)) {
      citations.push(Citation { start: offset, end: tokens.all[end - 1].end, ranges })
    }

    at = end
  }

  citations
}

// Returns what's cited, and the position of the token after the citation.
pub fn read_citation(tokens: Tokens, start: Int) -> (List<FigureRange>, Int)? {
  // No list or range runs from a figure into a table, or back.
  claim if result is some((ranges, _)) {
    every range in ranges { range.series.noun == ranges[0].series.noun }
  }

  (first, steps) = try (read_opened_list(tokens, start)
    else read_closed_list(tokens, start, :figure)
    else read_closed_list(tokens, start, :table))
  var previous = first
  var ranges: List<FigureRange> = [between(previous.figure, previous.figure)]
  for step in steps {
    is_named_again = step.has_own_opening or previous.is_closed
    if is_named_again and is_comparison(tokens, start, previous) { break }
    from = if step.link.is_range() { previous.figure } else { step.item.figure }
    ranges.push(between(from, step.item.figure))
    previous = step.item
  }

  end = if is_closer(tokens.text(previous.loose_end)) { previous.loose_end } else { previous.end }
  (ranges, end)
}

spec fn keeps_to(noun: Noun, steps: [Step]) -> Bool {
  every step in steps { step.item.figure.series.noun == noun }
}

// Reads a list such as "Figs. 1 and 2", and drops the doubtful numbers from its end.
fn read_opened_list(tokens: Tokens, start: Int) -> (Item, List<Step>)? {
  claim if result is some((first, steps)) { keeps_to(first.figure.series.noun, steps) }

  opening = try read_opening(tokens, start)
  first = try read_item(tokens, opening.end, opening.series)
  var steps = read_steps(tokens, opening, first), sure_count = 0
  if follows_opening_words(tokens, start) {
    steps.truncate(find_clause(tokens, opening, first, steps) else steps.size)
  }

  var is_past_and = false, has_range_past_and = false, phrase_start = 0
  for at, step in steps {
    link_before = steps.get(at - 1)?.link
    if link_before is some(:conjunction | :serial_comma) and step.link is :comma | :serial_comma {
      is_past_and = true
    }

    if is_past_and and step.link.is_range() { has_range_past_and = true }

    // A unit at the end of "10–20 min" belongs to the whole phrase.
    if step.link is :comma | :serial_comma or (step.link == :conjunction and not is_past_and) {
      phrase_start = at
    }

    if ends_a_range_of_panels(tokens, steps, at) {
      (sure_count, phrase_start) = (at + 1, at + 1)
      continue
    }

    if is_measurement(tokens, opening, first, steps[..at + 1], phrase_start) {
      sure_count = min(sure_count, phrase_start)
      break
    }

    (end, is_last) = (skip_note(tokens, step.item.end), at == steps.size - 1)
    is_sure = if is_past_and {
      // The comma in "Figs. 1 and 2, …" usually ends the list, so the plural promises no more.
      (ends_a_phrase(tokens, end) and (is_last or has_range_past_and))
        or (has_range_past_and and is_range_of_figures(tokens, start, step))
    } else {
      step.item.has_prefix
        or (first.has_panels and step.item.has_panels)
        or ((sure_count == at or opening.is_plural) and step.link == :firm_range)
        or (opening.is_plural and is_promised(step.link, link_before))
        or ends_a_phrase(tokens, end)
        or (step.link != :comma and cannot_be_counted(tokens.text(end)))
    }

    // As in "Figs. 1–3, 5 and Table 2".
    hands_over = is_last
      and tokens.text(end) == "and"
      and not tokens.is_number(end + 1)
      and (opening.is_plural or names_another(tokens.text(end + 1), opening.series.noun))
    if is_sure
        or hands_over
        or step.has_own_opening
        or step.item.is_closed
        or is_range_in_context(tokens, start, opening, steps, at, sure_count == at) {
      sure_count = at + 1
    }
  }

  steps.truncate(sure_count)
  (first, steps)
}

// Judges a range that's followed by no usual verb or stop. "Table 4 to 6" is one in "Table 4 to 6
// list the sites", but not in "We cut Table 4 to 6 rows".
fn is_range_in_context(
  tokens: Tokens,
  start: Int,
  opening: Opening,
  steps: [Step],
  at: Int,
  is_start_cited: Bool,
) -> Bool {
  (step, link_before) = (steps[at], steps.get(at - 1)?.link)
  after = tokens.text(step.item.end)
  if step.link.is_range() and after == "list" { return true }

  // A spaced dash may set off an aside, unless it's in the last entry of a list.
  ends_a_list = opening.is_plural and link_before == :serial_comma
  has_to =
    tokens.text(step.item.number_end - 2) == "to" and tokens.text(step.item.number_end - 3) != "up"
  if step.link != :loose_range or link_before == :comma or not (has_to or ends_a_list) {
    return false
  }

  if has_unit(tokens, step.item) or after is "decimal" | "significant" { return false }

  // After an opening "In", there's no verb yet that an amount could belong to.
  if follows_opening_words(tokens, start) { return true }
  if is_count(tokens, step.item) and not is_singular_verb(tokens, step.item.end) { return false }
  if tokens.text(start - 1) is "" | "." or (ends_a_list and is_start_cited) { return true }

  is_pointed_to = tokens.text(start - 1) == "see"
    or (tokens.text(start - 2) is "seen" | "shown" and tokens.text(start - 1) == "in")
  (ends_a_list or is_pointed_to)
    and at == steps.size - 1
    and after != "of"
    and stands_alone(tokens, step.item)
}

// This tells "Figure 1 to 3 tracks the loss" from "Table 1 to 30 rows".
fn is_singular_verb(tokens: Tokens, at: Int) -> Bool {
  stem = tokens.text(at).strip_suffix("s") else return false
  is_verb(stem) or stem == "list" or tokens.text(at + 1) is "the" | "it" | "them" | "how"
}

// Whether the sentence has only got as far as "In" or "As shown in".
fn follows_opening_words(tokens: Tokens, start: Int) -> Bool {
  tokens.text(start - 1) is "in" | "from"
    and (tokens.is_capitalized(start - 1)
      or tokens.all[max(0, start - 5)..start].any(it => it.text == "as" and it.is_capitalized))
}

// In "In Figs. 1, 2, 30 mice died", one of the commas begins the main clause. Returns its step.
fn find_clause(tokens: Tokens, opening: Opening, first: Item, steps: [Step]) -> Int? {
  last = try steps.last()
  end = skip_note(tokens, last.item.end)
  if ends_a_phrase(tokens, end) or words_after_a_list.has(tokens.text(end)) { return none }

  // The singular promised one figure, so "10, 20 and 30 mice" is all of a piece.
  if not opening.is_plural
      and last.link is :conjunction | :serial_comma
      and steps.all(step => not step.item.has_panels and not step.item.has_prefix) {
    return steps.find_where(step => step.link == :comma)
  }

  // The comma in "8,200" has no space after it.
  at = try steps.find_last_where(step => {
    not step.link.is_range()
      and (step.item.has_prefix or not tokens.is_attached(step.item.number_end - 1))
  })

  if ends_a_range_of_panels(tokens, steps, at + 1) { return none }

  (previous, item) = (steps.get(at - 1)?.item else first, steps[at].item)
  belongs_to_list = (at == 0 and not names_several_panels(tokens, first))
    or item.figure.number == previous.figure.number + 1
    or (previous.has_panels and item.has_panels)
    or item.has_prefix
  if steps[at].link != :comma or (opening.is_plural and belongs_to_list) { none } else { at }
}

// Whether this step is the end of a list's range such as "5a–12d", which is never an amount.
fn ends_a_range_of_panels(tokens: Tokens, steps: [Step], at: Int) -> Bool {
  (some(from), some(to)) = (steps.get(at - 1), steps.get(at)) else return false

  // In "Fig. 1 and 2a to 3 decimal places", there's no range.
  is_range = to.link == :firm_range or (to.link == :loose_range and to.item.has_letters())
  is_range and not from.link.is_range() and starts_at_a_panel(tokens, from.item, to.item)
}

// Whether the steps from `phrase_start` on are an amount with a unit, such as ", 10–20 min".
fn is_measurement(
  tokens: Tokens,
  opening: Opening,
  first: Item,
  steps: [Step],
  phrase_start: Int,
) -> Bool {
  (earlier, phrase, last) = (steps[..phrase_start], steps[phrase_start], steps[steps.size - 1].item)
  if phrase.link is not :comma | :serial_comma { return false }
  if has_unit(tokens, last) { return true }

  // The plural of "Figs. 1, 24h" needs a second figure, but that of "Figs. 1a–c, 24h" doesn't.
  if opening.is_plural and earlier.is_empty() and not names_several_panels(tokens, first) {
    return false
  }

  if phrase.link != :comma or not may_have_unit(tokens, last) { return false }

  // In "14d and 15a", the second letter shows that the first is a panel too.
  if read_step(tokens, opening, last)?.item is some(next)
      and next.has_panels
      and not may_have_unit(tokens, next) {
    return false
  }

  // The letter is a panel, unless its number or its style is out of keeping with the list.
  previous = (earlier.last()?.item else first).figure.number
  has_ended = earlier.any(step => step.link is :conjunction | :serial_comma)
  has_panels = first.has_letters() or earlier.any(step => step.item.has_letters())
  phrase.item.figure.number != previous + 1
    and (last.figure.number >= previous + 10 or (has_ended and not has_panels))
}

// Judges what comes after "Figs. 1 and 2," in mid-sentence, by the words around the whole citation.
fn is_range_of_figures(tokens: Tokens, start: Int, step: Step) -> Bool {
  (before, after) = (tokens.text(start - 1), tokens.text(step.item.end))
  is_announced = match before {
    "" | "." => not is_count(tokens, step.item)
    "see" => stands_alone(tokens, step.item)
    else => false
  }

  if step.link.is_range() and (step.item.has_prefix or is_announced) { return true }

  // In "In Figs. 1 and 2, 10–20 were dead", the range is the verb's subject.
  if is_verb(after) or after == "(" {
    before is not "in" | "from" | "for"
  } else {
    small_words.has(after)
  }
}

// Reads a list such as "S1 and S2 Figs", as far as its last "Fig".
fn read_closed_list(tokens: Tokens, start: Int, noun: Noun) -> (Item, List<Step>)? {
  claim if result is some((first, steps)) { keeps_to(first.figure.series.noun, steps) }

  if tokens.text(start) != "s" or names_another(tokens.text(start - 1), noun) { return none }

  series = Series { noun, tier: :supplementary }
  first = with_closing(tokens, try read_item(tokens, start, series))
  opening = Opening { series, is_plural: true, end: start }
  var steps = read_steps(tokens, opening, first), closed_count = 0
  for at, step in steps {
    if not step.item.has_prefix and not step.link.is_range() { break }
    if step.item.is_closed { closed_count = at + 1 }
  }

  if closed_count == 0 and not first.is_closed { return none }
  steps.truncate(closed_count)
  (first, steps)
}

// Reads all that could continue a citation.
fn read_steps(tokens: Tokens, opening: Opening, first: Item) -> List<Step> {
  claim if first.figure.series.noun == opening.series.noun { keeps_to(opening.series.noun, result) }

  var steps = List<Step>()
  while read_step(tokens, opening, steps.last()?.item else first) is some(step) {
    var item = step.item
    if (opening.is_plural or step.link != :comma) and has_loose_panels(tokens, item, first) {
      item.end = item.loose_end
    }

    if item.figure.series.tier == :supplementary { item = with_closing(tokens, item) }
    steps.push(Step { ..step, item })
  }

  steps.truncate(count_figure_steps(tokens, opening, first, steps))
  steps
}

// A list's last numbers can belong to another noun, as in "Figs. S1–S3, S1 and S2 Tables".
fn count_figure_steps(tokens: Tokens, opening: Opening, first: Item, steps: [Step]) -> Int {
  last = steps.last()?.item else return 0
  var count = steps.size - 1, fewest = 0
  if has_other_noun(tokens, last) {
    // All of the range in "Fig 1 and S1–3 Table" is the table's.
    if steps[count].link.is_range() and is_unclaimed(steps, count - 1) {
      count -= 1
    } else if not last.has_prefix {
      return steps.size
    }

    // But "Figs. S1 and S2, S3 and S4 Tables" needs its second figure, and a range needs its end.
    needs_another = opening.is_plural and not names_several_panels(tokens, first)
    if needs_another or (first.has_prefix and steps[0].link.is_range()) { fewest = 1 }
  } else if not is_other_supplement(tokens, last) {
    return steps.size
  }

  while tokens.text(last.end).ends_with("s")
      and count > fewest
      and is_unclaimed(steps, count - 1)
      and steps[count - 1].item.figure.number < steps[count].item.figure.number {
    count -= 1
  }

  count
}

// Whether this step is an S number with no noun after it.
fn is_unclaimed(steps: [Step], at: Int) -> Bool {
  steps.get(at) is some(step) and step.item.has_prefix and not step.item.is_closed
}

// As in "(Table 1 and S2 Fig)", but not "In Tables S1 and S2 figures in bold are means".
fn has_other_noun(tokens: Tokens, item: Item) -> Bool {
  not item.is_closed
    and closing_noun(tokens, item) is some(noun)
    and noun != item.figure.series.noun
    and (tokens.is_capitalized(item.loose_end) or ends_a_phrase(tokens, item.loose_end + 1))
}

// As in "S2 Movie".
fn is_other_supplement(tokens: Tokens, item: Item) -> Bool {
  item.has_prefix
    and not item.is_closed
    and other_supplements.has(tokens.text(item.end))
    and tokens.is_capitalized(item.end)
    and read_any_item(tokens, item.end + 1) is none
}

// This tells "3 B" from "24 h" and "300 K". Panels are the capitals A to H, or else they're written
// like those of the list's first figure.
fn has_loose_panels(tokens: Tokens, item: Item, first: Item) -> Bool {
  label = loose_label(tokens, item) else return false
  (label.is_capitalized and label.text.bytes is ['a'..='h'])
    or loose_label(tokens, first)?.is_capitalized == label.is_capitalized
}

fn loose_label(tokens: Tokens, item: Item) -> Token? {
  if item.loose_end == item.end { return none }
  tokens.all[item.end - 1..item.loose_end].first_where(token => token.text[0] is 'a'..='z')
}

// A plural promises a second figure, and once a list is under way it's taken to go on.
table is_promised(link: Link, link_before: Link?) -> Bool {
  _            | none or some(:comma) => true
  :conjunction | _                    => true
  :loose_range | some(:conjunction)   => true
  _            | _                    => false
}

// A range can be written backward. One whose ends are in different series is just its last figure.
fn between(from: Figure, to: Figure) -> FigureRange {
  claim every figure: Figure {
    if from.series == to.series == figure.series {
      result.covers(figure)
        == (from.number <= figure.number <= to.number or to.number <= figure.number <= from.number)
    }
  }

  other = if from.series == to.series { from.number } else { to.number }
  FigureRange { series: to.series, first: min(other, to.number), last: max(other, to.number) }
}

fn read_step(tokens: Tokens, opening: Opening, previous: Item) -> Step? {
  start = skip_note(tokens, previous.loose_end)
  (link, at) = try read_link(tokens, start)
  if link is :comma | :serial_comma | :conjunction {
    item = try read_item(tokens, at, opening.series)
    if tokens.text(start) == ";" and not (opening.is_plural and is_sure_figure(tokens, item)) {
      return none
    }

    return Step { link, item, has_own_opening: false }
  }

  if read_opening(tokens, at) is some(again) {
    if again.series.noun != opening.series.noun { return none }

    var item = try read_item(tokens, again.end, again.series)

    // In "Extended Data Fig. 1–Fig. 3", the series isn't named again.
    is_shortened = item.figure.series.tier == :main and not previous.has_prefix
    if is_shortened and item.figure.number > previous.figure.number {
      item.figure.series = previous.figure.series
    }

    return Step { link, item, has_own_opening: true }
  }

  // In "Figs. S1–3", the 3 is supplementary too.
  Step { link, item: try read_item(tokens, at, previous.figure.series), has_own_opening: false }
}

// After a semicolon, a bare number is more likely a reference, as in "(Figs. 1 and 2; 12, 13)".
fn is_sure_figure(tokens: Tokens, item: Item) -> Bool {
  end = skip_note(tokens, item.loose_end)
  (item.has_prefix or item.has_panels)
    and (ends_a_phrase(tokens, end) or read_link(tokens, end) is not none)
}

pub fn read_link(tokens: Tokens, at: Int) -> (Link, Int)? {
  if is_dash(tokens.text(at)) {
    var end = at + 1
    while tokens.text(end) == "-" { end += 1 }

    is_long = tokens.text(at) is "—" | "―" or end > at + 2
    is_tight = tokens.is_attached(at) and tokens.is_attached(end) and not is_long
    return (if is_tight { :firm_range } else { :loose_range }, end)
  }

  match (tokens.text(at), tokens.text(at + 1)) {
    ("through" | "up", "to") => (:loose_range, at + 2)
    ("through" | "thru", _) => (:firm_range, at + 1)
    (",", "…") if tokens.text(at + 2) == "," => (:loose_range, at + 3)
    (",", ".") if tokens.text(at + 4) == "," => (:loose_range, at + 5)
    ("to", _) => (:loose_range, at + 1)
    ("," | ";", "and" | "&" | "or") => (:serial_comma, at + 2)
    ("and" | "&" | "or", _) => (:conjunction, at + 1)
    ("," | ";", _) => (:comma, at + 1)
    else => none
  }
}

pub fn ends_a_phrase(tokens: Tokens, at: Int) -> Bool {
  match tokens.text(at) {
    "" | ")" | "]" | ";" => true
    // These can also be in the middle of a number, such as 2.5 or 1,200.
    "." | "," | ":" => not (tokens.is_attached(at + 1) and tokens.is_number(at + 1))
    else => verbs.has(tokens.text(at))
  }
}

// "Compare Fig. 1 to Fig. 4" says nothing of the figures between them.
fn is_comparison(tokens: Tokens, start: Int, previous: Item) -> Bool {
  tokens.text(previous.loose_end) == "to"
    and tokens.all[max(0, start - 4)..start].any(token => token.text.starts_with("compar"))
}

// An appendix's own series isn't checked, but "Appendix Figure 2" mustn't pass for Figure 2.
fn is_in_appendix(tokens: Tokens, start: Int, ranges: [FigureRange]) -> Bool {
  tokens.text(start - 1) == "appendix" and ranges.all(range => range.series.tier == :main)
}

// A note to the typesetter, such as "[Fig. 2 about here]", can stand in the middle of a paragraph.
fn is_being_placed(tokens: Tokens, start: Int, end: Int) -> Bool {
  match (tokens.text(end), tokens.text(end + 1)) {
    ("about" | "near" | "around" | "goes", "here") | ("here", "]") => true
    ("here", _) => tokens.all[max(0, start - 4)..start].any(token => token.text == "insert")
    else => false
  }
}
