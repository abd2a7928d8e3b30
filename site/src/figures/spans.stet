// Reads the one citation that starts at a token.
import ./amounts {
  cannot_be_counted, ends_a_phrase, has_unit, is_count, is_small_word, may_have_unit, stands_alone,
  starts_at_a_panel,
}
import ./links { Link }
import ./list_steps { Step, keeps_to, names_another, read_step, read_steps }
import ./ranges { Figure, FigureRange, Noun, Series }
import ./references {
  Item, Opening, is_closer, names_several_panels, read_item, read_opening, skip_note, with_closing,
}
import ./tokens { Tokens }
import ./verbs { is_singular_verb, is_verb, is_verb_only_after_a_range }

// These can follow "In Figs. 1, 3" with no comma between.
const words_after_a_list = [
  "the", "a", "an", "we", "it", "one", "this", "these", "there", "all", "each", "and", "for",
  "above", "below", "(", "[",
]

// Returns what's cited, and the position of the token after the citation.
pub fn read_citation(tokens: Tokens, start: Int) -> (List<FigureRange>, Int)? {
  // No list or range runs from a figure into a table, or back.
  claim if result is some((ranges, _)) {
    every range in ranges { range.series.noun == ranges[0].series.noun }
  }

  (first, steps) = try (read_opened_list(tokens, start)
    else read_closed_list(tokens, start, :figure)
    else read_closed_list(tokens, start, :table))
  var previous = first
  var ranges: List<FigureRange> = [between(previous.figure, previous.figure)]
  for step in steps {
    is_named_again = step.has_own_opening or previous.is_closed
    if is_named_again and is_comparison(tokens, start, previous) { break }
    from = if step.link.is_range() { previous.figure } else { step.item.figure }
    ranges.push(between(from, step.item.figure))
    previous = step.item
  }

  end = if is_closer(tokens.text(previous.loose_end)) { previous.loose_end } else { previous.end }
  (ranges, end)
}

// Reads a list such as "Figs. 1 and 2", and drops the doubtful numbers from its end.
fn read_opened_list(tokens: Tokens, start: Int) -> (Item, List<Step>)? {
  claim if result is some((first, steps)) { keeps_to(first.figure.series.noun, steps) }

  opening = try read_opening(tokens, start)
  first = try read_item(tokens, opening.end, opening.series)
  var steps = read_steps(tokens, opening, first), sure_count = 0
  if follows_opening_words(tokens, start) {
    steps.truncate(find_clause(tokens, opening, first, steps) else steps.size)
  }

  var is_past_and = false, has_range_past_and = false, phrase_start = 0
  for at, step in steps {
    link_before = steps.get(at - 1)?.link
    if link_before is some(:conjunction | :serial_comma) and step.link is :comma | :serial_comma {
      is_past_and = true
    }

    if is_past_and and step.link.is_range() { has_range_past_and = true }

    // A unit at the end of "10–20 min" belongs to the whole phrase.
    if step.link is :comma | :serial_comma or (step.link == :conjunction and not is_past_and) {
      phrase_start = at
    }

    if ends_a_range_of_panels(tokens, steps, at) {
      (sure_count, phrase_start) = (at + 1, at + 1)
      continue
    }

    if is_measurement(tokens, opening, first, steps[..at + 1], phrase_start) {
      sure_count = min(sure_count, phrase_start)
      break
    }

    (end, is_last) = (skip_note(tokens, step.item.end), at == steps.size - 1)
    is_sure = if is_past_and {
      // The comma in "Figs. 1 and 2, …" usually ends the list, so the plural promises no more.
      (ends_a_phrase(tokens, end) and (is_last or has_range_past_and))
        or (has_range_past_and and is_range_of_figures(tokens, start, step))
    } else {
      step.item.has_prefix
        or (first.has_panels and step.item.has_panels)
        or ((sure_count == at or opening.is_plural) and step.link == :firm_range)
        or (opening.is_plural and is_promised(step.link, link_before))
        or ends_a_phrase(tokens, end)
        or (step.link != :comma and cannot_be_counted(tokens.text(end)))
    }

    // As in "Figs. 1–3, 5 and Table 2".
    hands_over = is_last
      and tokens.text(end) == "and"
      and not tokens.is_number(end + 1)
      and (opening.is_plural or names_another(tokens.text(end + 1), opening.series.noun))
    if is_sure
        or hands_over
        or step.has_own_opening
        or step.item.is_closed
        or is_range_in_context(tokens, start, opening, steps, at, sure_count == at) {
      sure_count = at + 1
    }
  }

  steps.truncate(sure_count)
  (first, steps)
}

// Judges a range that's followed by no usual verb or stop. "Table 4 to 6" is one in "Table 4 to 6
// list the sites", but not in "We cut Table 4 to 6 rows".
fn is_range_in_context(
  tokens: Tokens,
  start: Int,
  opening: Opening,
  steps: [Step],
  at: Int,
  is_start_cited: Bool,
) -> Bool {
  (step, link_before) = (steps[at], steps.get(at - 1)?.link)
  after = tokens.text(step.item.end)
  if step.link.is_range() and is_verb_only_after_a_range(after) { return true }

  // A spaced dash may set off an aside, unless it's in the last entry of a list.
  ends_a_list = opening.is_plural and link_before == :serial_comma
  has_to =
    tokens.text(step.item.number_end - 2) == "to" and tokens.text(step.item.number_end - 3) != "up"
  if step.link != :loose_range or link_before == :comma or not (has_to or ends_a_list) {
    return false
  }

  if has_unit(tokens, step.item) or after is "decimal" | "significant" { return false }

  // After an opening "In", there's no verb yet that an amount could belong to.
  if follows_opening_words(tokens, start) { return true }
  if is_count(tokens, step.item) and not is_singular_verb(tokens, step.item.end) { return false }
  if tokens.text(start - 1) is "" | "." or (ends_a_list and is_start_cited) { return true }

  is_pointed_to = tokens.text(start - 1) == "see"
    or (tokens.text(start - 2) is "seen" | "shown" and tokens.text(start - 1) == "in")
  (ends_a_list or is_pointed_to)
    and at == steps.size - 1
    and after != "of"
    and stands_alone(tokens, step.item)
}

// Whether the sentence has only got as far as "In" or "As shown in".
fn follows_opening_words(tokens: Tokens, start: Int) -> Bool {
  tokens.text(start - 1) is "in" | "from"
    and (tokens.is_capitalized(start - 1)
      or tokens.all[max(0, start - 5)..start].any(it => it.text == "as" and it.is_capitalized))
}

// In "In Figs. 1, 2, 30 mice died", one of the commas begins the main clause. Returns its step.
fn find_clause(tokens: Tokens, opening: Opening, first: Item, steps: [Step]) -> Int? {
  last = try steps.last()
  end = skip_note(tokens, last.item.end)
  if ends_a_phrase(tokens, end) or words_after_a_list.has(tokens.text(end)) { return none }

  // The singular promised one figure, so "10, 20 and 30 mice" is all of a piece.
  if not opening.is_plural
      and last.link is :conjunction | :serial_comma
      and steps.all(step => not step.item.has_panels and not step.item.has_prefix) {
    return steps.find_where(step => step.link == :comma)
  }

  // The comma in "8,200" has no space after it.
  at = try steps.find_last_where(step => {
    not step.link.is_range()
      and (step.item.has_prefix or not tokens.is_attached(step.item.number_end - 1))
  })

  if ends_a_range_of_panels(tokens, steps, at + 1) { return none }

  (previous, item) = (steps.get(at - 1)?.item else first, steps[at].item)
  belongs_to_list = (at == 0 and not names_several_panels(tokens, first))
    or item.figure.number == previous.figure.number + 1
    or (previous.has_panels and item.has_panels)
    or item.has_prefix
  if steps[at].link != :comma or (opening.is_plural and belongs_to_list) { none } else { at }
}

// Whether this step is the end of a list's range such as "5a–12d", which is never an amount.
fn ends_a_range_of_panels(tokens: Tokens, steps: [Step], at: Int) -> Bool {
  (some(from), some(to)) = (steps.get(at - 1), steps.get(at)) else return false

  // In "Fig. 1 and 2a to 3 decimal places", there's no range.
  is_range = to.link == :firm_range or (to.link == :loose_range and to.item.has_letters())
  is_range and not from.link.is_range() and starts_at_a_panel(tokens, from.item, to.item)
}

// Whether the steps from `phrase_start` on are an amount with a unit, such as ", 10–20 min".
fn is_measurement(
  tokens: Tokens,
  opening: Opening,
  first: Item,
  steps: [Step],
  phrase_start: Int,
) -> Bool {
  (earlier, phrase, last) = (steps[..phrase_start], steps[phrase_start], steps[steps.size - 1].item)
  if phrase.link is not :comma | :serial_comma { return false }
  if has_unit(tokens, last) { return true }

  // The plural of "Figs. 1, 24h" needs a second figure, but that of "Figs. 1a–c, 24h" doesn't.
  if opening.is_plural and earlier.is_empty() and not names_several_panels(tokens, first) {
    return false
  }

  if phrase.link != :comma or not may_have_unit(tokens, last) { return false }

  // In "14d and 15a", the second letter shows that the first is a panel too.
  if read_step(tokens, opening, last)?.item is some(next)
      and next.has_panels
      and not may_have_unit(tokens, next) {
    return false
  }

  // The letter is a panel, unless its number or its style is out of keeping with the list.
  previous = (earlier.last()?.item else first).figure.number
  has_ended = earlier.any(step => step.link is :conjunction | :serial_comma)
  has_panels = first.has_letters() or earlier.any(step => step.item.has_letters())
  phrase.item.figure.number != previous + 1
    and (last.figure.number >= previous + 10 or (has_ended and not has_panels))
}

// Judges what comes after "Figs. 1 and 2," in mid-sentence, by the words around the whole citation.
fn is_range_of_figures(tokens: Tokens, start: Int, step: Step) -> Bool {
  (before, after) = (tokens.text(start - 1), tokens.text(step.item.end))
  is_announced = match before {
    "" | "." => not is_count(tokens, step.item)
    "see" => stands_alone(tokens, step.item)
    else => false
  }

  if step.link.is_range() and (step.item.has_prefix or is_announced) { return true }

  // In "In Figs. 1 and 2, 10–20 were dead", the range is the verb's subject.
  if is_verb(after) or after == "(" {
    before is not "in" | "from" | "for"
  } else {
    is_small_word(after)
  }
}

// A plural promises a second figure, and once a list is under way it's taken to go on.
table is_promised(link: Link, link_before: Link?) -> Bool {
  _            | none or some(:comma) => true
  :conjunction | _                    => true
  :loose_range | some(:conjunction)   => true
  _            | _                    => false
}

// Reads a list such as "S1 and S2 Figs", as far as its last "Fig".
fn read_closed_list(tokens: Tokens, start: Int, noun: Noun) -> (Item, List<Step>)? {
  claim if result is some((first, steps)) { keeps_to(first.figure.series.noun, steps) }

  if tokens.text(start) != "s" or names_another(tokens.text(start - 1), noun) { return none }

  series = Series { noun, tier: :supplementary }
  first = with_closing(tokens, try read_item(tokens, start, series))
  opening = Opening { series, is_plural: true, end: start }
  var steps = read_steps(tokens, opening, first), closed_count = 0
  for at, step in steps {
    if not step.item.has_prefix and not step.link.is_range() { break }
    if step.item.is_closed { closed_count = at + 1 }
  }

  if closed_count == 0 and not first.is_closed { return none }
  steps.truncate(closed_count)
  (first, steps)
}

// A range can be written backward. One whose ends are in different series is just its last figure.
fn between(from: Figure, to: Figure) -> FigureRange {
  claim every figure: Figure {
    if from.series == to.series == figure.series {
      result.covers(figure)
        == (from.number <= figure.number <= to.number or to.number <= figure.number <= from.number)
    }
  }

  other = if from.series == to.series { from.number } else { to.number }
  FigureRange { series: to.series, first: min(other, to.number), last: max(other, to.number) }
}

// "Compare Fig. 1 to Fig. 4" says nothing of the figures between them.
fn is_comparison(tokens: Tokens, start: Int, previous: Item) -> Bool {
  tokens.text(previous.loose_end) == "to"
    and tokens.all[max(0, start - 4)..start].any(token => token.text.starts_with("compar"))
}
