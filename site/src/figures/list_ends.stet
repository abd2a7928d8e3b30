// Decides where a list ends, since "Figs. 2, 3" cites two figures, but "In Fig. 2, 3 mice died"
// cites one. Three rules do that, in this order:
//
// 1. A sentence that opens with "In Fig." has its main clause cut off, by `find_clause`.
// 2. The list never reaches into an amount with a unit, which `find_measurement` finds.
// 3. It goes as far as the last number that something vouches for, as `is_vouched_for` says.
//
// The first two only shorten a list. Under the third, any one sign is enough, and it also keeps the
// doubtful numbers before it.
import ./amounts {
  cannot_be_counted, ends_a_phrase, has_unit, is_count, is_small_word, may_have_unit, stands_alone,
  starts_at_a_panel,
}
import ./links { Link }
import ./list_steps { Step, names_another, read_step }
import ./references { Item, Opening, names_several_panels, skip_aside }
import ./tokens { Tokens }
import ./verbs { is_singular_verb, is_verb, is_verb_only_after_a_range }

// All that may belong to a citation. `start` is the position of its first token.
pub data Listing { start: Int, opening: Opening, first: Item, steps: [Step] }

// The comma in "Figs. 1 and 2, …" usually ends a list. So the steps from there on are its tail, and
// need stronger signs than its head. These are the positions of the tail's first step and of its
// first range, which are past the last step if there's none.
data Tail { start: Int, first_range: Int }

// The positions of an amount's first step, and of the one that has its unit.
data Measurement { first: Int, last: Int }

pub fn count_cited_steps(tokens: Tokens, whole: Listing) -> Int {
  clause = find_clause(tokens, whole) else whole.steps.size
  list = Listing { ..whole, steps: whole.steps[..clause] }
  tail = find_tail(list.steps)
  measurement = find_measurement(tokens, list, tail)

  var count = 0
  for at in 0..(measurement?.last else list.steps.size) {
    if is_vouched_for(tokens, list, tail, at, count == at) { count = at + 1 }
  }

  if measurement is some(amount) { min(count, amount.first) } else { count }
}

fn find_tail(steps: [Step]) -> Tail {
  for start in 1..steps.size {
    if steps[start - 1].link.has_and() and steps[start].link.has_comma() {
      offset = steps[start..].find_where(step => step.link.is_range())
      return Tail { start, first_range: start + (offset else steps.size) }
    }
  }

  Tail { start: steps.size, first_range: steps.size }
}

// These can follow "In Figs. 1, 3" with no comma between.
const words_after_a_list = [
  "the", "a", "an", "we", "it", "one", "this", "these", "there", "all", "each", "and", "for",
  "above", "below", "(", "[",
]

// In "In Figs. 1, 2, 30 mice died", one of the commas begins the main clause. Returns its step.
fn find_clause(tokens: Tokens, list: Listing) -> Int? {
  if not follows_opening_words(tokens, list.start) { return none }

  Listing { opening, first, steps, .. } = list
  last = try steps.last()
  end = skip_aside(tokens, last.item.end)
  if ends_a_phrase(tokens, end) or words_after_a_list.has(tokens.text(end)) { return none }

  // The singular promised one figure, so "10, 20 and 30 mice" is all of a piece.
  if not opening.is_plural
      and last.link.has_and()
      and steps.all(step => not step.item.has_panels and not step.item.has_prefix) {
    return steps.find_where(step => step.link == :comma)
  }

  // The comma in "8,200" has no space after it.
  at = try steps.find_last_where(step => {
    not step.link.is_range()
      and (step.item.has_prefix or not tokens.is_attached(step.item.number_end - 1))
  })

  if ends_a_range_of_panels(tokens, steps, at + 1) { return none }

  (previous, item) = (steps.get(at - 1)?.item else first, steps[at].item)
  belongs_to_list = (at == 0 and not names_several_panels(tokens, first))
    or item.figure.number == previous.figure.number + 1
    or (previous.has_panels and item.has_panels)
    or item.has_prefix
  if steps[at].link != :comma or (opening.is_plural and belongs_to_list) { none } else { at }
}

// Whether the sentence has only got as far as "In" or "As shown in".
fn follows_opening_words(tokens: Tokens, start: Int) -> Bool {
  tokens.text(start - 1) is "in" | "from"
    and (tokens.is_capitalized(start - 1)
      or tokens.all[max(0, start - 5)..start].any(it => it.text == "as" and it.is_capitalized))
}

// A unit belongs to all of its phrase, as in ", 10–20 min". In a tail, "6–8 and 10–12 min" is one
// too.
fn find_measurement(tokens: Tokens, list: Listing, tail: Tail) -> Measurement? {
  var first = 0
  for last, step in list.steps {
    if step.link.has_comma() or (step.link == :conjunction and last < tail.start) { first = last }

    if ends_a_range_of_panels(tokens, list.steps, last) {
      first = last + 1
    } else if is_measurement(tokens, list, list.steps[..first], list.steps[first], step.item) {
      return Measurement { first, last }
    }
  }

  none
}

// Whether the phrase that opens with this step and ends in `last` is an amount with a unit.
fn is_measurement(
  tokens: Tokens,
  list: Listing,
  earlier: [Step],
  phrase: Step,
  last: Item,
) -> Bool {
  if not phrase.link.has_comma() { return false }
  if has_unit(tokens, last) { return true }

  // The plural of "Figs. 1, 24h" needs a second figure, but that of "Figs. 1a–c, 24h" doesn't.
  if list.opening.is_plural
      and earlier.is_empty()
      and not names_several_panels(tokens, list.first) {
    return false
  }

  if phrase.link != :comma or not may_have_unit(tokens, last) { return false }

  // In "14d and 15a", the second letter shows that the first is a panel too.
  if read_step(tokens, list.opening, last)?.item is some(next)
      and next.has_panels
      and not may_have_unit(tokens, next) {
    return false
  }

  // The letter is a panel, unless its number or its style is out of keeping with the list.
  previous = (earlier.last()?.item else list.first).figure.number
  has_ended = earlier.any(step => step.link.has_and())
  has_panels = list.first.has_letters() or earlier.any(step => step.item.has_letters())
  phrase.item.figure.number != previous + 1
    and (last.figure.number >= previous + 10 or (has_ended and not has_panels))
}

// Whether this step is the end of a list's range such as "5a–12d". That's never an amount, so all
// three rules give way to it.
fn ends_a_range_of_panels(tokens: Tokens, steps: [Step], at: Int) -> Bool {
  to = steps.get(at) else return false

  // In "Fig. 1 and 2a to 3 decimal places", there's no range.
  (to.link == :firm_range or (to.link == :loose_range and to.item.has_letters()))
    and steps.get(at - 1) is some(from)
    and not from.link.is_range()
    and starts_at_a_panel(tokens, from.item, to.item)
}

// The signs are tried from the plainest to the weakest, and none overrules another.
// `follows_a_figure` says that the number before this one was vouched for, or is the list's first.
fn is_vouched_for(
  tokens: Tokens,
  list: Listing,
  tail: Tail,
  at: Int,
  follows_a_figure: Bool,
) -> Bool {
  (step, is_in_tail) = (list.steps[at], at >= tail.start)

  // It has a noun of its own, as in "Fig. 1–Fig. 3" and "Fig 1 and S2 Fig".
  if step.has_own_opening or step.item.is_closed { return true }

  if step.link.is_range() and is_plain_range(tokens, list, at, is_in_tail, follows_a_figure) {
    return true
  }

  // These are the signs that any number can have, whether or not it ends a range.
  fits = if is_in_tail {
    fits_the_tail(tokens, list, tail, at)
  } else {
    fits_the_head(tokens, list, at)
  }

  if fits or hands_over(tokens, list, at) { return true }

  step.link == :loose_range and is_range_by_its_sentence(tokens, list, at, follows_a_figure)
}

// As in "Figs. 1–3", "Figs. 1 and 2, S3–S5", "Fig. 1, 5a–12d" and "Table 1 to 3 list".
fn is_plain_range(
  tokens: Tokens,
  list: Listing,
  at: Int,
  is_in_tail: Bool,
  is_start_cited: Bool,
) -> Bool {
  Step { link, item, .. } = list.steps[at]
  is_expected = if is_in_tail {
    item.has_prefix or is_announced(tokens, list.start, item)
  } else {
    link == :firm_range and (is_start_cited or list.opening.is_plural)
  }

  is_expected
    or ends_a_range_of_panels(tokens, list.steps, at)
    or is_verb_only_after_a_range(tokens.text(item.end))
}

// Whether the list opens its sentence or follows "see", and its range counts nothing.
fn is_announced(tokens: Tokens, start: Int, range_end: Item) -> Bool {
  match tokens.text(start - 1) {
    "" | "." => not is_count(tokens, range_end)
    "see" => stands_alone(tokens, range_end)
    else => false
  }
}

fn fits_the_head(tokens: Tokens, list: Listing, at: Int) -> Bool {
  Step { link, item, .. } = list.steps[at]
  if item.has_prefix or (list.first.has_panels and item.has_panels) { return true }
  if list.opening.is_plural and is_promised(link, list.steps.get(at - 1)?.link) { return true }

  // After a bare comma, the number may be the subject of a new clause, as in "Fig. 2, 3 were lost".
  end = skip_aside(tokens, item.end)
  ends_a_phrase(tokens, end) or (link != :comma and cannot_be_counted(tokens.text(end)))
}

// A plural promises a second figure, and once a list is under way it's taken to go on.
table is_promised(link: Link, link_before: Link?) -> Bool {
  _            | none or some(:comma) => true
  :conjunction | _                    => true
  :loose_range | some(:conjunction)   => true
  _            | _                    => false
}

// Here the plural promises no more. Until the tail has a range, only its last number can be vouched
// for, by ending the phrase.
fn fits_the_tail(tokens: Tokens, list: Listing, tail: Tail, at: Int) -> Bool {
  item = list.steps[at].item
  if at < tail.first_range {
    return at == list.steps.size - 1 and ends_a_phrase(tokens, skip_aside(tokens, item.end))
  }

  if ends_a_phrase(tokens, skip_aside(tokens, item.end)) { return true }

  // In "In Figs. 1 and 2, 10–20 were dead", the range is the verb's subject.
  after = tokens.text(item.end)
  if is_verb(after) or after == "(" {
    tokens.text(list.start - 1) is not "in" | "from" | "for"
  } else {
    is_small_word(after)
  }
}

// Whether the list's last number leads on to another noun, as in "Figs. 1–3, 5 and Table 2".
fn hands_over(tokens: Tokens, list: Listing, at: Int) -> Bool {
  if at != list.steps.size - 1 { return false }

  end = skip_aside(tokens, list.steps[at].item.end)
  tokens.text(end) == "and"
    and not tokens.is_number(end + 1)
    and (list.opening.is_plural or names_another(tokens.text(end + 1), list.opening.series.noun))
}

// The last resort for a range with "to" or a spaced dash. "Table 4 to 6" is one in "Table 4 to 6
// track the loss", but not in "We cut Table 4 to 6 rows".
fn is_range_by_its_sentence(tokens: Tokens, list: Listing, at: Int, is_start_cited: Bool) -> Bool {
  (start, link_before) = (list.start, list.steps.get(at - 1)?.link)
  item = list.steps[at].item

  // A spaced dash may set off an aside, unless it's in the last entry of a list.
  ends_a_list = list.opening.is_plural and link_before == :serial_comma
  has_to = tokens.text(item.number_end - 2) == "to" and tokens.text(item.number_end - 3) != "up"
  if link_before == :comma or not (has_to or ends_a_list) { return false }

  after = tokens.text(item.end)
  if has_unit(tokens, item) or after is "decimal" | "significant" { return false }

  // After an opening "In", there's no verb yet that an amount could belong to.
  if follows_opening_words(tokens, start) { return true }
  if is_count(tokens, item) and not is_singular_verb(tokens, item.end) { return false }
  if tokens.text(start - 1) is "" | "." or (ends_a_list and is_start_cited) { return true }

  is_pointed_to = tokens.text(start - 1) == "see"
    or (tokens.text(start - 2) is "seen" | "shown" and tokens.text(start - 1) == "in")
  (ends_a_list or is_pointed_to)
    and at == list.steps.size - 1
    and after != "of"
    and stands_alone(tokens, item)
}
