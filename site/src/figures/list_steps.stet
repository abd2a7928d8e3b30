// Reads all the numbers that could go on from a citation's first, each with its link. Which of them
// are amounts is judged later, in list_ends.stet.
import ./amounts { ends_a_phrase }
import ./links { Link, read_link }
import ./ranges { Noun }
import ./references {
  Item, Opening, closing_noun, names_several_panels, noun_named, read_any_item, read_item,
  read_opening, skip_aside, with_closing,
}
import ./tokens { Token, Tokens }

pub data Step { link: Link, item: Item, has_own_opening: Bool }

pub spec fn keeps_to(noun: Noun, steps: [Step]) -> Bool {
  every step in steps { step.item.figure.series.noun == noun }
}

// These are numbered S1, S2 and so on too.
const other_supplements = [
  "text", "appendix", "movie", "movies", "video", "videos", "data", "dataset", "file", "note",
  "section",
]

// Whether this is a word for something that has numbers of its own, apart from this noun's.
pub fn names_another(word: Str, noun: Noun) -> Bool {
  other_supplements.has(word) or (noun_named(word) is some(named) and named != noun)
}

// Reads all that could continue a citation.
pub fn read_steps(tokens: Tokens, opening: Opening, first: Item) -> List<Step> {
  claim if first.figure.series.noun == opening.series.noun { keeps_to(opening.series.noun, result) }

  var steps = List<Step>()
  while read_step(tokens, opening, steps.last()?.item else first) is some(step) {
    var item = step.item
    if (opening.is_plural or step.link != :comma) and has_loose_panels(tokens, item, first) {
      item.end = item.loose_end
    }

    if item.figure.series.tier == :supplementary { item = with_closing(tokens, item) }
    steps.push(Step { ..step, item })
  }

  steps.truncate(count_own_steps(tokens, opening, first, steps))
  steps
}

pub fn read_step(tokens: Tokens, opening: Opening, previous: Item) -> Step? {
  start = skip_aside(tokens, previous.loose_end)
  (link, at) = try read_link(tokens, start)
  if link is :comma | :serial_comma | :conjunction {
    item = try read_item(tokens, at, opening.series)
    if tokens.text(start) == ";" and not (opening.is_plural and is_sure_figure(tokens, item)) {
      return none
    }

    return Step { link, item, has_own_opening: false }
  }

  if read_opening(tokens, at) is some(again) {
    if again.series.noun != opening.series.noun { return none }

    var item = try read_item(tokens, again.end, again.series)

    // In "Extended Data Fig. 1–Fig. 3", the series isn't named again.
    is_shortened = item.figure.series.tier == :main and not previous.has_prefix
    if is_shortened and item.figure.number > previous.figure.number {
      item.figure.series = previous.figure.series
    }

    return Step { link, item, has_own_opening: true }
  }

  // In "Figs. S1–3", the 3 is supplementary too.
  Step { link, item: try read_item(tokens, at, previous.figure.series), has_own_opening: false }
}

// After a semicolon, a bare number is more likely a reference, as in "(Figs. 1 and 2; 12, 13)".
fn is_sure_figure(tokens: Tokens, item: Item) -> Bool {
  end = skip_aside(tokens, item.loose_end)
  (item.has_prefix or item.has_panels)
    and (ends_a_phrase(tokens, end) or read_link(tokens, end) is not none)
}

// This tells "3 B" from "24 h" and "300 K". Panels are the capitals A to H, or else they're written
// like those of the list's first figure.
fn has_loose_panels(tokens: Tokens, item: Item, first: Item) -> Bool {
  panel = loose_panel(tokens, item) else return false
  (panel.is_capitalized and panel.text.bytes is ['a'..='h'])
    or loose_panel(tokens, first)?.is_capitalized == panel.is_capitalized
}

fn loose_panel(tokens: Tokens, item: Item) -> Token? {
  if item.loose_end == item.end { return none }
  tokens.all[item.end - 1..item.loose_end].first_where(token => token.text[0] is 'a'..='z')
}

// A list's last numbers can belong to another noun, as in "Figs. S1–S3, S1 and S2 Tables".
fn count_own_steps(tokens: Tokens, opening: Opening, first: Item, steps: [Step]) -> Int {
  last = steps.last()?.item else return 0
  var count = steps.size - 1, fewest = 0
  if has_other_noun(tokens, last) {
    // All of the range in "Fig 1 and S1–3 Table" is the table's.
    if steps[count].link.is_range() and is_unclaimed(steps, count - 1) {
      count -= 1
    } else if not last.has_prefix {
      return steps.size
    }

    // But "Figs. S1 and S2, S3 and S4 Tables" needs its second figure, and a range needs its end.
    needs_another = opening.is_plural and not names_several_panels(tokens, first)
    if needs_another or (first.has_prefix and steps[0].link.is_range()) { fewest = 1 }
  } else if not is_other_supplement(tokens, last) {
    return steps.size
  }

  while tokens.text(last.end).ends_with("s")
      and count > fewest
      and is_unclaimed(steps, count - 1)
      and steps[count - 1].item.figure.number < steps[count].item.figure.number {
    count -= 1
  }

  count
}

// Whether this step is an S number with no noun after it.
fn is_unclaimed(steps: [Step], at: Int) -> Bool {
  steps.get(at) is some(step) and step.item.has_prefix and not step.item.is_closed
}

// As in "(Table 1 and S2 Fig)", but not "In Tables S1 and S2 figures in bold are means".
fn has_other_noun(tokens: Tokens, item: Item) -> Bool {
  not item.is_closed
    and closing_noun(tokens, item) is some(noun)
    and noun != item.figure.series.noun
    and (tokens.is_capitalized(item.loose_end) or ends_a_phrase(tokens, item.loose_end + 1))
}

// As in "S2 Movie".
fn is_other_supplement(tokens: Tokens, item: Item) -> Bool {
  item.has_prefix
    and not item.is_closed
    and other_supplements.has(tokens.text(item.end))
    and tokens.is_capitalized(item.end)
    and read_any_item(tokens, item.end + 1) is none
}
