// Reads the one citation that starts at a token.
import ./list_ends { Listing, count_cited_steps }
import ./list_steps { Step, keeps_to, names_another, read_steps }
import ./ranges { Figure, FigureRange, Noun, Series }
import ./references { Item, Opening, is_closer, read_item, read_opening, with_closing }
import ./tokens { Tokens }

// A citation among the tokens. `start` is the position of its first, and `end` of the one after it.
pub data Span { start: Int, end: Int, ranges: List<FigureRange> }

pub fn read_citation(tokens: Tokens, start: Int) -> Span? {
  // No list or range runs from a figure into a table, or back.
  claim if result is some(span) {
    every range in span.ranges { range.series.noun == span.ranges[0].series.noun }
  }

  (first, steps) = try (read_opened_list(tokens, start)
    else read_closed_list(tokens, start, :figure)
    else read_closed_list(tokens, start, :table))
  var previous = first
  var ranges: List<FigureRange> = [between(previous.figure, previous.figure)]
  for step in steps {
    is_named_again = step.has_own_opening or previous.is_closed
    if is_named_again and is_comparison(tokens, start, previous) { break }
    from = if step.link.is_range() { previous.figure } else { step.item.figure }
    ranges.push(between(from, step.item.figure))
    previous = step.item
  }

  end = if is_closer(tokens.text(previous.loose_end)) { previous.loose_end } else { previous.end }
  Span { start, end, ranges }
}

// Reads a list such as "Figs. 1 and 2", and drops the doubtful numbers from its end.
fn read_opened_list(tokens: Tokens, start: Int) -> (Item, List<Step>)? {
  claim if result is some((first, steps)) { keeps_to(first.figure.series.noun, steps) }

  opening = try read_opening(tokens, start)
  first = try read_item(tokens, opening.end, opening.series)
  var steps = read_steps(tokens, opening, first)
  if not steps.is_empty() {
    steps.truncate(count_cited_steps(tokens, Listing { start, opening, first, steps }))
  }

  (first, steps)
}

// Reads a list such as "S1 and S2 Figs", as far as its last "Fig".
fn read_closed_list(tokens: Tokens, start: Int, noun: Noun) -> (Item, List<Step>)? {
  claim if result is some((first, steps)) { keeps_to(first.figure.series.noun, steps) }

  if tokens.text(start) != "s" or names_another(tokens.text(start - 1), noun) { return none }

  series = Series { noun, tier: :supplementary }
  first = with_closing(tokens, try read_item(tokens, start, series))
  opening = Opening { series, is_plural: true, end: start }
  var steps = read_steps(tokens, opening, first), closed_count = 0
  for at, step in steps {
    if not step.item.has_prefix and not step.link.is_range() { break }
    if step.item.is_closed { closed_count = at + 1 }
  }

  if closed_count == 0 and not first.is_closed { return none }
  steps.truncate(closed_count)
  (first, steps)
}

// A range can be written backward. One whose ends are in different series is just its last figure.
fn between(from: Figure, to: Figure) -> FigureRange {
  claim every figure: Figure {
    if from.series == to.series == figure.series {
      result.covers(figure)
        == (from.number <= figure.number <= to.number or to.number <= figure.number <= from.number)
    }
  }

  other = if from.series == to.series { from.number } else { to.number }
  FigureRange { series: to.series, first: min(other, to.number), last: max(other, to.number) }
}

// "Compare Fig. 1 to Fig. 4" says nothing of the figures between them.
fn is_comparison(tokens: Tokens, start: Int, previous: Item) -> Bool {
  tokens.text(previous.loose_end) == "to"
    and tokens.all[max(0, start - 4)..start].any(token => token.text.starts_with("compar"))
}
