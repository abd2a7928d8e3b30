// Finds the citations of figures in a paragraph. The hard part is knowing where one stops, since
// "Figs. 2, 3" cites two figures, but "In Fig. 2, 3 mice died" cites one.
import ./ranges { Figure, FigureRange }
import ./references { Item, Opening, is_dash, read_item, read_opening }
import ./tokens { Tokens }

// `start` and `end` are offsets in the paragraph, in bytes.
pub data Citation { start: Int, end: Int, ranges: List<FigureRange> }

// What joins an item to the one before it. A loose range has "to" or a spaced dash, which also have
// other uses.
type Link = comma | serial_comma | conjunction | firm_range | loose_range

data Step { link: Link, item: Item, has_own_opening: Bool }

// A number that counts something is followed by a noun or a unit, and not by one of these.
const small_words = ["are", "were", "for", "in", "at", "with", "above", "below", "which", "where"]

const verbs = [
  "show", "illustrate", "depict", "present", "display", "compare", "summarize", "summarise", "plot",
  "demonstrate", "reveal", "give", "respectively",
]

pub fn find_citations(paragraph: Str) -> List<Citation> {
  if not paragraph.lower_ascii().contains("fig") { return [] }

  tokens = Tokens(paragraph)
  var citations = List<Citation>(), at = 0
  while at < tokens.all.size {
    (ranges, end) = read_citation(tokens, at) else {
      at += 1
      continue
    }

    if not is_in_another_paper(tokens, end) {
      citations.push(Citation { start: tokens.all[at].start, end: tokens.all[end - 1].end, ranges })
    }

    at = end
  }

  citations
}

// Returns what's cited, and the position of the token after the citation.
fn read_citation(tokens: Tokens, start: Int) -> (List<FigureRange>, Int)? {
  opening = try read_opening(tokens, start)
  var previous = try read_item(tokens, opening.end, opening.series)
  var ranges: List<FigureRange> = [between(previous.figure, previous.figure)]
  for step in read_steps(tokens, opening, previous) {
    if step.has_own_opening and is_comparison(tokens, start, previous) { break }
    from = if step.link is :firm_range | :loose_range { previous.figure } else { step.item.figure }
    ranges.push(between(from, step.item.figure))
    previous = step.item
  }

  (ranges, previous.end)
}

// Reads all that could continue a citation, and then drops the doubtful numbers from its end.
fn read_steps(tokens: Tokens, opening: Opening, first: Item) -> List<Step> {
  var steps = List<Step>(), sure_count = 0
  while read_step(tokens, opening, steps.last()?.item else first) is some(step) {
    follows_a_figure = sure_count == steps.size
    is_sure = step.has_own_opening
      or step.item.has_prefix
      or (first.has_panels and step.item.has_panels)
      or ((follows_a_figure or opening.is_plural) and step.link == :firm_range)
      or (opening.is_plural and is_promised(step.link, steps.last()?.link))
      or ends_a_phrase(tokens, step.item.end)
      or (step.link != :comma and small_words.has(tokens.text(step.item.end)))
    steps.push(step)
    if is_sure { sure_count = steps.size }
    if step.link is :conjunction | :serial_comma and tokens.text(step.item.end) == "," { break }
  }

  steps.truncate(sure_count)
  steps
}

// A plural promises a second figure, and once a list is under way it's taken to go on.
table is_promised(link: Link, link_before: Link?) -> Bool {
  _            | none or some(:comma) => true
  :conjunction | _                    => true
  :loose_range | some(:conjunction)   => true
  _            | _                    => false
}

// A range can be written backward. One whose ends are in different series is just its last figure.
fn between(from: Figure, to: Figure) -> FigureRange {
  claim every figure: Figure {
    if from.series == to.series == figure.series {
      result.covers(figure)
        == (from.number <= figure.number <= to.number or to.number <= figure.number <= from.number)
    }
  }

  other = if from.series == to.series { from.number } else { to.number }
  FigureRange { series: to.series, first: min(other, to.number), last: max(other, to.number) }
}

fn read_step(tokens: Tokens, opening: Opening, previous: Item) -> Step? {
  (link, at) = try read_link(tokens, previous.end)
  if link is :comma | :serial_comma | :conjunction {
    return Step { link, item: try read_item(tokens, at, opening.series), has_own_opening: false }
  }

  if read_opening(tokens, at) is some(again) {
    return Step {
      link,
      item: try read_item(tokens, again.end, again.series),
      has_own_opening: true,
    }
  }

  // In "Figs. S1–3", the 3 is supplementary too.
  Step { link, item: try read_item(tokens, at, previous.figure.series), has_own_opening: false }
}

fn read_link(tokens: Tokens, at: Int) -> (Link, Int)? {
  if is_dash(tokens.text(at)) {
    end = if tokens.text(at + 1) == "-" { at + 2 } else { at + 1 }
    is_tight = tokens.is_attached(at) and tokens.is_attached(end) and tokens.text(at) != "—"
    return (if is_tight { :firm_range } else { :loose_range }, end)
  }

  match (tokens.text(at), tokens.text(at + 1)) {
    ("through" | "thru", _) => (:firm_range, at + 1)
    ("to", _) => (:loose_range, at + 1)
    (",", "and" | "&" | "or") => (:serial_comma, at + 2)
    ("and" | "&" | "or", _) => (:conjunction, at + 1)
    (",", _) => (:comma, at + 1)
    else => none
  }
}

fn ends_a_phrase(tokens: Tokens, at: Int) -> Bool {
  match tokens.text(at) {
    "" | ")" | "]" | ";" => true
    // These can also be in the middle of a number, such as 2.5 or 1,200.
    "." | "," | ":" => not (tokens.is_attached(at + 1) and tokens.text(at + 1).to_int() is not none)
    else => verbs.has(tokens.text(at))
  }
}

// "Compare Fig. 1 to Fig. 4" says nothing of the figures between them.
fn is_comparison(tokens: Tokens, start: Int, previous: Item) -> Bool {
  tokens.text(previous.end) == "to"
    and tokens.all[max(0, start - 4)..start].any(token => token.text.starts_with("compar"))
}

// Whether what follows a citation is like "of ref. 12" or "in Ito et al.".
fn is_in_another_paper(tokens: Tokens, at: Int) -> Bool {
  names_a_paper = tokens.text(at + 1) is "ref" | "["
    or (tokens.text(at + 2) == "et" and tokens.text(at + 3) == "al")
  tokens.text(at) is "of" | "in" | "from" and names_a_paper
}
