// Finds the figures that are uncited, missing or first mentioned out of order. `citations` always
// has the ranges that the manuscript cites, in the order that a reader meets them.
import ../lists { without_repeats }
import ./ranges { Declared, Figure, FigureRange, Series }

pub spec fn is_cited(citations: [FigureRange], figure: Figure) -> Bool {
  any range in citations {
    range.series == figure.series and range.first <= figure.number <= range.last
  }
}

// Every figure that's cited, once each. A range counts as citing every figure within it.
pub fn cited_figures(citations: [FigureRange]) -> List<Figure> {
  claim every figure: Figure { result.has(figure) == is_cited(citations, figure) }

  without_repeats(citations.flat_map(range => range.figures()))
}

pub fn uncited_figures(citations: [FigureRange], captioned: [Figure]) -> List<Figure> {
  claim every figure: Figure {
    result.has(figure) == (captioned.has(figure) and not is_cited(citations, figure))
  }

  cited = cited_figures(citations)
  captioned.filter(figure => not cited.has(figure))
}

// A figure is missing if it has no caption, though it's cited, or a later one in its series has a
// caption, or it's among the main figures or tables that the author declared.
pub spec fn is_missing(
  citations: [FigureRange],
  captioned: [Figure],
  declared: Declared,
  figure: Figure,
) -> Bool {
  not captioned.has(figure)
    and (is_cited(citations, figure)
      or (any later in captioned {
        later.series == figure.series and later.number > figure.number
      })
      or figure.number <= (declared.count_in(figure.series) else 0))
}

pub fn missing_figures(
  citations: [FigureRange],
  captioned: [Figure],
  declared: Declared,
) -> List<Figure> {
  claim every figure: Figure {
    result.has(figure) == is_missing(citations, captioned, declared, figure)
  }

  up_to_captions =
    captioned.map(figure => FigureRange { series: figure.series, first: 1, last: figure.number })
  var expected = citations.list() + up_to_captions
  for series in [Series { noun: :figure }, Series { noun: :table }] {
    if declared.count_in(series) is some(last) and last > 0 {
      expected.push(FigureRange { series, first: 1, last })
    }
  }

  cited_figures(expected).filter(figure => not captioned.has(figure))
}

pub spec fn jumps_ahead(citations: [FigureRange], figure: Figure, other: Figure) -> Bool {
  other.series == figure.series
    and other.number < figure.number
    and is_cited(citations, other)
    and any end in 0..=citations.size {
      is_cited(citations[..end], figure) and not is_cited(citations[..end], other)
    }
}

// The lower-numbered figures whose first mention comes after this one's. If there are any, this
// figure is out of order. One that's never mentioned isn't among them, since it's reported anyway.
pub fn figures_overtaken(citations: [FigureRange], figure: Figure) -> List<Figure> {
  claim every other: Figure { result.has(other) == jumps_ahead(citations, figure, other) }

  own = first_mention(citations, figure) else return []
  lower = FigureRange { series: figure.series, first: 1, last: figure.number }.figures()

  // Those in its own range can't come later. Skipping them keeps a slip such as "2–500" quick.
  lower.filter(other => {
    not citations[own].covers(other) and first_mention(citations, other) is some(at) and at > own
  })
}

fn first_mention(citations: [FigureRange], figure: Figure) -> Int? {
  citations.find_where(range => range.covers(figure))
}

// Tables and figures never stand in for each other. Taking away all of the other noun's citations,
// captions and declared number leaves one as cited or as missing as it was. Nor can the other noun
// put it out of order.
pub proof fn nouns_are_audited_apart(
  citations: [FigureRange],
  captioned: [Figure],
  declared: Declared,
  figure: Figure,
  other: Figure,
) {
  spec noun = figure.series.noun
  spec own_citations = citations.filter(range => range.series.noun == noun)
  spec own_captions = captioned.filter(it => it.series.noun == noun)
  spec own_count = if noun == :figure {
    Declared { figures: declared.figures }
  } else {
    Declared { tables: declared.tables }
  }

  claim is_cited(citations, figure) == is_cited(own_citations, figure)
  claim is_missing(citations, captioned, declared, figure)
    == is_missing(own_citations, own_captions, own_count, figure)
  claim if jumps_ahead(citations, figure, other) { other.series.noun == noun }
}
