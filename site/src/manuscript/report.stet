// Gathers what's known about each figure that's cited, captioned or expected.
import ../figures/audit { figures_overtaken, missing_figures, uncited_figures }
import ../figures/ranges { Figure, FigureCount, FigureRange, in_order }
import ../lists { without_repeats }
import ./captions { Caption }
import ./reading { Reading }

// `offset` is how far into the text the citation is, out of the reading's `length`.
pub data Mention { key offset: Int, section: Text, ranges: List<FigureRange> }

pub data FigureReport {
  figure: Figure,
  captions: List<Text>,
  mentions: List<Mention>,
  is_missing: Bool,
  is_uncited: Bool,
  is_undeclared: Bool,
  overtakes: List<Figure>,
}

pub table Fault | label: Str {
  missing       | "Missing"
  uncited       | "Uncited"
  out_of_order  | "Out of order"
  repeated      | "Captioned twice"
  undeclared    | "Not declared"
}

pub fn FigureReport.has(self, fault: Fault) -> Bool {
  match fault {
    :missing => @is_missing
    :uncited => @is_uncited
    :out_of_order => not @overtakes.is_empty()
    :repeated => @captions.size > 1
    :undeclared => @is_undeclared
  }
}

pub fn FigureReport.faults(self) -> List<Fault> { Fault.all.filter(fault => @has(fault)) }

// Whether the citation at this offset names a missing figure, or is one's too early first mention.
pub fn FigureReport.blames(self, offset: Int) -> Bool {
  at = @mentions.find_where(mention => mention.offset == offset) else return false
  @is_missing or (at == 0 and @has(:out_of_order))
}

pub fn report_figures(
  text: Reading,
  legends: [Caption],
  declared: FigureCount?,
) -> List<FigureReport> {
  mentions = mentions_in(text)
  citations = mentions.flat_map(mention => mention.ranges)
  captioned = legends.map(caption => caption.figure)
  missing = missing_figures(citations, captioned, declared else 0)
  uncited = uncited_figures(citations, captioned)

  in_order(without_repeats(captioned + missing)).map(figure => FigureReport {
    figure,
    captions: legends.filter(caption => caption.figure == figure).map(caption => caption.text),
    mentions: mentions.filter(mention => mention.ranges.any(range => range.covers(figure))),
    is_missing: missing.has(figure),
    is_uncited: uncited.has(figure),
    is_undeclared: figure.series == :main
      and figure.number > (declared else figure.number)
      and captioned.has(figure),
    overtakes: figures_overtaken(citations, figure),
  })
}

fn mentions_in(text: Reading) -> List<Mention> {
  text.paragraphs.flat_map(paragraph => {
    paragraph.citations.map(citation => Mention {
      offset: paragraph.offset + citation.start,
      section: paragraph.section,
      ranges: citation.ranges,
    })
  })
}
