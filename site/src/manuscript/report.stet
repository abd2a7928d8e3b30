// Gathers what's known about each figure or table that's cited, captioned or expected.
import ../figures/audit {
  figures_overtaken, is_cited, is_missing, jumps_ahead, missing_figures, uncited_figures,
}
import ../figures/ranges { Declared, Figure, FigureRange, Noun, in_order }
import ../lists { has_no_repeats, without_repeats }
import ./captions { Caption }
import ./reading { Paragraph, Reading }

// `offset` is how far into the text the citation is, out of the reading's `length`.
pub data Mention { key offset: Int, section: Text, ranges: List<FigureRange> }

pub data FigureReport {
  figure: Figure,
  captions: List<Text>,
  mentions: List<Mention>,
  is_missing: Bool,
  is_uncited: Bool,
  is_undeclared: Bool,
  overtakes: List<Figure>,
}

pub table Fault | label: Str {
  missing       | "Missing"
  uncited       | "Uncited"
  out_of_order  | "Out of order"
  repeated      | "Captioned twice"
  undeclared    | "Not declared"
}

pub fn FigureReport.has(self, fault: Fault) -> Bool {
  match fault {
    :missing => @is_missing
    :uncited => @is_uncited
    :out_of_order => not @overtakes.is_empty()
    :repeated => @captions.size > 1
    :undeclared => @is_undeclared
  }
}

pub fn FigureReport.faults(self) -> List<Fault> {
  claim every fault: Fault { result.has(fault) == @has(fault) }

  Fault.all.filter(fault => @has(fault))
}

// Whether the citation at this offset names a missing figure, or is one's too early first mention.
pub fn FigureReport.blames(self, offset: Int) -> Bool {
  at = @mentions.find_where(mention => mention.offset == offset) else return false
  @is_missing or (at == 0 and @has(:out_of_order))
}

// Just the figures, or just the tables.
pub fn reports_on(noun: Noun, reports: [FigureReport]) -> List<FigureReport> {
  reports.filter(report => report.figure.series.noun == noun)
}

// All that the text cites, in the order that a reader meets it.
pub spec fn ranges_in(text: Reading) -> [FigureRange] {
  text.paragraphs.flat_map(paragraph => paragraph.citations.flat_map(citation => citation.ranges))
}

pub spec fn deserves(
  text: Reading,
  captions: [Caption],
  declared: Declared,
  figure: Figure,
  fault: Fault,
) -> Bool {
  (citations, captioned) = (ranges_in(text), captions.map(caption => caption.figure))
  match fault {
    :missing => is_missing(citations, captioned, declared, figure)
    :uncited => captioned.has(figure) and not is_cited(citations, figure)
    :out_of_order => any other: Figure { jumps_ahead(citations, figure, other) }
    :repeated => captions.count(caption => caption.figure == figure) > 1
    :undeclared => captioned.has(figure)
      and declared.count_in(figure.series) is some(count)
      and figure.number > count
  }
}

pub fn report_figures(
  text: Reading,
  captions: [Caption],
  declared: Declared,
) -> List<FigureReport> {
  // Each figure that's listed has all the faults that it deserves, and no others.
  claim every report in result {
    every fault: Fault {
      report.has(fault) == deserves(text, captions, declared, report.figure, fault)
    }
  }

  // The list has each captioned or missing figure once, so no fault escapes by being left off it.
  spec listed = result.map(report => report.figure)
  claim has_no_repeats(listed)
  claim every figure: Figure {
    listed.has(figure)
      == (captions.any(caption => caption.figure == figure)
        or deserves(text, captions, declared, figure, :missing))
  }

  claim every figure: Figure {
    every fault: Fault {
      if deserves(text, captions, declared, figure, fault) { listed.has(figure) }
    }
  }

  mentions = mentions_in(text)
  citations = mentions.flat_map(mention => mention.ranges)
  captioned = captions.map(caption => caption.figure)
  missing = missing_figures(citations, captioned, declared)
  uncited = uncited_figures(citations, captioned)
  prove identical(citations, ranges_in(text))

  figures = in_order(without_repeats(captioned + missing))
  var reports = List<FigureReport>()
  for at, figure in figures {
    invariant reports.map(report => report.figure) == figures[..at]
    invariant every report in reports {
      every fault: Fault {
        report.has(fault) == deserves(text, captions, declared, report.figure, fault)
      }
    }

    report = FigureReport {
      figure,
      captions: captions.filter(caption => caption.figure == figure).map(caption => caption.text),
      mentions: mentions.filter(mention => mention.ranges.any(range => range.covers(figure))),
      is_missing: missing.has(figure),
      is_uncited: uncited.has(figure),
      is_undeclared: figure.number > (declared.count_in(figure.series) else figure.number)
        and captioned.has(figure),
      overtakes: figures_overtaken(citations, figure),
    }

    prove if report.overtakes.first() is some(other) { jumps_ahead(citations, figure, other) }
    prove every fault: Fault {
      report.has(fault) == deserves(text, captions, declared, figure, fault)
    } by {
      cases fault
    }

    reports.push(report)
  }

  prove every figure: Figure {
    figures.has(figure) == (captioned.has(figure) or missing.has(figure))
  }

  reports
}

fn mentions_in(text: Reading) -> List<Mention> {
  claim result.flat_map(mention => mention.ranges) == ranges_in(text)

  var mentions = List<Mention>()
  for paragraph in text.paragraphs { mentions += mentions_of(paragraph) }

  mentions
}

fn mentions_of(paragraph: Paragraph) -> List<Mention> {
  claim result.flat_map(mention => mention.ranges)
    == paragraph.citations.flat_map(citation => citation.ranges)

  paragraph.citations.map(citation => Mention {
    offset: paragraph.offset + citation.start,
    section: paragraph.section,
    ranges: citation.ranges,
  })
}
