// Finds the figures and tables that got no verdict, so that she can be told to check them herself.
import ../figures/audit { cited_figures, is_cited }
import ../figures/citations { find_citations }
import ../figures/other_names { find_other_names }
import ../figures/ranges { Declared, Figure, FigureRange }
import ../lists { has_no_repeats }
import ./captions { Caption, read_caption, without_bullet }
import ./lines { split_lines }
import ./reading { Reading }
import ./report { FigureReport, deserves, report_figures }

pub fn other_names_in_text(text: Reading) -> List<Text> {
  text.paragraphs.filter(it => it.kind != :skipped).flat_map(it => find_other_names(it.text))
}

pub fn other_names_in_captions(captions: Str) -> List<Text> {
  split_lines(captions)
    .flat_map(line => find_other_names(without_bullet(line), only_at_start: true))
}

// All that's named in the text that's marked "Not checked".
pub fn find_skipped_ranges(text: Reading) -> List<FigureRange> {
  text.paragraphs.filter(it => it.kind == :skipped).flat_map(paragraph => {
    caption = read_caption(paragraph.text) else return ranges_named(paragraph.text)

    // Its name is read apart from its title, since "Fig. 2 – 24, 48 and 72 h" looks like a range.
    Figure { series, number } = caption.figure
    [FigureRange { series, first: number, last: number }].list() + ranges_named(caption.text)
  })
}

fn ranges_named(text: Str) -> List<FigureRange> {
  find_citations(text, with_notes: true).flat_map(citation => citation.ranges)
}

pub fn overlooked_figures(named: [FigureRange], reports: [FigureReport]) -> List<Figure> {
  claim has_no_repeats(result)

  listed = reports.map(report => report.figure)
  cited_figures(named).filter(figure => not listed.has(figure))
}

// She's told of just the named figures that have no caption, and aren't already reported missing.
pub proof fn overlooked_figures_have_no_verdict(
  named: [FigureRange],
  text: Reading,
  captions: [Caption],
  declared: Declared,
  figure: Figure,
) {
  claim if report_figures(text, captions, declared) returns reports {
    overlooked_figures(named, reports).has(figure)
      == (is_cited(named, figure)
        and not captions.any(caption => caption.figure == figure)
        and not deserves(text, captions, declared, figure, :missing))
  }
}
