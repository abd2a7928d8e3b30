// What the checks made of a submission, and whether it's ready.
import ../figures/audit { is_cited, jumps_ahead }
import ../figures/ranges { Declared, Figure }
import ../lists { has_no_repeats }
import ../manuscript/captions { Caption }
import ../manuscript/reading { Reading }
import ../manuscript/report { Fault, FigureReport, deserves, ranges_in, report_figures }
import ../submission { Paper }
import ./declared { are_faultless, check_counts, check_figures, keeps_to_counts }
import ./finding { Finding, count_problems, is_all_advice }

pub type Outcome {
  pub readonly word_count: Int,
  pub readonly figures: List<FigureReport>,
  pub readonly findings: List<Finding>,
}
  // A figure's fault can't be left out of the findings, or passed off as advice.
  claim if is_all_advice(@findings) { are_faultless(@figures) }

// `others` has the findings of every check but those of the figures and tables.
pub fn Outcome.new(
  paper: Paper,
  word_count: Int,
  take figures: List<FigureReport>,
  others: [Finding],
) -> Outcome {
  claim result.figures == old figures
  claim is_all_advice(result.findings)
    == (is_all_advice(others)
      and keeps_to_counts(paper, old figures)
      and are_faultless(old figures))

  findings = others + check_counts(paper, figures) + check_figures(figures)
  Outcome { word_count, figures, findings }
}

pub fn Outcome.is_ready(self) -> Bool {
  claim result == is_all_advice(@findings)

  count_problems(@findings) == 0
}

pub fn Outcome.status(self) -> Text {
  claim (result == "Ready to submit") == is_all_advice(@findings)

  if @is_ready() { return "Ready to submit" }
  "Draft, with {count_problems(@findings).with_noun("problem", "problems")} to mend"
}

// What an editor can count on, in a paper that the form calls ready. Its cited figures are just its
// captioned ones, and they're in order, as many as were declared, and numbered with no gaps.
pub proof fn ready_paper_has_sound_figures(
  outcome: Outcome,
  text: Reading,
  captions: [Caption],
  declared: Declared,
  figure: Figure,
  other: Figure,
) {
  spec captioned = captions.map(caption => caption.figure)
  claim if report_figures(text, captions, declared) returns reports {
    if outcome.figures == reports and outcome.status() == "Ready to submit" {
      captioned.has(figure) == is_cited(ranges_in(text), figure)
        and not jumps_ahead(ranges_in(text), figure, other)
        and (if declared.count_in(figure.series) is some(last) {
          captioned.has(figure) == (figure.number <= last)
        })
        and (if captioned.has(figure)
            and other.series == figure.series
            and other.number < figure.number {
              captioned.has(other)
            })
    }
  }

  if report_figures(text, captions, declared) returns reports {
    if outcome.figures == reports and outcome.status() == "Ready to submit" {
      prove are_faultless(reports)
      prove not deserves(text, captions, declared, figure, :missing)
      prove not deserves(text, captions, declared, figure, :uncited)
      prove not deserves(text, captions, declared, figure, :out_of_order)
      prove not deserves(text, captions, declared, figure, :undeclared)
    }
  }
}

// Nor is a ready paper over the journal's limit. However many different main figures and tables an
// editor finds in its text and its captions, they're within it. If one is a table, they're
// declared.
pub proof fn ready_paper_keeps_to_counts(
  paper: Paper,
  text: Reading,
  captions: [Caption],
  others: [Finding],
  found: [Figure],
) {
  require has_no_repeats(found)
  require every figure in found {
    figure.series.tier == :main
      and (is_cited(ranges_in(text), figure) or captions.any(caption => caption.figure == figure))
  }

  claim if report_figures(text, captions, paper.declared()) returns reports {
    if Outcome(paper, text.word_count, reports, others) returns outcome {
      if outcome.status() == "Ready to submit" {
        (paper.display_limit.is_blank()
            or (paper.most_displays() is some(limit) and found.size <= limit))
          and (if found.any(figure => figure.series.noun == :table) {
            paper.declared().tables is not none
          })
      }
    }
  }

  if report_figures(text, captions, paper.declared()) returns reports {
    spec mains = reports.filter(it => it.figure.series.tier == :main).map(it => it.figure)
    prove every figure in found { reports.map(it => it.figure).has(figure) }
    prove every figure in found { mains.has(figure) }
    proof pigeonhole(found, figure => figure, mains)
  }
}
