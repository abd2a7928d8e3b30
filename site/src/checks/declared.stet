// Checks the manuscript against what was declared.
import ../figures/ranges { Figure, Series, name_figures }
import ../lists { without_repeats }
import ../manuscript/reading { Reading }
import ../manuscript/report { Fault, FigureReport }
import ../manuscript/wording { Wording }
import ../prose { listed, tidy }
import ../submission { Funder, Paper }
import ./finding { Finding, advice, is_all_advice, problem }

pub fn check_declarations(paper: Paper) -> List<Finding> {
  // Without this number, a last figure that's neither cited nor captioned would go unnoticed.
  claim if paper.declared().figures is none { not is_all_advice(result) }

  var found = List<Finding>()
  if paper.declared().figures is none {
    found.push(problem(:manuscript, "Declare how many main figures there are."))
  }

  if not paper.word_limit.is_blank() and paper.most_words() is none {
    found.push(problem(:manuscript, "The word limit isn't a number."))
  }

  found
}

// Whether the number of main tables is declared as it has to be, and the journal's limit is kept.
pub spec fn keeps_to_counts(paper: Paper, reports: [FigureReport]) -> Bool {
  mains = reports.filter(it => it.figure.series.tier == :main)
  needs_no_count = paper.table_count.is_blank()
    and every checked in mains { checked.figure.series.noun == :figure }
  is_within_limit = paper.most_displays() is some(limit) and mains.size <= limit
  (paper.declared().tables is not none or needs_no_count)
    and (paper.display_limit.is_blank() or is_within_limit)
}

pub fn check_counts(paper: Paper, reports: [FigureReport]) -> List<Finding> {
  claim is_all_advice(result) == keeps_to_counts(paper, reports)

  var found = List<Finding>()
  has_main_table = reports.any(it => it.figure.series == Series { noun: :table })
  if paper.declared().tables is none and (has_main_table or not paper.table_count.is_blank()) {
    found.push(problem(:manuscript, "Declare how many main tables there are."))
  }

  if paper.display_limit.is_blank() { return found }

  count = count_displays(reports)
  match paper.most_displays() {
    none => found.push(problem(:manuscript, "The limit on figures and tables isn't a number."))
    some(limit) => if count > limit {
      message = "The paper has {name_displays(count)}, {count - limit} over the limit."
      found.push(problem(:manuscript, message))
    }
  }

  found
}

// The limit counts each main figure and main table once, whether it's captioned or missing.
pub fn count_displays(reports: [FigureReport]) -> Int {
  reports.count(it => it.figure.series.tier == :main)
}

pub fn name_displays(count: Int) -> Text {
  count.with_noun("main figure or table", "main figures and tables")
}

pub fn check_text(paper: Paper, text: Reading, words: Wording) -> List<Finding> {
  if text.paragraphs.is_empty() {
    return [problem(:manuscript, "The manuscript hasn't been pasted.")]
  }

  var found = List<Finding>()
  if paper.most_words() is some(limit) and text.word_count > limit {
    excess = (text.word_count - limit).with_noun("word", "words")
    found.push(problem(:manuscript, "The main text is {excess} over the limit."))
  }

  if not paper.title.is_blank() and not words.has(paper.title) {
    found.push(advice(:manuscript, "The title that you entered isn't in the manuscript."))
  }

  found
}

pub spec fn are_faultless(reports: [FigureReport]) -> Bool {
  every checked in reports {
    every fault: Fault { not checked.has(fault) }
  }
}

pub fn check_figures(reports: [FigureReport]) -> List<Finding> {
  claim is_all_advice(result) == are_faultless(reports)

  Fault.all.flat_map(fault => {
    at_fault = reports.filter(it => it.has(fault))

    // Tables get sentences of their own. Those that have jumped ahead of the same others share one.
    groups = at_fault.chunks_by(
      it => (
        it.figure.series.noun,
        if fault == :out_of_order { it.overtakes } else { List<Figure>() },
      )
    )
    groups.map(group => problem(:manuscript, describe(fault, group)))
  })
}

fn describe(fault: Fault, group: [FigureReport]) -> Text {
  names = name_figures(group.map(it => it.figure))
  (are, have) = if group.size == 1 { ("is", "has") } else { ("are", "have") }
  match fault {
    :missing => "{names} {are} missing from the captions."
    :uncited => "{names} {are} never cited."
    :out_of_order => "{names} {are} first mentioned before {name_figures(group[0].overtakes)}."
    :repeated => "{names} {have} more than one caption."
    :undeclared => "{names} {are} beyond the number that you declared."
  }
}

pub fn check_other_names(names: [Text]) -> List<Finding> {
  claim is_all_advice(result) and result.is_empty() == names.is_empty()

  if names.is_empty() { return [] }
  [advice(:manuscript, "This page can't check {listed(without_repeats(names))}.")]
}

pub fn check_overlooked(figures: [Figure]) -> List<Finding> {
  claim is_all_advice(result) and result.is_empty() == figures.is_empty()

  if figures.is_empty() { return [] }

  (are, have) = if figures.size == 1 { ("is", "has") } else { ("are", "have") }
  names = name_figures(figures)
  [advice(:manuscript, "{names} {are} named in text that wasn't checked, and {have} no caption.")]
}

// `in_text` has the grant numbers that were found in the manuscript.
pub fn check_grants(funders: [Funder], words: Wording, in_text: [Text]) -> List<Finding> {
  if words == Wording("") { return [] }

  named = funders.filter(funder => not funder.name.is_blank()).map(funder => tidy(funder.name))
  grants = funders.flat_map(funder => funder.grant_numbers())
  unthanked = named.filter(name => not words.has(name))
    + grants.filter(grant => not words.has(grant)).map(grant => "Grant {grant}")
  undeclared = in_text.filter(number => not grants.any(grant => Wording(grant).has(number)))

  unthanked.map(name => advice(:funding, "{name} isn't mentioned in the manuscript."))
    + undeclared.map(
      number => advice(
        :funding,
        "The manuscript has {number}, which looks like a grant that isn't declared.",
      )
    )
}
