// What's worked out from the form. Each value reads only the part that it needs, so that typing a
// name doesn't read the manuscript again.
import ./checks/declared
import ./checks/entries
import ./checks/outcome { Outcome }
import ./documents/record { compose_record }
import ./documents/statements { compose_contributions, compose_funding }
import ./documents/title_page { compose_title_page }
import ./form
import ./manuscript/captions { read_captions }
import ./manuscript/line_numbers { without_line_numbers }
import ./manuscript/reading { read_manuscript }
import ./manuscript/report { report_figures }
import ./manuscript/unchecked {
  find_skipped_ranges, other_names_in_captions, other_names_in_text, overlooked_figures,
}
import ./manuscript/wording { Wording, find_grant_numbers }
import ./people/duplicates { suggest_merges }
import ./people/labels { label_authors, work_out_labels }
import ./people/numbering { number_institutions }

pub live paper = form.current.paper
pub live authors = form.current.authors
pub live funders = form.current.funders
pub live manuscript_text = form.current.manuscript
pub live captions_text = form.current.captions
live declared_counts = @paper.declared()
live is_unfunded = form.current.is_unfunded
live grouping = form.current.grouping
live kept_apart = form.current.kept_apart

pub live numbered = number_institutions(@authors)
pub live institutions = @numbered.institutions
pub live suggestions = suggest_merges(@institutions, @kept_apart)
pub live author_labels = label_authors(@authors)
live worked_out_labels = work_out_labels(@authors)
pub live title_blocks = compose_title_page(@paper, @authors) + @funding_blocks
pub live contribution_blocks = compose_contributions(@authors, @grouping)
pub live funding_blocks = compose_funding(@authors, @funders, @is_unfunded)

// The boxes keep what she pasted, and all the checks read it without its line numbers.
live unnumbered_manuscript = without_line_numbers(@manuscript_text)
live unnumbered_captions = without_line_numbers(@captions_text)
pub live is_manuscript_numbered = @unnumbered_manuscript is not none
pub live are_captions_numbered = @unnumbered_captions is not none
live manuscript_to_read = @unnumbered_manuscript else @manuscript_text
live captions_to_read = @unnumbered_captions else @captions_text

pub live found_captions = read_captions(@captions_to_read)

// While this stays the same, typing a caption doesn't read the manuscript again.
live captions_in_text = @found_captions.filter(caption => @words.has(caption.whole))
pub live read_text = read_manuscript(@manuscript_to_read, captions: @captions_in_text)
pub live figure_reports = report_figures(@read_text, @found_captions, @declared_counts)
live names_in_text = other_names_in_text(@read_text)
live names_in_captions = other_names_in_captions(@captions_to_read)
live skipped_ranges = find_skipped_ranges(@read_text)
live overlooked = overlooked_figures(@skipped_ranges, @figure_reports)
live words = Wording(@manuscript_to_read)
live grants_in_text = find_grant_numbers(@read_text)

live other_findings = entries.check_paper(@paper)
  + entries.check_authors(@authors)
  + entries.check_labels(@authors, @author_labels)
  + entries.check_institutions(@suggestions)
  + entries.check_contributions(@authors)
  + entries.check_funders(@funders, @is_unfunded)
  + declared.check_grants(@funders, @words, @grants_in_text)
  + declared.check_text(@paper, @read_text, @words)
  + declared.check_declarations(@paper)
  + declared.check_other_names(@names_in_text + @names_in_captions)
  + declared.check_overlooked(@overlooked)

pub live outcome = Outcome(@paper, @read_text.word_count, @figure_reports, @other_findings)
pub live findings = @outcome.findings
pub live is_ready = @outcome.is_ready()

pub live record_blocks = compose_record(form.current, @outcome)

pub fn label_of(id: Int) -> Text {
  if @authors.find_where(author => author.id == id) is some(at) { @author_labels[at] } else { "" }
}

// The label that she has while none is typed for her.
pub fn worked_out_label_of(id: Int) -> Text {
  at = @authors.find_where(author => author.id == id) else return ""
  @worked_out_labels[at]
}

pub fn marks_of(id: Int) -> List<Int> {
  if @authors.find_where(author => author.id == id) is some(at) { @numbered.marks[at] } else { [] }
}

pub fn number_of(institution: Text) -> Text {
  if @institutions.find(institution) is some(at) { "{at + 1}" } else { "" }
}
