// Joins lines into paragraphs. A word processor gives one line for each, but text from a PDF
// also breaks in the middle of sentences, and of citations.
import unicode
import ../figures/citations { find_citations }
import ../figures/notes { is_note_paragraph, is_wrapped_citation }
import ../figures/other_names { find_other_names }
import ./captions { read_caption }
import ./headings { part_headed, supplement_part, usual_part }

// These lead into a citation or stand inside one, so they join a line to the next even if that
// begins with a capital or a number, as in "shown in Figure 2".
const words_before_a_citation = [
  "fig.", "figs.", "fig", "figs", "figure", "figures", "supplementary", "supplemental", "suppl.",
  "supp.", "supporting", "extended", "in", "see", "and", "to", "of", "by", "from", "with",
  "through", "also", "on", "as", "cf.", "e.g.", "efig.", "efigs.", "efigure", "efigures",
]

// These lead into a section's name, and take the place of those above when the next line looks like
// a heading. They have "the" and "our", which don't come before a figure's name. They lack
// "figures", since a real heading can follow "Tables and figures", and "on", which has a rule of
// its own.
const words_before_a_section = [
  "in", "see", "also", "the", "our", "and", "or", "of", "to", "by", "from", "with", "for", "at",
  "under", "as", "cf.", "e.g.", "figure", "supplementary", "supplemental", "supporting",
]

pub fn paragraphs_of(lines: [Text]) -> List<Text> {
  var paragraphs = List<Text>(), previous = ""
  for line in lines {
    add_line(edit paragraphs, previous, line)
    previous = line
  }

  paragraphs
}

// `previous` is the line before this one.
pub fn add_line(edit paragraphs: List<Text>, previous: Str, line: Str) {
  if edit paragraphs.last() is some(paragraph) and runs_on(paragraph, previous, line) {
    paragraph.add(if ends_in_dash(previous) { "{line}" } else { " {line}" })
  } else if not line.is_empty() {
    paragraphs.push(line)
  }
}

// `line` is the one before `next`, which is either blank or the paragraph's last so far.
fn runs_on(paragraph: Str, line: Str, next: Str) -> Bool {
  if line.is_empty() or next.is_empty() or is_usual_heading(paragraph, line) { return false }
  if part_headed(next) is not none { return leads_into(paragraph, next) }
  if is_note_paragraph(paragraph) {
    return is_wrapped_citation(paragraph, next) and read_caption(next) is none
  }

  if is_left_open(paragraph, line)
      or splits_a_citation(line, next)
      or splits_a_table_name(line, next) {
    return true
  }

  // Lower case is the weakest sign, since a paragraph can open with "mRNA".
  goes_on_in_lower_case(line, next) and not is_supplement_heading(paragraph, line)
}

// The line alone doesn't show it, since "Methods" may be the wrapped end of a longer paragraph.
fn is_usual_heading(paragraph: Str, line: Str) -> Bool {
  usual_part(line) is not none and usual_part(paragraph) is not none
}

// An appendix's title is free text, which can be wrapped. So unlike a usual heading, it runs on if
// it's left open.
fn is_supplement_heading(paragraph: Str, line: Str) -> Bool {
  supplement_part(line) is not none and supplement_part(paragraph) is not none
}

// Whether the line ends where no sentence could.
fn is_left_open(paragraph: Str, line: Str) -> Bool {
  words_before_a_citation.has(last_word(line).lower_ascii())
    or paragraph.ends_with("Extended Data")
    or line.ends_with(",")
    or ends_in_dash(line)
}

fn goes_on_in_lower_case(line: Str, next: Str) -> Bool {
  first = next.first_chars(1).char_list().first() else return false
  unicode.is_lower(first) and not line.ends_with(".") and not may_be_lower_case_caption(next)
}

// As in "fig 2: maps". "Table" has to read as a caption too, since a line can be wrapped in the
// middle of "the water table 2 m down".
fn may_be_lower_case_caption(line: Str) -> Bool {
  line.starts_with("fig") or (line.starts_with("table") and read_caption(line) is not none)
}

// Whether what looks like a heading is part of the sentence above it, as in "shown in Appendix 1".
fn leads_into(paragraph: Str, heading: Str) -> Bool {
  word = last_word(paragraph)

  // A caption can end in "lamps on", and an address in "Bloomington, IN".
  if word == "on" {
    return heading.ends_with(".") or read_caption(paragraph) is none
  }

  word.ends_with(",")
    or (words_before_a_section.has(word.lower_ascii()) and word.upper_ascii() != word)
}

fn last_word(line: Str) -> Str {
  (line.cut_last(' ').1 else line).trim_start_chars(ascii_set("([<"))
}

// Whether a line was broken inside a citation, such as "S1 Fig" or "Supp. Figs. 1 & 2".
fn splits_a_citation(line: Str, next: Str) -> Bool {
  (tail, head) = (line.last_bytes(80), next.first_bytes(40))

  // A line that opens with a whole citation may begin a caption, unless a bracket is still open.
  unbulleted = head.trim_prefix("- ").trim_prefix("– ")
  if find_citations(unbulleted).first()?.start == 0 { return line.count("(") > line.count(")") }
  find_citations("{tail} {head}").any(it => it.start < tail.size < it.end)
}

// Whether a line was broken inside a name such as "Table A1". Unlike "Figure", the word doesn't run
// on by itself, since a line can end in "water table", or be the heading "Tables".
fn splits_a_table_name(line: Str, next: Str) -> Bool {
  word = last_word(line)
  word.lower_ascii().trim_suffix("s").ends_with("table")
    and word.lower_ascii() != word
    and not find_other_names("{word} {next.first_bytes(40)}", only_at_start: true).is_empty()
}

// A row of hyphens is a rule across the page.
fn ends_in_dash(line: Str) -> Bool {
  (line.ends_with("-") and not line.ends_with("---")) or line.ends_with("–")
}
