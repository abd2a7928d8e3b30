// Splits pasted text into paragraphs. A word processor gives one line for each, but text from a PDF
// also breaks in the middle of sentences, and of citations.
import unicode
import ../figures/citations { find_citations }
import ../figures/notes { is_note_paragraph, is_wrapped_citation }
import ../figures/other_names { find_other_names }
import ../prose
import ./captions { read_caption }

// What a heading says about the text below it.
pub type Part = main | back_matter | references | legends

// A sentence can't end on one of these words.
const joining_words = [
  "fig.", "figs.", "fig", "figs", "figure", "figures", "supplementary", "supplemental", "suppl.",
  "supp.", "supporting", "extended", "in", "see", "and", "to", "of", "by", "from", "with",
  "through", "also", "on", "as", "cf.", "e.g.", "efig.", "efigs.", "efigure", "efigures",
]

// These lead into a section's name, so that a line below one is no heading.
const leading_words = [
  "in", "see", "also", "the", "our", "and", "or", "of", "to", "by", "from", "with", "for", "at",
  "under", "as", "cf.", "e.g.", "figure", "supplementary", "supplemental", "supporting",
]

pub fn split_lines(text: Str) -> List<Text> {
  split_keeping_cells(text).map(line => without_tabs(line))
}

pub fn without_tabs(line: Str) -> Text {
  if line.has('\t') { prose.tidy(line) } else { line }
}

// Each cell is tidied. A line keeps the tabs that follow some text, and loses those that indent it.
pub fn split_keeping_cells(text: Str) -> List<Text> {
  plain = text.replace("\r\n", "\n")
  unicode.split_where(plain, char => breaks_a_line(char)).map(line => {
    line.split_text("\t").map(cell => prose.tidy(cell)).join("\t").trim_start()
  })
}

fn breaks_a_line(char: Char) -> Bool {
  char is '\n' | '\r' | '\u{b}' | '\u{c}' | '\u{2028}' | '\u{2029}'
}

pub fn paragraphs_of(lines: [Text]) -> List<Text> {
  var paragraphs = List<Text>(), previous = ""
  for line in lines {
    add_line(edit paragraphs, previous, line)
    previous = line
  }

  paragraphs
}

// `previous` is the line before this one.
pub fn add_line(edit paragraphs: List<Text>, previous: Str, line: Str) {
  if edit paragraphs.last() is some(paragraph) and runs_on(paragraph, previous, line) {
    paragraph.add(if ends_in_dash(previous) { "{line}" } else { " {line}" })
  } else if not line.is_empty() {
    paragraphs.push(line)
  }
}

// `line` is the one before `next`, which is either blank or the paragraph's last so far.
fn runs_on(paragraph: Str, line: Str, next: Str) -> Bool {
  first = next.first_chars(1).char_list().first() else return false
  if line.is_empty() or (usual_part(line) is not none and usual_part(paragraph) is not none) {
    return false
  }

  if part_headed(next) is not none { return leads_into(paragraph, next) }
  if is_note_paragraph(paragraph) {
    return is_wrapped_citation(paragraph, next) and read_caption(next) is none
  }

  joining_words.has(last_word(line).lower_ascii())
    or paragraph.ends_with("Extended Data")
    or line.ends_with(",")
    or ends_in_dash(line)
    or splits_a_citation(line, next)
    or splits_a_table_name(line, next)
    or (unicode.is_lower(first)
      and not line.ends_with(".")
      and not next.starts_with("fig")
      and not (next.starts_with("table") and read_caption(next) is not none)
      and (supplement_part(line) is none or supplement_part(paragraph) is none))
}

// Whether what looks like a heading is part of the sentence above it, as in "shown in Appendix 1".
fn leads_into(paragraph: Str, heading: Str) -> Bool {
  word = last_word(paragraph)

  // A caption can end in "lamps on", and an address in "Bloomington, IN".
  if word == "on" {
    return heading.ends_with(".") or read_caption(paragraph) is none
  }

  word.ends_with(",") or (leading_words.has(word.lower_ascii()) and word.upper_ascii() != word)
}

fn last_word(line: Str) -> Str {
  (line.cut_last(' ').1 else line).trim_start_chars(ascii_set("([<"))
}

// Whether a line was broken inside a citation, such as "S1 Fig" or "Supp. Figs. 1 & 2".
fn splits_a_citation(line: Str, next: Str) -> Bool {
  (tail, head) = (line.last_bytes(80), next.first_bytes(40))

  // A line that opens with a whole citation may begin a caption, unless a bracket is still open.
  unbulleted = head.trim_prefix("- ").trim_prefix("– ")
  if find_citations(unbulleted).first()?.start == 0 { return line.count("(") > line.count(")") }
  find_citations("{tail} {head}").any(it => it.start < tail.size < it.end)
}

// Whether a line was broken inside a name such as "Table A1". Unlike "Figure", the word doesn't run
// on by itself, since a line can end in "water table", or be the heading "Tables".
fn splits_a_table_name(line: Str, next: Str) -> Bool {
  word = last_word(line)
  word.lower_ascii().trim_suffix("s").ends_with("table")
    and word.lower_ascii() != word
    and not find_other_names("{word} {next.first_bytes(40)}", only_at_start: true).is_empty()
}

// A row of hyphens is a rule across the page.
fn ends_in_dash(line: Str) -> Bool {
  (line.ends_with("-") and not line.ends_with("---")) or line.ends_with("–")
}

// Returns none unless the line is one of the usual headings, with or without a section number.
pub fn part_headed(line: Str) -> Part? { usual_part(line) else supplement_part(line) }

fn usual_part(line: Str) -> Part? {
  // A lone word in lower case is more likely the end of a sentence that was wrapped.
  if line.size > 60 or line.lower_ascii() == line { return none }

  // So are "Methods)." and "Methods 12, 345 (2015).", though one number may be the line's own.
  after = unicode.split_suffix_where(line, char => not unicode.is_letter(char)).1
  if after.starts_with(")") or after.has(',') { return none }

  var words = prose.plain_words(line)
  if opens_with_a_label(line) { _ = words.remove(0) }
  start = try words.find_where(word => word.to_int() is none)
  if words[start..].count(word => word.to_int() is not none) > 1 or words.last() == "and" {
    return none
  }

  // "and Appendix 1." ends a sentence too.
  if words[start] == "and" and line.contains("and ") { return none }

  part_named(
    words.filter(word => word.to_int() is none and word is not "and" | "statement").join(" ")
  )
}

// Whether a line opens like "IV Results" or "B. Results".
fn opens_with_a_label(line: Str) -> Bool {
  first = line.trim_start_chars(ascii_set("*#( ")).cut(' ').0
  label = first.trim_end_chars(ascii_set(".)"))
  match label.bytes {
    [] => false
    ['A'..='Z' | 'a'..='z'] if label != first => true
    else => label.bytes.all(byte => byte is 'I' | 'V' | 'X')
  }
}

const name_ends = ascii_set(".:|*")

// Reads a heading such as "Appendix A", "Supplementary Methods" or "Appendix S1: The model".
fn supplement_part(line: Str) -> Part? {
  if line.size > 120 or line.lower_ascii() == line { return none }

  (name, after) = line.trim_start_chars(ascii_set("0123456789. *#")).cut_in(name_ends)
  (first, rest) = name.cut(' ')
  is_appendix = first.lower_ascii() is "appendix" | "appendices" | "annex"
  is_supplement = first.lower_ascii() is "supplementary" | "supplemental" | "supporting" | "si"
  if not (is_appendix or is_supplement) or name.ends_with(")") { return none }
  if goes_on_from_its_number(after else "") { return none }

  title = (rest else "").words().list().filter(word => not is_label(word)).join(" ")
  words = prose.plain_words(title).filter(word => word != "and")
  if part_named(words.join(" ")) is some(part) {
    return if part == :main { :back_matter } else { part }
  }

  match words {
    ["information" | "material" | "materials" | "text" | "note" | "notes"] => :back_matter
    ["fig" | "figs" | "figure" | "table", ..] => none
    // "Appendix A has the proofs" is a sentence.
    else => if is_appendix and title.get(0) is not some('a'..='z' | '(') {
      :back_matter
    } else {
      none
    }
  }
}

// The stop in "Appendix A.1 gives the proof" is inside a number. `text` is what follows that stop.
fn goes_on_from_its_number(text: Str) -> Bool {
  (number, some(rest)) = text.cut(' ') else return false
  is_label(number)
    and number.trim_end_chars(name_ends) == number
    and rest.get(0) is some('a'..='z' | '(')
}

// Whether this numbers an appendix, as "A", "2", "S1", "IV" and "A–C" do.
fn is_label(word: Str) -> Bool {
  word.size == 1
    or word.bytes.any(byte => byte.is_digit())
    or word.trim_suffix(",").replace("–", "-").split('-').list().all(part => {
      part.bytes is ['A'..='Z'] or (part != "" and part.bytes.all(byte => byte is 'I' | 'V' | 'X'))
    })
}

table part_named(heading: Str) -> Part? {
  "abstract" or "summary" or "introduction" or "background" or "main" or "main text" => :main
  "results" or "discussion" or "results discussion" or "conclusion" or "conclusions" => :main
  "methods" or "materials methods" or "online methods" or "star methods" => :main
  "material methods" or "methods materials" or "patients methods" or "method details" => :main
  "experimental procedures" or "experimental section" or "experimental methods" => :main
  "acknowledgments" or "acknowledgements" or "funding" or "author contributions" => :back_matter
  "data availability" or "competing interests" or "appendix" => :back_matter
  "acknowledgment" or "acknowledgement" or "authors contributions" => :back_matter
  "conflict of interest" or "conflicts of interest" or "declaration of interests" => :back_matter
  "code availability" or "declaration of competing interest" => :back_matter
  "works cited" or "reference list" => :references
  "references" or "references notes" or "bibliography" or "literature cited" => :references
  "references cited" or "additional references" or "methods references" => :references
  "figure legends" or "figure captions" or "legends" or "captions" or "list of figures" => :legends
  "supplementary figure legends" or "supplementary figure captions" => :legends
  "table legends" or "table captions" or "list of tables" => :legends
  "supplementary table legends" or "supplementary table captions" => :legends
  "figure table legends" or "figure table captions" or "list of figures tables" => :legends
  "table figure legends" or "table figure captions" or "list of tables figures" => :legends
  else                              => none
}

test "lines are joined only where a sentence runs on" {
  pasted = "Results\r\nmRNA rose (Figs.\r\n2–\r\n4) and it\r\nstayed.\r\nIt fell.\n\n\nthe end"
  expect paragraphs_of(split_lines(pasted))
    == ["Results", "mRNA rose (Figs. 2–4) and it stayed.", "It fell.", "the end"]
}

expect part_headed("2. Materials & Methods") == :main and part_headed("Results vary.") is none
