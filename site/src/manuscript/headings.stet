// Knows a heading by its own line. Whether the line above runs on into it is for paragraphs.stet.
import unicode
import ../figures/numerals { looks_roman }
import ../prose

// What a heading says about the text below it.
pub type Part = main | back_matter | references | legends

pub fn part_headed(line: Str) -> Part? { usual_part(line) else supplement_part(line) }

// Reads one of the usual headings, with or without a section number.
pub fn usual_part(line: Str) -> Part? {
  // A lone word in lower case is more likely the end of a sentence that was wrapped.
  if line.size > 60 or line.lower_ascii() == line { return none }

  // So are "Methods)." and "Methods 12, 345 (2015).", though one number may be the line's own.
  after = unicode.split_suffix_where(line, char => not unicode.is_letter(char)).1
  if after.starts_with(")") or after.has(',') { return none }

  var words = prose.plain_words(line)
  if opens_with_a_letter_or_numeral(line) { _ = words.remove(0) }
  start = try words.find_where(word => word.to_int() is none)
  if words[start..].count(word => word.to_int() is not none) > 1 or words.last() == "and" {
    return none
  }

  // "and Appendix 1." ends a sentence too.
  if words[start] == "and" and line.contains("and ") { return none }

  part_named(
    words.filter(word => word.to_int() is none and word is not "and" | "statement").join(" ")
  )
}

// Whether a line opens like "IV Results" or "B. Results".
fn opens_with_a_letter_or_numeral(line: Str) -> Bool {
  first = line.trim_start_chars(ascii_set("*#( ")).cut(' ').0
  bare = first.trim_end_chars(ascii_set(".)"))
  (bare.bytes is ['A'..='Z' | 'a'..='z'] and bare != first) or looks_roman(bare)
}

const name_ends = ascii_set(".:|*")

// Reads a heading such as "Appendix A", "Supplementary Methods" or "Appendix S1: The model".
pub fn supplement_part(line: Str) -> Part? {
  if line.size > 120 or line.lower_ascii() == line { return none }

  (name, after) = line.trim_start_chars(ascii_set("0123456789. *#")).cut_in(name_ends)
  (first, rest) = name.cut(' ')
  is_appendix = first.lower_ascii() is "appendix" | "appendices" | "annex"
  is_supplement = first.lower_ascii() is "supplementary" | "supplemental" | "supporting" | "si"
  if not (is_appendix or is_supplement) or name.ends_with(")") { return none }
  if goes_on_from_its_number(after else "") { return none }

  title = (rest else "").words().list().filter(word => not numbers_an_appendix(word)).join(" ")
  words = prose.plain_words(title).filter(word => word != "and")
  if part_named(words.join(" ")) is some(part) {
    return if part == :main { :back_matter } else { part }
  }

  match words {
    ["information" | "material" | "materials" | "text" | "note" | "notes"] => :back_matter
    ["fig" | "figs" | "figure" | "table", ..] => none
    // "Appendix A has the proofs" is a sentence.
    else => if is_appendix and title.get(0) is not some('a'..='z' | '(') {
      :back_matter
    } else {
      none
    }
  }
}

// The stop in "Appendix A.1 gives the proof" is inside a number. `text` is what follows that stop.
fn goes_on_from_its_number(text: Str) -> Bool {
  (number, some(rest)) = text.cut(' ') else return false
  numbers_an_appendix(number)
    and number.trim_end_chars(name_ends) == number
    and rest.get(0) is some('a'..='z' | '(')
}

// As "A", "2", "S1", "IV" and "A–C" do. A heading's words keep their case and dashes, so this can
// take a range and insist on capitals, which `numbers_a_figure` can't do in a note.
fn numbers_an_appendix(word: Str) -> Bool {
  if word.size == 1 or word.bytes.any(byte => byte.is_digit()) { return true }

  range = word.trim_suffix(",").replace("–", "-")
  range.split('-').list().all(part => part.bytes is ['A'..='Z'] or looks_roman(part))
}

table part_named(heading: Str) -> Part? {
  "abstract" or "summary" or "introduction" or "background" or "main" or "main text" => :main
  "results" or "discussion" or "results discussion" or "conclusion" or "conclusions" => :main
  "methods" or "materials methods" or "online methods" or "star methods" => :main
  "material methods" or "methods materials" or "patients methods" or "method details" => :main
  "experimental procedures" or "experimental section" or "experimental methods" => :main
  "acknowledgments" or "acknowledgements" or "funding" or "author contributions" => :back_matter
  "data availability" or "competing interests" or "appendix" => :back_matter
  "acknowledgment" or "acknowledgement" or "authors contributions" => :back_matter
  "conflict of interest" or "conflicts of interest" or "declaration of interests" => :back_matter
  "code availability" or "declaration of competing interest" => :back_matter
  "works cited" or "reference list" => :references
  "references" or "references notes" or "bibliography" or "literature cited" => :references
  "references cited" or "additional references" or "methods references" => :references
  "figure legends" or "figure captions" or "legends" or "captions" or "list of figures" => :legends
  "supplementary figure legends" or "supplementary figure captions" => :legends
  "table legends" or "table captions" or "list of tables" => :legends
  "supplementary table legends" or "supplementary table captions" => :legends
  "figure table legends" or "figure table captions" or "list of figures tables" => :legends
  "table figure legends" or "table figure captions" or "list of tables figures" => :legends
  else                              => none
}
