// Knows a note to the typesetter, which names a figure but doesn't cite it. A note is known in one
// of three ways, and the less there is to set it off, the more its wording has to show.
//
// - By its square brackets, wherever it stands and whatever else it says, as in "[Insert Figure 2.
//   Kelp, as in Fig. 5]". That's `square_note_size`.
// - By the words after a citation in mid-paragraph, with any brackets or none, as in "(Fig. 2 about
//   here)". That's `count_placed`.
// - By all of its words, if it has a paragraph to itself, as in "Please insert Figure 2" and
//   "[Figure 5]". That's `is_note_paragraph`.
//
// The first two only hide citations. The third also keeps its paragraph out of the word count.
import unicode
import ../prose { plain_words }
import ./brackets { unbracketed_tokens }
import ./links { read_link }
import ./numerals { looks_roman }
import ./other_names { is_lettered_table, starts_any_name }
import ./references { read_opening }
import ./spans { Span }
import ./tokens { Tokens, may_name_a_figure, may_name_a_table, may_name_either }

// If the text begins with a note in square brackets, returns its size in bytes. One either opens
// with "Insert" and a figure's name, or opens with a name and ends in "here".
pub fn square_note_size(text: Str) -> Int? {
  if not text.starts_with("[") or not may_name_either(text.first_chars(80)) { return none }

  size = try size_of_brackets(text)
  tokens = unbracketed_tokens(text[1..size - 1].trim_end_chars(ascii_set(". ")))
  is_note = if tokens.text(0) == "insert" {
    starts_any_name(tokens, if tokens.text(1) == ":" { 2 } else { 1 })
  } else {
    starts_any_name(tokens, 0) and tokens.text(tokens.all.size - 1) == "here"
  }

  if is_note { size } else { none }
}

// A note can have brackets inside it, as around a reference's number.
fn size_of_brackets(text: Str) -> Int? {
  var depth = 0
  for at, byte in text.bytes {
    if byte == '[' { depth += 1 }
    if byte == ']' { depth -= 1 }
    if depth == 0 { return at + 1 }
  }

  none
}

// Puts each note in square brackets on one line. None goes on past a blank line.
pub fn unwrap_notes(lines: [Text]) -> List<Text> {
  text = lines.join("\n")
  var unwrapped = text.bytes.list(), opens = List<Int>()
  for at, byte in text.bytes {
    if byte == '[' { opens.push(at) }
    if byte == '\n' and text.get(at + 1) == '\n' { opens.clear() }
    if byte == ']'
        and opens.pop() is some(open)
        and square_note_size(text[open..at + 1]) is not none {
      for edit inside in unwrapped[open..at] {
        if inside == '\n' { inside = ' ' }
      }
    }
  }

  unwrapped.utf8_lossy().split_text("\n").map(line => "{line}")
}

// How many of the last citations are placed by the words after them, such as "about here". That's
// just the last, unless a table is linked with it. No list runs into a table, so there are two
// citations in "(Table 1 and Fig. 2 about here)", and one note places both.
pub fn count_placed(tokens: Tokens, spans: [Span]) -> Int {
  last = spans.last() else return 0
  if tokens.text(last.end) != "here" and tokens.text(last.end + 1) != "here" { return 0 }

  linked = last_linked(tokens, spans)
  has_table = linked.any(span => span.ranges[0].series.noun == :table)
  if has_table and says_where(tokens, linked[0].start, last.end) { return linked.size }
  if says_where(tokens, last.start, last.end) { 1 } else { 0 }
}

// The last citation, with those before it that have only links between them.
fn last_linked(tokens: Tokens, spans: [Span]) -> [Span] {
  var first = spans.size - 1
  while first > 0
      and read_link(tokens, spans[first - 1].end) is some((_, next))
      and next == spans[first].start {
    first -= 1
  }

  spans[first..]
}

// A bare "here" needs a bracket or an "insert", unlike "We show Fig. 2 here".
fn says_where(tokens: Tokens, start: Int, end: Int) -> Bool {
  match (tokens.text(end), tokens.text(end + 1)) {
    ("about" | "near" | "around" | "goes", "here") | ("here", "]") => true
    ("here", _) => tokens.all[max(0, start - 4)..start].any(token => token.text == "insert")
    else => false
  }
}

const note_words = [
  "please", "insert", "inserted", "place", "placed", "should", "be", "goes", "go", "about",
  "near", "around", "approximately", "here",
]

const citation_words = [
  "fig", "figs", "figure", "figures", "table", "tables", "supplementary", "extended", "data", "and",
  "to",
]

// Whether all of this paragraph is a note, or several.
pub fn is_note_paragraph(whole: Str) -> Bool {
  var text = whole
  while square_note_size(text) is some(size) { text = text[size..].trim_start() }

  if text.size > 160 { return false }
  if text.size < whole.size and plain_words(text).all(word => note_words.has(word)) { return true }
  if not (may_name_a_figure(text) or has_a_table(text)) { return false }

  words = plain_words(text)
  opens_like_one = is_bracketed(text) or words is ["insert" | "place" | "please", ..]
  ends_like_one = words.last() == "here"
  if opens_like_one == ends_like_one { return opens_like_one }

  // With just one of those signs, it can have no other words.
  words.all(
    word => note_words.has(word) or citation_words.has(word) or numbers_a_figure(word, text)
  )
}

// Whether what looks like a note is a citation, in a sentence that goes on in the next line. A word
// with a capital anywhere in it, such as "mRNA", may begin a sentence.
pub fn is_wrapped_citation(text: Str, next: Str) -> Bool {
  opening = next.cut(' ').0.char_list()
  is_bracketed(text)
    and plain_words(text).all(word => citation_words.has(word) or numbers_a_figure(word, text))
    and opening.first() is some(first)
    and unicode.is_lower(first)
    and not opening.any(char => unicode.is_upper(char))
}

// This tells "[Insert table here]" from "Place cells were stable here".
fn has_a_table(text: Str) -> Bool {
  if not may_name_a_table(text) { return false }

  tokens = Tokens(text)
  for at in 0..tokens.all.size {
    if read_opening(tokens, at)?.series.noun == :table or is_lettered_table(tokens, at) {
      return true
    }
  }

  false
}

fn is_bracketed(text: Str) -> Bool { text.bytes is ['[', .., ']'] | ['<', .., '>'] }

// As "2", "s1" and "b" do. Only a table has a numeral such as "iv", so that takes one in the text.
fn numbers_a_figure(word: Str, text: Str) -> Bool {
  word.size == 1
    or word.bytes.any(byte => byte.is_digit())
    or (looks_roman(word.upper_ascii()) and has_a_table(text))
}
