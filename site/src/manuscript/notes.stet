// Knows a note to the typesetter, such as "[Figure 2 about here]", which cites nothing.
import unicode
import ../figures/other_names { is_lettered_table }
import ../figures/references { read_opening }
import ../figures/square_notes { square_note_size }
import ../figures/tokens { Tokens, may_name_a_figure, may_name_a_table }
import ../prose { plain_words }

const note_words = [
  "please", "insert", "inserted", "place", "placed", "should", "be", "goes", "go", "about",
  "near", "around", "approximately", "here",
]

const citation_words = [
  "fig", "figs", "figure", "figures", "table", "tables", "supplementary", "extended", "data", "and",
  "to",
]

// Whether all of this text is a note, or several.
pub fn is_placeholder(whole: Str) -> Bool {
  var text = whole
  while square_note_size(text) is some(size) { text = text[size..].trim_start() }

  if text.size > 160 { return false }
  if text.size < whole.size and plain_words(text).all(word => note_words.has(word)) { return true }
  if not (may_name_a_figure(text) or has_a_table(text)) { return false }

  words = plain_words(text)
  signs = [
    is_bracketed(text) or words is ["insert" | "place" | "please", ..],
    words.last() == "here",
    words.all(word => note_words.has(word) or citation_words.has(word) or is_label(word, text)),
  ]
  signs.count(sign => sign) >= 2
}

// Puts each note in square brackets on one line. None goes on past a blank line.
pub fn unwrap_notes(lines: [Text]) -> List<Text> {
  text = lines.join("\n")
  var unwrapped = text.bytes.list(), opens = List<Int>()
  for at, byte in text.bytes {
    if byte == '[' { opens.push(at) }
    if byte == '\n' and text.get(at + 1) == '\n' { opens.clear() }
    if byte == ']'
        and opens.pop() is some(open)
        and square_note_size(text[open..at + 1]) is not none {
      for edit inside in unwrapped[open..at] {
        if inside == '\n' { inside = ' ' }
      }
    }
  }

  unwrapped.utf8_lossy().split_text("\n").map(line => "{line}")
}

// Whether what looks like a note is a citation, in a sentence that goes on in the next line. A word
// with a capital anywhere in it, such as "mRNA", may begin a sentence.
pub fn is_wrapped_citation(text: Str, next: Str) -> Bool {
  opening = next.cut(' ').0.char_list()
  is_bracketed(text)
    and plain_words(text).all(word => citation_words.has(word) or is_label(word, text))
    and opening.first() is some(first)
    and unicode.is_lower(first)
    and not opening.any(char => unicode.is_upper(char))
}

// This tells "[Insert table here]" from "Place cells were stable here".
fn has_a_table(text: Str) -> Bool {
  if not may_name_a_table(text) { return false }

  tokens = Tokens(text)
  for at in 0..tokens.all.size {
    if read_opening(tokens, at)?.series.noun == :table or is_lettered_table(tokens, at) {
      return true
    }
  }

  false
}

fn is_bracketed(text: Str) -> Bool { text.bytes is ['[', .., ']'] | ['<', .., '>'] }

// Whether this numbers a figure or a panel, as "2", "s1" and "b" do, or a table, as "iv" does.
fn is_label(word: Str, text: Str) -> Bool {
  word.size == 1
    or word.bytes.any(byte => byte.is_digit())
    or (word.bytes.all(byte => byte is 'i' | 'v' | 'x') and has_a_table(text))
}
