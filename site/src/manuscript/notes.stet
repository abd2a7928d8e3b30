// Knows a note to the typesetter, such as "[Figure 2 about here]", which cites nothing.
import ../figures/tokens { may_name_a_figure }
import ../prose { plain_words }

const note_words = [
  "please", "insert", "inserted", "place", "placed", "should", "to", "be", "goes", "go", "about",
  "near", "around", "approximately", "here", "and", "fig", "figs", "figure", "figures", "table",
  "tables", "supplementary", "extended", "data",
]

// Whether all of this text is a note.
pub fn is_placeholder(text: Str) -> Bool {
  if text.size > 160 or not may_name_a_figure(text) { return false }

  words = plain_words(text)
  is_bracketed = text.bytes is ['[', .., ']'] | ['<', .., '>']
  signs = [
    is_bracketed or words is ["insert" | "place" | "please", ..],
    words.last() == "here",
    words.all(word => note_words.has(word) or is_label(word)),
  ]
  signs.count(sign => sign) >= 2
}

// Whether this numbers a figure or a panel, as "2", "s1" and "b" do.
fn is_label(word: Str) -> Bool { word.size == 1 or word.bytes.any(byte => byte.is_digit()) }
