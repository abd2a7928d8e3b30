// Helpers for text that people type, and for sentences that they'll read.
import text_search
import unicode

// Trims a text, and turns each run of spaces, tabs and line breaks into one space.
pub fn tidy(text: Str) -> Text {
  unicode.split_where(text, char => char.is_space()).filter(word => not word.is_empty()).join(" ")
}

// The runs of letters and digits in a text, in lower case and without accents.
pub fn plain_words(text: Str) -> List<Text> {
  folded = text_search.fold(text)
  words = unicode.split_where(folded, char => not unicode.is_word_char(char))
  words.filter(word => not word.is_empty()).map(word => "{word}")
}

// The items of a list that was typed with commas or semicolons.
pub fn split_list(text: Str) -> List<Text> {
  text.split_in(ascii_set(",;")).map(item => tidy(item)).filter(item => not item.is_empty())
}

// Adds a full stop, unless the text ends with one, as initials do.
pub fn sentence(text: Str) -> Text {
  claim result == with_full_stop(text)

  if text.ends_with(".") { text } else { "{text}." }
}

pub spec fn with_full_stop(text: [u8]) -> [u8] {
  if text.last() == '.' { text } else { text + "." }
}

// Joins items as in "a, b and c".
pub fn listed(items: [Text]) -> Text {
  claim result == as_list(items)

  if items.size < 2 { return items.join("") }
  "{items[..items.size - 1].join(", ")} and {items[items.size - 1]}"
}

pub spec fn as_list(items: [[u8]]) -> [u8] {
  last = items.last() else return ""
  if items.size == 1 { last } else { items[..items.size - 1].join(", ") + " and " + last }
}

expect tidy(" Ana\u{a0} María\n\tRuiz ") == "Ana María Ruiz"
expect plain_words("Univ. de Genève, CH-1211") == ["univ", "de", "geneve", "ch", "1211"]
expect listed([]) == "" and listed(["a"]) == "a" and listed(["a", "b", "c"]) == "a, b and c"
