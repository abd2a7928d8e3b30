// Guesses whether two names are of the same institution. A guess only leads to a question, since
// the University of Miami isn't Miami University.
import ../prose

// These go from the closest likeness to the loosest.
pub table Likeness | reason: Str {
  punctuation      | "Only capitals, accents, punctuation or small words differ."
  abbreviation     | "One abbreviates the other."
  order            | "They have the same words in a different order."
  spelling         | "A word differs by a letter or two."
  address          | "One gives more of the address."
}

// `part` counts the commas before the word.
data Word { text: Text, part: Int }

// The words of a name that matter for telling it from another.
pub type Name { words: List<Word> }

const small_words = [
  "the", "of", "and", "for", "at", "in", "de", "du", "des", "la", "di", "fur", "und",
]

pub fn Name.new(name: Str) -> Name {
  var words = List<Word>()
  for part, piece in name.split_in(ascii_set(",;")) {
    for text in prose.plain_words(piece) {
      if not small_words.has(text) { words.push(Word { text, part }) }
    }
  }

  Name { words }
}

pub fn compare(first: Name, second: Name) -> Likeness? {
  var left = closed_up(first.words, second.words), right = closed_up(second.words, first.words)
  is_in_same_order = left.map(word => word.text) == right.map(word => word.text)
  has_acronym =
    [cancel_acronyms(edit left, edit right), cancel_acronyms(edit right, edit left)].has(true)
  _ = cancel(edit left, edit right, (a, b) => a == b)
  has_short_word = cancel(edit left, edit right, (a, b) => abbreviates(a, b) or abbreviates(b, a))
  has_typo = cancel(edit left, edit right, (a, b) => is_typo(a, b))
  if is_end_of_address(left) and right.is_empty() { return :address }
  if is_end_of_address(right) and left.is_empty() { return :address }
  if not left.is_empty() or not right.is_empty() { return none }
  if has_typo { return :spelling }
  if has_acronym or has_short_word { return :abbreviation }
  if is_in_same_order { :punctuation } else { :order }
}

// Joins words that the other name has as one, such as "king" and "s", or "yat" and "sen".
fn closed_up(words: [Word], others: [Word]) -> List<Word> {
  var joined = List<Word>()
  for word in words {
    if edit joined.last() is some(last) and is_lacking(words, others, last.text + word.text) {
      last.text.add(word.text)
    } else {
      joined.push(word)
    }
  }

  joined
}

fn is_lacking(words: [Word], others: [Word], text: Str) -> Bool {
  others.any(other => other.text == text) and not words.any(own => own.text == text)
}

// Removes each pair of words that match, one from either side, and says whether there were any.
fn cancel(edit left: List<Word>, edit right: List<Word>, matches: fn(Str, Str) -> Bool) -> Bool {
  size_before = left.size
  left.retain(word => {
    found = right.find_where(other => matches(word.text, other.text)) else return true
    _ = right.remove(found)
    false
  })

  left.size < size_before
}

// Removes each word such as "mit" from `short`, and the words that it stands for from `long`.
fn cancel_acronyms(edit short: List<Word>, edit long: List<Word>) -> Bool {
  size_before = short.size
  for at in reverse 0..size_before {
    if long.any(word => word.text == short[at].text) { continue }
    start = find_spelled_out(short[at].text, long) else continue
    long.remove_range(start, start + short[at].text.size)
    _ = short.remove(at)
  }

  short.size < size_before
}

fn find_spelled_out(acronym: Str, words: [Word]) -> Int? {
  if not (2 <= acronym.size <= words.size) { return none }
  words.map(word => word.text[0]).find_bytes(acronym)
}

fn abbreviates(short: Str, long: Str) -> Bool {
  (short, long) is ("dept", "department")
      | ("natl", "national")
      | ("ctr", "center" | "centre")
      | ("st", "saint")
    or (short.size >= 3
      and long.size >= short.size + 2
      and long.starts_with(short)
      and not has_digits(short))
}

// Whether one letter was added, dropped or changed, or two were swapped. In a short word or a
// number, that's more likely to make another name.
fn is_typo(a: Str, b: Str) -> Bool {
  if (a.size - b.size).abs() > 2 or min(a.char_count(), b.char_count()) < 5 { return false }
  if has_digits(a) or has_digits(b) { return false }

  start = a.common_prefix(b).size
  end = a[start..].common_suffix(b[start..]).size
  (left, right) = (a[start..a.size - end].char_list(), b[start..b.size - end].char_list())
  max(left.size, right.size) <= 1 or (left.size == 2 and left == right.reversed())
}

fn has_digits(word: Str) -> Bool { word.bytes.any(byte => byte.is_digit()) }

// A city or a country is left over at the end of a name, but a department is at its start.
fn is_end_of_address(left_over: [Word]) -> Bool {
  not left_over.is_empty() and left_over.all(word => word.part > 0)
}
