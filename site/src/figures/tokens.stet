// Splits a paragraph into the words, numbers and marks that citations are read from.
import unicode

type Kind = letter | digit | mark | space

// `text` is in lower case. `start` and `end` are offsets in the paragraph, in bytes.
pub data Token { text: Text, is_capitalized: Bool, capital_count: Int, start: Int, end: Int }

pub type Tokens { pub readonly all: List<Token> }

const soft_hyphen = '\u{ad}'
const fi_ligature = '\u{fb01}'

// These are the words of a citation that are long enough to be hyphenated at the end of a line.
const long_words = [
  "figure", "figures", "supplementary", "supplemental", "supporting", "extended", "information",
  "material", "materials", "table", "tables",
]

// This is a quick test, which saves splitting most text into tokens.
pub fn may_name_either(text: Str) -> Bool { may_name_a_figure(text) or may_name_a_table(text) }

pub fn may_name_a_figure(text: Str) -> Bool {
  text.lower_ascii().contains("fig") or text.contains("{fi_ligature}g")
}

pub fn may_name_a_table(text: Str) -> Bool {
  lower = text.lower_ascii()
  lower.contains("table") or lower.contains("ta-ble") or lower.contains("ta{soft_hyphen}ble")
}

pub fn Tokens.new(paragraph: Str) -> Tokens {
  var all = List<Token>(), previous = Kind.space, start = 0
  for char in paragraph.chars {
    kind = if char == soft_hyphen and previous == :letter { previous } else { kind_of(char) }
    (text, end) = (spelling_of(char), start + "{char}".size)
    capital_count = if char is 'A'..='Z' { 1 } else { 0 }
    if kind == previous and kind is :letter | :digit and edit all.last() is some(token) {
      token.text.add(text)
      token.capital_count += capital_count
      token.end = end
    } else if kind != :space {
      all.push(Token { text, is_capitalized: capital_count == 1, capital_count, start, end })
    }

    (previous, start) = (kind, end)
  }

  if paragraph.has('~') { all = without_ties(all) }
  rejoin_words(edit all)
  Tokens { all }
}

fn spelling_of(char: Char) -> Text {
  if char == soft_hyphen { return "" }
  if char == fi_ligature { "fi" } else { "{char}".lower_ascii() }
}

fn rejoin_words(edit all: List<Token>) {
  for at in reverse 0..all.size {
    if all.get(at + 1)?.text != "-" { continue }
    last = all.get(at + 2) else continue
    word = all[at].text + last.text
    if long_words.has(word) {
      all[at] = Token { ..all[at], text: word, end: last.end }
      all.remove_range(at + 1, at + 3)
    }
  }
}

fn without_ties(all: [Token]) -> List<Token> {
  var kept = List<Token>()
  for at, token in all {
    if not (0 < at < all.size - 1 and is_tie(all[at - 1], token, all[at + 1])) { kept.push(token) }
  }

  kept
}

// LaTeX writes a space that can't be broken as a tilde. But in "1~3" or "1~Fig. 3" a tilde is a
// dash, and after a space it means "about".
fn is_tie(before: Token, token: Token, after: Token) -> Bool {
  if token.text != "~" or before.end != token.start or token.end != after.start { return false }
  before.text is "." | "," | "&"
    or before.text.bytes is ['a'..='z', _, ..]
    or after.text is "and" | "to" | "through"
}

fn kind_of(char: Char) -> Kind {
  if char.is_digit() { return :digit }
  if char.is_space() or unicode.is_default_ignorable(char) { return :space }
  if unicode.is_letter(char) { :letter } else { :mark }
}

// The tokens just inside take over the brackets' places, so they touch what the brackets touched.
pub fn Tokens.drop_brackets(edit self, open: Int, close: Int) {
  @all[open + 1].start = @all[open].start
  @all[close - 1].end = @all[close].end
  _ = @all.remove(close)
  _ = @all.remove(open)
}

// Puts a number in place of a word's first letters. Any that are left become a token of their own.
pub fn Tokens.write_as_digits(edit self, at: Int, letter_count: Int, number: Int) {
  word = copy @all[at]
  rest = word.text[letter_count..]
  end = word.end - rest.size
  @all[at] = Token { ..word, text: "{number}", is_capitalized: false, capital_count: 0, end }
  if rest.is_empty() { return }

  capital_count = word.capital_count - letter_count
  @all.insert(at + 1, Token {
    text: rest,
    is_capitalized: capital_count > 0,
    capital_count,
    start: end,
    end: word.end,
  })
}

// This is empty past either end, so that a reader can look ahead or behind freely.
pub fn Tokens.text(self, at: Int) -> Str {
  if @all.get(at) is some(token) { token.text } else { "" }
}

pub fn Tokens.is_capitalized(self, at: Int) -> Bool { @all.get(at)?.is_capitalized == true }

// Whether this is a word or a number, and not a mark.
pub fn Tokens.is_word(self, at: Int) -> Bool {
  @text(at).char_list().any(char => kind_of(char) != :mark)
}

pub fn Tokens.is_number(self, at: Int) -> Bool { @text(at).to_int() is not none }

// Whether a token follows the one before it with no space between them.
pub fn Tokens.is_attached(self, at: Int) -> Bool {
  0 < at < @all.size and @all[at - 1].end == @all[at].start
}

test "letters, digits and marks are told apart" {
  tokens = Tokens("Figs.\u{a0}S12b–c")
  expect tokens.all.map(token => token.text) == ["figs", ".", "s", "12", "b", "–", "c"]
  expect tokens.is_attached(3) and not tokens.is_attached(2)
}
