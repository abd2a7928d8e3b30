// Splits a paragraph into the words, numbers and marks that citations are read from.
import unicode

type Kind = letter | digit | mark | space

// `text` is in lower case. `start` and `end` are offsets in the paragraph, in bytes.
pub data Token { text: Text, is_capitalized: Bool, start: Int, end: Int }

pub type Tokens { pub readonly all: List<Token> }

pub fn Tokens.new(paragraph: Str) -> Tokens {
  var all = List<Token>(), previous = Kind.space, start = 0
  for char in paragraph.chars {
    (kind, text) = (kind_of(char), "{char}".lower_ascii())
    end = start + text.size
    if kind == previous and kind is :letter | :digit and edit all.last() is some(token) {
      token.text.add(text)
      token.end = end
    } else if kind != :space {
      all.push(Token { text, is_capitalized: char is 'A'..='Z', start, end })
    }

    (previous, start) = (kind, end)
  }

  Tokens { all: if paragraph.has('~') { without_ties(all) } else { all } }
}

fn without_ties(all: [Token]) -> List<Token> {
  var kept = List<Token>()
  for at, token in all {
    if not (0 < at < all.size - 1 and is_tie(all[at - 1], token, all[at + 1])) { kept.push(token) }
  }

  kept
}

// LaTeX writes a space that can't be broken as a tilde. But in "1~3" or "1~Fig. 3" a tilde is a
// dash, and after a space it means "about".
fn is_tie(before: Token, token: Token, after: Token) -> Bool {
  if token.text != "~" or before.end != token.start or token.end != after.start { return false }
  before.text is "." | "," | "&"
    or before.text.bytes is ['a'..='z', _, ..]
    or after.text is "and" | "to" | "through"
}

fn kind_of(char: Char) -> Kind {
  if char.is_digit() { return :digit }
  if char.is_space() or unicode.is_default_ignorable(char) { return :space }
  if unicode.is_letter(char) { :letter } else { :mark }
}

// This is empty past either end, so that a reader can look ahead or behind freely.
pub fn Tokens.text(self, at: Int) -> Str {
  if @all.get(at) is some(token) { token.text } else { "" }
}

pub fn Tokens.is_capitalized(self, at: Int) -> Bool { @all.get(at)?.is_capitalized == true }

pub fn Tokens.is_number(self, at: Int) -> Bool { @text(at).to_int() is not none }

// Whether a token follows the one before it with no space between them.
pub fn Tokens.is_attached(self, at: Int) -> Bool {
  0 < at < @all.size and @all[at - 1].end == @all[at].start
}

test "letters, digits and marks are told apart" {
  tokens = Tokens("Figs.\u{a0}S12b–c")
  expect tokens.all.map(token => token.text) == ["figs", ".", "s", "12", "b", "–", "c"]
  expect tokens.is_attached(3) and not tokens.is_attached(2)
}
