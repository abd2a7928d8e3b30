// Lets "Table IV" and "Tables II–IV" be read as if they had digits.
import ./links { read_link }
import ./references { is_dash, read_any_item, read_opening, skip_aside }
import ./tokens { Tokens, may_name_a_table }

const ones = ["", "i", "ii", "iii", "iv", "v", "vi", "vii", "viii", "ix"]

// The numerals from I to XXXIX, each at its own number.
const numerals: List<Text> = List.filled_by(40, it => "x".repeat(it / 10) + ones[it % 10])

// Whether a word has only the capitals of a Roman numeral, in any order. An L is left out unless
// it's asked for, since sections and main tables don't run to XL.
pub fn looks_roman(word: Str, with_l: Bool = false) -> Bool {
  word != "" and word.bytes.all(byte => byte is 'I' | 'V' | 'X' or (with_l and byte == 'L'))
}

pub fn arabic_tokens(paragraph: Str) -> Tokens {
  var tokens = Tokens(paragraph), at = 0
  if not may_name_a_table(paragraph) { return tokens }

  while at < tokens.all.size {
    opening = read_opening(tokens, at) else {
      at += 1
      continue
    }

    is_main_table = opening.series.noun == :table
      and opening.series.tier == :main
      and tokens.text(at - 1) != "appendix"
    if is_main_table and tokens.is_capitalized(at) {
      convert_list(edit tokens, opening.end, opening.is_plural)
    }

    at = opening.end
  }

  tokens
}

// This may go past the citation's end, which is found later, as it is for digits.
fn convert_list(edit tokens: Tokens, start: Int, is_plural: Bool) {
  first = if tokens.text(start) == "(" { start + 1 } else { start }

  // The "IV" of "(Table 2, IV)" is something else, since nothing there calls for a numeral.
  is_list_of_numbers = is_plural and read_any_item(tokens, first) is not none
  if read_numeral(tokens, first) is none and not is_list_of_numbers { return }

  var at = first
  loop {
    if read_numeral(tokens, at) is some((number, letter_count)) {
      if at > first and is_ordinary_word(tokens, at, is_plural) { return }
      tokens.write_as_digits(at, letter_count, number)
    } else if not may_be_between_numerals(tokens, at) {
      return
    }

    at = max(at + 1, skip_aside(tokens, at))
  }
}

// Returns its number, and how many letters it takes, since a panel may follow, as in "IVb".
fn read_numeral(tokens: Tokens, at: Int) -> (Int, Int)? {
  token = try tokens.all.get(at)
  letters = token.text.trim_end_chars(ascii_set("abcdefgh"))
  number = try numerals.find_where(numeral => numeral == letters)

  // "Table V2" is in a series of its own.
  has_digits = tokens.is_attached(at + 1) and tokens.is_number(at + 1)

  // A soft hyphen takes up room in the paragraph, and would hide where the panel starts.
  has_panel = token.text.size == letters.size + 1 and token.end - token.start == token.text.size
  is_numeral = number > 0
    and (token.text == letters or has_panel)
    and token.is_capitalized
    and token.capital_count >= letters.size
    and token.text is not "if" | "id"
  if is_numeral and not has_digits { (number, letters.size) } else { none }
}

// As in "Tables II and III and X-ray data", and "In Table II, I show".
fn is_ordinary_word(tokens: Tokens, at: Int, is_plural: Bool) -> Bool {
  if tokens.text(at + 1) == "-" and tokens.is_attached(at + 2) {
    return read_numeral(tokens, at + 2) is none
      and not may_be_between_numerals(tokens, at + 2)
      and read_opening(tokens, at + 2) is none
  }

  is_before_a_word = (tokens.is_word(at + 1) and read_link(tokens, at + 1) is none)
    or tokens.text(at + 1) is "'" | "’"
  is_promised = is_plural and tokens.text(at - 1) != "," and tokens.text(at - 2) != ","
  tokens.text(at) == "i"
    and is_before_a_word
    and not is_promised
    and not is_dash(tokens.text(at - 1))
}

// Whether this may be a number, a panel or a link. Unlike in brackets, a stop or a longer word ends
// the list, or the "V" of "Table II. V is the volume" would be a numeral.
fn may_be_between_numerals(tokens: Tokens, at: Int) -> Bool {
  tokens.is_number(at)
    or tokens.text(at) is "(" | ")" | "…"
    or tokens.text(at).bytes is ['a'..='z']
    or read_link(tokens, at) is not none
}
