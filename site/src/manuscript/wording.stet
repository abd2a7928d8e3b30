// Looks for titles, funders and grant numbers in the manuscript.
import ../figures/tokens { Tokens }
import ../lists { without_repeats }
import ../prose { plain_words }
import ./reading { Paragraph, Reading }

// A text without its case, accents, spacing or punctuation, so "R01-GM123" matches "r01 gm 123".
pub type Wording { words: Text }

pub fn Wording.new(text: Str) -> Wording {
  words = plain_words(text).map(word => {
    if count_digits(word) == 0 { word } else { Tokens(word).all.map(token => token.text).join(" ") }
  })

  Wording { words: " {words.join(" ")} " }
}

// Only whole words and numbers match, so a grant number that has lost a digit isn't found.
pub fn Wording.has(self, phrase: Str) -> Bool { @words.contains(Wording(phrase).words) }

// Returns what look like grant numbers, from the paragraphs that speak of funding.
pub fn find_grant_numbers(text: Reading) -> List<Text> {
  paragraphs = text.paragraphs.filter(paragraph => is_about_funding(paragraph))
  words = paragraphs.flat_map(paragraph => {
    paragraph.text.split_in(ascii_set(" ,;()[]#")).map(word => "{word.trim_suffix(".")}")
  })

  without_repeats(words.filter(word => is_like_a_grant(word)))
}

fn is_about_funding(paragraph: Paragraph) -> Bool {
  words = " {paragraph.section} {paragraph.text}".lower_ascii()
  paragraph.kind != :skipped
    and [" funded", " funding", " grant ", " grants", "was supported by"].any(
      sign => words.contains(sign)
    )
}

// Spans of years, decimals and web addresses have as many digits as a grant number.
fn is_like_a_grant(word: Str) -> Bool {
  is_years = plain_words(word).all(part => part.to_int() is some(1900..=2100 | 0..=99))
  count_digits(word) >= 5 and not is_years and not word.has('.')
}

fn count_digits(word: Str) -> Int { word.bytes.count(byte => byte.is_digit()) }

test "a grant number is found however it's punctuated, but only in full" {
  text = Wording("We thank the Fundação Oceano (R01-GM 123456).")
  expect text.has("R01GM123456") and text.has("fundacao oceano")
  expect not text.has("R01GM12345") and not text.has("Ocean")
}
