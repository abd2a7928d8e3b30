// Checks an author's email address and ORCID iD. Either may be left blank.
import email { Email }

// Takes an iD with or without its hyphens and its web address, and returns it with its hyphens.
pub fn read_orcid(text: Str) -> Text? {
  digits = try orcid_digits(text)
  var total = 0
  for digit in digits.bytes[..15] { total = (total + (digit - '0')) * 2 % 11 }

  if digits[15] != "0123456789X"[(12 - total) % 11] { return none }
  "{digits[..4]}-{digits[4..8]}-{digits[8..12]}-{digits[12..]}"
}

// Returns the sixteen characters of anything that's shaped like an iD, even if one is mistyped.
pub fn orcid_digits(text: Str) -> Text? {
  bare = text.cut_text("orcid.org/").1 else text
  digits = bare.trim().trim_suffix("/").replace("-", "").replace(" ", "").upper_ascii()
  if digits.size != 16 or not digits.bytes[..15].all(digit => digit.is_digit()) { return none }
  digits
}

pub fn orcid_problem(text: Str) -> Text? {
  if text.is_blank() or read_orcid(text) is not none { return none }
  if orcid_digits(text) is none {
    "An ORCID iD has 16 digits."
  } else {
    "One of its digits is mistyped."
  }
}

pub fn email_problem(text: Str) -> Text? {
  if text.is_blank() or Email.read(text.trim()) is not none {
    none
  } else {
    "That isn't a whole address."
  }
}

expect read_orcid("https://orcid.org/0000-0002-1825-0097") == "0000-0002-1825-0097"
expect read_orcid("000000021694233x") == "0000-0002-1694-233X"
expect orcid_problem("0000-0002-1852-0097") == "One of its digits is mistyped."
expect orcid_problem("0000-0002") == "An ORCID iD has 16 digits."
expect email_problem(" ana@example.org ") is none and email_problem("ana@") is not none
