import ./helpers { cited, marked }

const written_out = """
  I II III IV V VI VII VIII IX X XI XII XIII XIV XV XVI XVII XVIII XIX XX
  XXI XXII XXIII XXIV XXV XXVI XXVII XXVIII XXIX XXX
  XXXI XXXII XXXIII XXXIV XXXV XXXVI XXXVII XXXVIII XXXIX
  """

test "each numeral from I to XXXIX is its number" {
  for at, numeral in written_out.words().list() {
    for frame in [
      "Table # shows it.", "(TABLE #)", "Table #b", "Table #A", "Table~#", "Table (#)",
    ] {
      text = frame.replace("#", numeral)
      expect (text, cited(text)) == (text, "Table {at + 1}")
    }
  }
}

type Number = Int where 1 <= it <= 12

test "any list cites the same in numerals as in digits" (first: Number, rest: List<(u8, Number)>) {
  (links, written) =
    ([", ", " and ", ", and ", "–", "-", " to ", "(a) and "], written_out.words().list())
  var in_digits = "{first}", in_numerals = "{written[first - 1]}"
  for (pick, number) in rest {
    in_digits.add("{links[pick % links.size]}{number}")
    in_numerals.add("{links[pick % links.size]}{written[number - 1]}")
  }

  for frame in ["It grew (Tables #).", "It grew (Table #, 30 mice).", "See Tables # and Fig. 2."] {
    text = frame.replace("#", in_numerals)
    expect (text, cited(text)) == (text, cited(frame.replace("#", in_digits)))
  }
}

test "only a main table with a capital T has a numeral, and only in capitals" {
  expect cited(
    each(
      "the table I made",
      "(table IV)",
      "Table iv",
      "Table Iv",
      "Table XL",
      "Table IIII",
      "Table V2",
      "Figure IV",
      "Figs. I–III",
      "Supplementary Table II",
      "Extended Data Table II",
      "Appendix Table II",
      "the Table ID",
    )
  ) == ""
  expect cited("(Table II and Fig. IV)") == "Table 2"
}

test "a word after a table's number isn't a numeral" {
  expect cited(
    each(
      "In Table II, I show it.",
      "It's in Table II and I have more.",
      "In Table 2, I present it.",
      "(Table 2, IV)",
      "Table II. V is the volume.",
    )
  ) == "Table 2"
  expect cited(
    each("In Tables II and III, I show it.", "Tables II–III and X-ray data", "Tables 2 and III")
  ) == "Tables 2 and 3"
  expect cited(each("Tables II and I show it.", "Tables II–I show it.", "(Table I-Table II)"))
    == "Tables 1 and 2"
}

test "a numeral's mark covers its letters" {
  expect marked("É (Tables II–XVIIIb, 30 mice)") == ["Tables II–XVIIIb"]
}

test "a word looks Roman by its capitals alone, and has an L only if that's asked for" {
  expect looks_roman(each("I", "XXXIX", "IIII", "VX"))
  expect not looks_roman(each("", "iv", "IVb", "XL")) and looks_roman("XL", with_l: true)
}
