// A range cites all within it. What only looks like one is in amounts.tests.
import ./helpers { Distance, cited, dashes, figures_in, names_in, sentences }

test "a range is written in many ways" {
  expect cited(
    each(
      "Figs. 2–5",
      "Fig. 2-5 hold",
      "Figs 2--5",
      "Figures 2 – 5 hold",
      "Figures 2 to 5 hold",
      "(Fig. 2 to 5)",
      "Figures 2 through 5",
      "Figure 2 to Figure 5",
      "Fig. 2–Fig. 5",
      "Figs. 2c–5a",
      "Figs. 5–2",
      "Figs. 2(a)–5(b)",
    )
  ) == "Figures 2–5"
}

test "any range cites just the figures within it" (first: FigureNumber, length: u8) {
  last = min(first + length % 20, 999)
  figures = figures_in("As shown (Figs. {first}{each("–", "-", " to ")}{last}), it grew.")
  expect figures.map(figure => Int(figure.number))
    == List.filled_by(last - first + 1, at => first + at)
}

test "a range counts in full when the sentence goes on after it" {
  expect cited(
    each("Figs. 1, 2, 4–6 are maps", "Figs. 1–2, 4–6 have maps", "Figures 1, 2, 4 to 6 have maps")
  ) == "Figures 1, 2 and 4–6"
  expect cited(
    each(
      "See Figure 2 to 4 for maps",
      "Figure 2 through 4 contain maps",
      "Fig. 2 – 4 are maps",
      "Figs. 2, 3, 4 have maps",
    )
  ) == "Figures 2–4"
  expect cited("In Fig. 2, 3 in 10 died") == "Figure 2"
}

test "a range is whole in any series, and before any usual verb" {
  expect cited("(Supplementary Fig. 1–Fig. 3)") == "Figures S1–S3"
  expect cited(each("Figure 1 to 4 indicate growth.", "(Figs. 1 through to 4)")) == "Figures 1–4"
}

test "a range cites all within it, whatever its series, its dash and its sentence" {
  (series, meant) = each(
    ("", "Figures 2–5"),
    ("Supplementary ", "Figures S2–S5"),
    ("Extended Data ", "Extended Data Figures 2–5"),
  )
  more_dashes = ["---", "―", "－", "～", " up to ", " through to ", ", …, ", ", ..., "]
  for dash in dashes.list() + more_dashes {
    for range in [
      "Figs. 2{dash}5",
      "Figure 2{dash}5",
      "Fig. 2{dash}Fig. 5",
      "Fig. 2{dash}{series}Fig. 5",
    ] {
      for sentence in ["It grew (#).", "# indicate it.", "# clearly show it.", "In # we see it."] {
        text = sentence.replace("#", "{series}{range}")
        expect (text, cited(text)) == (text, "{meant}")
      }
    }
  }
}

// # stands for a citation. No range in these can be an amount, though the word after it is unusual.
const plain_sentences = [
  "# list the sites.", "It fell. # track the loss.", "# lists them.", "They vary, and # list them.",
  "The loss is seen in # as a dip.", "See # on growth.", "In # kelp grows.", "# tracks the loss.",
  "# reveals that it fell.",
]

test "a range is whole, whatever joins its ends and whatever is listed before it" (gap: Distance) {
  noun = each("Figure", "Table")
  leads = [
    (" ", 0), ("s ", 0), ("s 1, ", 1), ("s 1 and ", 1), ("s 1, and ", 1), ("s 1, 2 and ", 2),
    ("s 1, 2, and ", 2), ("s 1, 2, or ", 2), ("s 1–2 and ", 2), ("s 1–2, and ", 2),
  ]
  for (lead, count) in leads {
    first = count + 1 + gap
    meant = (List.filled_by(count, at => at + 1) + [first, first + 1, first + 2]).map(
      number => "{noun} {number}"
    )
    for link in [" to ", " through to ", " through ", "–"] {
      for sentence in plain_sentences {
        text = sentence.replace("#", "{noun}{lead}{first}{link}{first + 2}")
        expect (text, names_in(text)) == (text, meant)
      }
    }
  }
}

test "a range after a list's and is kept when no noun or unit follows it" {
  expect cited(
    each(
      "See Figs. 1 and 2, 10–12 for more.",
      "See Figs. 1 and 2, 10–12 on growth.",
      "See Figs. 1 and 2, 10–12 showing growth.",
      "See Figs. 1 and 2, 10–12 as well.",
      "See Figs. 1 and 2, 10–12 [7].",
      "See Figs. 1 and 2, 10–12 insets.",
      "Figs. 1 and 2, 10–12 address it.",
      "Figs. 1 and 2, 10–12 thus agree.",
      "Figs. 1 and 2, 10–12 do too.",
    )
  ) == "Figures 1, 2 and 10–12"
  expect cited("See Figs. 1 and 2, 10–12 and Table 1.") == "Figures 1, 2 and 10–12 and Table 1"
}

test "a range that starts at a panel is whole, whatever ends it and wherever it stands" {
  list = each("Fig. 1,", "Figs. 1, 2,", "Figs. 1 and 2,", "Figs. 1a–c,", "Figs. 1, 2, and")
  frames = sentences.list() + ["In # kelp grows.", "It's in #, and 10–20 min later it fell."]
  for start in ["5a", "5B", "5C", "5f", "5(a)", "5 A", "5a, b", "5Ai"] {
    for end in ["–12d", "-12h", " to 12g", " – 12K", "–12b", "–12"] {
      for frame in frames {
        text = frame.replace("#", "{list} {start}{end}")
        numbers = figures_in(text).map(figure => Int(figure.number)).filter(number => number > 2)
        expect (text, numbers) == (text, [5, 6, 7, 8, 9, 10, 11, 12])
      }
    }
  }
}

expect cited("Compare Fig. 1 to Fig. 4") == "Figures 1 and 4"
