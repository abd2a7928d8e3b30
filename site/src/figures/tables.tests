// Tables are cited as figures are, and never taken for them.
import ./helpers { Entries, cited, names_in, sentences, write_list }

test "tables are cited singly, in lists and in ranges, in each series" {
  (text, meant) = each(
    ("Tables 1–3 show it.", "Tables 1–3"),
    ("(TABLE~2b)", "Table 2"),
    ("(Table S2)", "Table S2"),
    ("(S1 Table)", "Table S1"),
    ("(S1–S3 Tables)", "Tables S1–S3"),
    ("Supplementary Tables 1 and 2", "Tables S1 and S2"),
    ("(Extended Data Table 1–Table 3)", "Extended Data Tables 1–3"),
    ("Tables (1) and (3)", "Tables 1 and 3"),
    ("In Table 2, 30 mice died.", "Table 2"),
    ("In Tables S1 and S2 figures in bold are means.", "Tables S1 and S2"),
    ("See Table 3 of ref. 12, their Table 4 and Appendix Table 5.", ""),
    ("It's in the Table. 3 died.", ""),
  )
  expect cited(text) == meant
}

test "any list of tables is read as that list of figures is" (entries: Entries) {
  for (prefix, panels) in [("", ""), ("", "a"), ("", " B"), ("S", "")] {
    list = write_list(entries, prefix, panels).0
    for naming in ["@ {list}", "@s {list}", "Supplementary @s {list}", "{list} @s"] {
      for after in ["", ", 30 mice", ", 24h", " and 7", " of ref. 12", " about here"] {
        for sentence in sentences {
          text = sentence.replace("#", naming + after)
          as_figures =
            names_in(text.replace("@", "Figure")).map(it => it.replace("Figure", "Table"))
          expect (text, names_in(text.replace("@", "Table"))) == (text, as_figures)
        }
      }
    }
  }
}

// @ stands for a noun.
const namings = [
  "@ 2", "@ 7", "@s 1–3", "@s 4 and 5", "@ S6", "@s S1 and S2", "@s S1–S3", "Supplementary @ 1",
  "Extended Data @s 1–2", "S3 @", "S8 and S9 @s", "S7–S9 @", "S7–9 @s",
]

test "figures and tables that are listed together cite just what each would alone" {
  (first_noun, second_noun) = each(("Figure", "Table"), ("Table", "Figure"), ("Table", "Fig"))
  for link in [", ", "; ", " and ", ", and ", "–", " to "] {
    for first in namings.map(it => it.replace("@", first_noun)) {
      for second in namings.map(it => it.replace("@", second_noun)) {
        // In "Figure S6–S8 and S9 Tables", nothing says whose the range is.
        if link is "–" | " to " and first.contains(" S") and second.bytes is ['S', '0'..='9', ..] {
          continue
        }

        text = "It grew ({first}{link}{second})."
        expect (text, names_in(text)) == (text, names_in(first) + names_in(second))
      }
    }
  }
}

expect cited("(Figure S1–S3 Table)") == "Figure S1 and Table S3"

test "in lower case, a table is only cited where it opens a phrase or follows a small word" {
  expect cited(
    each("(table 2)", "(Ito; table 2)", "as table 2 shows", "in table (2)", "It fell. table 2")
  ) == "Table 2"
  expect cited(each("(supplementary table 2)", "the S2 table")) == "Table S2"
  expect cited("(Fig. 1-table 3)") == "Figure 1 and Table 3"
  expect cited(
    each(
      "the water table 2 m down",
      "the water-table 2 m down",
      "a 2 × 2 table (12)",
      "water tables 1–3 m down",
      "It was stable 2 days later.",
    )
  ) == ""
}
