// Supplementary and Extended Data figures are told from the main ones, and from other supplements.
import ./helpers { Entries, cited, names_in, write_list }

test "other series are kept apart" {
  expect cited(each("Figs. S1–S3", "Figs. S1–3", "Supplementary Figs. 1–3", "Suppl. Fig. 1-3"))
    == "Figures S1–S3"
  expect cited("Figs. 2a, S4") == "Figure 2 and Figure S4"
  expect cited("Figs. 2–S4") == "Figure 2 and Figure S4"
  expect cited("Extended Data Fig. 4 and Fig. 1") == "Figure 1 and Extended Data Figure 4"
}

test "a figure outside the main series doesn't cite the main one with its number" {
  expect cited("It grew (Supporting Figure 2).") == "Figure S2"
  expect cited("It grew (Ext. Data Fig. 2).") == "Extended Data Figure 2"
  expect cited("It grew (Appendix Figure 2).") == ""
}

expect cited("(supporting information Fig. 2)") == "Figure S2"

test "a supplementary figure's number can come first" {
  expect cited("(S1 Fig)") == "Figure S1"
  expect cited("(S1 and S2 Figs)") == "Figures S1 and S2"
  expect cited("(S1–S3 Figs)") == "Figures S1–S3"
}

test "any supplementary list cites the same with Figs before or after it" (entries: Entries) {
  for panels in ["", "A", "B–D"] {
    (list, meant) = write_list(entries, "S", panels)
    for text in ["It grew (Figs {list}).", "It grew ({list} Figs).", "See {list} Figs. 90 died."] {
      expect (text, names_in(text)) == (text, meant.map(number => "Figure S{number}"))
    }
  }
}

test "an S number that belongs to something else isn't a figure" {
  expect cited(each("Table S1 Fig. 2 shows it", "(S1 Table, Fig 2)")) == "Figure 2 and Table S1"
  expect cited("(site S1 Fig. 2)") == "Figure 2"
  expect cited("(S1 and S2 Tables) has figures") == "Tables S1 and S2"
  expect cited("In S1, 3 figures were drawn") == ""
}

test "no other supplement is taken for a figure when it's listed with one" {
  link = each(", ", " and ", ", and ")
  (other, tables) = each(
    ("S2 Table", "Table S2"),
    ("S2 Text", ""),
    ("S2 Movie", ""),
    ("S2 and S3 Tables", "Table S2, Table S3"),
    ("S2–S4 Videos", ""),
  )
  for (figures, meant) in [("Fig 1", "Figure 1"), ("Fig 1, S1 Fig", "Figure 1, Figure S1")] {
    expect names_in("({figures}{link}{other})").join(", ") == "{meant}, {tables}".trim_suffix(", ")
  }
}

test "a range of figures keeps its end when tables are listed after it" {
  expect cited("(Figs. S1–S3, S4 Table)") == "Figures S1–S3 and Table S4"
  expect cited("(Figs. S1–S3, S1 and S2 Tables)") == "Figures S1–S3 and Tables S1 and S2"
}
