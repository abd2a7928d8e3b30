import ./helpers { Entries, cited, names_in, write_list }

test "any list cites the same with brackets around its numbers" (entries: Entries) {
  for (prefix, inside, outside) in [
    ("", "", ""), ("S", "", ""), ("", "b", ""), ("", "", "(a–c)"), ("", "", " (top)"),
  ] {
    (plain, meant) = write_list(entries, prefix, inside + outside)
    for list in [write_list(entries, "({prefix}", "{inside}){outside}").0, "({plain})"] {
      for text in ["It grew (Figs. {list}).", "Figures {list} show it.", "See figures {list}."] {
        expect (text, names_in(text)) == (text, meant.map(number => "Figure {prefix}{number}"))
      }
    }
  }
}

expect cited(each("Fig.(1)–Fig.(3)", "Fig. 1 to Fig. (3)", "Figs. (1)–3")) == "Figures 1–3"

expect cited("(Extended Data figure (2))") == "Extended Data Figure 2"

test "other brackets add no figure" {
  expect cited(
    each(
      "Fig. 2 (12)",
      "Fig. (2) (12)",
      "Fig. 2 and (3).",
      "Fig. (2) and Eq. (3)",
      "In Fig. (2), 30 mice died",
      "Fig. (2.1)",
      "Fig. (2), like Fig. (3) of ref. 12",
      "Fig. 2 has this figure (12) and the sales figures (3, 4).",
      "Fig. 2 has the Figures (20% more)",
    )
  ) == "Figure 2"
}
