import ./citations { find_citations }

fn named(text: Str) -> Text { find_other_names(text).join(", ") }

test "a name is spelled one way, without its panels" {
  expect named(each("Fig. A1b shows", "(FIGURE A1)", "fig.~a1", "Figure A1 (top), 30 mice"))
    == "Figure A1"
  expect named(each("eFig. 3A", "In eFigure 3, 30 mice died", "In eFigure 3, 10–20 mice died"))
    == "eFigure 3"
}

test "a list or a range gives each of its names, in any series" {
  (lead, prefix) = each(
    ("Figure", "A"),
    ("Figure", "A."),
    ("Figure", "S-"),
    ("Figure", "EV"),
    ("eFigure", ""),
    ("Appendix Figure", ""),
  )
  for list in [
    "#1, #2 and #3", "#1–#3", "#1–3", "#1 to #3", "#1 (top) and #2–#3", "#1a, #2b, #3c",
  ] {
    for sentence in ["It grew (@).", "@ have more."] {
      text = sentence.replace("@", "{lead}s {list.replace("#", prefix)}")
      expect (text, find_other_names(text)) == (text, [1, 2, 3].map(it => "{lead} {prefix}{it}"))
    }
  }
}

test "a name is found in a list of figures that are checked" {
  expect named(each("(Figs. 1, S2 and A1)", "(Fig. 2 and A1)", "Figs. 1–3, A1 show it."))
    == "Figure A1"
}

test "figures that are checked, another paper's and ordinary words give no name" {
  expect named(
    each(
      "(Figs. 1, A and B, and S2C)",
      "(Figs. 2A1 and A2)",
      "(Fig.1 and Fig.2 and Eq.3)",
      "(Figs. 1 and 2, U-87 cells)",
      "(Fig. 2, P14)",
      "Fig. 1 and T2-weighted images",
      "Figure 2 - T1, T2 and T3",
      "Supplementary Appendix Figure 1 and Appendix Figure S1",
      "S1 Fig. A map",
      "See S1–S3 Figs. CD4 cells died.",
      "Figure A1 of Ito (2019)",
      "Figure Legends",
      "In this figure I show 3 mice, and the figure is 4.",
      "config 2",
    )
  ) == ""
}

expect named(each("Figs. (A1) and (A2)", "Figs. (1, A1–A2)")) == "Figure A1, Figure A2"
expect named("Fig. (A.1), Fig. (S-1) and Fig. S0") == "Figure A.1, Figure S-1, Figure S0"
expect named("Figs. A3–A1") == "Figure A3, Figure A2, Figure A1"
expect named("Appendix Fig. (1) and eFigure (3)") == "Appendix Figure 1, eFigure 3"

test "any jumble of names and brackets can be read, and its citations marked" (picks: List<u8>) {
  pieces = [
    "Fig. ", "Figs. (", "eFigure ", "Appendix ", "A", "S", "IV", "1", "20", "(", ")", "-", ".",
    ", ", " and ", "é", "Table ", "Tables (", "eTable ", "b",
  ]
  text = picks.map(pick => "{pieces[pick % pieces.size]}").join("")
  expect find_other_names(text).all(name => name.contains("Figure ") or name.contains("Table "))

  var end = 0
  for citation in find_citations(text) {
    expect end <= citation.start and text.slice(citation.start, citation.end) is not none
    end = citation.end
  }
}

test "a table's name is spelled as a figure's is" {
  (text, meant) = each(
    ("(Table A1b)", "Table A1"),
    ("Tables EV1–EV3", "Table EV1, Table EV2, Table EV3"),
    ("eTables 1 and 2", "eTable 1, eTable 2"),
    ("eTable (2) and sTable 3", "eTable 2, sTable 3"),
    ("Appendix Table 1 and appendix table 2", "Appendix Table 1, Appendix Table 2"),
    ("(Tables I and A1; Fig. A1 and Table B.2)", "Table A1, Figure A1, Table B.2"),
  )
  expect named(text) == meant
}

test "a numeral that isn't read is a name that can't be checked" {
  name = each(
    "Table XL",
    "Table IIII",
    "Table SII",
    "Supplementary Table II",
    "Appendix Table IV",
    "Figure IV",
  )
  expect named("It grew ({name}).") == name
}

test "tables that are checked, another paper's and ordinary words give no name" {
  expect named(
    each(
      "(Tables I–IV, S2 and 7)",
      "In Table II, I show it.",
      "S1 Table A map",
      "Table A1 of Ito (2019)",
      "Table Legends",
      "the table I made",
      "the water table T1",
      "It was stable 2 days later. Stable 13C rose. STABLE 15N",
    )
  ) == ""
}
