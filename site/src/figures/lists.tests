// A list cites all that it names. Those that end in an amount are in amounts.tests.
import ./helpers { Entries, cited, marked, names_in, write_list }

test "lists mix figures, ranges and panels" {
  expect cited("Figures 1, 3–5, and 8 show") == "Figures 1, 3–5 and 8"
  expect cited("Figures 1, 3, and 8 are maps") == "Figures 1, 3 and 8"
  expect cited("Figures 1, 3, 5 and 7 are maps") == "Figures 1, 3, 5 and 7"
  expect cited("Figs. 1, 3 are maps") == "Figures 1 and 3"
  expect cited("(Fig. 1,3,5)") == "Figures 1, 3 and 5"
  expect cited("Fig. 1a, b and 3c–e have") == "Figures 1 and 3"
  expect cited("Figure 1 and 3 show") == "Figures 1 and 3"
  expect cited("Figs. 1(a)–(c) and 3 (b) have") == "Figures 1 and 3"
}

test "a list can go on after its and" {
  expect cited("Growth slowed (Figs. 1 and 2, 3–5).") == "Figures 1–5"
  expect cited(
    each(
      "Figs. 1 and 2, 3–5 track it",
      "See Figs. 1 and 2, and 3–5 too",
      "(Figs. 1 and 2, 3–5 (left))",
      "Thus Figs. 1 and 2, 3–5 are maps",
      "In Figs. 1 and 2, 3–5, 30 mice died",
    )
  ) == "Figures 1–5"
}

const panel_styles = [
  "", "a", "B–D", "a, c", "(b)", " (a, b)", " A", " b", " A–C", " A and B", ", A and B", ", A to C",
  "Ai", "Bii–iv", "A(ii)", "AB", "A′", "A1", " (top)", "B (white arrows)", "(a) (inset)",
]

test "any list cites just what it names, however its panels are written" (entries: Entries) {
  for panels in panel_styles {
    (list, meant) = write_list(entries, "", panels)
    figures = meant.map(number => "Figure {number}")
    for text in ["It grew (Figs. {list}).", "Figures {list} show growth."] {
      expect (text, names_in(text)) == (text, figures)
    }

    with_table = "It grew (Figs. {list} and Table 9)."
    expect (with_table, names_in(with_table)) == (with_table, figures + ["Table 9"])
  }
}

test "a list goes on after panels that are set apart or subdivided" {
  expect cited("(Figs. 1 A and 3 B)") == "Figures 1 and 3"
  expect cited("(Figs. 1, A and B, and 2C)") == "Figures 1 and 2"
  expect cited("(Figs. 1Ai–3C)") == "Figures 1–3"
}

test "a panel isn't lost for looking like a unit" {
  citation = each(
    "Figs. 1 and 2, 3h",
    "Figs. 1 and 2, 3–5d",
    "Figs. 1 and 2, 4C",
    "Figs. 1 and 2, 6H",
    "Figs. 1 and 2, 14a",
    "Figs. 1 and 2, 14d–f",
    "Figs. 1 and 2, S14d",
    "Figs. 1a and 2b, 6h",
    "Figs. 1 and 2b, 6h",
    "Figs. 1 and 24h",
    "Figs. 1, 24h",
    "Figs. 1a, 2b, 14d and 15a",
    "Figs. 1, 2, and 24h",
    "Figs. 22 and 23, 24h",
    "Fig. 1, 4d",
  )
  expect marked("It grew ({citation}).") == [citation]
}

test "a list goes on after an aside or a semicolon" {
  expect cited(each("Figs. 1 (top) and 2 (bottom) show it.", "It grew (Figs. 1A; 2B)."))
    == "Figures 1 and 2"
  expect cited("(Fig. 1 and 2 and Table 1)") == "Figures 1 and 2 and Table 1"
}

test "a list with panels can have semicolons, and places between commas" (entries: Entries) {
  (list, meant) = write_list(entries, "", each("a", "B–D", "A,C"))
  for varied in [list.replace(", ", "; "), list.replace(", ", ", top, ")] {
    expect (varied, names_in("It grew (Figs. {varied})."))
      == (varied, meant.map(it => "Figure {it}"))
  }
}

test "what else follows an aside or a semicolon adds no figure, and an aside hides none" {
  after = each(
    "; 12, 13",
    "; 30 mice",
    "; 24h",
    "; 3D models",
    "; S2 cells",
    " (top), 30 mice",
    " (top), 30 (60%) died",
  )
  expect cited("It grew (Figs. 1A and 2B{after}).") == "Figures 1 and 2"
  expect cited("Figs. 1 (see Fig. 5) and more") == "Figures 1 and 5"
}

test "styles can be mixed in one citation" {
  expect cited("(Figs. 1 and 2, 3 A–5 B)") == "Figures 1–5"
  expect cited("See Fig 1 and S1 Fig. 30 mice died.") == "Figure 1 and Figure S1"
  expect cited(each("(S1 Fig–S3 Fig)", "(S1–3 Figs)")) == "Figures S1–S3"
  expect cited("Compare S1 Fig to S4 Fig") == "Figures S1 and S4"
  expect marked("(Figs. 1 A and 3 B), (Fig. 2, A to C), (Table S1 and S2 Fig).")
    == ["Figs. 1 A and 3 B", "Fig. 2, A to C", "Table S1", "S2 Fig"]
}
