import ./helpers { cited, figures_in, marked, names_in }
import ./ranges { FigureNumber }

test "one figure is cited in many ways" {
  expect cited(
    each(
      "Figure 2",
      "(Fig. 2).",
      "FIG 2",
      "fig.2b",
      "Fig.\u{a0}2",
      "Fig.~2",
      "Fig. 2a–d",
      "Fig. 2(a)",
    )
  ) == "Figure 2"
}

test "a range is written in many ways" {
  expect cited(
    each(
      "Figs. 2–5",
      "Fig. 2-5 hold",
      "Figs 2--5",
      "Figures 2 – 5 hold",
      "Figures 2 to 5 hold",
      "(Fig. 2 to 5)",
      "Figures 2 through 5",
      "Figure 2 to Figure 5",
      "Fig. 2–Fig. 5",
      "Figs. 2c–5a",
      "Figs. 5–2",
      "Figs. 2(a)–5(b)",
    )
  ) == "Figures 2–5"
}

test "any range cites just the figures within it" (first: FigureNumber, length: u8) {
  last = min(first + length % 20, 999)
  figures = figures_in("As shown (Figs. {first}{each("–", "-", " to ")}{last}), it grew.")
  expect figures.map(figure => Int(figure.number))
    == List.filled_by(last - first + 1, at => first + at)
}

test "lists mix figures, ranges and panels" {
  expect cited("Figures 1, 3–5, and 8 show") == "Figures 1, 3–5 and 8"
  expect cited("Figures 1, 3, and 8 are maps") == "Figures 1, 3 and 8"
  expect cited("Figures 1, 3, 5 and 7 are maps") == "Figures 1, 3, 5 and 7"
  expect cited("Figs. 1, 3 are maps") == "Figures 1 and 3"
  expect cited("(Fig. 1,3,5)") == "Figures 1, 3 and 5"
  expect cited("Fig. 1a, b and 3c–e have") == "Figures 1 and 3"
  expect cited("Figure 1 and 3 show") == "Figures 1 and 3"
  expect cited("Figs. 1(a)–(c) and 3 (b) have") == "Figures 1 and 3"
}

test "other series are kept apart" {
  expect cited(each("Figs. S1–S3", "Figs. S1–3", "Supplementary Figs. 1–3", "Suppl. Fig. 1-3"))
    == "Figures S1–S3"
  expect cited("Figs. 2a, S4") == "Figure 2 and Figure S4"
  expect cited("Figs. 2–S4") == "Figure 2 and Figure S4"
  expect cited("Extended Data Fig. 4 and Fig. 1") == "Figure 1 and Extended Data Figure 4"
}

test "a number that belongs to the sentence isn't a figure" {
  expect cited(
    each(
      "In Fig. 2, 30 mice died",
      "(Fig. 2, 37 °C)",
      "Fig. 2, 4.5 mm",
      "Fig. 2, 1,200 cells",
      "Fig. 2 and 40% more",
      "Figure 2—10 plots in all",
      "Fig. 2 to 3 decimal places",
      "(Fig. 2, 2019)",
      "In Fig. 2, 3D models",
      "In Fig. 2, 10–20 cells",
      "In Fig. 2, 5-fold more",
    )
  ) == "Figure 2"
  expect cited("In Figs. 1 and 2, 30 mice died") == "Figures 1 and 2"
  expect cited("In Figs. 1–3, 30 mice died") == "Figures 1–3"
  expect cited("See Figs. 1–3, and 30 more") == "Figures 1–3"
}

test "these cite nothing here" {
  expect cited(
    each(
      "",
      "Fig.",
      "config 2",
      "two figures. 3 more",
      "Fig. 0",
      "figures 2019",
      "Fig. 3 of ref. 12",
      "Fig. 3b in Ito et al.",
    )
  ) == ""
}

expect cited("Compare Fig. 1 to Fig. 4") == "Figures 1 and 4"

test "a citation's place covers its own words and no more" {
  expect marked(
    "É (Figs. 2–4, 30 mice), Fig. 2c, a result, Fig. 3 (n = 5), (Extended Data Fig. 1b)"
  ) == ["Figs. 2–4", "Fig. 2c", "Fig. 3", "Extended Data Fig. 1b"]
}

test "citations never overlap, whatever the text" (picks: List<u8>) {
  pieces = ["Fig.", "Figures ", "1", "20", "S", "a", "–", ",", " and ", " to ", "(", ")", " ", "é"]
  text = picks.map(pick => "{pieces[pick % pieces.size]}").join("")
  var end = 0
  for citation in find_citations(text) {
    expect end <= citation.start and text.slice(citation.start, citation.end) is not none
    end = citation.end
  }
}

test "a range counts in full when the sentence goes on after it" {
  expect cited(
    each("Figs. 1, 2, 4–6 are maps", "Figs. 1–2, 4–6 have maps", "Figures 1, 2, 4 to 6 have maps")
  ) == "Figures 1, 2 and 4–6"
  expect cited(
    each(
      "See Figure 2 to 4 for maps",
      "Figure 2 through 4 contain maps",
      "Fig. 2 – 4 are maps",
      "Figs. 2, 3, 4 have maps",
    )
  ) == "Figures 2–4"
  expect cited("In Fig. 2, 3 in 10 died") == "Figure 2"
}

test "a list can go on after its and" {
  expect cited("Growth slowed (Figs. 1 and 2, 3–5).") == "Figures 1–5"
  expect cited(
    each(
      "Figs. 1 and 2, 3–5 track it",
      "See Figs. 1 and 2, and 3–5 too",
      "(Figs. 1 and 2, 3–5 (left))",
      "Thus Figs. 1 and 2, 3–5 are maps",
      "In Figs. 1 and 2, 3–5, 30 mice died",
    )
  ) == "Figures 1–5"
}

test "a list goes on after panels that are set apart or subdivided" {
  expect cited("(Figs. 1 A and 3 B)") == "Figures 1 and 3"
  expect cited("(Figs. 1, A and B, and 2C)") == "Figures 1 and 2"
  expect cited("(Figs. 1Ai–3C)") == "Figures 1–3"
}

test "a supplementary figure's number can come first" {
  expect cited("(S1 Fig)") == "Figure S1"
  expect cited("(S1 and S2 Figs)") == "Figures S1 and S2"
  expect cited("(S1–S3 Figs)") == "Figures S1–S3"
}

// One figure or range in a list. Its numbers are drawn as distances, so that the list runs upward.
type Distance = Int where 0 <= it <= 3
data Entry { gap: Distance, length: Distance, link: u8, dash: u8 }
type Entries = List<Entry> where 1 <= it.size <= 5

const list_links = [", ", " and ", ", and ", " & "]
const dashes = ["–", "-", " – ", " to ", " through "]

const panel_styles = [
  "", "a", "B–D", "a, c", "(b)", " (a, b)", " A", " b", " A–C", " A and B", ", A and B", ", A to C",
  "Ai", "Bii–iv", "A(ii)", "AB", "A′", "A1", " (top)", "B (white arrows)", "(a) (inset)",
]

// Returns a list as an author would write it, and the numbers that she means by it.
fn write_list(entries: Entries, prefix: Str, panels: Str) -> (Text, List<Int>) {
  var text = "", meant = List<Int>()
  for at, entry in entries {
    first = (meant.last() else 0) + 1 + entry.gap
    if at > 0 { text.add(list_links[entry.link % list_links.size]) }
    text.add("{prefix}{first}{panels}")
    if entry.length > 0 {
      text.add("{dashes[entry.dash % dashes.size]}{prefix}{first + entry.length}{panels}")
    }

    meant += List.filled_by(entry.length + 1, step => first + step)
  }

  (text, meant)
}

test "any list cites just what it names, however its panels are written" (entries: Entries) {
  for panels in panel_styles {
    (list, meant) = write_list(entries, "", panels)
    figures = meant.map(number => "Figure {number}")
    for text in ["It grew (Figs. {list}).", "Figures {list} show growth."] {
      expect (text, names_in(text)) == (text, figures)
    }

    with_table = "It grew (Figs. {list} and Table 9)."
    expect (with_table, names_in(with_table)) == (with_table, figures + ["Table 9"])
  }
}

test "any supplementary list cites the same with Figs before or after it" (entries: Entries) {
  for panels in ["", "A", "B–D"] {
    (list, meant) = write_list(entries, "S", panels)
    for text in ["It grew (Figs {list}).", "It grew ({list} Figs).", "See {list} Figs. 90 died."] {
      expect (text, names_in(text)) == (text, meant.map(number => "Figure S{number}"))
    }
  }
}

test "an amount or a name after a citation adds no figure, and isn't marked" {
  citation = each("Fig. 2", "Figs. 1 and 2", "Figs. 1, 2, and 4")
  after = each(
    "30 mice",
    "24 h",
    "300 K",
    "5mV",
    "10–20 cells",
    "2–3-fold",
    "3D models",
    "30 and 40 mice",
    "n = 5",
    "U-87 cells",
    "C-14",
    "T cells",
    "a 5-fold rise",
    "Movie S1",
  )
  expect marked("It grew ({citation}, {after}).") == [citation]
  expect marked("It grew ({citation}, Table S1).") == [citation, "Table S1"]
}

test "a new clause after a list's and isn't more of the list" {
  clause = each(
    "10, 20 and 30 mice died",
    "and 30 were lost",
    "S2 cells grew",
    "3 or 4 were lost",
    "10–20 were lost",
    "3–5 mice died",
  )
  expect cited("It's in Figs. 1 and 2, {clause}.") == "Figures 1 and 2"
}

test "an S number that belongs to something else isn't a figure" {
  expect cited(each("Table S1 Fig. 2 shows it", "(S1 Table, Fig 2)")) == "Figure 2 and Table S1"
  expect cited("(site S1 Fig. 2)") == "Figure 2"
  expect cited("(S1 and S2 Tables) has figures") == "Tables S1 and S2"
  expect cited("In S1, 3 figures were drawn") == ""
}

test "styles can be mixed in one citation" {
  expect cited("(Figs. 1 and 2, 3 A–5 B)") == "Figures 1–5"
  expect cited("See Fig 1 and S1 Fig. 30 mice died.") == "Figure 1 and Figure S1"
  expect cited(each("(S1 Fig–S3 Fig)", "(S1–3 Figs)")) == "Figures S1–S3"
  expect cited("Compare S1 Fig to S4 Fig") == "Figures S1 and S4"
  expect marked("(Figs. 1 A and 3 B), (Fig. 2, A to C), (Table S1 and S2 Fig).")
    == ["Figs. 1 A and 3 B", "Fig. 2, A to C", "Table S1", "S2 Fig"]
}

test "no other supplement is taken for a figure when it's listed with one" {
  link = each(", ", " and ", ", and ")
  (other, tables) = each(
    ("S2 Table", "Table S2"),
    ("S2 Text", ""),
    ("S2 Movie", ""),
    ("S2 and S3 Tables", "Table S2, Table S3"),
    ("S2–S4 Videos", ""),
  )
  for (figures, meant) in [("Fig 1", "Figure 1"), ("Fig 1, S1 Fig", "Figure 1, Figure S1")] {
    expect names_in("({figures}{link}{other})").join(", ") == "{meant}, {tables}".trim_suffix(", ")
  }
}

test "a range of figures keeps its end when tables are listed after it" {
  expect cited("(Figs. S1–S3, S4 Table)") == "Figures S1–S3 and Table S4"
  expect cited("(Figs. S1–S3, S1 and S2 Tables)") == "Figures S1–S3 and Tables S1 and S2"
}

test "an amount after a list's and isn't more figures" {
  expect cited(each("It grew (Figs. 1 and 2, 24h).", "See Figs. 1 and 2, 10–20 min after dosing."))
    == "Figures 1 and 2"
}

// # stands for a citation and what follows it. Each of these leads to a different rule.
const sentences = [
  "It grew (#).", "It grew (see #).", "It grew (#, n = 5).", "See #.", "See # after dosing.",
  "# after dosing, show growth.", "In # later, it grew.",
]

test "a measurement adds no figure, after any list and in any sentence" {
  citation = each(
    "Fig. 2",
    "Fig. 2a",
    "Figs. 1, 2",
    "Figs. 1–3",
    "Figs. 1 and 2",
    "Figs. 1a and 2b",
    "Figs. 1A–C",
    "Figs. 1a, b",
    "Figs. 1(a) and (b)",
  )
  amounts = [
    "24h", "24 h", "14d", "30s", "37C", "300K", "40x", "12–24h", "24–48 h", "24h, 48h",
    "24h and 48h", "5 min", "3–5 min", "10–20 min", "10 to 20 mg", "3–5 days", "4–8 °C", "10–20%",
    "5–10 µm", "2–3-fold",
  ]
  for sentence in sentences {
    for amount in amounts {
      text = sentence.replace("#", "{citation}, {amount}")
      expect (text, marked(text)) == (text, [citation])
    }
  }
}

test "nor does a count or a short time after a list's and" {
  citation = each("Figs. 1 and 2", "Figs. 1, 2, and 4", "Figs. S1 and S2")
  for sentence in sentences {
    for amount in ["6h", "7d", "6–8h", "3–5 mice", "10–20 cells", "6–8 and 10–12 min"] {
      text = sentence.replace("#", "{citation}, {amount}")
      expect (text, marked(text)) == (text, [citation])
    }
  }
}

test "after see, a range is an amount before any noun or unit at all" {
  noun = each("mmol", "Gy", "dpi", "kPa", "adult mice", "lux")
  expect cited("See Figs. 1 and 2, 10–20 {noun} each.") == "Figures 1 and 2"
}

test "a panel isn't lost for looking like a unit" {
  citation = each(
    "Figs. 1 and 2, 3h",
    "Figs. 1 and 2, 3–5d",
    "Figs. 1 and 2, 4C",
    "Figs. 1 and 2, 6H",
    "Figs. 1 and 2, 14a",
    "Figs. 1 and 2, 14d–f",
    "Figs. 1 and 2, S14d",
    "Figs. 1a and 2b, 6h",
    "Figs. 1 and 2b, 6h",
    "Figs. 1 and 24h",
    "Figs. 1, 24h",
    "Figs. 1a, 2b, 14d and 15a",
    "Figs. 1, 2, and 24h",
    "Figs. 22 and 23, 24h",
    "Fig. 1, 4d",
  )
  expect marked("It grew ({citation}).") == [citation]
}

test "a unit takes only its own numbers from a list" {
  expect cited(
    each(
      "See Figs. 1–2 and 3, and 10–20 min later it fell.",
      "See Figs. 1 and 2, 2–3, and 10 min later it fell.",
      "We drew Figs. 1, 2 and 3 days later.",
      "See the Figs. 1, 2, 3 MS spectra.",
    )
  ) == "Figures 1–3"
}

test "a range after a list's and is kept when no noun or unit follows it" {
  expect cited(
    each(
      "See Figs. 1 and 2, 10–12 for more.",
      "See Figs. 1 and 2, 10–12 on growth.",
      "See Figs. 1 and 2, 10–12 showing growth.",
      "See Figs. 1 and 2, 10–12 as well.",
      "See Figs. 1 and 2, 10–12 [7].",
      "See Figs. 1 and 2, 10–12 insets.",
      "Figs. 1 and 2, 10–12 address it.",
      "Figs. 1 and 2, 10–12 thus agree.",
      "Figs. 1 and 2, 10–12 do too.",
    )
  ) == "Figures 1, 2 and 10–12"
  expect cited("See Figs. 1 and 2, 10–12 and Table 1.") == "Figures 1, 2 and 10–12 and Table 1"
}

test "a figure outside the main series doesn't cite the main one with its number" {
  expect cited("It grew (Supporting Figure 2).") == "Figure S2"
  expect cited("It grew (Ext. Data Fig. 2).") == "Extended Data Figure 2"
  expect cited("It grew (Appendix Figure 2).") == ""
}

test "a tilde is a space, a dash or the word about" {
  expect cited(each("(Figs.~1,~2~and~3)", "Figs.~1 to~3", "Figs. 1~3", "Fig. 1~Fig. 3"))
    == "Figures 1–3"
  expect cited("(Fig. 2, ~30)") == "Figure 2"
}

test "a range is whole in any series, and before any usual verb" {
  expect cited("(Supplementary Fig. 1–Fig. 3)") == "Figures S1–S3"
  expect cited(each("Figure 1 to 4 indicate growth.", "(Figs. 1 through to 4)")) == "Figures 1–4"
}

test "a range cites all within it, whatever its series, its dash and its sentence" {
  (series, meant) = each(
    ("", "Figures 2–5"),
    ("Supplementary ", "Figures S2–S5"),
    ("Extended Data ", "Extended Data Figures 2–5"),
  )
  more_dashes = ["---", "―", "－", "～", " up to ", " through to ", ", …, ", ", ..., "]
  for dash in dashes.list() + more_dashes {
    for range in [
      "Figs. 2{dash}5",
      "Figure 2{dash}5",
      "Fig. 2{dash}Fig. 5",
      "Fig. 2{dash}{series}Fig. 5",
    ] {
      for sentence in ["It grew (#).", "# indicate it.", "# clearly show it.", "In # we see it."] {
        text = sentence.replace("#", "{series}{range}")
        expect (text, cited(text)) == (text, "{meant}")
      }
    }
  }
}

test "a list goes on after a note or a semicolon" {
  expect cited(each("Figs. 1 (top) and 2 (bottom) show it.", "It grew (Figs. 1A; 2B)."))
    == "Figures 1 and 2"
  expect cited("(Fig. 1 and 2 and Table 1)") == "Figures 1 and 2 and Table 1"
}

test "a list with panels can have semicolons, and places between commas" (entries: Entries) {
  (list, meant) = write_list(entries, "", each("a", "B–D", "A,C"))
  for varied in [list.replace(", ", "; "), list.replace(", ", ", top, ")] {
    expect (varied, names_in("It grew (Figs. {varied})."))
      == (varied, meant.map(it => "Figure {it}"))
  }
}

test "what else follows a note or a semicolon adds no figure, and a note hides none" {
  after = each(
    "; 12, 13",
    "; 30 mice",
    "; 24h",
    "; 3D models",
    "; S2 cells",
    " (top), 30 mice",
    " (top), 30 (60%) died",
  )
  expect cited("It grew (Figs. 1A and 2B{after}).") == "Figures 1 and 2"
  expect cited("Figs. 1 (see Fig. 5) and more") == "Figures 1 and 5"
}

test "what's counted after a citation isn't a figure" {
  expect cited(
    each(
      "In Figs. 2(a) and (b), 100 samples are drawn.",
      "It grew (Figs. 2A–C, 10–20 min).",
      "In Figure 2, 10, 20 and 30 mice died.",
      "As shown in Fig. 2a, 3D models agree.",
      "In Fig. 2, S2 cells grew.",
    )
  ) == "Figure 2"
  expect cited("Figs. 1 and 2, 10–20 Gy each, show it.") == "Figures 1 and 2"
}

test "the clause after an opening phrase adds no figure, whatever the phrase cites" {
  citation = each(
    "Fig. 2",
    "Fig. 2a",
    "Figs. 2A–C",
    "Figs. 2a and b",
    "Figs. 1, 2",
    "Figs. 1–3",
    "Figs. 1, 3, 5",
    "Figs. S1, S2",
  )
  clauses = [
    "30 mice died", "8 adult mice died", "41 of 48 died", "10–20 cells grew", "8 were lost",
    "95% died", "8-week-old mice died", "293T cells grew", "8.5 mg sufficed", "8,200 cells grew",
  ]
  for lead in ["In", "From", "As shown in", "As can be seen from"] {
    for clause in clauses {
      text = "It fell. {lead} {citation}, {clause}."
      expect (text, marked(text)) == (text, [citation])
    }

    // Nor is a figure lost when the phrase has no comma to close it.
    for clause in [
      "we see it",
      "the mice died",
      "it grew",
      "below, it grew",
    ] {
      text = "{lead} {citation} {clause}."
      expect (text, marked(text)) == (text, [citation])
    }

    expect marked("{lead} {citation} and Table 1, it grew.") == [citation, "Table 1"]
  }
}

test "a label in brackets isn't another paper, and a named paper is" {
  expect cited("It's in Fig. 3 in [Ca2+] units.") == "Figure 3"
  expect cited(each("As in Fig. 3 of Ito (2019).", "(Ito 2019, their Fig. 3)")) == ""
}

test "a figure is another paper's just when the words around it name that paper" {
  (citation, link) = (each("Fig. 3", "Figure 3b", "Figs. 3–5", "Fig. S3"), each("of", "in", "from"))
  papers = [
    "ref. 12",
    "Refs. 12 and 13",
    "reference 12",
    "[12]",
    "[12, 13]",
    "[12–14]",
    "[Ito19]",
    "[Ito et al., 2019]",
    "Ito et al.",
    "van Dijk et al.",
    "Ito (2019)",
    "Ito (2019a)",
    "Ito and Ruiz (2019)",
    "Ito & Ruiz [2019]",
  ]
  for paper in papers {
    expect (paper, marked("See {citation} {link} {paper} too.")) == (paper, [])
  }

  others = [
    "[Ca2+] units", "[3H]thymidine uptake", "[0, 1]", "reference to it", "Norway (top)",
    "summer (2019)", "Norway (2019–2021)", "agreement with Ito et al.", "mice (Ito et al., 2019)",
  ]
  for other in others {
    expect (other, marked("See {citation} {link} {other} too.")) == (other, [citation])
  }

  expect marked("(Ito 2019, their {citation}; Ruiz 2020, {citation} therein)").is_empty()
}

expect cited("(supporting information Fig. 2)") == "Figure S2"

expect cited(each("In Fig. 1, 2, 30 mice died.", "In Fig. 1 and 2, 30 mice died."))
  == "Figures 1 and 2"

test "a range that starts at a panel is whole, whatever ends it and wherever it stands" {
  list = each("Fig. 1,", "Figs. 1, 2,", "Figs. 1 and 2,", "Figs. 1a–c,", "Figs. 1, 2, and")
  frames = sentences.list() + ["In # kelp grows.", "It's in #, and 10–20 min later it fell."]
  for start in ["5a", "5B", "5C", "5f", "5(a)", "5 A", "5a, b", "5Ai"] {
    for end in ["–12d", "-12h", " to 12g", " – 12K", "–12b", "–12"] {
      for frame in frames {
        text = frame.replace("#", "{list} {start}{end}")
        numbers = figures_in(text).map(figure => Int(figure.number)).filter(number => number > 2)
        expect (text, numbers) == (text, [5, 6, 7, 8, 9, 10, 11, 12])
      }
    }
  }
}

test "a range that starts at a unit is still an amount" {
  amount = each("5d–12d", "12h–24h", "4C–37C", "5 C–20 C", "5min–20min", "5x–40x")
  expect cited("It grew (Figs. 1, 2, {amount}).") == "Figures 1 and 2"
}

expect cited("In Fig. 1, {each("2D–3D", "5 A–10 A", "1e-5")} steps were used.") == "Figure 1"

test "any list cites the same with brackets around its numbers" (entries: Entries) {
  for (prefix, inside, outside) in [
    ("", "", ""), ("S", "", ""), ("", "b", ""), ("", "", "(a–c)"), ("", "", " (top)"),
  ] {
    (plain, meant) = write_list(entries, prefix, inside + outside)
    for list in [write_list(entries, "({prefix}", "{inside}){outside}").0, "({plain})"] {
      for text in ["It grew (Figs. {list}).", "Figures {list} show it.", "See figures {list}."] {
        expect (text, names_in(text)) == (text, meant.map(number => "Figure {prefix}{number}"))
      }
    }
  }
}

expect cited(each("Fig.(1)–Fig.(3)", "Fig. 1 to Fig. (3)", "Figs. (1)–3")) == "Figures 1–3"
expect cited("(Extended Data figure (2))") == "Extended Data Figure 2"

test "other brackets add no figure" {
  expect cited(
    each(
      "Fig. 2 (12)",
      "Fig. (2) (12)",
      "Fig. 2 and (3).",
      "Fig. (2) and Eq. (3)",
      "In Fig. (2), 30 mice died",
      "Fig. (2.1)",
      "Fig. (2), like Fig. (3) of ref. 12",
      "Fig. 2 has this figure (12) and the sales figures (3, 4).",
      "Fig. 2 has the Figures (20% more)",
    )
  ) == "Figure 2"
}

test "tables are cited singly, in lists and in ranges, in each series" {
  (text, meant) = each(
    ("Tables 1–3 show it.", "Tables 1–3"),
    ("(TABLE~2b)", "Table 2"),
    ("(Table S2)", "Table S2"),
    ("(S1 Table)", "Table S1"),
    ("(S1–S3 Tables)", "Tables S1–S3"),
    ("Supplementary Tables 1 and 2", "Tables S1 and S2"),
    ("(Extended Data Table 1–Table 3)", "Extended Data Tables 1–3"),
    ("Tables (1) and (3)", "Tables 1 and 3"),
    ("In Table 2, 30 mice died.", "Table 2"),
    ("In Tables S1 and S2 figures in bold are means.", "Tables S1 and S2"),
    ("See Table 3 of ref. 12, their Table 4 and Appendix Table 5.", ""),
    ("It's in the Table. 3 died.", ""),
  )
  expect cited(text) == meant
}

test "any list of tables is read as that list of figures is" (entries: Entries) {
  for (prefix, panels) in [("", ""), ("", "a"), ("", " B"), ("S", "")] {
    list = write_list(entries, prefix, panels).0
    for naming in ["@ {list}", "@s {list}", "Supplementary @s {list}", "{list} @s"] {
      for after in ["", ", 30 mice", ", 24h", " and 7", " of ref. 12", " about here"] {
        for sentence in sentences {
          text = sentence.replace("#", naming + after)
          as_figures =
            names_in(text.replace("@", "Figure")).map(it => it.replace("Figure", "Table"))
          expect (text, names_in(text.replace("@", "Table"))) == (text, as_figures)
        }
      }
    }
  }
}

// @ stands for a noun.
const namings = [
  "@ 2", "@ 7", "@s 1–3", "@s 4 and 5", "@ S6", "@s S1 and S2", "@s S1–S3", "Supplementary @ 1",
  "Extended Data @s 1–2", "S3 @", "S8 and S9 @s", "S7–S9 @", "S7–9 @s",
]

test "figures and tables that are listed together cite just what each would alone" {
  (first_noun, second_noun) = each(("Figure", "Table"), ("Table", "Figure"), ("Table", "Fig"))
  for link in [", ", "; ", " and ", ", and ", "–", " to "] {
    for first in namings.map(it => it.replace("@", first_noun)) {
      for second in namings.map(it => it.replace("@", second_noun)) {
        // In "Figure S6–S8 and S9 Tables", nothing says whose the range is.
        if link is "–" | " to " and first.contains(" S") and second.bytes is ['S', '0'..='9', ..] {
          continue
        }

        text = "It grew ({first}{link}{second})."
        expect (text, names_in(text)) == (text, names_in(first) + names_in(second))
      }
    }
  }
}

expect cited("(Figure S1–S3 Table)") == "Figure S1 and Table S3"

test "in lower case, a table is only cited where it opens a phrase or follows a small word" {
  expect cited(
    each("(table 2)", "(Ito; table 2)", "as table 2 shows", "in table (2)", "It fell. table 2")
  ) == "Table 2"
  expect cited(each("(supplementary table 2)", "the S2 table")) == "Table S2"
  expect cited("(Fig. 1-table 3)") == "Figure 1 and Table 3"
  expect cited(
    each(
      "the water table 2 m down",
      "the water-table 2 m down",
      "a 2 × 2 table (12)",
      "water tables 1–3 m down",
      "It was stable 2 days later.",
    )
  ) == ""
}

test "a note in mid-paragraph places all the figures and tables that it lists" {
  names =
    each("Table 2", "Table 2 and Table 3", "Fig. 2 and Table 2", "Tables 2, 3 and 4 and Fig. 2")
  note = each("[# about here]", "(insert # here)").replace("#", names)
  expect cited("It grew (Table 1). {note} It fell (Fig. 1).") == "Figure 1 and Table 1"
}

// # stands for a citation. No range in these can be an amount, though the word after it is unusual.
const plain_sentences = [
  "# list the sites.", "It fell. # track the loss.", "# lists them.", "They vary, and # list them.",
  "The loss is seen in # as a dip.", "See # on growth.", "In # kelp grows.", "# tracks the loss.",
  "# reveals that it fell.",
]

test "a range is whole, whatever joins its ends and whatever is listed before it" (gap: Distance) {
  noun = each("Figure", "Table")
  leads = [
    (" ", 0), ("s ", 0), ("s 1, ", 1), ("s 1 and ", 1), ("s 1, and ", 1), ("s 1, 2 and ", 2),
    ("s 1, 2, and ", 2), ("s 1, 2, or ", 2), ("s 1–2 and ", 2), ("s 1–2, and ", 2),
  ]
  for (lead, count) in leads {
    first = count + 1 + gap
    meant = (List.filled_by(count, at => at + 1) + [first, first + 1, first + 2]).map(
      number => "{noun} {number}"
    )
    for link in [" to ", " through to ", " through ", "–"] {
      for sentence in plain_sentences {
        text = sentence.replace("#", "{noun}{lead}{first}{link}{first + 2}")
        expect (text, names_in(text)) == (text, meant)
      }
    }
  }
}

test "an amount after to is no range, even where a range could stand" {
  citation = each("Table 2", "Tables 1, 2, and 4")
  for sentence in ["We cut #.", "# is enough.", "We cut the means shown in #."] {
    for amount in ["7 decimal places", "7 significant digits", "30 rows"] {
      text = sentence.replace("#", "{citation} to {amount}")
      expect (text, marked(text)) == (text, [citation])
    }
  }

  expect cited("Table 2 to {each("50%", "30 min")} is enough.") == "Table 2"
}

test "nor is an amount that belongs to the rest of its sentence" {
  (text, meant) = each(
    ("It's in Figs. 1–3, and 10 to 20 adult mice died.", "Figures 1–3"),
    ("It's in Figs. 1–3, and 10 to 20 of them died.", "Figures 1–3"),
    ("In Fig. 1, 3 to 5 each died.", "Figure 1"),
    ("As shown in Fig. 1 to 3 decimal places, it fell.", "Figure 1"),
    ("In Fig. 1 up to 30 adult mice died.", "Figure 1"),
    ("We scaled the values in Fig. 1 to 100 as a baseline.", "Figure 1"),
    ("We cut the means shown in Fig. 1 to 2 or 3 digits.", "Figure 1"),
  )
  expect cited(text) == meant
}
