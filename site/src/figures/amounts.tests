// A number that counts or measures something isn't a figure's.
import ./helpers { cited, marked, sentences }

test "a number that belongs to the sentence isn't a figure" {
  expect cited(
    each(
      "In Fig. 2, 30 mice died",
      "(Fig. 2, 37 °C)",
      "Fig. 2, 4.5 mm",
      "Fig. 2, 1,200 cells",
      "Fig. 2 and 40% more",
      "Figure 2—10 plots in all",
      "Fig. 2 to 3 decimal places",
      "(Fig. 2, 2019)",
      "In Fig. 2, 3D models",
      "In Fig. 2, 10–20 cells",
      "In Fig. 2, 5-fold more",
    )
  ) == "Figure 2"
  expect cited("In Figs. 1 and 2, 30 mice died") == "Figures 1 and 2"
  expect cited("In Figs. 1–3, 30 mice died") == "Figures 1–3"
  expect cited("See Figs. 1–3, and 30 more") == "Figures 1–3"
}

test "what's counted after a citation isn't a figure" {
  expect cited(
    each(
      "In Figs. 2(a) and (b), 100 samples are drawn.",
      "It grew (Figs. 2A–C, 10–20 min).",
      "In Figure 2, 10, 20 and 30 mice died.",
      "As shown in Fig. 2a, 3D models agree.",
      "In Fig. 2, S2 cells grew.",
    )
  ) == "Figure 2"
  expect cited("Figs. 1 and 2, 10–20 Gy each, show it.") == "Figures 1 and 2"
}

test "an amount or a name after a citation adds no figure, and isn't marked" {
  citation = each("Fig. 2", "Figs. 1 and 2", "Figs. 1, 2, and 4")
  after = each(
    "30 mice",
    "24 h",
    "300 K",
    "5mV",
    "10–20 cells",
    "2–3-fold",
    "3D models",
    "30 and 40 mice",
    "n = 5",
    "U-87 cells",
    "C-14",
    "T cells",
    "a 5-fold rise",
    "Movie S1",
  )
  expect marked("It grew ({citation}, {after}).") == [citation]
  expect marked("It grew ({citation}, Table S1).") == [citation, "Table S1"]
}

test "a measurement adds no figure, after any list and in any sentence" {
  citation = each(
    "Fig. 2",
    "Fig. 2a",
    "Figs. 1, 2",
    "Figs. 1–3",
    "Figs. 1 and 2",
    "Figs. 1a and 2b",
    "Figs. 1A–C",
    "Figs. 1a, b",
    "Figs. 1(a) and (b)",
  )
  amounts = [
    "24h", "24 h", "14d", "30s", "37C", "300K", "40x", "12–24h", "24–48 h", "24h, 48h",
    "24h and 48h", "5 min", "3–5 min", "10–20 min", "10 to 20 mg", "3–5 days", "4–8 °C", "10–20%",
    "5–10 µm", "2–3-fold",
  ]
  for sentence in sentences {
    for amount in amounts {
      text = sentence.replace("#", "{citation}, {amount}")
      expect (text, marked(text)) == (text, [citation])
    }
  }
}

test "a unit takes only its own numbers from a list" {
  expect cited(
    each(
      "See Figs. 1–2 and 3, and 10–20 min later it fell.",
      "See Figs. 1 and 2, 2–3, and 10 min later it fell.",
      "We drew Figs. 1, 2 and 3 days later.",
      "See the Figs. 1, 2, 3 MS spectra.",
    )
  ) == "Figures 1–3"
}

test "an amount after a list's and isn't more figures" {
  expect cited(each("It grew (Figs. 1 and 2, 24h).", "See Figs. 1 and 2, 10–20 min after dosing."))
    == "Figures 1 and 2"
}

test "nor does a count or a short time after a list's and" {
  citation = each("Figs. 1 and 2", "Figs. 1, 2, and 4", "Figs. S1 and S2")
  for sentence in sentences {
    for amount in ["6h", "7d", "6–8h", "3–5 mice", "10–20 cells", "6–8 and 10–12 min"] {
      text = sentence.replace("#", "{citation}, {amount}")
      expect (text, marked(text)) == (text, [citation])
    }
  }
}

test "a new clause after a list's and isn't more of the list" {
  clause = each(
    "10, 20 and 30 mice died",
    "and 30 were lost",
    "S2 cells grew",
    "3 or 4 were lost",
    "10–20 were lost",
    "3–5 mice died",
  )
  expect cited("It's in Figs. 1 and 2, {clause}.") == "Figures 1 and 2"
}

test "the clause after an opening phrase adds no figure, whatever the phrase cites" {
  citation = each(
    "Fig. 2",
    "Fig. 2a",
    "Figs. 2A–C",
    "Figs. 2a and b",
    "Figs. 1, 2",
    "Figs. 1–3",
    "Figs. 1, 3, 5",
    "Figs. S1, S2",
  )
  clauses = [
    "30 mice died", "8 adult mice died", "41 of 48 died", "10–20 cells grew", "8 were lost",
    "95% died", "8-week-old mice died", "293T cells grew", "8.5 mg sufficed", "8,200 cells grew",
  ]
  for lead in ["In", "From", "As shown in", "As can be seen from"] {
    for clause in clauses {
      text = "It fell. {lead} {citation}, {clause}."
      expect (text, marked(text)) == (text, [citation])
    }

    // Nor is a figure lost when the phrase has no comma to close it.
    for clause in [
      "we see it",
      "the mice died",
      "it grew",
      "below, it grew",
    ] {
      text = "{lead} {citation} {clause}."
      expect (text, marked(text)) == (text, [citation])
    }

    expect marked("{lead} {citation} and Table 1, it grew.") == [citation, "Table 1"]
  }
}

expect cited(each("In Fig. 1, 2, 30 mice died.", "In Fig. 1 and 2, 30 mice died."))
  == "Figures 1 and 2"

test "after see, a range is an amount before any noun or unit at all" {
  noun = each("mmol", "Gy", "dpi", "kPa", "adult mice", "lux")
  expect cited("See Figs. 1 and 2, 10–20 {noun} each.") == "Figures 1 and 2"
}

test "a range that starts at a unit is still an amount" {
  amount = each("5d–12d", "12h–24h", "4C–37C", "5 C–20 C", "5min–20min", "5x–40x")
  expect cited("It grew (Figs. 1, 2, {amount}).") == "Figures 1 and 2"
}

expect cited("In Fig. 1, {each("2D–3D", "5 A–10 A", "1e-5")} steps were used.") == "Figure 1"

test "an amount after to is no range, even where a range could stand" {
  citation = each("Table 2", "Tables 1, 2, and 4")
  for sentence in ["We cut #.", "# is enough.", "We cut the means shown in #."] {
    for amount in ["7 decimal places", "7 significant digits", "30 rows"] {
      text = sentence.replace("#", "{citation} to {amount}")
      expect (text, marked(text)) == (text, [citation])
    }
  }

  expect cited("Table 2 to {each("50%", "30 min")} is enough.") == "Table 2"
}

test "nor is an amount that belongs to the rest of its sentence" {
  (text, meant) = each(
    ("It's in Figs. 1–3, and 10 to 20 adult mice died.", "Figures 1–3"),
    ("It's in Figs. 1–3, and 10 to 20 of them died.", "Figures 1–3"),
    ("In Fig. 1, 3 to 5 each died.", "Figure 1"),
    ("As shown in Fig. 1 to 3 decimal places, it fell.", "Figure 1"),
    ("In Fig. 1 up to 30 adult mice died.", "Figure 1"),
    ("We scaled the values in Fig. 1 to 100 as a baseline.", "Figure 1"),
    ("We cut the means shown in Fig. 1 to 2 or 3 digits.", "Figure 1"),
  )
  expect cited(text) == meant
}
