// What the page makes of the lists and ranges in a pasted manuscript.
import test_tabs { css }
import ../../helpers {
  five_captions, is_ready, open_paper, paste_over, problems, type_paper, verdicts,
}

with test_tabs

test "every figure in a list is cited, and a count after it isn't" {
  tab = type_paper("Growth slowed (Figs. 1 and 2, 3–5).", five_captions)
  expect verdicts(tab) == List.filled(5, "In order")
  paste_over(tab, "Manuscript text", "Growth slowed (Figs. 1Ai–3C).")
  expect verdicts(tab) == ["In order", "In order", "In order", "Uncited", "Uncited"]
  paste_over(tab, "Manuscript text", "In Figs. 1 and 2, 30 mice died.")
  expect verdicts(tab) == ["In order", "In order", "Uncited", "Uncited", "Uncited"]
  paste_over(
    tab,
    "Manuscript text",
    "It grew (Figs. 1, A and B, and 2C) and fell (Figs. 3 A and 5 B).",
  )
  expect verdicts(tab) == ["In order", "In order", "In order", "Uncited", "In order"]
}

test "a range of panels isn't lost for ending in a letter that may be a unit" {
  captions = List.filled_by(12, at => "Figure S{at + 1}. Kelp.").join("\n")
  tab = open_paper("It grew (Supplementary Figs. 1, 2, 5a–12d).", figures: 2, captions: captions)
  tab.type("Main figures declared", "0")
  expect tab.texts(css(".memo li")) == ["Figures S3 and S4 are never cited."]
}

test "a range with to counts in full, after a serial comma or a singular" {
  set_time_limit(2m)
  text = "It grew (Figs. 1–3). The loss is seen in Figures 1, 2, and 4 to 6 as a dip."
  tab = open_paper(text, figures: 4, tables: 0)
  expect problems(tab) == ["Figures 5 and 6 are missing from the captions."] and not is_ready(tab)
  expect is_ready(open_paper(text, figures: 6, tables: 0))
  tables = "It grew (Fig. 1). Table 1 to 3 list the sites. Tables 1, 2, and 4 to 6 list the rest."
  expect is_ready(open_paper(tables, tables: 6))
  expect is_ready(open_paper("In Fig. 1, 3 to 5 mice died.", tables: 0))
}

test "in mid-sentence, a range with to needs a plural or a usual word after it" {
  singular = open_paper("It grew (Fig. 1). We put Table 1 to 3 online.", tables: 3)
  expect problems(singular) == ["Tables 2 and 3 are never cited."]
  expect is_ready(open_paper("It grew (Fig. 1). We put Tables 1 to 3 online.", tables: 3))
}

test "a figure's number can be in brackets" {
  tab = open_paper(
    "It grew (Figs. (1)–(5)). Fig. (1) has more.",
    figures: 2,
    captions: five_captions,
  )
  tab.type("Main figures declared", "5")
  expect verdicts(tab) == List.filled(5, "In order")
  expect tab.texts(css(".desk mark")) == ["Figs. (1)–(5)", "Fig. (1)"]
}

test "supplementary figures are cited and captioned as journals ask" {
  tab = type_paper(
    "It grew (Fig 1 and S1 Fig) and fell (S2–S4 Figs).",
    "Fig 1. Kelp.\nS1 Fig. Sites.\nFigure S2, related to Figure 1. Otters.\nS4 Fig. Tides.",
  )
  names = ["Figure 1", "Figure S1", "Figure S2", "Figure S3", "Figure S4"].map(name => "{name}")
  expect tab.texts(css(".about b")) == names
  expect verdicts(tab) == ["In order", "In order", "In order", "Missing", "In order"]
  expect tab.count(css(".dot")) == 5 and names.all(name => tab.count("Citation 1 of {name}") == 1)
}
