import ./helpers { cited, marked }

test "a label in brackets isn't another paper, and a named paper is" {
  expect cited("It's in Fig. 3 in [Ca2+] units.") == "Figure 3"
  expect cited(each("As in Fig. 3 of Ito (2019).", "(Ito 2019, their Fig. 3)")) == ""
}

test "a figure is another paper's just when the words around it name that paper" {
  (citation, link) = (each("Fig. 3", "Figure 3b", "Figs. 3–5", "Fig. S3"), each("of", "in", "from"))
  papers = [
    "ref. 12",
    "Refs. 12 and 13",
    "reference 12",
    "[12]",
    "[12, 13]",
    "[12–14]",
    "[Ito19]",
    "[Ito et al., 2019]",
    "Ito et al.",
    "van Dijk et al.",
    "Ito (2019)",
    "Ito (2019a)",
    "Ito and Ruiz (2019)",
    "Ito & Ruiz [2019]",
  ]
  for paper in papers {
    expect (paper, marked("See {citation} {link} {paper} too.")) == (paper, [])
  }

  others = [
    "[Ca2+] units", "[3H]thymidine uptake", "[0, 1]", "reference to it", "Norway (top)",
    "summer (2019)", "Norway (2019–2021)", "agreement with Ito et al.", "mice (Ito et al., 2019)",
  ]
  for other in others {
    expect (other, marked("See {citation} {link} {other} too.")) == (other, [citation])
  }

  expect marked("(Ito 2019, their {citation}; Ruiz 2020, {citation} therein)").is_empty()
}
