// One citation, and its place in the text. Ranges, lists and amounts have files of their own.
import ./helpers { cited, marked }

test "one figure is cited in many ways" {
  expect cited(
    each(
      "Figure 2",
      "(Fig. 2).",
      "FIG 2",
      "fig.2b",
      "Fig.\u{a0}2",
      "Fig.~2",
      "Fig. 2a–d",
      "Fig. 2(a)",
    )
  ) == "Figure 2"
}

test "these cite nothing here" {
  expect cited(
    each(
      "",
      "Fig.",
      "config 2",
      "two figures. 3 more",
      "Fig. 0",
      "figures 2019",
      "Fig. 3 of ref. 12",
      "Fig. 3b in Ito et al.",
    )
  ) == ""
}

test "a citation's place covers its own words and no more" {
  expect marked(
    "É (Figs. 2–4, 30 mice), Fig. 2c, a result, Fig. 3 (n = 5), (Extended Data Fig. 1b)"
  ) == ["Figs. 2–4", "Fig. 2c", "Fig. 3", "Extended Data Fig. 1b"]
}

test "citations never overlap, whatever the text" (picks: List<u8>) {
  pieces = ["Fig.", "Figures ", "1", "20", "S", "a", "–", ",", " and ", " to ", "(", ")", " ", "é"]
  text = picks.map(pick => "{pieces[pick % pieces.size]}").join("")
  var end = 0
  for citation in find_citations(text) {
    expect end <= citation.start and text.slice(citation.start, citation.end) is not none
    end = citation.end
  }
}

test "a tilde is a space, a dash or the word about" {
  expect cited(each("(Figs.~1,~2~and~3)", "Figs.~1 to~3", "Figs. 1~3", "Fig. 1~Fig. 3"))
    == "Figures 1–3"
  expect cited("(Fig. 2, ~30)") == "Figure 2"
}
