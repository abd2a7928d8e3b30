fn shown(text: Str) -> List<Text> {
  read_captions(text).map(caption => "{caption.figure.name()}={caption.text}")
}

test "journals' styles of caption are all read" {
  expect shown(
    each(
      "Figure 2. Growth",
      "Fig. 2 | Growth",
      "FIGURE 2: Growth",
      "Fig 2 – Growth",
      "Fig. 2 Growth",
      "**Figure 2.** Growth",
      "Figure 2\nGrowth",
    )
  ) == ["Figure 2=Growth"]
  expect shown("Fig. 1 (a) Roots\nFig. 2 mRNA") == ["Figure 1=(a) Roots", "Figure 2=mRNA"]
}

test "a caption runs until the next one, and a mention inside it doesn't begin another" {
  pasted = "Figure legends\nFigure 1. Sites.\nFigure 3 has more.\n\nSupplementary Figure 1. Maps."
  expect shown(pasted) == ["Figure 1=Sites. Figure 3 has more.", "Figure S1=Maps."]
}

test "a sentence isn't a caption" {
  expect read_caption(
    each(
      "Figure 2 shows it.",
      "Figure 2A shows it.",
      "Figure 2 (left) shows it.",
      "Figure 2, too.",
      "Figures 2–4 show it.",
      "",
    )
  ) is none
}
