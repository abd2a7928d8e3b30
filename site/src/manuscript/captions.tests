fn shown(text: Str) -> List<Text> {
  read_captions(text).map(caption => "{caption.figure.name()}={caption.text}")
}

test "journals' styles of caption are all read" {
  expect shown(
    each(
      "Figure 2. Growth",
      "Fig. 2 | Growth",
      "FIGURE 2: Growth",
      "Fig 2 – Growth",
      "Fig. 2 Growth",
      "**Figure 2.** Growth",
      "Figure 2\nGrowth",
    )
  ) == ["Figure 2=Growth"]
  expect shown("Fig. 1 (a) Roots\nFig. 2 mRNA") == ["Figure 1=(a) Roots", "Figure 2=mRNA"]
}

test "a caption runs until the next one, and a mention inside it doesn't begin another" {
  pasted = "Figure legends\nFigure 1. Sites.\nFigure 3 has more.\n\nSupplementary Figure 1. Maps."
  expect shown(pasted) == ["Figure 1=Sites. Figure 3 has more.", "Figure S1=Maps."]
}

test "a sentence isn't a caption" {
  expect read_caption(
    each(
      "Figure 2 shows it.",
      "Figure 2A shows it.",
      "Figure 2 (left) shows it.",
      "Figure 2, too.",
      "Figure 2 i.e. the map shows it.",
      "Figures 2–4 show it.",
      "",
    )
  ) is none
}

test "a paragraph that opens with a range isn't a caption" {
  expect read_caption(each("Figure 2-4 show it.", "Fig. 2–Fig. 4 show it.", "Fig. 2,3 show it."))
    is none
  expect shown("Figure 2 - 3D models") == ["Figure 2=3D models"]
}

expect shown("fig 1: sites\nfig 2: maps") == ["Figure 1=sites", "Figure 2=maps"]

test "a title can begin with letters that look like panels" {
  title = each(
    "A map of sites",
    "A plot of growth",
    "B cells show growth",
    "C and N in soil",
    "Q–Q plots",
    "Assembly is slow",
    "A fly explores",
    "N is limiting",
  )
  expect shown("Fig. 2 {title}") == ["Figure 2={title}"]
}

test "a caption can end on a word that a sentence would run on from" {
  expect shown("Figure 1. Counts with lamps on\nFigure 2. Counts with lamps off")
    == ["Figure 1=Counts with lamps on", "Figure 2=Counts with lamps off"]
}

test "a caption can open with a panel, a note or a Greek letter, or with its number" {
  expect shown("Fig. 2 a Map of the sites. b Counts") == ["Figure 2=a Map of the sites. b Counts"]
  expect shown("Fig. 1 (Color online) Kelp.") == ["Figure 1=(Color online) Kelp."]
  expect shown("Fig. 1 β-catenin levels.") == ["Figure 1=β-catenin levels."]
  expect shown("Figure S1, related to Figure 1. Kelp.") == ["Figure S1=related to Figure 1. Kelp."]
  expect shown("S1 Fig. Kelp.") == ["Figure S1=Kelp."]
}

test "a mention that's wrapped onto its own line doesn't begin a caption" {
  expect shown("Fig. 1. As in\nFig. 2. Bars are means.\nFig. 2. Kelp.")
    == ["Figure 1=As in Fig. 2. Bars are means.", "Figure 2=Kelp."]
  expect shown("Fig. 1. As in\nFig. 7.") == ["Figure 1=As in Fig. 7."]
  expect shown("Fig. 1. See Supplementary\nFig. 7. Bars")
    == ["Figure 1=See Supplementary Fig. 7. Bars"]
  expect shown("Fig. 1. Kelp.\nFig. 1 (continued)") == ["Figure 1=Kelp. Fig. 1 (continued)"]
}

test "a sentence that opens with an S number isn't a caption" {
  expect read_caption(each("S1 Fig shows it.", "S1 Fig. shows it.", "S1 and S2 Figs. It grew."))
    is none
}

test "a caption that's continued is still one, and those in a list are found" {
  expect shown("Figure 1. Kelp.\nFigure 1. (continued)").size == 1
  expect shown(
    each("• Figure 1. Kelp\n• Figure 2. S2 cells", "Figure 1 - Kelp\nFigure 2 - S2 cells")
  ) == ["Figure 1=Kelp", "Figure 2=S2 cells"]
}

test "each caption is found once, however the list is laid out" {
  (bullet, line_break) = (
    each("", "• ", "- ", "* ", "\u{f0b7}\t", "#. ", "#)\t"),
    each("\n", "\r\n", "\u{2028}", "\u{2029}"),
  )
  for stop in [". ", ": ", " - ", " – ", " | ", " "] {
    for title in ["Kelp", "S2 cells", "24, 48 and 72 h", "3D models", "Continued growth"] {
      for again in ["(continued)", "Continued", "Cont.", "(Cont’d.)", "continued on next page"] {
        lines = [(1, title), (1, again), (2, title)].map(
          it => "{bullet}Figure #{stop}{it.1}".replace("#", "{it.0}")
        )
        text = lines.join(line_break)
        expect (text, read_captions(text).map(it => it.figure.name()))
          == (text, ["Figure 1", "Figure 2"])
      }
    }
  }
}

expect read_caption(each("Fig. 2 – 4 are maps.", "Fig. 2 – Fig. 4 agree.", "- Figure 2 shows it."))
  is none

expect read_caption("Fig. (1). Kelp") is none

test "a table's caption is known by the same rules as a figure's" {
  opening = each(
    "@ 2. Sites",
    "@ 2 | Sites",
    "**@ 2:** Sites",
    "• @ 2 Sites",
    "@ 2\nSites",
    "@ 2 (a) Sites",
    "@ 2 – 24, 48 and 72 h",
    "@ 2. Sites\n@ 2 (continued)",
    "@ S2, related to @ 1. Sites",
    "S2 @. Sites",
    "Extended Data @ 2 | Sites",
    "@ 1. With lamps on\n@ 2. Sites",
    "@ 1. See Supplementary\n@ 2. Sites",
    "@ 2 shows it.",
    "@ 2 A and B show it.",
    "@ 2–@ 4 show it.",
    "@s 2 and 3. Sites",
  )
  expect shown(opening.replace("@", "Table"))
    == shown(opening.replace("@", "Figure")).map(it => it.replace("Figure", "Table"))
}

test "a table's caption ends the one above it, and they can be in any order" {
  expect shown(
    "Table 2. Tides\nFigure 2. Lamps on\nTable 1. Sites\nTable legends\nS1 Table. Counts"
  ) == ["Table 2=Tides", "Figure 2=Lamps on", "Table 1=Sites", "Table S1=Counts"]
  expect shown("fig 1: kelp\ntable 1: sites\ntable 1: maps")
    == ["Figure 1=kelp", "Table 1=sites", "Table 1=maps"]
}

test "a table that's only a word doesn't begin or spoil a figure's caption" {
  depth = each("1.5 m down", "2 m. It fell", "20 cm. It fell")
  expect shown("Fig. 1. The water\ntable {depth}") == ["Figure 1=The water table {depth}"]
  expect shown("Fig. 1 (a) Table of counts") == ["Figure 1=(a) Table of counts"]
}

expect read_caption(each("Fig. 1–Table 3 show it.", "Table 1 and Fig. 2 show it.")) is none
expect shown("Figure 1 - Table 1 as a map") == ["Figure 1=Table 1 as a map"]

expect read_caption("Table IVb\u{ad} Sites") is none

test "a table's caption can have a Roman numeral" {
  expect shown("TABLE I. Sites.\nTable IV: Tides\nTABLE XII\nOTTERS\nTable V shows it.")
    == ["Table 1=Sites.", "Table 4=Tides", "Table 12=OTTERS Table V shows it."]
  expect shown(each("Figure IV. Kelp", "table IV. Kelp", "Supplementary Table IV. Kelp")).is_empty()
}
