import test_tabs { BrowserTab, becomes_true, css }
import ../helpers {
  advice, go_to, numbered, open_paper, open_with, paste_over, ready_form, type_paper, verdicts,
}
import ../submission { Funder, Submission }

with test_tabs

const five_captions = "Fig. 1. A\nFig. 2. B\nFig. 3. C\nFig. 4. D\nFig. 5. E"

test "each figure gets its verdict, which follows the text as it's mended" {
  tab = type_paper("First Fig. 4, then Figs. 1–3, Fig. 4b and Fig. 6.", five_captions)
  expect tab.texts(css(".about small")) == ["A", "B", "C", "D", "E", "No caption"]
  expect verdicts(tab) == ["In order", "In order", "In order", "Out of order", "Uncited", "Missing"]
  expect tab.texts(css(".desk mark")) == ["Fig. 4", "Figs. 1–3", "Fig. 4b", "Fig. 6"]
  expect tab.texts(css(".desk mark.blamed")) == ["Fig. 4", "Fig. 6"]
  expect tab.texts(css(".desk p")) == ["First Fig. 4, then Figs. 1–3, Fig. 4b and Fig. 6."]
  tab.type("Manuscript text", "Figs. 1–5")
  expect verdicts(tab) == List.filled(5, "In order")
}

test "the captions are held to the number of figures that was declared" {
  tab = type_paper("See Figs. 1 and 2.", "Fig. 1. A\nFig. 2. B\nFig. 1. C")
  tab.type("Main figures declared", "3")
  expect verdicts(tab) == ["Captioned twice", "In order", "Missing"]
  tab.type("Main figures declared", "1")
  expect verdicts(tab) == ["Captioned twice", "Not declared"]
  tab.type("Main figures declared", "two")
  expect tab.is_visible("Enter a number from 0 to 999.")
}

test "a dot stands where its citation is, and leads to it" {
  // The text is 40 bytes long, and its citations start at bytes 4 and 30.
  tab = type_paper("See Fig. 1 for this.\nAnd again Fig. 1b ok", "Fig. 1. A")
  expect tab.is_visible("10 words of main text")
  track = tab.bounding_box(css(".track"))
  places = tab.bounding_boxes(css(".dot"))
    .map(dot => ((dot.x + dot.width / 2.0 - track.x) / track.width * 100.0).round())
  expect places == [10.0, 75.0]
  tab.click("Citation 2 of Figure 1")
  expect tab.texts(css("mark.shown")) == ["Fig. 1b"]
}

test "a mark says which figures it cites, and the large dots are the first mentions" {
  tab = type_paper("See Figs. 1 to 3, and Fig. 2b.", five_captions)
  expect tab.attribute(css("mark", text: "Figs. 1 to 3"), "data-tip") == "Cites Figures 1–3"
  expect tab.count(css(".dot")) == 4 and tab.count(css(".dot.first[aria-label^='Citation 1']")) == 3
}

test "a word limit is checked as it's typed" {
  tab = type_paper("One two three four five.", "")
  tab.type("Word limit, if any", "3")
  expect tab.is_visible("The main text is 2 words over the limit.")
}

test "figures past the table's first page can be reached" {
  tab = type_paper("See Figs. 1–26.", "")
  tab.click("Next page")
  expect tab.texts(css(".about b")) == ["Figure 26"]
}

test "every figure in a list is cited, and a count after it isn't" {
  tab = type_paper("Growth slowed (Figs. 1 and 2, 3–5).", five_captions)
  expect verdicts(tab) == List.filled(5, "In order")
  paste_over(tab, "Manuscript text", "Growth slowed (Figs. 1Ai–3C).")
  expect verdicts(tab) == ["In order", "In order", "In order", "Uncited", "Uncited"]
  paste_over(tab, "Manuscript text", "In Figs. 1 and 2, 30 mice died.")
  expect verdicts(tab) == ["In order", "In order", "Uncited", "Uncited", "Uncited"]
  paste_over(
    tab,
    "Manuscript text",
    "It grew (Figs. 1, A and B, and 2C) and fell (Figs. 3 A and 5 B).",
  )
  expect verdicts(tab) == ["In order", "In order", "In order", "Uncited", "In order"]
}

test "a sentence that opens with a figure's panels is checked and counted" {
  tab = type_paper("It grew (Fig. 1).\nFig. 2 A and B show growth (Figs. 3–5).", five_captions)
  expect verdicts(tab) == List.filled(5, "In order")
  expect tab.is_visible("13 words of main text")
}

test "the text under a heading after the references is checked" {
  (heading, words) = each(
    ("Appendix A", 4),
    ("Supplementary Methods", 4),
    ("Material and Methods", 8),
    ("Experimental Procedures", 8),
  )
  references = "References\n1. Ito, K. Moths, Fig. 9 (2021)."
  tab = type_paper(
    "It grew (Fig. 1).\n{references}\n{heading}\nIt fell (Figs. 2–5).",
    five_captions,
  )
  expect verdicts(tab) == List.filled(5, "In order")
  expect tab.is_visible("{words} words of main text")
}

test "supplementary figures are cited and captioned as journals ask" {
  tab = type_paper(
    "It grew (Fig 1 and S1 Fig) and fell (S2–S4 Figs).",
    "Fig 1. Kelp.\nS1 Fig. Sites.\nFigure S2, related to Figure 1. Otters.\nS4 Fig. Tides.",
  )
  names = ["Figure 1", "Figure S1", "Figure S2", "Figure S3", "Figure S4"].map(name => "{name}")
  expect tab.texts(css(".about b")) == names
  expect verdicts(tab) == ["In order", "In order", "In order", "Missing", "In order"]
  expect tab.count(css(".dot")) == 5 and names.all(name => tab.count("Citation 1 of {name}") == 1)
}

test "captions that are left in the manuscript cite nothing" {
  captions = """
    Figure 1. Counts with lamps on
    Figure 2. Counts with lamps off
    Fig. 3 a Map of the sites. b Counts
    Fig. 4 (Color online) Kelp.
    Fig. 5 β-catenin levels.
    """
  tab = type_paper("It grew (Fig. 1).\n{captions}", captions)
  expect tab.is_visible("5 captions found in all") and tab.count(css(".dot")) == 1
  expect verdicts(tab) == ["In order", "Uncited", "Uncited", "Uncited", "Uncited"]
}

test "a caption from the box is skipped whole in the manuscript, and nothing beside it is" {
  caption = "Fig. 2. Moths.\nFig. 2b has the lamps on"
  tab = type_paper("With the lamps on\n{caption}\nIt grew (Fig. 1).", "Fig. 1. Kelp.\n{caption}")
  expect verdicts(tab) == ["In order", "Uncited"] and tab.is_visible("8 words of main text")
}

test "the keyboard can find out how a citation was read" {
  tab = type_paper("See Figs. 1 to 3.", five_captions)
  tab.focus(css(".desk"))
  tab.press("tab")
  expect becomes_true(2s, () => tab.is_visible("Cites Figures 1–3"))
}

fn record_lines(tab: BrowserTab) -> List<Text> {
  go_to(tab, "Finish")
  tab.click("Copy Submission record")
  (tab.copied() else "").lines().map(line => "{line}")
}

test "names that can't be checked are listed once each, and the paper is still ready" {
  var saved = ready_form()
  saved.manuscript.add(" See Figure A1, Fig. EV2 and eFigure 3. Figure A1 has more.")
  saved.captions.add("\nFigure A2. Tides.")
  tab = open_with(saved)
  go_to(tab, "Manuscript")
  message = "This page can't check Figure A1, Figure EV2, eFigure 3 and Figure A2."
  expect verdicts(tab) == ["In order", "In order"] and advice(tab) == [message]
  record = record_lines(tab)
  expect record.has("Status: Ready to submit") and record.has(message)
}

test "a figure that's only named in unchecked text is pointed out, unless it's missing" {
  var saved = ready_form()
  saved.manuscript.add(
    "\nReferences\n1. Ito, K. Moths (2021).\nField sampling\nIt fell (Figs. 2 and 3)."
  )
  tab = open_with(saved)
  message = "Figure 3 is named in text that wasn't checked, and has no caption."
  record = record_lines(tab)
  expect record.has("Status: Ready to submit") and record.has(message)
  go_to(tab, "Manuscript")
  expect verdicts(tab) == ["In order", "In order"] and advice(tab) == [message]
  tab.type("Main figures declared", "3")
  expect verdicts(tab) == ["In order", "In order", "Missing"] and advice(tab).is_empty()
}

// # stands for a figure's number.
const namings = [
  "It fell (Fig. #).", "Figure #. Tides.", "Fig. # – 24, 48 and 72 h", "Fig. # A tracks growth.",
  "Figure 1. Kelp, as in Fig. #.", "[Figure #]", "[Figure # about here]", "Insert Fig. # here.",
]

const sections = ["Results", "Funding", "References", "References\nField work", "Figure legends"]

test "a figure with no caption is reported once, wherever it's named" {
  set_time_limit(2m)
  tab = open_paper("", figures: 2, captions: ready_form().captions)
  for section in sections {
    for naming in namings {
      // Figure 2 has a caption, Figure 3 is missing, and Figure 4 is only named here.
      lines = [2, 3, 4].map(number => naming.replace("#", "{number}"))
      text = "It grew (Figs. 1–3).\n{section}\n{lines.join("\n")}"
      paste_over(tab, "Manuscript text", text)
      told = tab.texts(css(".about b")) + advice(tab).map(it => "{it.cut_text(" is ").0}")
      expect (text, told) == (text, ["Figure 1", "Figure 2", "Figure 3", "Figure 4"])
    }
  }
}

test "a figure is either checked or said not to be, whatever its name" {
  name = each(
    "Figure 3",
    "Figure S3",
    "Extended Data Figure 3",
    "Figure A3",
    "Figure B.3",
    "Figure EV3",
    "Figure S-3",
    "Figure S 3",
    "Figure III",
    "Figure C",
    "eFigure 3",
    "Appendix Figure 3",
    "Appendix Figure A3",
    "Supplementary Figure E3",
  )
  (text, captions) = (ready_form().manuscript, ready_form().captions)
  tab = if each(true, false) {
    open_paper("{text} It fell ({name}).", figures: 2, captions: captions)
  } else {
    open_paper(text, figures: 2, captions: "{captions}\n{name}. Tides.")
  }

  is_checked = tab.texts(css(".about b")).has(name)
  expect advice(tab).join("") == if is_checked { "" } else { "This page can't check {name}." }
}

test "a PDF's line numbers aren't figures or words" {
  text = "Kelp grew in the spring (Fig.\n1) and then it slowed (Figs. 2–\n5) in the fall."
    + "\nIt was cold at every site.".repeat(9)
  tab = open_paper(
    numbered(text.lines(), each("@", "# @", "@ #"), first: 101),
    figures: 2,
    captions: five_captions,
  )
  tab.type("Main figures declared", "5")
  expect verdicts(tab) == List.filled(5, "In order") and tab.is_visible("70 words of main text")
}

// All that the page has made of the two boxes.
fn all_read(tab: BrowserTab) -> List<Text> {
  tab.texts(css(".desk article, .about")) + record_lines(tab)
}

// Breaks the lines after every few words.
fn wrapped(text: Str, width: Int) -> Text {
  text.lines()
    .flat_map(line => line.words().list().chunks(width).list().map(it => it.join(" ")))
    .join("\n")
}

test "numbering the lines changes nothing that the page reads, shows or records" {
  set_time_limit(2m)
  width = each(1, 3)
  captions = wrapped(
    "Figure 1. Kelp at each of the sites that we swam in.\nFigure 2. Otters.\nBars in Fig. 2b are the means of all our counts.\nFigure A1. Tides in spring.",
    width,
  )
  text = wrapped(
    "It grew (Figs. 3 to 5) and fell (Fig. 1).\nFunding\nSea Fund paid, by grant K 10001.\nReferences\nIto, Fig. 9.",
    width,
  ).replace("Funding", "{captions}\nFunding")
  reads = ["@", "# @", "@ #", " #\t@\u{a0}# "].map(layout => {
    tab = open_with(Submission {
      ..ready_form(),
      funders: [Funder { id: 1, name: "Sea Fund", grants: "K 10001" }],
      manuscript: numbered(text.lines(), layout, first: 101),
      captions: numbered(captions.lines(), layout, first: 101),
    })

    go_to(tab, "Manuscript")
    all_read(tab)
  })

  for other in reads { expect other == reads[0] }
}

test "a box keeps its line numbers, and says under it that they were left out" {
  field = each("Manuscript text", "Figure and table captions")
  (tab, notes) =
    (open_paper("", figures: 2, captions: ""), css(".text-field:has(textarea):has(small)"))
  text = numbered(List.filled(10, "It was cold."), "# @", first: 101)
  tab.paste(field, text)
  expect tab.value(field) == text and tab.is_visible("Line numbers were left out.")
  expect tab.texts(notes) is [only] and only.starts_with(field)
  paste_over(tab, field, text.cut_last('\n').0)
  expect tab.count(notes) == 0
}

test "a range of panels isn't lost for ending in a letter that may be a unit" {
  captions = List.filled_by(12, at => "Figure S{at + 1}. Kelp.").join("\n")
  tab = open_paper("It grew (Supplementary Figs. 1, 2, 5a–12d).", figures: 2, captions: captions)
  tab.type("Main figures declared", "0")
  expect tab.texts(css(".memo li")) == ["Figures S3 and S4 are never cited."]
}

test "a citation in brackets can be wrapped onto its own line, and a note there is still a note" {
  text = "It grew (Fig. 1) and then slowed\n[Figs. 2(a)–5(b)]\nin the fall."
  tab = open_paper(text, figures: 2, captions: five_captions)
  tab.type("Main figures declared", "5")
  expect verdicts(tab) == List.filled(5, "In order")
  paste_over(tab, "Manuscript text", "It grew (Figs. 1–4).\n[Figure 5]\nIt fell.")
  expect verdicts(tab) == ["In order", "In order", "In order", "In order", "Uncited"]
}

test "a figure's number can be in brackets" {
  tab = open_paper(
    "It grew (Figs. (1)–(5)). Fig. (1) has more.",
    figures: 2,
    captions: five_captions,
  )
  tab.type("Main figures declared", "5")
  expect verdicts(tab) == List.filled(5, "In order")
  expect tab.texts(css(".desk mark")) == ["Figs. (1)–(5)", "Fig. (1)"]
}
