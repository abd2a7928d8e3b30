// The advice about figures that got no verdict.
import test_tabs { css }
import ../../helpers {
  advice, go_to, is_ready, open_paper, open_with, paste_over, problems, ready_form, record_lines,
  verdicts,
}

with test_tabs

test "names that can't be checked are listed once each, and the paper is still ready" {
  var saved = ready_form()
  saved.manuscript.add(" See Figure A1, Fig. EV2 and eFigure 3. Figure A1 has more.")
  saved.captions.add("\nFigure A2. Tides.")
  tab = open_with(saved)
  go_to(tab, "Manuscript")
  message = "This page can't check Figure A1, Figure EV2, eFigure 3 and Figure A2."
  expect verdicts(tab) == ["In order", "In order"] and advice(tab) == [message]
  record = record_lines(tab)
  expect record.has("Status: Ready to submit") and record.has(message)
}

test "a list is checked up to a name that can't be, and no further" {
  (list, problem) = each(("S1 and A1", ""), ("A1 and S1", "Figure S1 is never cited."))
  tab = open_paper("It grew (Fig. 1; Figs. {list}).", captions: "Figure 1. Kelp.\nFigure S1. Map.")
  expect advice(tab) == ["This page can't check Figure A1."]
  expect problems(tab).join("") == problem and is_ready(tab) == problem.is_empty()
}

test "a figure that's only named in unchecked text is pointed out, unless it's missing" {
  var saved = ready_form()
  saved.manuscript.add(
    "\nReferences\n1. Ito, K. Moths (2021).\nField sampling\nIt fell (Figs. 2 and 3)."
  )
  tab = open_with(saved)
  message = "Figure 3 is named in text that wasn't checked, and has no caption."
  record = record_lines(tab)
  expect record.has("Status: Ready to submit") and record.has(message)
  go_to(tab, "Manuscript")
  expect verdicts(tab) == ["In order", "In order"] and advice(tab) == [message]
  tab.type("Main figures declared", "3")
  expect verdicts(tab) == ["In order", "In order", "Missing"] and advice(tab).is_empty()
}

// # stands for a figure's number.
const namings = [
  "It fell (Fig. #).", "Figure #. Tides.", "Fig. # – 24, 48 and 72 h", "Fig. # A tracks growth.",
  "Figure 1. Kelp, as in Fig. #.", "[Figure #]", "[Figure # about here]", "Insert Fig. # here.",
]

const sections = ["Results", "Funding", "References", "References\nField work", "Figure legends"]

test "a figure with no caption is reported once, wherever it's named" {
  set_time_limit(2m)
  tab = open_paper("", figures: 2, captions: ready_form().captions)
  for section in sections {
    for naming in namings {
      // Figure 2 has a caption, Figure 3 is missing, and Figure 4 is only named here.
      lines = [2, 3, 4].map(number => naming.replace("#", "{number}"))
      text = "It grew (Figs. 1–3).\n{section}\n{lines.join("\n")}"
      paste_over(tab, "Manuscript text", text)
      told = tab.texts(css(".about b")) + advice(tab).map(it => "{it.cut_text(" is ").0}")
      expect (text, told) == (text, ["Figure 1", "Figure 2", "Figure 3", "Figure 4"])
    }
  }
}

test "a figure is either checked or said not to be, whatever its name" {
  name = each(
    "Figure 3",
    "Figure S3",
    "Extended Data Figure 3",
    "Figure A3",
    "Figure B.3",
    "Figure EV3",
    "Figure S-3",
    "Figure S 3",
    "Figure III",
    "Figure C",
    "eFigure 3",
    "Appendix Figure 3",
    "Appendix Figure A3",
    "Supplementary Figure E3",
  )
  (text, captions) = (ready_form().manuscript, ready_form().captions)
  tab = if each(true, false) {
    open_paper("{text} It fell ({name}).", figures: 2, captions: captions)
  } else {
    open_paper(text, figures: 2, captions: "{captions}\n{name}. Tides.")
  }

  is_checked = tab.texts(css(".about b")).has(name)
  expect advice(tab).join("") == if is_checked { "" } else { "This page can't check {name}." }
}
