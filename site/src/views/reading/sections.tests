// How headings decide what the page checks and counts.
import test_tabs
import ../../helpers {
  five_captions, is_ready, open_paper, problems, type_paper, verdicts, words_shown,
}

with test_tabs

test "the text under a heading after the references is checked" {
  (heading, words) = each(
    ("Appendix A", 4),
    ("Supplementary Methods", 4),
    ("Material and Methods", 8),
    ("Experimental Procedures", 8),
  )
  references = "References\n1. Ito, K. Moths, Fig. 9 (2021)."
  tab = type_paper(
    "It grew (Fig. 1).\n{references}\n{heading}\nIt fell (Figs. 2–5).",
    five_captions,
  )
  expect verdicts(tab) == List.filled(5, "In order")
  expect tab.is_visible("{words} words of main text")
}

test "a mention of an appendix doesn't stop the word count, and its heading does" {
  set_time_limit(2m)
  (opening, words, over) = each(
    ("It grew (Fig. 1), as shown in\nAppendix 1.", "1,009", 909),
    ("It grew (Fig. 1), as shown in the\nAppendix.", "1,009", 909),
    ("It grew (Fig. 1).\nAppendix A.1 gives the proof.", "1,009", 909),
    ("It grew (Fig. 1), as shown in the\nSupplementary Information\nfor this paper.", "1,013", 913),
    ("It grew (Fig. 1).\nAppendix 1.", "4", 0),
    ("It grew (Fig. 1).\nAppendix A.1 Proofs", "4", 0),
  )
  tab = open_paper("{opening}\n{"Kelp grew. ".repeat(500)}", tables: 0)
  tab.type("Word limit, if any", "100")
  expect words_shown(tab) == ["{words} words of main text"]
  expect problems(tab).join("")
    == if over == 0 { "" } else { "The main text is {over} words over the limit." }
  expect is_ready(tab) == (over == 0)
}

test "a wrapped mention of an appendix is a heading, unless a small word leads into it" {
  (verb, words) = each(("look in", 12), ("consult", 7))
  tab = open_paper("It grew (Fig. 1). Readers may {verb}\nAppendix 1.\nKelp grew.")
  expect words_shown(tab) == ["{words} words of main text"]
}

test "a row with one filled cell neither ends its table nor heads a section" {
  rows = "Trial\tn\nSex\t\nMale\t3\n{each("Funding", "References")}\t\nPublic\t3"
  tab = open_paper("It grew (Fig. 1; Table 1).\nTable 1. Trials.\n{rows}\n\tIt fell.", tables: 1)
  expect words_shown(tab) == ["8 words of main text"] and is_ready(tab)
}
