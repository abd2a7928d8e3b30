// Whether a paper is called ready, for wordings that are easy to misread.
import test_tabs { css }
import ../helpers { is_ready, open_paper, problems, words_shown }

with test_tabs

test "a range with to counts in full, after a serial comma or a singular" {
  set_time_limit(2m)
  text = "It grew (Figs. 1–3). The loss is seen in Figures 1, 2, and 4 to 6 as a dip."
  tab = open_paper(text, figures: 4, tables: 0)
  expect problems(tab) == ["Figures 5 and 6 are missing from the captions."] and not is_ready(tab)
  expect is_ready(open_paper(text, figures: 6, tables: 0))
  tables = "It grew (Fig. 1). Table 1 to 3 list the sites. Tables 1, 2, and 4 to 6 list the rest."
  expect is_ready(open_paper(tables, tables: 6))
  expect is_ready(open_paper("In Fig. 1, 3 to 5 mice died.", tables: 0))
}

test "a mention of an appendix doesn't stop the word count, and its heading does" {
  set_time_limit(2m)
  (opening, words, over) = each(
    ("It grew (Fig. 1), as shown in\nAppendix 1.", "1,009", 909),
    ("It grew (Fig. 1), as shown in the\nAppendix.", "1,009", 909),
    ("It grew (Fig. 1).\nAppendix A.1 gives the proof.", "1,009", 909),
    ("It grew (Fig. 1), as shown in the\nSupplementary Information\nfor this paper.", "1,013", 913),
    ("It grew (Fig. 1).\nAppendix 1.", "4", 0),
    ("It grew (Fig. 1).\nAppendix A.1 Proofs", "4", 0),
  )
  tab = open_paper("{opening}\n{"Kelp grew. ".repeat(500)}", tables: 0)
  tab.type("Word limit, if any", "100")
  expect words_shown(tab) == ["{words} words of main text"]
  expect problems(tab).join("")
    == if over == 0 { "" } else { "The main text is {over} words over the limit." }
  expect is_ready(tab) == (over == 0)
}

test "a row with one filled cell neither ends its table nor heads a section" {
  rows = "Trial\tn\nSex\t\nMale\t3\n{each("Funding", "References")}\t\nPublic\t3"
  tab = open_paper("It grew (Fig. 1; Table 1).\nTable 1. Trials.\n{rows}\n\tIt fell.", tables: 1)
  expect words_shown(tab) == ["8 words of main text"] and is_ready(tab)
}

const notes = [
  " [Insert Figure 2] ",
  " [Insert Table 1] ",
  " [Figure 2 should be placed here] ",
  " [Insert Figure 2 and Figure 1 about here] ",
  " [Insert Figure 2. Kelp.] ",
  "\n[Insert Figure 2. Kelp.]\n",
]

test "a note to the typesetter leaves its figure uncited" {
  set_time_limit(2m)
  tab = open_paper("It grew (Fig. 1).{notes[each(0..notes.size)]}It fell.", figures: 2, tables: 1)
  expect problems(tab) == ["Figure 2 is never cited.", "Table 1 is never cited."]
  expect tab.texts(css(".desk mark")) == ["Fig. 1"] and not is_ready(tab)
}

test "other square brackets cite what they name" {
  brackets = each("[Fig. 2]", "[see Figure 2]", "[insert in Fig. 2]")
  expect is_ready(open_paper("It grew (Fig. 1) and fell {brackets}.", figures: 2, tables: 0))
}

test "a line that says a table is continued doesn't cite it" {
  again = each("Table 1 continued", "Table 1, continued", "Table 1 cont.")
  tab = open_paper(
    "It grew (Fig. 1).\nTable 1. Kelp.\nSite\tMass\nA\t3\n{again}\nSite\tMass\nB\t4",
    tables: 1,
  )
  expect problems(tab) == ["Table 1 is never cited."] and not is_ready(tab)
  expect words_shown(tab) == ["4 words of main text"]
}

test "nor does one about a figure, but a sentence with that word does" {
  tab = open_paper("It grew (Fig. 1).\nFig. 2 continued", figures: 2, tables: 0)
  expect problems(tab) == ["Figure 2 is never cited."]
  other = open_paper("It grew (Fig. 1).\nTable 1 continued the trend.", tables: 1)
  expect words_shown(other) == ["9 words of main text"] and is_ready(other)
}
