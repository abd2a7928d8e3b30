// What the page makes of notes to the typesetter.
import test_tabs { css }
import ../../helpers {
  advice, five_captions, is_ready, open_paper, paste_over, problems, verdicts, words_shown,
}

with test_tabs

const notes = [
  " [Insert Figure 2] ",
  " [Insert Table 1] ",
  " [Figure 2 should be placed here] ",
  " [Insert Figure 2 and Figure 1 about here] ",
  " [Insert Figure 2. Kelp.] ",
  "\n[Insert Figure 2. Kelp.]\n",
]

test "a note to the typesetter leaves its figure uncited" {
  set_time_limit(2m)
  tab = open_paper("It grew (Fig. 1).{notes[each(0..notes.size)]}It fell.", figures: 2, tables: 1)
  expect problems(tab) == ["Figure 2 is never cited.", "Table 1 is never cited."]
  expect tab.texts(css(".desk mark")) == ["Fig. 1"] and not is_ready(tab)
}

test "other square brackets cite what they name" {
  brackets = each("[Fig. 2]", "[see Figure 2]", "[insert in Fig. 2]")
  expect is_ready(open_paper("It grew (Fig. 1) and fell {brackets}.", figures: 2, tables: 0))
}

test "a citation in brackets can be wrapped onto its own line, and a note there is still a note" {
  text = "It grew (Fig. 1) and then slowed\n[Figs. 2(a)–5(b)]\nin the fall."
  tab = open_paper(text, figures: 2, captions: five_captions)
  tab.type("Main figures declared", "5")
  expect verdicts(tab) == List.filled(5, "In order")
  paste_over(tab, "Manuscript text", "It grew (Figs. 1–4).\n[Figure 5]\nIt fell.")
  expect verdicts(tab) == ["In order", "In order", "In order", "In order", "Uncited"]
}

test "a note in mid-paragraph is counted and gets no advice, unlike one on its own line" {
  inline = open_paper("It grew (Fig. 1). [Insert Figure 7] It fell.")
  expect words_shown(inline) == ["9 words of main text"] and advice(inline).is_empty()
  expect is_ready(inline)
  apart = open_paper("It grew (Fig. 1).\n[Insert Figure 7]\nIt fell.")
  expect words_shown(apart) == ["6 words of main text"] and is_ready(apart)
  expect advice(apart) == ["Figure 7 is named in text that wasn't checked, and has no caption."]
}

test "a note can be wrapped, but not across a blank line" {
  wrapped = open_paper("It grew (Fig. 1). [Insert Figure 2\nand its key] It fell.", figures: 2)
  expect problems(wrapped) == ["Figure 2 is never cited."]
  broken = open_paper("It grew (Fig. 1). [Insert Figure 2\n\nand its key] It fell.", figures: 2)
  expect is_ready(broken)
}
