// What the page makes of captions that were left in the manuscript.
import test_tabs { css }
import ../../helpers {
  five_captions, is_ready, open_paper, problems, type_paper, verdicts, words_shown,
}

with test_tabs

test "captions that are left in the manuscript cite nothing" {
  captions = """
    Figure 1. Counts with lamps on
    Figure 2. Counts with lamps off
    Fig. 3 a Map of the sites. b Counts
    Fig. 4 (Color online) Kelp.
    Fig. 5 β-catenin levels.
    """
  tab = type_paper("It grew (Fig. 1).\n{captions}", captions)
  expect tab.is_visible("5 captions found in all") and tab.count(css(".dot")) == 1
  expect verdicts(tab) == ["In order", "Uncited", "Uncited", "Uncited", "Uncited"]
}

test "a caption from the box is skipped whole in the manuscript, and nothing beside it is" {
  caption = "Fig. 2. Moths.\nFig. 2b has the lamps on"
  tab = type_paper("With the lamps on\n{caption}\nIt grew (Fig. 1).", "Fig. 1. Kelp.\n{caption}")
  expect verdicts(tab) == ["In order", "Uncited"] and tab.is_visible("8 words of main text")
}

test "a sentence that opens with a figure's panels is checked and counted" {
  tab = type_paper("It grew (Fig. 1).\nFig. 2 A and B show growth (Figs. 3–5).", five_captions)
  expect verdicts(tab) == List.filled(5, "In order")
  expect tab.is_visible("13 words of main text")
}

test "a line that says a table is continued doesn't cite it" {
  again = each("Table 1 continued", "Table 1, continued", "Table 1 cont.")
  tab = open_paper(
    "It grew (Fig. 1).\nTable 1. Kelp.\nSite\tMass\nA\t3\n{again}\nSite\tMass\nB\t4",
    tables: 1,
  )
  expect problems(tab) == ["Table 1 is never cited."] and not is_ready(tab)
  expect words_shown(tab) == ["4 words of main text"]
}

test "nor does one about a figure, but a sentence with that word does" {
  tab = open_paper("It grew (Fig. 1).\nFig. 2 continued", figures: 2, tables: 0)
  expect problems(tab) == ["Figure 2 is never cited."]
  other = open_paper("It grew (Fig. 1).\nTable 1 continued the trend.", tables: 1)
  expect words_shown(other) == ["9 words of main text"] and is_ready(other)
}
