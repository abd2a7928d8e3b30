// The step's fields, verdicts, dots and marks. How it reads a text is tested in reading/.
import test_tabs { becomes_true, css }
import ../helpers { five_captions, type_paper, verdicts }

with test_tabs

test "each figure gets its verdict, which follows the text as it's mended" {
  tab = type_paper("First Fig. 4, then Figs. 1–3, Fig. 4b and Fig. 6.", five_captions)
  expect tab.texts(css(".about small")) == ["A", "B", "C", "D", "E", "No caption"]
  expect verdicts(tab) == ["In order", "In order", "In order", "Out of order", "Uncited", "Missing"]
  expect tab.texts(css(".desk mark")) == ["Fig. 4", "Figs. 1–3", "Fig. 4b", "Fig. 6"]
  expect tab.texts(css(".desk mark.blamed")) == ["Fig. 4", "Fig. 6"]
  expect tab.texts(css(".desk p")) == ["First Fig. 4, then Figs. 1–3, Fig. 4b and Fig. 6."]
  tab.type("Manuscript text", "Figs. 1–5")
  expect verdicts(tab) == List.filled(5, "In order")
}

test "the captions are held to the number of figures that was declared" {
  tab = type_paper("See Figs. 1 and 2.", "Fig. 1. A\nFig. 2. B\nFig. 1. C")
  tab.type("Main figures declared", "3")
  expect verdicts(tab) == ["Captioned twice", "In order", "Missing"]
  tab.type("Main figures declared", "1")
  expect verdicts(tab) == ["Captioned twice", "Not declared"]
  tab.type("Main figures declared", "two")
  expect tab.is_visible("Enter a number from 0 to 999.")
}

test "a dot stands where its citation is, and leads to it" {
  // The text is 40 bytes long, and its citations start at bytes 4 and 30.
  tab = type_paper("See Fig. 1 for this.\nAnd again Fig. 1b ok", "Fig. 1. A")
  expect tab.is_visible("10 words of main text")
  track = tab.bounding_box(css(".track"))
  places = tab.bounding_boxes(css(".dot"))
    .map(dot => ((dot.x + dot.width / 2.0 - track.x) / track.width * 100.0).round())
  expect places == [10.0, 75.0]
  tab.click("Citation 2 of Figure 1")
  expect tab.texts(css("mark.shown")) == ["Fig. 1b"]
}

test "a mark says which figures it cites, and the large dots are the first mentions" {
  tab = type_paper("See Figs. 1 to 3, and Fig. 2b.", five_captions)
  expect tab.attribute(css("mark", text: "Figs. 1 to 3"), "data-tip") == "Cites Figures 1–3"
  expect tab.count(css(".dot")) == 4 and tab.count(css(".dot.first[aria-label^='Citation 1']")) == 3
}

test "a word limit is checked as it's typed" {
  tab = type_paper("One two three four five.", "")
  tab.type("Word limit, if any", "3")
  expect tab.is_visible("The main text is 2 words over the limit.")
}

test "figures past the table's first page can be reached" {
  tab = type_paper("See Figs. 1–26.", "")
  tab.click("Next page")
  expect tab.texts(css(".about b")) == ["Figure 26"]
}

test "the keyboard can find out how a citation was read" {
  tab = type_paper("See Figs. 1 to 3.", five_captions)
  tab.focus(css(".desk"))
  tab.press("tab")
  expect becomes_true(2s, () => tab.is_visible("Cites Figures 1–3"))
}
