import test_tabs { css, open_tab }
import ../helpers { byline, open_with, three_authors }

with test_tabs

test "a new visitor sees the example, and can leave it for good" {
  tab = open_tab("/")
  expect tab.count(css(".author-name")) == 21 and tab.is_visible("Start my own")
  tab.click("Start my own")
  tab.reload()
  expect tab.value("Title") == "" and byline(tab) == "" and not tab.is_visible("Start my own")
}

test "her own work is only replaced if she agrees, and Undo brings it back" {
  tab = open_with(three_authors())
  for (answer, authors_left) in [("Cancel", 3), ("Replace", 21)] {
    tab.click("More")
    tab.click("Load the example")
    tab.click(answer)
    expect tab.count(css(".author-name")) == authors_left
  }

  tab.click("Undo")
  expect tab.count(css(".author-name")) == 3
}
