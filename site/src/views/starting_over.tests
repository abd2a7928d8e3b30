import test_tabs { css, open_tab }
import ../helpers { byline, go_to, is_ready, open_with, ready_form, three_authors }

with test_tabs

test "a new visitor sees the example, and can leave it for good" {
  tab = open_tab("/")
  expect tab.count(css(".author-name")) == 21 and tab.is_visible("Start my own")
  tab.click("Start my own")
  tab.reload()
  expect tab.value("Title") == "" and byline(tab) == "" and not tab.is_visible("Start my own")
}

test "her own work is only replaced if she agrees, and Undo brings it back" {
  tab = open_with(three_authors())
  for (answer, authors_left) in [("Cancel", 3), ("Replace", 21)] {
    tab.click("More")
    tab.click("Load the example")
    tab.click(answer)
    expect tab.count(css(".author-name")) == authors_left
  }

  tab.click("Undo")
  expect tab.count(css(".author-name")) == 3
}

test "a blank form is asked about and starts at the paper, and one Undo brings hers back" {
  tab = open_with(ready_form())
  tab.click("More")
  tab.click("Start a blank form")
  expect tab.is_visible("Replace what's in the form?")
  tab.click("Replace")
  expect tab.texts(css(".step h2")) == ["Paper"] and tab.value("Title") == ""
  tab.click("Undo")
  expect tab.value("Title") == "It grew" and is_ready(tab)
}

test "a saved record opens in another browser, and any other file changes nothing" {
  tab = open_with(three_authors())
  go_to(tab, "Finish")
  tab.click("Save record")
  other = open_tab("/", browser: "coauthor")
  go_to(other, "Finish")
  other.add_file("notes.json", "application/json", `{}`.bytes)
  other.drop_files(css(".record-file"), ["notes.json"])
  expect other.is_visible("That file isn't a record that this page saved.")
    and other.is_disabled("Undo")
  other.add_file("record.json", "application/json", tab.downloads()[0].body)
  other.drop_files(css(".record-file"), ["record.json"])
  expect byline(other) == "Ana Ruiz1,2, Bo Li2 and Abe Roy1,3"
}
