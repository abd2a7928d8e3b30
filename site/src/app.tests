import test_tabs { css, open_tab }
import ./helpers { go_to, open_with }
import ./submission { Submission }

with test_tabs

test "the paper's details reach the title page, and outlast a reload" {
  tab = open_with(Submission {})
  go_to(tab, "Paper")
  tab.type("Title", "Kelp returns")
  tab.type("Journal", "Tides")
  tab.type("Running title", "Kélp")
  tab.type("Keywords", "kelp, otters")
  tab.type("Competing interests", "None.")
  tab.reload()
  expect tab.is_visible("4 characters")
  expect tab.texts(css(".desk .paper > *")) == [
    "For submission to Tides",
    "Kelp returns",
    "Running title: Kélp",
    "Keywords: kelp, otters",
    "Competing interests: None.",
  ]
}

test "typing in one field is undone as one step" {
  tab = open_with(Submission {})
  go_to(tab, "Paper")
  tab.type("Title", "Kelp")
  tab.type("Journal", "T")
  tab.type("Journal", "Tides")
  tab.click("Undo")
  expect tab.value("Journal") == "" and tab.value("Title") == "Kelp"
  tab.click("Redo")
  expect tab.value("Journal") == "Tides" and tab.is_disabled("Redo")
}

test "Undo can't erase another tab's work" {
  tab = open_with(Submission {})
  other = open_tab("/")
  go_to(tab, "Paper")
  go_to(other, "Paper")
  tab.type("Title", "Kelp")
  other.type("Journal", "Tides")
  expect tab.value("Journal") == "Tides" and other.value("Title") == "Kelp"
  expect tab.is_disabled("Undo")
}
