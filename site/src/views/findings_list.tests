import test_tabs { css }
import ../helpers { open_with, three_authors }

test "a finding opens its author, and the step's count follows the mending" with test_tabs {
  var saved = three_authors()
  saved.authors[1].institutions = []
  tab = open_with(saved)
  tally = css("[aria-selected=true] .tally")
  expect tab.texts(tally) == ["2"]
  tab.click("Bo Li has no institution.")
  expect tab.value("Family name") == "Li"
  tab.type("Add an institution", "Pune")
  tab.click("Add")
  expect tab.texts(css(".findings li")) == ["Nobody is marked as the corresponding author."]
  expect tab.texts(tally) == ["1"]
}
