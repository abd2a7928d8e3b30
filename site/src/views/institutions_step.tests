import test_tabs { BrowserTab, css }
import ../helpers { affiliations, byline, go_to, open_with, three_authors }

with test_tabs

fn open_duplicates() -> BrowserTab {
  var saved = three_authors()
  saved.authors[0].institutions = ["Univ. of Oslo", "Lima"]
  saved.authors[1].institutions = ["University of Oslo"]
  tab = open_with(saved)
  go_to(tab, "Institutions")
  tab
}

test "duplicates stay apart until she picks the spelling to keep" {
  tab = open_duplicates()
  expect affiliations(tab) == ["1 Univ. of Oslo", "2 Lima", "3 University of Oslo", "4 Accra"]
  expect tab.texts(css(".question mark")) == ["Univ.", "University"]
  tab.click("Merge as University of Oslo")
  expect tab.texts(css("ol.list .numeral")) == ["1", "2", "3"]
  expect affiliations(tab) == ["1 University of Oslo", "2 Lima", "3 Accra"]
  expect byline(tab) == "Ana Ruiz1,2, Bo Li1 and Abe Roy2,3"
  expect tab.texts(css("ol.list small"))
    == ["Ana Ruiz and Bo Li", "Ana Ruiz and Abe Roy", "Abe Roy"]
  tab.click("Undo")
  expect affiliations(tab).size == 4 and tab.count(css(".question")) == 1
}

test "a pair that she keeps apart isn't asked about again" {
  tab = open_duplicates()
  tab.click("No, keep both")
  tab.reload()
  expect affiliations(tab).size == 4
    and tab.count(css("ol.list li")) == 4
    and tab.count(css(".question")) == 0
}

test "a double click doesn't approve the next merge too" {
  var saved = three_authors()
  saved.authors[1].institutions = ["LIMA", "OSLO"]
  tab = open_with(saved)
  go_to(tab, "Institutions")
  expect tab.bounding_boxes(css(".question")).size == 2
  tab.double_click("Merge as Lima")
  expect affiliations(tab) == ["1 Lima", "2 Oslo", "3 OSLO", "4 Accra"]
}

test "a rename reaches every author, and one that would merge says so" {
  tab = open_duplicates()
  tab.click("Rename or merge Lima")
  tab.type("Name", " ")
  expect tab.is_disabled("Rename")
  tab.type("Name", "Cusco")
  tab.click("Rename")
  expect affiliations(tab) == ["1 Univ. of Oslo", "2 Cusco", "3 University of Oslo", "4 Accra"]
  tab.click("Rename or merge Cusco")
  tab.type(each("Name", "Or merge it into"), "Accra")
  expect tab.is_visible("Its authors will join those of institution 4.")
  tab.click("Merge")
  expect byline(tab) == "Ana Ruiz1,2, Bo Li3 and Abe Roy2"
}

test "nothing is merged by typing, pasting, reloading or backing out of the dialog" {
  tab = open_with(three_authors())
  tab.click("Edit Bo Li")
  tab.type("Add an institution", "LIMA")
  tab.click("Add")
  tab.click("Paste a list")
  tab.type("Authors to add", "Cy Ode | OSLO\nDi Wu | oslo")
  tab.click("Add 2 authors")
  go_to(tab, "Institutions")
  tab.click("Rename or merge LIMA")
  tab.type("Or merge it into", "Lima")
  if each(true, false) { tab.click("Cancel") } else { tab.press("escape") }
  tab.reload()
  expect affiliations(tab) == ["1 Lima", "2 Oslo", "3 LIMA", "4 Accra", "5 OSLO", "6 oslo"]
}
