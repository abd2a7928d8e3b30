import test_tabs { css, role, wait }
import ../helpers { affiliations, byline, open_with, three_authors }
import ../submission { Submission }

with test_tabs

test "the first author is entered by hand" {
  tab = open_with(Submission {})
  tab.click("Add author")
  expect tab.is_focused("Given names")
  tab.type("Given names", "Ana")
  tab.type("Family name", "Ruiz")
  tab.type("Email", "ana@example.org")
  tab.type("Add an institution", "Botany, Lima")
  tab.press("enter")
  expect byline(tab) == "Ana Ruiz1,*" and affiliations(tab) == ["1 Botany, Lima"]
  expect tab.texts(css(".desk .block-note")) == ["* Correspondence to Ana Ruiz (ana@example.org)."]
}

test "moving an author renumbers the institutions, unless the move is canceled" {
  tab = open_with(three_authors())
  handle = css(".authors > li:nth-child(3) > button:first-child")
  tab.focus(handle)
  for pressed in ["space", "up", "escape"] { tab.press(pressed) }

  expect byline(tab) == "Ana Ruiz1,2, Bo Li2 and Abe Roy1,3"
  tab.focus(handle)
  for pressed in ["space", "up", "up", "space"] { tab.press(pressed) }

  expect byline(tab) == "Abe Roy1,2, Ana Ruiz2,3 and Bo Li3"
  expect affiliations(tab) == ["1 Accra", "2 Lima", "3 Oslo"]
  expect tab.texts(css(".summary .numeral")) == ["1", "2", "2", "3", "3"]
}

test "removing an author leaves no gap, and shortens the label that clashed" {
  tab = open_with(three_authors())
  expect tab.texts(css(".author-label")) == ["A. Ruiz", "B.L.", "A. Roy"]
  tab.click("Edit Abe Roy")
  tab.click("Remove author")
  expect affiliations(tab) == ["1 Lima", "2 Oslo"]
  expect tab.texts(css(".author-label")) == ["A.R.", "B.L."]
  tab.click("Undo")
  expect byline(tab) == "Ana Ruiz1,2, Bo Li2 and Abe Roy1,3"
}

test "an author's institutions are picked, reordered and removed" {
  tab = open_with(three_authors())
  tab.click("Edit Ana Ruiz")
  tab.type("Add an institution", "acc")
  tab.click(role(:option, "Accra"))
  tab.click("Move up Accra")
  expect affiliations(tab) == ["1 Lima", "2 Accra", "3 Oslo"]
  tab.click("Remove Lima")
  expect affiliations(tab) == ["1 Accra", "2 Oslo", "3 Lima"]
}

test "an institution that's typed and then left goes to the author it was typed for" {
  tab = open_with(three_authors())
  tab.click("Edit Bo Li")
  tab.type("Add an institution", "Pune")
  tab.click("Edit Ana Ruiz")
  expect byline(tab) == "Ana Ruiz1,2, Bo Li2,3 and Abe Roy1,4"
}

test "pasted authors are shown first, added at the end, and undone together" {
  tab = open_with(three_authors())
  tab.click("Paste a list")
  expect tab.is_disabled("Add 0 authors")
  tab.type("Authors to add", "Cy Ode | Pune; Lima\nBo Li")
  expect tab.texts(css("dialog li small")) == ["Pune · Lima", ""]
  expect tab.count(css(".badge", text: "Already listed")) == 1
  tab.click("Add 2 authors")
  expect byline(tab) == "Ana Ruiz1,2, Bo Li2, Abe Roy1,3, Cy Ode1,4 and Bo Li"
  tab.click("Undo")
  expect byline(tab) == "Ana Ruiz1,2, Bo Li2 and Abe Roy1,3"
}

test "a mistyped ORCID iD is pointed out until it's mended" {
  tab = open_with(three_authors())
  tab.click("Edit Bo Li")
  tab.type("ORCID iD", "0000-0002-1825-0098")
  expect tab.is_visible("One of its digits is mistyped.")
  tab.type("ORCID iD", "0000-0002-1825-0097")
  expect not tab.is_visible("One of its digits is mistyped.")
}

test "the click that leaves a typed institution still reaches what's below it" {
  tab = open_with(three_authors())
  tab.click("Edit Bo Li")
  tab.type("Add an institution", "Pune")
  tab.click("Corresponding author")
  expect byline(tab) == "Ana Ruiz1,2, Bo Li2,3,* and Abe Roy1,4"
}

test "an open author shows their institutions' numbers, and can be marked as an equal" {
  tab = open_with(three_authors())
  tab.click("Edit Abe Roy")
  expect tab.texts(css(".affiliations .numeral")) == ["3", "1"]
  tab.click("Contributed equally")
  expect byline(tab) == "Ana Ruiz1,2, Bo Li2 and Abe Roy1,3,†"
}

test "an author is dragged by the pointer" {
  tab = open_with(three_authors())
  tab.point_at(css(".authors > li:nth-child(2) > button:first-child"), 8.0, 8.0)
  tab.pointer_down()
  for y in [30.0, 2.0] { tab.point_at(css(".authors"), 16.0, y) }
  wait(200ms)
  tab.pointer_up()
  expect byline(tab) == "Bo Li1, Ana Ruiz1,2 and Abe Roy2,3"
}

test "a pasted sheet's first and second affiliations are institutions" {
  tab = open_with(Submission {})
  tab.click("Paste a list")
  headings = "Name\tFirst affiliation\tSecond affiliation\tInstitution email"
  tab.paste("Authors to add", "{headings}\nAna Ruiz\tYale\tOslo\tana@example.org")
  tab.click("Add 1 author")
  expect byline(tab) == "Ana Ruiz1,2" and affiliations(tab) == ["1 Yale", "2 Oslo"]
  tab.click("Edit Ana Ruiz")
  expect tab.value("Email") == "ana@example.org"
}

test "Undo takes back an institution that's still being typed, and nothing before it" {
  tab = open_with(three_authors())
  tab.click("Edit Bo Li")
  tab.type("Email", "bo@example.org")
  tab.type("Add an institution", "Pune")
  tab.click("Undo")
  expect tab.value("Email") == "bo@example.org" and affiliations(tab).size == 3
  tab.click("Redo")
  expect affiliations(tab) == ["1 Lima", "2 Oslo", "3 Pune", "4 Accra"]
}

test "a list that was typed outlasts Escape, until it's added or canceled" {
  tab = open_with(three_authors())
  tab.click("Paste a list")
  tab.type("Authors to add", "Cy Ode | Pune")
  tab.press("escape")
  tab.click("Paste a list")
  expect tab.value("Authors to add") == "Cy Ode | Pune"
  tab.click(each("Add 1 author", "Cancel"))
  tab.click("Paste a list")
  expect tab.value("Authors to add") == ""
}

test "a pasted name loses its degrees, and keeps its Jr. after the family name" {
  tab = open_with(Submission {})
  tab.click("Paste a list")
  names = ["Ana Ruiz, MD, Ph.D.", "John Smith, Jr.", "John Smith", "Tom Lee III", "Rahman, Md"]
  tab.paste("Authors to add", "Name\tAffiliation\n{names.map(name => "{name}\tYale").join("\n")}")
  tab.click("Add 5 authors")
  expect byline(tab) == "Ana Ruiz1, John Smith Jr.1, John Smith1, Tom Lee III1 and Md Rahman1"
  expect tab.texts(css(".author-label")) == ["A.R.", "J. Smith Jr.", "J. Smith", "T.L.", "M.R."]
}

test "a pasted list's numbers are no part of its names" {
  tab = open_with(Submission {})
  tab.click("Paste a list")
  tab.paste(
    "Authors to add",
    each("1\tAna Ruiz\tYale\n2\tBo Li\tMIT", "1\tAna\tRuiz\tYale\n2\tBo\tLi\tMIT"),
  )
  tab.click("Add 2 authors")
  expect byline(tab) == "Ana Ruiz1 and Bo Li2" and affiliations(tab) == ["1 Yale", "2 MIT"]
  tab.click("Edit Ana Ruiz")
  expect tab.value("Given names") == "Ana" and tab.value("Family name") == "Ruiz"
}

test "a pasted name loses its Dr or Prof" {
  tab = open_with(Submission {})
  tab.click("Paste a list")
  tab.paste("Authors to add", "1.\tDr. Ana Ruiz\tYale\n2.\tProf Bo Li\tMIT")
  tab.click("Add 2 authors")
  expect byline(tab) == "Ana Ruiz1 and Bo Li2" and affiliations(tab) == ["1 Yale", "2 MIT"]
  expect tab.texts(css(".author-label")) == ["A.R.", "B.L."]
}
