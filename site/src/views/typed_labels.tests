// A label that's typed for an author, from its field to the documents.
import json
import test_tabs { BrowserTab, css, open_blank_tab, open_tab, role }
import ../helpers {
  SavedAuthor, SavedRecord, affiliations, byline, go_to, is_ready, open_file, open_with, ready_form,
  saved_record, three_authors,
}
import ../submission { Funder }

with test_tabs

const field = "Label in the statements"

fn example_with(name: Str, typed: Str) -> BrowserTab {
  tab = open_tab("/")
  tab.click("Edit {name}")
  tab.type(field, typed)
  tab
}

fn listed_labels(tab: BrowserTab) -> List<Text> { tab.texts(css(".author-label")) }

// The lines of a step's preview. It leaves the tab at the authors.
fn statement(tab: BrowserTab, step: Str = "Contributions") -> List<Text> {
  go_to(tab, step)
  lines = tab.texts(css(".desk .block-body"))
  go_to(tab, "Authors")
  lines
}

test "a typed label is in the list of authors, and in both groupings of the statement" {
  set_time_limit(2m)
  tab = example_with("Min-jun Park", "M.P.")
  expect listed_labels(tab)[19] == "M.P."
  expect statement(tab).has("Methodology: I.S., J.-L.M., M.P.")
  go_to(tab, "Contributions")
  tab.click("By author")
  expect statement(tab).has("M.P.: Methodology, Writing – review & editing.")
}

test "a typed label is in the funding statement and the record, but not the byline" {
  set_time_limit(2m)
  tab = open_tab("/")
  title_page = (byline(tab), affiliations(tab))
  tab.click("Edit Ruth Lindqvist")
  tab.type(field, "R.E.L.")
  expect (byline(tab), affiliations(tab)) == title_page
  expect statement(tab, step: "Funding") == [
    "This work was funded by Boreal Research Council (grants BRC-204817 and BRC-311902 to R.E.L.)"
      + " and Dark Skies Trust (grant DST/22/0457 to Wei Zhang and L.P.).",
  ]
  expect json.decode<SavedRecord>(saved_record(tab)).authors[20]
    == SavedAuthor { name: "Ruth Lindqvist", label: "R.E.L." }
  tab.click("Copy Submission record")
  expect (tab.copied() else "").contains("21. Ruth Lindqvist: R.E.L. · corresponding")
}

test "a typed label shortens nobody else's, and isn't marked as lengthened" {
  set_time_limit(2m)
  tab = example_with("Amara Okafor", "A.Ok.")
  expect statement(tab).has("Validation: A.Ok., W. Zielinski.")
  expect tab.texts(css(".lengthened")) == ["Wei Zhang", "Wen Zhang", "A. Olsen", "W. Zielinski"]
  expect tab.attribute("Edit Amara Okafor", "data-tip") is none
}

test "spare spaces are dropped, and a blank field leaves the label to the page" {
  set_time_limit(2m)
  tab = example_with("Femke van Dijk", "  F.  van  Dijk  ")
  expect tab.value(field) == "  F.  van  Dijk  "
  expect statement(tab).has("Software: Wen Zhang, F. van Dijk.")
  tab.type(field, "   ")
  expect statement(tab).has("Software: Wen Zhang, F.v.D.")
  tab.type(field, "")
  expect tab.attribute(field, "placeholder") == "F.v.D."
}

test "the placeholder is the whole label that's worked out, and follows the names" {
  tab = open_with(three_authors())
  tab.click("Edit Abe Roy")
  expect tab.attribute(field, "placeholder") == "A. Roy"
  tab.type("Given names", "Eli")
  expect tab.attribute(field, "placeholder") == "E.R."
}

test "a typed label stays with an author who's moved and renamed, and Undo brings it back" {
  set_time_limit(2m)
  tab = example_with("Ruth Lindqvist", "REL")
  tab.focus(css(".authors > li:nth-child(21) > button:first-child"))
  tab.press("space")
  for _ in 0..20 { tab.press("up") }

  tab.press("space")
  tab.type("Family name", "Lind")
  expect statement(tab).has("Conceptualization: REL, I.S.")
  tab.type(field, "")
  expect statement(tab).has("Conceptualization: R.L., I.S.")
  tab.click("Undo")
  expect tab.value(field) == "REL" and statement(tab).has("Conceptualization: REL, I.S.")
}

test "a typed label outlasts a reload, and opens in another browser" {
  set_time_limit(2m)
  tab = example_with("Min-jun Park", "M.P.")
  tab.reload()
  expect listed_labels(tab)[19] == "M.P."
  other = open_file(saved_record(tab), "Authors")
  other.click("Edit Min-jun Park")
  expect other.value(field) == "M.P." and listed_labels(other)[19] == "M.P."
}

const old_form =
  `{"authors":[{"id":1,"given":"Ana","family":"Ruiz"},{"id":2,"given":"Abe","family":"Roy"}]}`

fn expect_blank_fields(tab: BrowserTab) {
  expect listed_labels(tab) == ["A. Ruiz", "A. Roy"]
  for name in ["Ana Ruiz", "Abe Roy"] {
    tab.click("Edit {name}")
    expect tab.value(field) == ""
  }
}

test "an old record opens with every field blank, though it lists labels" {
  set_time_limit(2m)
  listed = `[{"name":"Ana Ruiz","label":"A. Ruiz"},{"name":"Abe Roy","label":"A. Roy"}]`
  record = `{"format":"front-matter/1","authors":` + listed + `,"form":` + old_form + "}"
  expect_blank_fields(open_file(record.bytes, "Authors"))
}

test "a form that the browser saved before opens with every field blank" {
  tab = open_blank_tab()
  tab.store(:local, "submission", old_form)
  tab.visit("/")
  expect_blank_fields(tab)
}

test "a pasted list never fills the field" {
  tab = open_with(three_authors())
  tab.click("Paste a list")
  tab.paste("Authors to add", "Name\t{each("Label", "Initials", field)}\nCy Ode\tC.X.O.")
  tab.click("Add 1 author")
  tab.click(css(".authors > li:last-child .summary"))
  expect tab.value(field) == ""
}

test "namesakes with typed labels can still be told apart as a grant's recipients" {
  var saved = three_authors()
  saved.funders = [Funder { id: 1, name: "Kelp Trust" }]
  saved.change_author(1, it => (it.given, it.family, it.typed_label) = ("Bo", "Li", "B.X.L."))
  saved.change_author(2, it => it.typed_label = "B.Y.L.")
  tab = open_with(saved)
  go_to(tab, "Funding")
  tab.type("Awarded to", "li")
  expect tab.texts(role(:option)) == ["Bo Li (1)", "Bo Li (2)"]
  tab.click(role(:option, "Bo Li (2)"))
  expect statement(tab, step: "Funding") == ["This work was funded by Kelp Trust (to B.Y.L.)."]
}

const numbered_advice =
  "Ana Ruiz's label reads like another author's, so the statements have “B.L. (2)”."

test "a label that's another author's is numbered, and she's told until it's mended" {
  tab = open_with(ready_form())
  tab.click("Edit Ana Ruiz")
  tab.type(field, "B.L.")
  expect statement(tab) == ["Writing – original draft: B.L. (2), B.L., A. Roy."]
  expect tab.value(field) == "B.L."
  expect tab.texts(css(".editor small, .findings li")) == [numbered_advice, numbered_advice]
  tab.type(field, " A.M.R. ")
  expect listed_labels(tab) == ["A.M.R.", "B.L.", "A. Roy"]
  expect tab.count(css(".editor small, .findings li")) == 0
}

test "a clash that comes from editing another's name is advice, which opens its author" {
  var saved = ready_form()
  saved.change_author(1, it => it.typed_label = "B.L.")
  saved.change_author(2, it => it.family = "Wu")
  tab = open_with(saved)
  expect listed_labels(tab) == ["B.L.", "B.W.", "A. Roy"]
  tab.click("Edit Bo Wu")
  tab.type("Family name", "Li")
  expect listed_labels(tab) == ["B.L. (2)", "B.L.", "A. Roy"]
  go_to(tab, "Finish")
  expect is_ready(tab)
  tab.click(numbered_advice)
  expect tab.value("Family name") == "Ruiz"
}

test "a long label fits a phone, and so does the advice about it" {
  var saved = three_authors()
  for edit author in saved.authors { author.typed_label = "A.B.".repeat(20) }

  tab = open_with(saved)
  tab.resize(390, 800)
  tab.click("Edit Bo Li")
  expect not tab.overflows_horizontally(css("html"))
}

test "a label of only a zero-width space leaves no blank in the statement" {
  var saved = ready_form()
  saved.change_author(3, it => it.given = "Eli")
  tab = open_with(saved)
  tab.click("Edit Ana Ruiz")
  tab.paste(field, "\u{200b}")
  expect statement(tab) == ["Writing – original draft: A.R., B.L., E.R."]
  expect tab.count(css(".editor small, .findings li")) == 0
}

test "Undo brings back a short label that was cleared after a look at another author" {
  set_time_limit(2m)
  tab = example_with("Min-jun Park", "M.P.")
  tab.click("Edit Ruth Lindqvist")
  tab.click("Edit Min-jun Park")
  tab.type(field, "")
  tab.click("Undo")
  expect tab.value(field) == "M.P." and listed_labels(tab)[19] == "M.P."
}
