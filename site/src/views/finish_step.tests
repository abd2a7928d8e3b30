import json
import test_tabs { BrowserTab, css, open_tab }
import ../helpers {
  SavedRecord, advice, go_to, is_ready, open_with, paste_over, problems, ready_form, saved_record,
  status, three_authors,
}
import ../submission { Funder, Paper, Submission }

with test_tabs

test "the example's mistakes are all found, and mending them makes it ready" {
  set_time_limit(2m)
  tab = open_tab("/")
  tick = css("[aria-selected=true] .done")

  go_to(tab, "Finish")
  expect status(tab) == "Draft, with 7 problems to mend" and not tab.is_visible(tick)
  stray_grant = "The manuscript has RVP-77120, which looks like a grant that isn't declared."
  expect tab.texts(css(".findings li")) == [
    "“Dept. of Ecology, Univ. of Northmere, Tromso, Norway” may be a duplicate.",
    "“Lakeshore Insitute of Entomology, Kunming, China” may be a duplicate.",
    "“University of Alder, USA” may be a duplicate.",
    "Yuki Tanaka has no role.",
    stray_grant,
    "Figure S3 is missing from the captions.",
    "Figure 6 is never cited.",
    "Figure 5 is first mentioned before Figures 2–4.",
  ]

  tab.click("“University of Alder, USA” may be a duplicate.")
  tab.click("Merge as Lakeshore Institute of Entomology, Kunming, China")
  tab.click("Merge as Department of Ecology, University of Northmere, Tromsø, Norway")
  tab.click("No, keep both")
  go_to(tab, "Contributions")
  tab.click("Software by Yuki Tanaka (Y.T.)")
  go_to(tab, "Manuscript")
  paste_over(
    tab,
    "Manuscript text",
    tab.value("Manuscript text").replace(" (Fig. 5)", "").replace("Fig. 5a–c", "Figs. 5–6"),
  )
  paste_over(
    tab,
    "Figure and table captions",
    tab.value("Figure and table captions") + "Figure S3. Visits by cloud cover.",
  )
  go_to(tab, "Finish")
  expect status(tab) == "Ready to submit" and tab.texts(css(".findings li")) == [stray_grant]
  expect tab.is_visible(tick)
}

test "a blank form says what it needs" {
  tab = open_with(Submission {})
  go_to(tab, "Finish")
  expect problems(tab) == [
    "The paper has no title.",
    "The paper has no authors.",
    "Add a funder, or say that there was none.",
    "The manuscript hasn't been pasted.",
    "Declare how many main figures there are.",
  ]
  expect tab.is_disabled("Copy Contribution statement")
}

fn open_small_paper() -> BrowserTab {
  var saved = Submission {
    ..three_authors(),
    paper: Paper {
      title: "Kelp",
      journal: "Tides",
      competing_interests: "None.",
      figure_count: "2",
    },
    funders: [Funder { id: 1, name: "Sea Fund", grants: "K1", recipients: [3] }],
    manuscript: "Kelp grew (Fig. 1) and grew (Fig. 1).\nFunding\nSea Fund, K1.",
    captions: "Fig. 1. A\nFig. 2. B",
  }

  for edit author in saved.authors { author.roles = [:original_draft] }

  saved.change_author(
    2,
    it => (it.is_corresponding, it.email, it.orcid) = (true, "bo@example.org", "0000000218250097"),
  )
  tab = open_with(saved)
  go_to(tab, "Finish")
  tab
}

test "the record says what was declared and what's still open" {
  tab = open_small_paper()
  tab.click("Copy Submission record")
  expect (tab.copied() else "").lines().filter(line => not line.is_empty()) == [
    "Submission record",
    "Status: Draft, with 1 problem to mend",
    "Title: Kelp",
    "Journal: Tides",
    "Main text: 8 words",
    "Main figures declared: 2",
    "Authors",
    "1. Ana Ruiz: A. Ruiz · Lima · Oslo",
    "2. Bo Li: B.L. · corresponding · bo@example.org · ORCID 0000-0002-1825-0097 · Oslo",
    "3. Abe Roy: A. Roy · Accra · Lima",
    "Funders",
    "Sea Fund: K1",
    "Figures",
    "Figure 1: 2 citations, in order",
    "Figure 2: 0 citations, uncited",
    "Still open",
    "Figure 2 is never cited.",
  ]
}

test "each button gives its own document" {
  tab = open_small_paper()
  tab.click("Copy Contribution statement")
  expect tab.copied() == "Author contributions\n\nWriting – original draft: A. Ruiz, B.L., A. Roy."
  tab.click("Title page for Word")
  file = tab.downloads()[0]
  expect file.name == "title-page.docx"
  expect file.body.contains("This work was funded by Sea Fund (grant K1 to A. Roy).")
}

test "the statement and the record each have a Word file of their own" {
  tab = open_with(ready_form())
  go_to(tab, "Finish")
  (button, name, words) = each(
    ("Contribution statement for Word", "contribution-statement.docx", "A. Ruiz, B.L., A. Roy"),
    ("Submission record for Word", "submission-record.docx", "Ready to submit"),
  )
  tab.click(button)
  expect tab.downloads() is [file] and file.name == name and file.body.contains(words)
}

test "a printout has the three documents and none of the form" {
  tab = open_small_paper()
  expect tab.is_visible("Print all") and not tab.is_visible(css(".printout"))
  tab.set_printing(true)
  expect not tab.is_visible("Print all") and tab.is_visible(css(".printout"))
  expect tab.count(css(".printout .paper")) == 3
}

test "any one fault in the figures keeps a paper a draft, on the page and in its record" {
  set_time_limit(2m)
  tab = open_small_paper()
  (text, captions, fault) = each(
    ("See Figs. 1–2.", "Fig. 1. A\nFig. 2. B", ""),
    ("See Fig. 1.", "Fig. 1. A\nFig. 2. B", "uncited"),
    ("See Figs. 1–2.", "Fig. 1. A", "missing"),
    ("See Fig. 1.", "Fig. 1. A", "missing"),
    ("See Fig. 2 and Fig. 1.", "Fig. 1. A\nFig. 2. B", "out_of_order"),
    ("See Figs. 1–2.", "Fig. 1. A\nFig. 2. B\nFig. 2. C", "repeated"),
    ("See Figs. 1–3.", "Fig. 1. A\nFig. 2. B\nFig. 3. C", "undeclared"),
  )
  go_to(tab, "Manuscript")
  paste_over(tab, "Manuscript text", text)
  paste_over(tab, "Figure and table captions", captions)

  is_sound = fault.is_empty()
  saved = json.decode<SavedRecord>(saved_record(tab))
  expect status(tab) == if is_sound { "Ready to submit" } else { "Draft, with 1 problem to mend" }
  expect tab.is_visible(css(".standing.ready")) == is_sound
  expect tab.is_visible(css("[aria-selected=true] .done")) == is_sound
  expect saved.status == status(tab) and saved.figures.flat_map(it => it.faults).join(" ") == fault
}

const one_problem = "Draft, with 1 problem to mend"

test "a ready form becomes a draft when its title is cleared" {
  tab = open_with(ready_form())
  go_to(tab, "Finish")
  expect is_ready(tab) and problems(tab).is_empty()
  go_to(tab, "Paper")
  tab.type("Title", "")
  go_to(tab, "Finish")
  expect status(tab) == one_problem and problems(tab) == ["The paper has no title."]
}

test "a ready form becomes a draft when it no longer says that there was no funding" {
  tab = open_with(ready_form())
  go_to(tab, "Finish")
  expect is_ready(tab) and problems(tab).is_empty()
  go_to(tab, "Funding")
  tab.click("This work had no specific funding")
  go_to(tab, "Finish")
  expect status(tab) == one_problem
    and problems(tab) == ["Add a funder, or say that there was none."]
}

test "a ready form stays ready, with advice, when its competing interests are cleared" {
  tab = open_with(ready_form())
  go_to(tab, "Paper")
  tab.type("Competing interests", "")
  expect advice(tab) == ["Most journals want competing interests declared, even if there are none."]
  expect is_ready(tab)
}

table Lapse   | problem: Str {
  title       | "The paper has no title."
  authors     | "The paper has no authors."
  email       | "Bo Li needs an email address for correspondence."
  institution | "“OSLO” may be a duplicate."
  role        | "Ana Ruiz has no role."
  funding     | "Add a funder, or say that there was none."
  funder      | "A funder has no name."
  manuscript  | "The manuscript hasn't been pasted."
  length      | "The main text is 1 word over the limit."
  declaration | "Declare how many main figures there are."
  table_count | "Declare how many main tables there are."
  table       | "Table 1 is missing from the captions."
  limit       | "The paper has 2 main figures and tables, 1 over the limit."
}

test "any one problem makes a draft of a form that's otherwise ready" {
  var saved = ready_form()
  lapse = each(Lapse.all)
  match lapse {
    :title => saved.paper.title = " "
    :authors => saved.authors = []
    :email => saved.authors[1].email = ""
    :institution => saved.authors[2].institutions.push("OSLO")
    :role => saved.authors[0].roles = []
    :funding => saved.is_unfunded = false
    :funder => _ = saved.add_funder()
    :manuscript => (saved.manuscript, saved.captions, saved.paper.figure_count) = ("", "", "0")
    :length => saved.paper.word_limit = "5"
    :declaration => saved.paper.figure_count = ""
    :table_count => saved.paper.table_count = "none"
    :table => saved.paper.table_count = "1"
    :limit => saved.paper.display_limit = "1"
  }

  tab = open_with(saved)
  go_to(tab, "Finish")
  expect status(tab) == one_problem and problems(tab) == [lapse.problem]
}
