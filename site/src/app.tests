import test_tabs { BrowserTab, css, open_tab }
import ./helpers {
  affiliations, byline, go_to, named_verdicts, open_with, paste_over, problems, three_authors,
}
import ./steps { Step }
import ./submission { Funder, Submission }

with test_tabs

test "the example in README.md runs as shown" {
  tab = open_tab("/")
  tab.click("Start my own")
  go_to(tab, "Authors")
  tab.click("Paste a list")
  tab.paste(
    "Authors to add",
    """
      Ana Ruiz | Lima Institute; Oslo University
      Bo Li | Oslo University
      Abe Roy | Accra College; Lima Institute
      """,
  )
  tab.click("Add 3 authors")
  expect byline(tab) == "Ana Ruiz1,2, Bo Li2 and Abe Roy1,3"
  expect affiliations(tab) == ["1 Lima Institute", "2 Oslo University", "3 Accra College"]

  go_to(tab, "Manuscript")
  tab.paste(
    "Manuscript text",
    "Kelp grew (Fig. 2). The otters came back (Figs. 1–3), and then left (Fig. 5).",
  )
  tab.paste(
    "Figure and table captions",
    """
      Figure 1. Sites.
      Figure 2. Kelp.
      Figure 3. Otters.
      Figure 4. Tides.
      """,
  )
  tab.type("Main figures declared", "4")
  expect named_verdicts(tab) == [
    "Figure 1: In order",
    "Figure 2: Out of order",
    "Figure 3: In order",
    "Figure 4: Uncited",
    "Figure 5: Missing",
  ]

  go_to(tab, "Finish")
  expect problems(tab).filter(it => it.starts_with("Figure")) == [
    "Figure 5 is missing from the captions.",
    "Figure 4 is never cited.",
    "Figure 2 is first mentioned before Figure 1.",
  ]
}

test "the paper's details reach the title page, and outlast a reload" {
  tab = open_with(Submission {})
  go_to(tab, "Paper")
  tab.type("Title", "Kelp returns")
  tab.type("Journal", "Tides")
  tab.type("Running title", "Kélp")
  tab.type("Keywords", "kelp, otters")
  tab.type("Competing interests", "None.")
  tab.reload()
  expect tab.is_visible("4 characters")
  expect tab.texts(css(".desk .paper > *")) == [
    "For submission to Tides",
    "Kelp returns",
    "Running title: Kélp",
    "Keywords: kelp, otters",
    "Competing interests: None.",
  ]
}

test "typing in one field is undone as one step" {
  tab = open_with(Submission {})
  go_to(tab, "Paper")
  tab.type("Title", "Kelp")
  tab.type("Journal", "T")
  tab.type("Journal", "Tides")
  tab.click("Undo")
  expect tab.value("Journal") == "" and tab.value("Title") == "Kelp"
  tab.click("Redo")
  expect tab.value("Journal") == "Tides" and tab.is_disabled("Redo")
}

test "Undo can't erase another tab's work" {
  tab = open_with(Submission {})
  other = open_tab("/")
  go_to(tab, "Paper")
  go_to(other, "Paper")
  tab.type("Title", "Kelp")
  other.type("Journal", "Tides")
  expect tab.value("Journal") == "Tides" and other.value("Title") == "Kelp"
  expect tab.is_disabled("Undo")
}

test "each step fits a phone, and Next starts the one after it at its top" {
  set_time_limit(2m)
  tab = open_tab("/")
  tab.resize(390, 800)
  tab.click("Edit Wei Zhang")
  for step in ["Institutions", "Contributions", "Funding", "Manuscript", "Finish"] {
    expect not tab.overflows_horizontally(css("html"))
    tab.click("Next: {step}")
    expect tab.is_focused(css(".form-side"))
    expect tab.texts(css(".step h2")) == [step] and tab.bounding_box(css(".step h2")).y > 0.0
  }

  expect not tab.overflows_horizontally(css("html"))
}

test "the form goes on working when the browser can't save it" {
  tab = open_with(Submission {})
  go_to(tab, "Paper")
  tab.set_storage_full(true)
  tab.type("Title", "Kelp")
  tab.type("Journal", "Tides")
  expect tab.texts(css(".desk .paper > *")) == ["For submission to Tides", "Kelp"]
}

test "clicking and typing at random never breaks the page" {
  set_time_limit(5m)
  tab = open_with(three_authors())
  go_to(tab, each("Authors", "Institutions", "Funding", "Manuscript"))
  tab.run_random_steps(40)
}

test "the first screen's sheet is as long as its text" {
  tab = open_tab("/")
  tab.resize(1400, 900)
  (sheet, last) =
    (tab.bounding_box(css(".desk .paper")), tab.bounding_box(css(".desk .paper > :last-child")))
  expect last.y + last.height <= sheet.y + sheet.height
}

fn bottoms(tab: BrowserTab, selector: Str) -> List<F64> {
  tab.bounding_boxes(css(selector)).map(box => box.y + box.height)
}

fn expect_text_on_sheets(tab: BrowserTab, window_height: Int) {
  tab.scroll_by(css(".desk"), 0.0, 100000.0)
  sheets = bottoms(tab, ".desk .paper")
  for at, last_line in bottoms(tab, ".desk .paper > :last-child") {
    expect last_line < sheets[at] <= F64(window_height)
  }
}

test "every preview ends on its sheet, and can be scrolled to its end" {
  set_time_limit(2m)
  (width, height) = each((1400, 900), (1366, 700))
  tab = open_tab("/")
  tab.resize(width, height)
  for step in Step.all {
    go_to(tab, step.label)
    expect_text_on_sheets(tab, height)
  }

  go_to(tab, "Manuscript")
  paste_over(tab, "Manuscript text", "It grew (Fig. 1).\n".repeat(200))
  expect tab.count(css(".desk .paper > p")) == 200
  expect_text_on_sheets(tab, height)
}

test "Undo brings back captions that were typed over by mistake" {
  tab = open_with(Submission {})
  go_to(tab, "Manuscript")
  tab.type("Figure and table captions", "Figure 1. Kelp.")
  tab.type("Figure and table captions", "x")
  tab.click("Undo")
  expect tab.value("Figure and table captions") == "Figure 1. Kelp."
}

const text_fields = [
  ("Paper", "Title"),
  ("Paper", "Journal"),
  ("Paper", "Running title"),
  ("Paper", "Keywords"),
  ("Paper", "Competing interests"),
  ("Authors", "Given names"),
  ("Authors", "Family name"),
  ("Authors", "Email"),
  ("Authors", "ORCID iD"),
  ("Authors", "Label in the statements"),
  ("Funding", "Funder"),
  ("Funding", "Grant numbers"),
  ("Manuscript", "Manuscript text"),
  ("Manuscript", "Figure and table captions"),
]

test "in any field, Undo and Redo pass through each text that was typed over" {
  set_time_limit(2m)
  (step, field) = text_fields[each(0..text_fields.size)]
  drafts = ["Kelp returns", "海藻が戻る", "Otters \"left\"", ""]
  tab = open_with(Submission { funders: [Funder { id: 1 }] })
  tab.click("Add author")
  go_to(tab, step)
  for draft in drafts { tab.type(field, draft) }

  for draft in reverse drafts[..3] {
    tab.click("Undo")
    expect tab.value(field) == draft
  }

  for draft in drafts[1..] {
    tab.click("Redo")
    expect tab.value(field) == draft
  }
}

test "Undo brings back any two or more characters that were wiped at once" {
  set_time_limit(2m)
  tab = open_with(Submission {})
  go_to(tab, "Paper")
  for text in ["12", "M.P.", "éa", "a\"", "\\\\", "海a", "Kelp"] {
    for replacement in ["", "x"] {
      tab.type("Title", text)
      tab.type("Title", replacement)
      tab.click("Undo")
      expect (replacement, tab.value("Title")) == (replacement, text)
    }
  }
}

test "in any field, Undo brings back what she left there, however short" {
  set_time_limit(2m)
  (step, field) = text_fields[each(0..text_fields.size)]
  tab = open_with(Submission { funders: [Funder { id: 1 }] })
  tab.click("Add author")
  go_to(tab, step)
  tab.type(field, "M")
  go_to(tab, "Finish")
  go_to(tab, step)
  tab.type(field, "")
  tab.click("Undo")
  expect tab.value(field) == "M"
}

test "mending a typo doesn't split what's undone" {
  tab = open_with(Submission {})
  go_to(tab, "Paper")
  tab.type("Title", "Kel{each("海", "\"", "\\", "\n", "🌊")}")
  for pressed in ["backspace", "p"] { tab.press(pressed) }

  expect tab.value("Title") == "Kelp"
  tab.click("Undo")
  expect tab.value("Title") == "" and tab.is_disabled("Undo")
}

test "every tooltip is on something that the keyboard can reach" {
  tab = open_tab("/")
  go_to(tab, each("Authors", "Institutions", "Manuscript"))
  expect tab.count(css("main [data-tip]")) > 0

  // An author's signs are spelled out by the checkboxes in her details.
  expect tab.texts(css("[data-tip]:not(button):not([tabindex='0']):not(.sign)")).is_empty()
}
