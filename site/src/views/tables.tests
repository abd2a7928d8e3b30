// The page's checks of tables, from what's pasted to what's shown and recorded.
import json
import test_tabs { css, open_blank_tab, open_tab }
import ../helpers {
  SavedRecord, advice, go_to, is_ready, named_verdicts, open_file, open_paper, paste_over, problems,
  saved_record,
}

with test_tabs

const text_box = "Manuscript text"
const captions_box = "Figure and table captions"

const faulty_text = "It grew (Fig. 1; Table 2). It fell (Tables 1 and 4).\n[Table 3 about here]\nSee Table 3 of ref. 12."

const its_problems: List<Text> = [
  "Table 4 is missing from the captions.",
  "Table 3 is never cited.",
  "Table 2 is first mentioned before Table 1.",
]

test "tables get the figures' verdicts, and each fault is a problem" {
  tab = open_paper(faulty_text, tables: 3)
  expect named_verdicts(tab) == [
    "Figure 1: In order",
    "Table 1: In order",
    "Table 2: Out of order",
    "Table 3: Uncited",
    "Table 4: Missing",
  ]
  expect problems(tab) == its_problems and not is_ready(tab)
}

test "a table's citations are marked, and its dots lead to them" {
  tab = open_paper(faulty_text, tables: 3)
  expect tab.texts(css(".desk mark")) == ["Fig. 1", "Table 2", "Tables 1 and 4"]
  expect tab.texts(css(".desk mark.blamed")) == ["Table 2", "Tables 1 and 4"]
  expect tab.attribute(css("mark", text: "Table 2"), "data-tip") == "Cites Table 2"
  tab.click("Citation 1 of Table 4")
  expect tab.texts(css("mark.shown")) == ["Tables 1 and 4"]
}

test "figures and tables each have a list only if there are any" {
  (figures, tables, headings) = each((1, 0, "Figure"), (0, 1, "Table"), (1, 1, "Figure Table"))
  tab = open_paper("It grew.", figures: figures, tables: tables)
  expect tab.texts(css(".figures thead th:first-child")).join(" ") == headings
}

test "the example has two tables, both in order" {
  tab = open_tab("/")
  go_to(tab, "Manuscript")
  expect named_verdicts(tab)[9..] == ["Table 1: In order", "Table 2: In order"]
}

test "a table with a Roman numeral is listed by its number" {
  captions = "TABLE I. Sites.\nTABLE II. Kelp.\nTABLE III. Depths.\nTABLE IV. Tides."
  text = "It grew (Fig. 1 and Tables II–IV), as the table I made shows."
  tab = open_paper(text, tables: 0, captions: "Figure 1. Kelp.\n{captions}")
  tab.type("Main tables declared", "4")
  expect named_verdicts(tab)[1..]
    == ["Table 1: Uncited", "Table 2: In order", "Table 3: In order", "Table 4: In order"]
  paste_over(tab, captions_box, tab.value(captions_box) + "\nTable 4. Otters.")
  expect named_verdicts(tab)[4] == "Table 4: Captioned twice"
}

test "each series of tables is checked apart, and advice lists the names that can't be" {
  tab = open_paper(
    "It grew (Supplementary Tables 1–3 and Fig. 1; Extended Data Table 1). See Table 1, eTable 2 and Table A1.",
    tables: 1,
    captions: "Figure 1. Kelp.\nTable 1. Kelp.\n"
      + "Extended Data Table 1 | Sites.\nS1 Table. Counts.\nSupplementary Table 2: Tides.\nTable S3. Otters.",
  )
  names = ["Figure 1", "Table 1", "Extended Data Table 1", "Table S1", "Table S2", "Table S3"]
  expect named_verdicts(tab) == names.map(name => "{name}: In order")
  expect advice(tab) == ["This page can't check eTable 2 and Table A1."]
  expect is_ready(tab)
}

test "a range doesn't run from a figure into a table, and a water table is none" {
  text = "It grew (Fig. 1–Table 3). The water table 2 m down fell (table 1)."
  expect named_verdicts(open_paper(text, figures: 3, tables: 3)) == [
    "Figure 1: In order",
    "Figure 2: Uncited",
    "Figure 3: Uncited",
    "Table 1: In order",
    "Table 2: Uncited",
    "Table 3: Out of order",
  ]
}

test "a table that's left in the manuscript cites nothing and isn't counted" {
  more_rows = List.filled_by(each(0, 12), at => "{at + 1}\tSouth\tdry\n").join("")
  left_in = "Table 1. Sites, as in Fig. 2.\nSite\tSource\nNorth\tTable 5\n{more_rows}"
  tab = open_paper("It grew (Fig. 1).\n{left_in}It fell.", figures: 2, tables: 1)
  expect named_verdicts(tab) == ["Figure 1: In order", "Figure 2: Uncited", "Table 1: Uncited"]
  expect tab.is_visible("6 words of main text")
  expect advice(tab) == ["Table 5 is named in text that wasn't checked, and has no caption."]
  expect tab.texts(css(".desk article p:not(.skipped)")) == ["It grew (Fig. 1).", "It fell."]
  expect tab.texts(css(".desk .skipped"))[..3] == [
    "Not checked Table 1. Sites, as in Fig. 2.",
    "Not checked Site Source",
    "Not checked North Table 5",
  ]
}

test "only a caption in the box saves a table from being missing" {
  tab = open_paper("It grew (Fig. 1; Tables 1 and 2).\nTable 2. Tides.\nSite\tHeight", tables: 1)
  expect named_verdicts(tab)[1..] == ["Table 1: In order", "Table 2: Missing"]
}

// The page saved this before it knew of tables.
const old_record = """
  \{"format": "front-matter/1", "saved_at": "2027-01-07T09:00:00Z", "status": "Ready to submit",
  "still_open": [], "authors": [\{"name": "Bo Li", "label": "B.L.", "institution_numbers": [1]}],
  "institutions": ["Oslo"], "figures": [\{"name": "Figure 1", "citations": 1, "faults": []}],
  "word_count": 4, "form": \{"paper": \{"title": "It grew", "running_title": "", "journal": "",
  "keywords": "", "competing_interests": "None.", "figure_count": "1", "word_limit": ""},
  "authors": [\{"id": 1, "given": "Bo", "family": "Li", "email": "bo@example.org", "orcid": "",
  "institutions": ["Oslo"], "roles": ["original_draft"], "is_corresponding": true,
  "is_equal_contributor": false}], "kept_apart": [], "grouping": "by_role", "funders": [],
  "is_unfunded": true, "manuscript": "It grew (Fig. 1).", "captions": "Figure 1. Kelp."}}
  """

test "the record and its file list tables apart from figures, and the file opens again" {
  set_time_limit(2m)
  tab = open_paper(faulty_text, tables: 3)
  tab.type("Limit on figures and tables, if any", "8")
  go_to(tab, "Finish")
  tab.click("Copy Submission record")
  lines = (tab.copied() else "").lines().filter(line => not line.is_empty()).join("\n")
  expect lines.contains(
    "Main figures declared: 1\nMain tables declared: 3\nLimit on figures and tables: 8\n"
  )
  expect lines.contains("""
    Figures
    Figure 1: 1 citation, in order
    Tables
    Table 1: 1 citation, in order
    Table 2: 1 citation, out of order
    Table 3: 0 citations, uncited
    Table 4: 1 citation, missing
    Still open
    """)

  file = saved_record(tab)
  saved = json.decode<SavedRecord>(file)
  expect saved.figures.map(it => it.name) == ["Figure 1"]
  expect saved.tables.map(it => "{it.name}: {it.citations} {it.faults.join("")}")
    == ["Table 1: 1 ", "Table 2: 1 out_of_order", "Table 3: 0 uncited", "Table 4: 1 missing"]
  expect problems(open_file(file, "Manuscript")) == its_problems
}

test "an old record opens ready, and needs a number of tables once it has one" {
  set_time_limit(2m)
  tab = open_file(old_record.bytes, "Manuscript")
  expect is_ready(tab) and tab.value(text_box) == "It grew (Fig. 1)."
  expect tab.value("Main tables declared") == ""
  expect tab.value("Limit on figures and tables, if any") == ""
  paste_over(tab, text_box, "It grew (Fig. 1). See Table 1.")
  paste_over(tab, captions_box, "Figure 1. Kelp.\nTable 1. Sites.")
  expect problems(tab) == ["Declare how many main tables there are."] and not is_ready(tab)
  expect tab.is_visible("1 caption found in all") and tab.is_visible("1 table caption found in all")
  tab.type("Main tables declared", "0")
  expect named_verdicts(tab)[1..] == ["Table 1: Not declared"]
  tab.type("Main tables declared", "2")
  expect named_verdicts(tab)[1..] == ["Table 1: In order", "Table 2: Missing"]
  tab.type("Main tables declared", "1")
  expect is_ready(tab)
}

test "a form that the browser saved before opens with the new fields blank" {
  tab = open_blank_tab()
  tab.store(:local, "submission", `{"paper":{"figure_count":"3","word_limit":"9"}}`)
  tab.visit("/")
  go_to(tab, "Manuscript")
  fields = ["Main figures declared", "Main tables declared", "Limit on figures and tables, if any"]
  expect fields.map(field => tab.value(field)) == ["3", "", ""]
}

test "main figures and tables are held to the journal's limit together" {
  text = "It grew (Figs. 1–4; Tables 1–3; Table S1)."
  tab = open_paper(text, figures: 4, tables: 3)
  paste_over(tab, captions_box, tab.value(captions_box) + "Table S1. Tides.")
  expect tab.is_visible("7 main figures and tables")
  (limit, problem) = each(
    ("", ""),
    ("7", ""),
    ("6", "The paper has 7 main figures and tables, 1 over the limit."),
    ("six", "The limit on figures and tables isn't a number."),
  )
  tab.type("Limit on figures and tables, if any", limit)
  expect tab.is_visible("Enter a whole number.") == (limit == "six")
  expect problems(tab).join("\n") == problem and is_ready(tab) == problem.is_empty()
}
