import ../figures/ranges { Declared }
import ../manuscript/captions { read_captions }
import ../manuscript/reading { read_manuscript }
import ../manuscript/report { report_figures }
import ../manuscript/wording { find_grant_numbers }
import ./finding { messages }

test "faults in figures are put in words" {
  text = read_manuscript("See Figs. 2–3, Fig. 5, Fig. 1, Fig. 4 and Figs. 7–999.")
  captions =
    read_captions("Fig. 1. A\nFig. 2. B\nFig. 2. B\nFig. 3. C\nFig. 4. D\nFig. 5. E\nFig. 6. F")
  expect messages(check_figures(report_figures(text, captions, Declared { figures: 5 }))) == [
    "Figures 7–999 are missing from the captions.",
    "Figure 6 is never cited.",
    "Figures 2 and 3 are first mentioned before Figure 1.",
    "Figure 5 is first mentioned before Figures 1 and 4.",
    "Figure 2 has more than one caption.",
    "Figure 6 is beyond the number that you declared.",
  ]
}

test "faults in tables get sentences of their own" {
  text = read_manuscript("See Table 2, Table 1 and Tables S1–S3.")
  captions = read_captions("Table 1. A\nFig. 1. B\nTable 2. C\nTable 2. D\nTable 3. E")
  expect messages(check_figures(report_figures(text, captions, Declared { tables: 2 }))) == [
    "Tables S1–S3 are missing from the captions.",
    "Figure 1 is never cited.",
    "Table 3 is never cited.",
    "Table 2 is first mentioned before Table 1.",
    "Table 2 has more than one caption.",
    "Table 3 is beyond the number that you declared.",
  ]
}

test "the text may reach the word limit but not pass it, and should have the title" {
  (text, words) = (read_manuscript("Kelp returns, at last"), Wording("Kelp returns, at last"))
  expect check_text(Paper { title: "Kelp Returns", word_limit: "4" }, text, words).is_empty()
  expect messages(check_text(Paper { title: "Kelp returned", word_limit: "3" }, text, words)) == [
    "The main text is 1 word over the limit.",
    "The title that you entered isn't in the manuscript.",
  ]
}

test "grants are compared in both directions" {
  text = "We used kit 55512.\nFunding\nKelp Trust (K 10001, K-10003) paid in 2019–2022 (doi.org/10.1234/5)."
  funders = [
    Funder { id: 1, name: "Kelp Trust", grants: "K-10001, K-10002" },
    Funder { id: 2, name: "Otter Fund" },
  ]
  expect messages(check_grants(funders, Wording(text), find_grant_numbers(read_manuscript(text))))
    == [
      "Otter Fund isn't mentioned in the manuscript.",
      "Grant K-10002 isn't mentioned in the manuscript.",
      "The manuscript has K-10003, which looks like a grant that isn't declared.",
    ]
  expect check_grants(funders, Wording(" "), []).is_empty()
}

expect check_declarations(Paper { figure_count: "0" }).is_empty()
expect check_declarations(Paper { figure_count: "-1", word_limit: "lots" }).size == 2

fn count_messages(paper: Paper, manuscript: Str, captions: Str) -> List<Text> {
  reports = report_figures(read_manuscript(manuscript), read_captions(captions), paper.declared())
  messages(check_counts(paper, reports))
}

test "the number of tables may only be blank while no main table is cited or captioned" {
  (blank, declare) = (Paper { table_count: " " }, "Declare how many main tables there are.")
  expect count_messages(blank, "Fig. 1, Table S1", "Extended Data Table 1. A").is_empty()
  expect count_messages(blank, "See Table 1.", "") == [declare]
  expect count_messages(blank, "", "Table 1. A") == [declare]
  expect count_messages(Paper { table_count: each("two", "-1", "1000", "1.5") }, "", "")
    == [declare]
  expect count_messages(Paper { table_count: each("0", " 999 ") }, "See Table 1.", "").is_empty()
}

test "the limit counts each main figure and table once, whether it's captioned or missing" {
  // Figure 2 is only cited, Table 1 is skipped and Table 3 is only declared.
  text = "See Figs. 1–2, Fig. 1, Fig. S1 and Extended Data Table 1."
  captions = "Fig. 1. A\nFig. 1. B\nTable 2. C\nTable S1. D"
  (display_limit, expected) = each(
    ("", ""),
    ("5", ""),
    ("1,000", ""),
    ("4", "The paper has 5 main figures and tables, 1 over the limit."),
    ("0", "The paper has 5 main figures and tables, 5 over the limit."),
  )
  expect count_messages(Paper { table_count: "3", display_limit }, text, captions).join("")
    == expected
}

expect count_messages(Paper { display_limit: each("six", "-1", "6.5", "6,5", ",") }, "", "")
  == ["The limit on figures and tables isn't a number."]
