// Steps and questions that the page tests share.
import json
import test_tabs { BrowserTab, css, open_blank_tab, open_tab }
import ./people/authors { Author }
import ./submission { Paper, Submission }

pub fn open_with(saved: Submission) -> BrowserTab {
  tab = open_blank_tab()
  tab.store(:local, "submission", json.encode(saved))
  tab.visit("/")
  tab
}

// Opens a record file in another browser, and goes to a step.
pub fn open_file(record: [u8], step: Str) -> BrowserTab {
  tab = open_tab("/", browser: "coauthor")
  go_to(tab, "Finish")
  tab.add_file("record.json", "application/json", record)
  tab.drop_files(css(".record-file"), ["record.json"])
  go_to(tab, step)
  tab
}

pub fn three_authors() -> Submission {
  Submission {
    authors: [
      Author { id: 1, given: "Ana", family: "Ruiz", institutions: ["Lima", "Oslo"] },
      Author { id: 2, given: "Bo", family: "Li", institutions: ["Oslo"] },
      Author { id: 3, given: "Abe", family: "Roy", institutions: ["Accra", "Lima"] },
    ],
  }
}

// A form with no problems, and nothing to advise.
pub fn ready_form() -> Submission {
  var saved = Submission {
    ..three_authors(),
    paper: Paper { title: "It grew", competing_interests: "None.", figure_count: "2" },
    is_unfunded: true,
    manuscript: "It grew (Figs. 1 and 2).",
    captions: "Figure 1. Kelp.\nFigure 2. Otters.",
  }

  for edit author in saved.authors { author.roles = [:original_draft] }

  saved.change_author(2, it => (it.is_corresponding, it.email) = (true, "bo@example.org"))
  saved
}

fn captions_for(noun: Str, count: Int) -> Text {
  List.filled_by(count, at => "{noun} {at + 1}. Kelp.\n").join("")
}

// A form that's ready but for this text, with so many figures and tables captioned and declared.
pub fn open_paper(
  text: Str,
  figures: Int = 1,
  tables: Int = 1,
  more_captions: Str = "",
) -> BrowserTab {
  var saved = ready_form()
  (saved.paper.figure_count, saved.paper.table_count) = ("{figures}", "{tables}")
  saved.manuscript = text
  saved.captions = captions_for("Figure", figures) + captions_for("Table", tables) + more_captions
  tab = open_with(saved)
  go_to(tab, "Manuscript")
  tab
}

pub fn problems(tab: BrowserTab) -> List<Text> { tab.texts(css(".memo .problem")) }

pub fn is_ready(tab: BrowserTab) -> Bool {
  go_to(tab, "Finish")
  status = tab.texts(css(".standing h3"))
  go_to(tab, "Manuscript")
  status == ["Ready to submit"]
}

pub fn go_to(tab: BrowserTab, step: Str) { tab.click(css(".step-name", text: step)) }

pub fn byline(tab: BrowserTab) -> Text { tab.texts(css(".desk .block-byline")).join("") }

pub fn affiliations(tab: BrowserTab) -> List<Text> { tab.texts(css(".desk .block-affiliation")) }

// Replaces a field's text at once, where `type` would go a key at a time.
pub fn paste_over(tab: BrowserTab, field: Str, text: Str) {
  tab.type(field, "")
  tab.paste(field, text)
}
