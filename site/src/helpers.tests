// The forms, steps and questions that tests share.
import json { Json }
import test_tabs { BrowserTab, css, open_blank_tab, open_tab }
import ./people/authors { Author }
import ./submission { Paper, Submission }

pub fn open_with(saved: Submission) -> BrowserTab {
  tab = open_blank_tab()
  tab.store(:local, "submission", json.encode(saved))
  tab.visit("/")
  tab
}

// Opens a record file in another browser, and goes to a step.
pub fn open_file(record: [u8], step: Str) -> BrowserTab {
  tab = open_tab("/", browser: "coauthor")
  go_to(tab, "Finish")
  tab.add_file("record.json", "application/json", record)
  tab.drop_files(css(".record-file"), ["record.json"])
  go_to(tab, step)
  tab
}

pub fn three_authors() -> Submission {
  Submission {
    authors: [
      Author { id: 1, given: "Ana", family: "Ruiz", institutions: ["Lima", "Oslo"] },
      Author { id: 2, given: "Bo", family: "Li", institutions: ["Oslo"] },
      Author { id: 3, given: "Abe", family: "Roy", institutions: ["Accra", "Lima"] },
    ],
  }
}

// A form with no problems, and nothing to advise.
pub fn ready_form() -> Submission {
  var saved = Submission {
    ..three_authors(),
    paper: Paper { title: "It grew", competing_interests: "None.", figure_count: "2" },
    is_unfunded: true,
    manuscript: "It grew (Figs. 1 and 2).",
    captions: "Figure 1. Kelp.\nFigure 2. Otters.",
  }

  for edit author in saved.authors { author.roles = [:original_draft] }

  saved.change_author(2, it => (it.is_corresponding, it.email) = (true, "bo@example.org"))
  saved
}

fn captions_for(noun: Str, count: Int) -> Text {
  List.filled_by(count, at => "{noun} {at + 1}. Kelp.\n").join("")
}

// Opens the Manuscript step of a form that's ready but for this text. So many figures and tables
// are declared, and each has a caption unless `captions` gives the whole box.
pub fn open_paper(
  text: Str,
  figures: Int = 1,
  tables: Int? = none,
  captions: Str? = none,
) -> BrowserTab {
  var saved = Submission { ..ready_form(), manuscript: text }
  saved.paper.figure_count = "{figures}"
  if tables is some(count) { saved.paper.table_count = "{count}" }
  usual_captions = captions_for("Figure", figures) + captions_for("Table", tables else 0)
  saved.captions = captions else usual_captions
  tab = open_with(saved)
  go_to(tab, "Manuscript")
  tab
}

// Unlike `open_paper`, this starts from a blank form and types in the two boxes. So nothing is
// declared, and the page also has to read each text while it's unfinished.
pub fn type_paper(text: Str, captions: Str) -> BrowserTab {
  tab = open_with(Submission {})
  go_to(tab, "Manuscript")
  tab.type("Manuscript text", text)
  tab.type("Figure and table captions", captions)
  tab
}

// Reads the status under Finish, and comes back to the step that was showing.
pub fn status(tab: BrowserTab) -> Text {
  step = tab.texts(css("[aria-selected=true] .step-name"))[0]
  go_to(tab, "Finish")
  shown = tab.texts(css(".standing h3")).join("")
  go_to(tab, step)
  shown
}

pub fn is_ready(tab: BrowserTab) -> Bool { status(tab) == "Ready to submit" }

// Each step lists its own problems and advice beside its preview, and Finish lists them all.
pub fn problems(tab: BrowserTab) -> List<Text> {
  tab.texts(css(".memo .problem, .standing .problem"))
}

pub fn advice(tab: BrowserTab) -> List<Text> { tab.texts(css(".memo .advice, .standing .advice")) }

pub fn verdicts(tab: BrowserTab) -> List<Text> { tab.texts(css(".verdict")) }

// Where there are tables or several series, a verdict's place doesn't say whose it is.
pub fn named_verdicts(tab: BrowserTab) -> List<Text> {
  (names, checks) = (tab.texts(css(".about b")), verdicts(tab))
  List.filled_by(names.size, at => "{names[at]}: {checks[at]}")
}

pub fn words_shown(tab: BrowserTab) -> List<Text> {
  tab.texts(css(".text-field small")).filter(it => it.ends_with("of main text"))
}

pub fn go_to(tab: BrowserTab, step: Str) { tab.click(css(".step-name", text: step)) }

pub fn byline(tab: BrowserTab) -> Text { tab.texts(css(".desk .block-byline")).join("") }

pub fn affiliations(tab: BrowserTab) -> List<Text> { tab.texts(css(".desk .block-affiliation")) }

// Replaces a field's text at once, where `type` would go a key at a time.
pub fn paste_over(tab: BrowserTab, field: Str, text: Str) {
  tab.type(field, "")
  tab.paste(field, text)
}

// What another program would read from a record file. It's declared apart from the page's own type,
// so that a field that's renamed there fails a test.
pub data SavedRecord is Json {
  status: Text,
  authors: List<SavedAuthor>,
  figures: List<SavedFigure>,
  tables: List<SavedFigure>,
}

pub data SavedAuthor is Json { name: Text, label: Text }
pub data SavedFigure is Json { name: Text, citations: Int, faults: List<Text> }

// Presses "Save record" under Finish, and returns the file.
pub fn saved_record(tab: BrowserTab) -> List<u8> {
  go_to(tab, "Finish")
  tab.click("Save record")
  tab.downloads()[0].body
}

// In `layout`, # stands for a line's number and @ for its text.
pub fn numbered(lines: [Str], layout: Str, first: Int = 1) -> Text {
  List
    .filled_by(lines.size, at => layout.replace("#", "{first + at}").replace("@", lines[at]))
    .join("\n")
}

pub const five_captions = "Fig. 1. A\nFig. 2. B\nFig. 3. C\nFig. 4. D\nFig. 5. E"

// The lines of the record, as it's copied under Finish.
pub fn record_lines(tab: BrowserTab) -> List<Text> {
  go_to(tab, "Finish")
  tab.click("Copy Submission record")
  (tab.copied() else "").lines().map(line => "{line}")
}
