// The people on a paper, and the order that they're listed in.
import json { Json }
import unicode
import ../prose

// These are the fourteen roles of CRediT, the taxonomy of contributions that most journals ask for.
pub table Role           | label: Str {
  conceptualization      | "Conceptualization"
  data_curation          | "Data curation"
  formal_analysis        | "Formal analysis"
  funding_acquisition    | "Funding acquisition"
  investigation          | "Investigation"
  methodology            | "Methodology"
  project_administration | "Project administration"
  resources              | "Resources"
  software               | "Software"
  supervision            | "Supervision"
  validation             | "Validation"
  visualization          | "Visualization"
  original_draft         | "Writing – original draft"
  review_and_editing     | "Writing – review & editing"
}

pub Role is Json

// An institution is known by its name alone, so it can't outlive its last author or be lost from
// under one.
pub data Author {
  key id: Int,
  given: Text = "",
  family: Text = "",
  email: Text = "",
  orcid: Text = "",
  institutions: List<Text> = [],
  roles: List<Role> = [],
  is_corresponding: Bool = false,
  is_equal_contributor: Bool = false,
  typed_label: Text = "",  // This is kept just as it was typed, spaces and all.
}

pub Author is Json

pub fn Author.has_name(self) -> Bool { not prose.tidy("{@given}{@family}").is_empty() }

pub fn Author.name(self) -> Text {
  if @has_name() { prose.tidy("{@given} {@family}") } else { "Unnamed author" }
}

// This is none if her label is left for the page to work out.
pub fn Author.chosen_label(self) -> Text? {
  label = prose.tidy(@typed_label)
  if label.char_list().any(char => can_be_seen(char)) { label } else { none }
}

const blank_braille = '\u{2800}'

fn can_be_seen(char: Char) -> Bool {
  not (char.is_space()
    or char == blank_braille
    or unicode.is_default_ignorable(char)
    or unicode.category(char) is :control | :format)
}

pub spec fn differ_only_in_labels(before: [Author], after: [Author]) -> Bool {
  after.size == before.size and every at, author in before {
    after[at] == Author { ..author, typed_label: after[at].typed_label }
  }
}
