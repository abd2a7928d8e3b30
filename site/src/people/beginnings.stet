// What can come before a name, and is no part of it: a place in the list, and titles such as "Dr.".
import ../prose { tidy }

pub fn is_place(word: Str) -> Bool { word.trim_suffix(".").to_int() is not none }

// A place is dropped wherever it stands in a cell, as under "Author #" or in "1. Ana Ruiz".
pub fn without_places(cell: Str) -> Text {
  tidy(cell).words().list().filter(word => not is_place(word)).join(" ")
}

pub fn is_only_titles(cell: Str) -> Bool { not cell.is_blank() and after_titles(tidy(cell)) == "" }

// A title may also open the given names, as in "Ruiz, Dr. Ana". A cell's only word is no title.
pub fn without_titles(name: Str) -> Text {
  rest = after_titles(name)
  if rest.cut_text(", ") is (family, some(given)) { return "{family}, {after_titles(given)}" }
  if rest.is_empty() { name } else { rest }
}

fn after_titles(name: Str) -> Str {
  var rest = name
  while rest.cut_in(ascii_set(". ")) is ("Dr" | "dr" | "Prof" | "prof", after) {
    rest = (after else "").trim_start()
  }

  rest
}
