// Reads a pasted name into given and family names, however it's spread over cells.
import ../prose { plain_words, tidy }
import ./beginnings { without_titles }
import ./endings { split_ending }

// What a row has under each kind of heading. Any of them may be empty. A "Name" column may have
// both the given and the family names, or the one that the rest lack.
pub data NameCells { name: Text, given: Text, middle: Text, family: Text }

pub data Name { given: Text, family: Text }

// The name loses its titles and degrees, and any "Jr." goes at its end.
pub fn read_name(take cells: NameCells) -> Name {
  suffix = cells.drop_endings()
  untitled = join_cells(cells.without_titles())

  // "Dr. Ruiz" keeps her title, since only one word would be left.
  var name = if untitled.has_two_words() { untitled } else { join_cells(cells) }
  name.family = tidy("{name.family} {suffix}")
  name
}

// Takes the degrees and suffixes out of the cells, and returns the last of those suffixes.
fn NameCells.drop_endings(edit self) -> Text {
  given = split_ending(@given)
  whole = split_ending(@name, follows_a_word: given.name != "")
  family = split_ending(@family, follows_a_word: given.name != "" or whole.name != "")
  (@given, @name, @family) = (given.name, whole.name, family.name)
  [family.suffix, whole.suffix, given.suffix].first_where(it => it != "") else ""
}

fn NameCells.without_titles(self) -> NameCells {
  NameCells {
    name: without_titles(@name),
    given: without_titles(@given),
    middle: @middle,
    family: without_titles(@family),
  }
}

fn Name.has_two_words(self) -> Bool { tidy("{@given} {@family}").has(' ') }

fn join_cells(cells: NameCells) -> Name {
  NameCells { name, given, middle, family } = cells
  if name.is_empty() or (given != "" and family != "") {
    return Name { given: tidy("{given} {middle}"), family }
  }

  // "Name" is the whole name if it has all that the other cells have, and more.
  (words, known) = (plain_words(name), plain_words("{given} {family}"))
  if known.is_empty() or (words.size > known.size and known.all(word => words.has(word))) {
    var whole = split_name(name)
    if not whole.given.has(' ') { whole.given = tidy("{whole.given} {middle}") }
    return whole
  }

  if family.is_empty() {
    Name { given: tidy("{given} {middle}"), family: name }
  } else {
    Name { given: tidy("{name} {middle}"), family }
  }
}

// The family name is what's before a comma, or else the last word with particles such as "van".
fn split_name(name: Str) -> Name {
  if name.cut(',') is (family, some(given)) {
    return Name { given: tidy(given), family: tidy(family) }
  }

  words = name.words().list()
  var start = max(words.size - 1, 0)
  while start > 1 and words[start - 1][0] is 'a'..='z' { start -= 1 }

  Name { given: words[..start].join(" "), family: words[start..].join(" ") }
}
