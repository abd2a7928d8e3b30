// The short labels that stand for authors in the contribution and funding statements.
import text_search
import unicode
import ../prose
import ./authors { Author }

// Gives each author the shortest of "W.Z.", "W. Zhang" and "Wei Zhang" that's theirs alone.
// Namesakes are numbered in the order of the byline, as in "Wei Zhang (2)".
pub fn label_authors(authors: [Author]) -> List<Text> {
  claim result.size == authors.size
  claim are_distinct(result)

  initials_taken = authors.map(author => reading(initials(author)))
  short_names_taken = authors.map(author => reading(short_name(author)))
  number_repeats(authors.map(author => {
    if is_unique(initials(author), initials_taken) { return initials(author) }
    if is_unique(short_name(author), short_names_taken) { return short_name(author) }
    author.name()
  }))
}

spec fn are_distinct(labels: [Text]) -> Bool {
  every later in 0..labels.size {
    every earlier in 0..later {
      labels[earlier] != labels[later] and reading(labels[earlier]) != reading(labels[later])
    }
  }
}

// A reader won't tell labels apart by their case, accents or hyphens, so those don't count.
fn reading(label: Str) -> Text { text_search.fold(label).replace("-", "") }

fn is_unique(label: Str, readings: [Text]) -> Bool {
  own = reading(label)
  readings.count(other => other == own) <= 1
}

fn number_repeats(wanted: [Text]) -> List<Text> {
  claim result.size == wanted.size
  claim are_distinct(result)

  readings = wanted.map(label => reading(label))
  var labels = List<Text>(), taken = List<Text>()
  for base in wanted {
    invariant are_distinct(labels) and taken == labels.map(given => reading(given))

    var number = 1
    var label: Text = if is_unique(base, readings) { base } else { "{base} (1)" }
    while taken.has(reading(label)) {
      number += 1
      label = "{base} ({number})"
    }

    taken.push(reading(label))
    labels.push(label)
  }

  labels
}

pub fn initials(author: Author) -> Text {
  letters = initials_of("{author.given} {author.family}")
  if letters.is_empty() { "?" } else { letters }
}

fn short_name(author: Author) -> Text {
  if prose.tidy(author.family).is_empty() { return author.name() }
  prose.tidy("{initials_of(author.given)} {author.family}")
}

// Hyphens and the case of particles are kept, so "Jean-Paul van Dam" is "J.-P.v.D.".
fn initials_of(name: Str) -> Text {
  composed = unicode.nfc(name)
  words = unicode.split_where(composed, char => char.is_space() or char == '.')
  words.map(word => word.split('-').list().filter_map(part => initial_of(part)).join("-")).join("")
}

fn initial_of(word: Str) -> Text? {
  for char in word.chars {
    if unicode.is_letter(char) { return "{char}." }
  }

  none
}
