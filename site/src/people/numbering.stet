// Institutions are numbered by first appearance. The numbers are never stored, but worked out from
// the authors as they stand, so the claims here hold however the authors have been reordered.
import ../lists { appears_before, without_repeats }
import ./authors { Author }

// Institution number n is `institutions[n - 1]`, and `marks` has each author's numbers.
pub data Numbering { institutions: List<Text>, marks: List<List<Int>> }

pub fn number_institutions(authors: [Author]) -> Numbering {
  spec mentions = authors.flat_map(author => author.institutions)
  spec listed = result.institutions

  // The list is in order of first appearance, which also means that nothing is listed twice.
  claim every later in 0..listed.size {
    every earlier in 0..later { appears_before(mentions, listed[earlier], listed[later]) }
  }

  // There are no gaps: each number is some author's, and each author's institution has a number.
  claim every name in listed {
    any author in authors { author.institutions.has(name) }
  }

  claim every author in authors {
    every name in author.institutions { listed.has(name) }
  }

  // Authors are marked with the numbers of their own institutions, and with no others.
  claim result.marks.size == authors.size
  claim every at in 0..authors.size {
    every number: Int {
      result.marks[at].has(number)
        == (1 <= number <= listed.size and authors[at].institutions.has(listed[number - 1]))
    }
  }

  claim every own in result.marks { is_rising(own) }

  institutions = without_repeats(authors.flat_map(author => author.institutions))
  Numbering { institutions, marks: authors.map(author => marks_of(author, institutions)) }
}

spec fn is_rising(numbers: [Int]) -> Bool {
  every at in 1..numbers.size { numbers[at - 1] < numbers[at] }
}

// An author's numbers are printed from low to high, whatever order they were entered in.
fn marks_of(author: Author, institutions: [Text]) -> List<Int> {
  claim every number: Int {
    result.has(number)
      == (1 <= number <= institutions.size and author.institutions.has(institutions[number - 1]))
  }

  claim is_rising(result)

  var marks = List<Int>()
  for at, name in institutions {
    if author.institutions.has(name) { marks.push(at + 1) }
  }

  marks
}
