fn author_at(institutions: List<Text>) -> Author { Author { id: 0, institutions } }

test "institutions are numbered as the authors first name them" {
  authors = [author_at(["Oslo", "Lima"]), author_at([]), author_at(["Accra", "Oslo"])]
  expect number_institutions(authors)
    == Numbering { institutions: ["Oslo", "Lima", "Accra"], marks: [[1, 2], [], [1, 3]] }
  expect number_institutions(authors.reversed())
    == Numbering { institutions: ["Accra", "Oslo", "Lima"], marks: [[1, 2], [], [2, 3]] }
}

expect number_institutions([]) == Numbering { institutions: [], marks: [] }
expect number_institutions([author_at(["Oslo", "Oslo"])]).marks == [[1]]

test "a reader of the byline never meets a number before the one below it" (
  places: List<List<u8>>,
) {
  numbering = number_institutions(places.map(own => author_at(own.map(place => "{place % 12}"))))
  var highest = 0
  for number in numbering.marks.flatten() {
    expect number <= highest + 1
    highest = max(highest, number)
  }

  expect highest == numbering.institutions.size
}
