// Lays out the title page.
import ../people/authors { Author, differ_only_in_labels }
import ../people/numbering { number_institutions }
import ../prose { tidy }
import ../submission { Paper }
import ./document {
  Block, Piece, Run, footnote, labeled_rows, pieces, plain, plain_piece, raised_piece,
}

pub fn compose_title_page(paper: Paper, authors: [Author]) -> List<Block> {
  // The claims of number_institutions say what these numbers mean.
  spec numbers = number_institutions(authors)
  spec bylines = result.filter(block => block.style == :byline)
  claim is_numbered_list(result.filter(block => block.style == :affiliation), numbers.institutions)
  claim bylines.size == min(authors.size, 1)
  claim every line in bylines { is_byline(line, authors, numbers.marks) }

  numbering = number_institutions(authors)
  var blocks = List<Block>()
  if not paper.journal.is_blank() {
    blocks.push(plain(:kicker, "For submission to {tidy(paper.journal)}"))
  }

  blocks.push(
    plain(:title, if paper.title.is_blank() { "Untitled manuscript" } else { tidy(paper.title) })
  )
  if not authors.is_empty() { blocks.push(byline(authors, numbering.marks)) }

  blocks + affiliations(numbering.institutions) + notes(authors) + details(paper)
}

// Whatever labels are typed, the institutions keep their numbers, and the same byline is due.
pub proof fn labels_leave_the_byline_alone(before: [Author], after: [Author], line: Block) {
  require differ_only_in_labels(before, after)
  claim if number_institutions(before) returns earlier {
    if number_institutions(after) returns later {
      earlier == later
        and is_byline(line, before, earlier.marks) == is_byline(line, after, later.marks)
    }
  }

  if number_institutions(before) returns earlier and number_institutions(after) returns later {
    prove before.map(it => it.institutions) == after.map(it => it.institutions)
    prove before.flat_map(it => it.institutions) == after.flat_map(it => it.institutions)
    prove earlier.institutions == later.institutions
    prove earlier.marks == later.marks
    prove every at in 0..before.size {
      byline_entry(before, earlier.marks, at) == byline_entry(after, later.marks, at)
    }
  }
}

// The lines are numbered 1, 2, 3 and so on, and each has the name that goes with its number.
spec fn is_numbered_list(lines: [Block], names: [Text]) -> Bool {
  lines.size == names.size and every at, line in lines {
    pieces(line.runs) == [raised_piece("{at + 1}"), plain_piece(" {names[at]}")]
  }
}

// Every author is named in turn, with her own numbers and signs raised just after her name.
spec fn is_byline(line: Block, authors: [Author], numbers: [List<Int>]) -> Bool {
  numbers.size == authors.size
    and pieces(line.runs)
      == range_list(0, authors.size).flat_map(at => byline_entry(authors, numbers, at))
}

spec fn byline_entry(authors: [Author], numbers: [List<Int>], at: Int) -> [Piece] {
  author = authors.get(at) else return []
  own = numbers.get(at) else return []
  marks = own.map(number => "{number}")
    + (if author.is_equal_contributor { ["†"] } else { [] })
    + (if author.is_corresponding { ["*"] } else { [] })
  joiner = if at == authors.size - 1 { " and " } else { ", " }

  (if at == 0 { [] } else { [plain_piece(joiner)] })
    + [plain_piece(author.name())]
    + (if marks.is_empty() { [] } else { [raised_piece(marks.join(","))] })
}

fn affiliations(names: [Text]) -> List<Block> {
  claim is_numbered_list(result, names)
  claim every block in result { block.style == :affiliation }

  List.filled_by(names.size, at => footnote(:affiliation, "{at + 1}", names[at]))
}

fn byline(authors: [Author], numbers: [List<Int>]) -> Block {
  require numbers.size == authors.size
  claim result.style == :byline and is_byline(result, authors, numbers)

  var runs = List<Run>()
  for at, author in authors {
    invariant pieces(runs)
      == range_list(0, at).flat_map(done => byline_entry(authors, numbers, done))

    if at > 0 {
      runs.push(Run { text: if at == authors.size - 1 { " and " } else { ", " } })
    }

    var marks = numbers[at].map(number => "{number}")
    if author.is_equal_contributor { marks.push("†") }
    if author.is_corresponding { marks.push("*") }

    runs.push(Run { text: author.name() })
    if not marks.is_empty() { runs.push(Run { text: marks.join(","), emphasis: :raised }) }
  }

  Block { style: :byline, runs }
}

fn notes(authors: [Author]) -> List<Block> {
  claim every block in result { block.style == :note }

  var blocks = List<Block>()
  if authors.any(author => author.is_equal_contributor) {
    blocks.push(footnote(:note, "†", "These authors contributed equally."))
  }

  contacts = authors.filter(author => author.is_corresponding).map(author => contact(author))
  if not contacts.is_empty() {
    blocks.push(footnote(:note, "*", prose.sentence("Correspondence to {prose.listed(contacts)}")))
  }

  blocks
}

fn contact(author: Author) -> Text {
  if author.email.is_blank() { author.name() } else { "{author.name()} ({tidy(author.email)})" }
}

fn details(paper: Paper) -> List<Block> {
  claim every block in result { block.style == :body }

  labeled_rows([
    ("Running title", tidy(paper.running_title)),
    ("Keywords", tidy(paper.keywords)),
    ("Competing interests", tidy(paper.competing_interests)),
  ])
}
