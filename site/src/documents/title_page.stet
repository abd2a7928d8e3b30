// Lays out the title page.
import ../people/authors { Author }
import ../people/numbering { number_institutions }
import ../prose { tidy }
import ../submission { Paper }
import ./document { Block, Run, footnote, labeled_rows, plain }

pub fn compose_title_page(paper: Paper, authors: [Author]) -> List<Block> {
  numbering = number_institutions(authors)
  var blocks = List<Block>()
  if not paper.journal.is_blank() {
    blocks.push(plain(:kicker, "For submission to {tidy(paper.journal)}"))
  }

  blocks.push(
    plain(:title, if paper.title.is_blank() { "Untitled manuscript" } else { tidy(paper.title) })
  )
  if not authors.is_empty() { blocks.push(byline(authors, numbering.marks)) }
  for at, name in numbering.institutions { blocks.push(footnote(:affiliation, "{at + 1}", name)) }

  blocks + notes(authors) + details(paper)
}

fn byline(authors: [Author], numbers: [List<Int>]) -> Block {
  var runs = List<Run>()
  for at, author in authors {
    if at > 0 {
      runs.push(Run { text: if at == authors.size - 1 { " and " } else { ", " } })
    }

    var marks = numbers[at].map(number => "{number}")
    if author.is_equal_contributor { marks.push("†") }
    if author.is_corresponding { marks.push("*") }

    runs.push(Run { text: author.name() })
    if not marks.is_empty() { runs.push(Run { text: marks.join(","), emphasis: :raised }) }
  }

  Block { style: :byline, runs }
}

fn notes(authors: [Author]) -> List<Block> {
  var blocks = List<Block>()
  if authors.any(author => author.is_equal_contributor) {
    blocks.push(footnote(:note, "†", "These authors contributed equally."))
  }

  contacts = authors.filter(author => author.is_corresponding).map(author => contact(author))
  if not contacts.is_empty() {
    blocks.push(footnote(:note, "*", prose.sentence("Correspondence to {prose.listed(contacts)}")))
  }

  blocks
}

fn contact(author: Author) -> Text {
  if author.email.is_blank() { author.name() } else { "{author.name()} ({tidy(author.email)})" }
}

fn details(paper: Paper) -> List<Block> {
  labeled_rows([
    ("Running title", tidy(paper.running_title)),
    ("Keywords", tidy(paper.keywords)),
    ("Competing interests", tidy(paper.competing_interests)),
  ])
}
