// The invented paper that a new visitor sees. Its mistakes are there for the form to find.
import ../people/pasted { read_authors }
import ../submission { Funder, Paper, Submission }

const author_rows: Str = embed "authors.txt"
const manuscript: Str = embed "manuscript.txt"
const captions: Str = embed "captions.txt"

pub const title = "Street lighting silences the night shift of mountain pollinators"

pub fn moth_paper() -> Submission {
  paper = Paper {
    title,
    running_title: "Light and nocturnal pollination",
    journal: "Journal of Nocturnal Ecology",
    keywords: "light pollution, moths, pollination, seed set",
    competing_interests: "The authors declare none.",
    figure_count: "6",
    table_count: "2",
    word_limit: "3,000",
  }

  var moths = Submission { paper, manuscript, captions }
  for author in read_authors(author_rows) { _ = moths.add_author(author) }
  for id in [1, 2] {
    moths.change_author(id, author => author.is_equal_contributor = true)
  }

  moths.change_author(21, author => {
    author.is_corresponding = true
    author.email = "ruth.lindqvist@example.org"
  })

  moths.funders = [
    Funder {
      id: 1,
      name: "Boreal Research Council",
      grants: "BRC-204817, BRC-311902",
      recipients: [21],
    },
    Funder { id: 2, name: "Dark Skies Trust", grants: "DST/22/0457", recipients: [2, 19] },
  ]
  moths
}
