// Writes the contribution and funding statements.
import ../people/authors { Author, Role }
import ../people/labels { label_authors }
import ../prose { listed, sentence, tidy }
import ../submission { Funder, Grouping }
import ./document { Block, labeled, plain, under_heading }

pub fn compose_contributions(authors: [Author], grouping: Grouping) -> List<Block> {
  lines = match grouping {
    :by_role => lines_by_role(authors)
    :by_author => lines_by_author(authors)
  }

  under_heading("Author contributions", lines)
}

fn lines_by_role(authors: [Author]) -> List<Block> {
  labels = label_authors(authors)
  Role.all.filter_map(
    role => line(role.label, labels_where(authors, labels, it => it.roles.has(role)))
  )
}

fn lines_by_author(authors: [Author]) -> List<Block> {
  var lines = List<Block>()
  for at, label in label_authors(authors) {
    roles = Role.all.filter(role => authors[at].roles.has(role)).map(role => "{role.label}")
    if line(label, roles) is some(block) { lines.push(block) }
  }

  lines
}

fn line(label: Str, items: [Text]) -> Block? {
  if items.is_empty() { none } else { labeled(label, sentence(items.join(", "))) }
}

pub fn compose_funding(authors: [Author], funders: [Funder], is_unfunded: Bool) -> List<Block> {
  if funders.is_empty() and is_unfunded {
    return under_heading("Funding", [plain(:body, "This work received no specific funding.")])
  }

  labels = label_authors(authors)
  sources = funders.filter(funder => not funder.name.is_blank()).map(funder => {
    source(funder, labels_where(authors, labels, author => funder.recipients.has(author.id)))
  })

  if sources.is_empty() { return [] }
  under_heading("Funding", [plain(:body, sentence("This work was funded by {listed(sources)}"))])
}

// A source reads like "Wellcome (grants 12 and 34 to A.R.)".
fn source(funder: Funder, recipients: [Text]) -> Text {
  grants = funder.grant_numbers()
  var details = List<Text>()
  if not grants.is_empty() {
    details.push("{if grants.size == 1 { "grant" } else { "grants" }} {listed(grants)}")
  }

  if not recipients.is_empty() { details.push("to {listed(recipients)}") }

  if details.is_empty() { tidy(funder.name) } else { "{tidy(funder.name)} ({details.join(" ")})" }
}

fn labels_where(authors: [Author], labels: [Text], is_wanted: fn(Author) -> Bool) -> List<Text> {
  var wanted = List<Text>()
  for at, author in authors {
    if is_wanted(author) { wanted.push(labels[at]) }
  }

  wanted
}
