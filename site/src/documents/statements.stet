// Writes the contribution and funding statements.
import ../people/authors { Author, Role }
import ../people/labels { label_authors }
import ../prose { as_list, listed, sentence, tidy, with_full_stop }
import ../submission { Funder, Grouping }
import ./document {
  Block, Piece, bold_piece, labeled, pieces, plain, plain_piece, spelled_out, under_heading,
}

pub fn compose_contributions(authors: [Author], grouping: Grouping) -> List<Block> {
  // The claims of label_authors say that these are distinct, and that each is its author's own.
  spec labels = label_authors(authors)
  spec credits = match grouping {
    :by_role => Role.all.flat_map(role => role_credit(authors, labels, role))
    :by_author => range_list(0, authors.size).flat_map(at => author_credit(authors[at], labels[at]))
  }

  claim spelled_out(result)
    == if credits.is_empty() { [] } else { [[plain_piece("Author contributions")]] + credits }

  lines = match grouping {
    :by_role => lines_by_role(authors)
    :by_author => lines_by_author(authors)
  }

  under_heading("Author contributions", lines)
}

// A role's line has the labels of those who hold it, and of nobody else.
spec fn role_credit(authors: [Author], labels: [Text], role: Role) -> [[Piece]] {
  credit(role.label, labels_of(authors, labels, author => author.roles.has(role)))
}

spec fn labels_of(authors: [Author], labels: [Text], is_meant: fn(Author) -> Bool) -> [Text] {
  places = range_list(0, min(authors.size, labels.size))
  places.filter(at => is_meant(authors[at])).map(at => labels[at])
}

spec fn author_credit(author: Author, label: Text) -> [[Piece]] {
  credit(label, Role.all.filter(role => author.roles.has(role)).map(role => role.label))
}

// This is one line, or none if there's nothing to put on it.
spec fn credit(label: [u8], items: [[u8]]) -> [[Piece]] {
  if items.is_empty() { return [] }
  [[bold_piece(label + ": "), plain_piece(with_full_stop(items.join(", ")))]]
}

fn lines_by_role(authors: [Author]) -> List<Block> {
  claim spelled_out(result)
    == Role.all.flat_map(role => role_credit(authors, label_authors(authors), role))

  labels = label_authors(authors)
  var lines = List<Block>()
  for at, role in Role.all {
    invariant spelled_out(lines)
      == Role.all[..at].flat_map(done => role_credit(authors, labels, done))

    holders = labels_where(authors, labels, author => author.roles.has(role))
    if line(role.label, holders) is some(block) { lines.push(block) }
  }

  lines
}

fn lines_by_author(authors: [Author]) -> List<Block> {
  spec labels = label_authors(authors)
  claim spelled_out(result)
    == range_list(0, authors.size).flat_map(at => author_credit(authors[at], labels[at]))

  var lines = List<Block>()
  for at, label in label_authors(authors) {
    invariant spelled_out(lines)
      == range_list(0, at).flat_map(done => author_credit(authors[done], labels[done]))

    roles = Role.all.filter(role => authors[at].roles.has(role)).map(role => "{role.label}")
    if line(label, roles) is some(block) { lines.push(block) }
  }

  lines
}

fn line(label: Str, items: [Text]) -> Block? {
  claim credit(label, items) == if result is some(block) { [pieces(block.runs)] } else { [] }

  if items.is_empty() { none } else { labeled(label, sentence(items.join(", "))) }
}

pub fn compose_funding(authors: [Author], funders: [Funder], is_unfunded: Bool) -> List<Block> {
  spec thanked = funders.filter(funder => not funder.name.is_blank())
  claim if not thanked.is_empty() {
    everyone = as_list(thanked.map(funder => thanks(funder, authors, label_authors(authors))))
    spelled_out(result) == [
      [plain_piece("Funding")],
      [plain_piece(with_full_stop("This work was funded by " + everyone))],
    ]
  }

  // It never tells a journal that the work had no funding unless she said so.
  claim if thanked.is_empty() {
    result.is_empty() == not (funders.is_empty() and is_unfunded)
  }

  if funders.is_empty() and is_unfunded {
    return under_heading("Funding", [plain(:body, "This work received no specific funding.")])
  }

  labels = label_authors(authors)
  sources = funders
    .filter(funder => not funder.name.is_blank())
    .map(funder => source(funder, authors, labels))
  prove sources == thanked.map(funder => thanks(funder, authors, labels))

  if sources.is_empty() { return [] }
  under_heading("Funding", [plain(:body, sentence("This work was funded by {listed(sources)}"))])
}

spec fn thanks(funder: Funder, authors: [Author], labels: [Text]) -> [u8] {
  recipients = labels_of(authors, labels, author => funder.recipients.has(author.id))
  (name, numbers) = (tidy(funder.name), funder.grant_numbers())
  grants = (if numbers.size == 1 { "grant " } else { "grants " }) + as_list(numbers)
  match (numbers.is_empty(), recipients.is_empty()) {
    (true, true) => name
    (true, false) => name + " (to " + as_list(recipients) + ")"
    (false, true) => name + " (" + grants + ")"
    (false, false) => name + " (" + grants + " to " + as_list(recipients) + ")"
  }
}

// A source reads like "Wellcome (grants 12 and 34 to A.R.)".
fn source(funder: Funder, authors: [Author], labels: [Text]) -> Text {
  require labels.size == authors.size
  claim result == thanks(funder, authors, labels)

  recipients = labels_where(authors, labels, author => funder.recipients.has(author.id))
  grants = funder.grant_numbers()
  var details = List<Text>()
  if not grants.is_empty() {
    details.push("{if grants.size == 1 { "grant" } else { "grants" }} {listed(grants)}")
  }

  if not recipients.is_empty() { details.push("to {listed(recipients)}") }

  if details.is_empty() { tidy(funder.name) } else { "{tidy(funder.name)} ({details.join(" ")})" }
}

fn labels_where(authors: [Author], labels: [Text], is_wanted: fn(Author) -> Bool) -> List<Text> {
  require labels.size == authors.size
  claim result == labels_of(authors, labels, is_wanted)

  var wanted = List<Text>()
  for at, author in authors {
    invariant wanted
      == range_list(0, at).filter(done => is_wanted(authors[done])).map(done => labels[done])

    if is_wanted(author) { wanted.push(labels[at]) }
  }

  wanted
}
