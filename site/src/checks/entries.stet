// Checks that what was entered is complete and agrees with itself.
import ../people/authors { Author }
import ../people/contacts { email_problem, orcid_problem, read_orcid }
import ../people/duplicates { Suggestion }
import ../prose { listed, plain_words }
import ../steps { Step }
import ../submission { Funder, Paper }
import ./finding { Finding, advice, problem }

pub fn check_paper(paper: Paper) -> List<Finding> {
  var found = List<Finding>()
  if paper.title.is_blank() { found.push(problem(:paper, "The paper has no title.")) }
  if paper.competing_interests.is_blank() {
    found.push(
      advice(:paper, "Most journals want competing interests declared, even if there are none.")
    )
  }

  found
}

pub fn check_authors(authors: [Author]) -> List<Finding> {
  if authors.is_empty() { return [problem(:authors, "The paper has no authors.")] }

  var found = authors.flat_map(author => check_details(author))
  found += lacking(
    :authors,
    "institution",
    authors.filter(author => author.institutions.is_empty()),
  )
  if not authors.any(author => author.is_corresponding) {
    found.push(problem(:authors, "Nobody is marked as the corresponding author."))
  }

  if authors.filter(author => author.is_equal_contributor) is [only] {
    found.push(problem(:authors, "Only {only.name()} is marked as contributing equally.", only.id))
  }

  found + check_repeats(authors)
}

fn check_details(author: Author) -> List<Finding> {
  name = author.name()
  var messages = List<Text>()
  if not author.has_name() { messages.push("An author has no name.") }
  if author.is_corresponding and author.email.is_blank() {
    messages.push("{name} needs an email address for correspondence.")
  }

  if email_problem(author.email) is not none {
    messages.push("{name}'s email address isn't valid.")
  }

  if orcid_problem(author.orcid) is not none { messages.push("{name}'s ORCID iD isn't valid.") }

  messages.map(message => problem(:authors, message, author.id))
}

fn check_repeats(authors: [Author]) -> List<Finding> {
  var found = List<Finding>()
  for orcid, sharing in authors.group_by(author => read_orcid(author.orcid) else "") {
    if orcid.is_empty() or sharing.size == 1 { continue }
    found.push(problem(:authors, "{names_of(sharing)} have the same ORCID iD.", sharing[1].id))
  }

  for _, namesakes in authors
      .filter(author => author.has_name())
      .group_by(author => plain_words(author.name())) {
    [first, second, ..] = namesakes else continue
    found.push(
      advice(
        :authors,
        "{first.name()} is listed more than once. Are they different people?",
        second.id,
      )
    )
  }

  found
}

// A later edit to anyone's name can make a typed label clash, so its field isn't enough to say so.
pub fn check_labels(authors: [Author], labels: [Text]) -> List<Finding> {
  require labels.size == authors.size

  var found = List<Finding>()
  for at, author in authors {
    message = label_advice(author, labels[at]) else continue
    found.push(advice(:authors, message, author.id))
  }

  found
}

// `label` is the one that she has in the statements.
pub fn label_advice(author: Author, label: Str) -> Text? {
  if (try author.chosen_label()) == label { return none }
  "{author.name()}'s label reads like another author's, so the statements have “{label}”."
}

pub fn check_institutions(suggestions: [Suggestion]) -> List<Finding> {
  suggestions.map(it => problem(:institutions, "“{it.pair.second}” may be a duplicate."))
}

pub fn check_contributions(authors: [Author]) -> List<Finding> {
  var found = lacking(:contributions, "role", authors.filter(author => author.roles.is_empty()))
  if not authors.is_empty() and not authors.any(author => author.roles.has(:original_draft)) {
    found.push(advice(:contributions, "Nobody is credited with the original draft."))
  }

  found
}

pub fn check_funders(funders: [Funder], is_unfunded: Bool) -> List<Finding> {
  if funders.is_empty() and not is_unfunded {
    return [problem(:funding, "Add a funder, or say that there was none.")]
  }

  funders
    .filter(funder => funder.name.is_blank())
    .map(_ => problem(:funding, "A funder has no name."))
}

// This is one finding for them all, since a freshly pasted list would otherwise give dozens.
fn lacking(step: Step, what: Str, authors: [Author]) -> List<Finding> {
  first = authors.first() else return []
  [
    problem(
      step,
      "{names_of(authors)} {if authors.size == 1 { "has" } else { "have" }} no {what}.",
      first.id,
    ),
  ]
}

fn names_of(authors: [Author]) -> Text {
  names = authors.map(author => author.name())
  if names.size <= 4 { listed(names) } else { listed(names[..3] + ["{names.size - 3} others"]) }
}
