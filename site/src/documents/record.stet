// Lays out the submission record, which says what was declared and what the checks found.
import ../checks/outcome { Outcome }
import ../manuscript/report { FigureReport, reports_on }
import ../people/authors { Author }
import ../people/contacts { read_orcid }
import ../people/labels { label_authors }
import ../prose { tidy }
import ../submission { Submission }
import ./document { Block, labeled, labeled_rows, plain, under_heading }

pub fn compose_record(entered: Submission, outcome: Outcome) -> List<Block> {
  overview = labeled_rows([
    ("Status", outcome.status()),
    ("Title", tidy(entered.paper.title)),
    ("Journal", tidy(entered.paper.journal)),
    ("Main text", outcome.word_count.with_noun("word", "words")),
    ("Word limit", tidy(entered.paper.word_limit)),
    ("Main figures declared", tidy(entered.paper.figure_count)),
    ("Main tables declared", tidy(entered.paper.table_count)),
    ("Limit on figures and tables", tidy(entered.paper.display_limit)),
  ])
  funders = entered.funders.filter(funder => not funder.name.is_blank()).map(funder => {
    grants = funder.grant_numbers()
    labeled(
      tidy(funder.name),
      if grants.is_empty() { "no grant number" } else { grants.join(", ") },
    )
  })

  under_heading("Submission record", overview)
    + under_heading("Authors", author_lines(entered.authors))
    + under_heading("Funders", funders)
    + under_heading("Figures", reports_on(:figure, outcome.figures).map(it => figure_line(it)))
    + under_heading("Tables", reports_on(:table, outcome.figures).map(it => figure_line(it)))
    + under_heading("Still open", outcome.findings.map(found => plain(:body, found.message)))
}

fn author_lines(authors: [Author]) -> List<Block> {
  var lines = List<Block>()
  for at, label in label_authors(authors) {
    author = authors[at]
    var details: List<Text> = [label]
    if author.is_corresponding { details.push("corresponding") }
    if not author.email.is_blank() { details.push(tidy(author.email)) }
    if read_orcid(author.orcid) is some(orcid) { details.push("ORCID {orcid}") }

    lines.push(labeled("{at + 1}. {author.name()}", (details + author.institutions).join(" · ")))
  }

  lines
}

fn figure_line(checked: FigureReport) -> Block {
  faults = checked.faults().map(fault => fault.label.lower_ascii())
  verdict = if faults.is_empty() { "in order" } else { faults.join(", ") }
  labeled(
    checked.figure.name(),
    "{checked.mentions.size.with_noun("citation", "citations")}, {verdict}",
  )
}
