// The submission record as JSON. It has the results for other programs to read, and the whole form,
// so that it can be opened again here.
import json { Json }
import ../checks/outcome { Outcome }
import ../lists { without_repeats }
import ../manuscript/report { FigureReport, reports_on }
import ../people/labels { label_authors }
import ../people/numbering { number_institutions }
import ../submission { Submission }

const format_name = "front-matter/1"

data ListedAuthor is Json { name: Text, label: Text, institution_numbers: List<Int> }
data ListedFigure is Json { name: Text, citations: Int, faults: List<Text> }

data RecordFile is Json {
  format: Text,
  saved_at: Moment,
  status: Text,
  still_open: List<Text>,
  authors: List<ListedAuthor>,
  institutions: List<Text>,
  figures: List<ListedFigure>,
  tables: List<ListedFigure>,
  word_count: Int,
  form: Submission,
}

// The results in a file aren't trusted, since they're worked out again from its form.
data Reopened is Json { format: Text, form: Submission }

pub fn write_record_file(form: Submission, outcome: Outcome, now: Moment) -> Text {
  json.pretty(json.encode(record_of(form, outcome, now)))
}

fn record_of(form: Submission, outcome: Outcome, now: Moment) -> RecordFile {
  // The file has the same status, labels and numbers as the documents.
  spec numbers = number_institutions(form.authors)
  spec labels = label_authors(form.authors)
  claim result.status == outcome.status()
  claim result.institutions == numbers.institutions and result.authors.size == form.authors.size
  claim result.figures.size == outcome.figures.count(it => it.figure.series.noun == :figure)
  claim result.tables.size == outcome.figures.count(it => it.figure.series.noun == :table)
  claim every at, listed in result.authors {
    listed.name == form.authors[at].name()
      and listed.label == labels[at]
      and listed.institution_numbers == numbers.marks[at]
  }

  (numbered, short_names) = (number_institutions(form.authors), label_authors(form.authors))
  RecordFile {
    format: format_name,
    saved_at: now,
    status: outcome.status(),
    still_open: outcome.findings.map(found => found.message),
    authors: List.filled_by(form.authors.size, at => ListedAuthor {
      name: form.authors[at].name(),
      label: short_names[at],
      institution_numbers: numbered.marks[at],
    }),
    institutions: numbered.institutions,
    figures: reports_on(:figure, outcome.figures).map(it => listing_of(it)),
    tables: reports_on(:table, outcome.figures).map(it => listing_of(it)),
    word_count: outcome.word_count,
    form,
  }
}

fn listing_of(checked: FigureReport) -> ListedFigure {
  ListedFigure {
    name: checked.figure.name(),
    citations: checked.mentions.size,
    faults: checked.faults().map(fault => "{fault.name}"),
  }
}

// Returns none for any other file, including a record whose ids were made to clash by hand.
pub fn read_record_file(text: Str) -> Submission? {
  file = try json.try_decode<Reopened>(text)
  id_lists = [
    file.form.authors.map(author => author.id),
    file.form.funders.map(funder => funder.id),
  ]
  if file.format != format_name or id_lists.any(ids => without_repeats(ids) != ids) { return none }
  file.form
}
