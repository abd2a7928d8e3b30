// Reads authors that were pasted from a spreadsheet, or typed one to a line.
import extra/data_table/clipboard_text
import ../lists { without_repeats }
import ../prose { tidy }
import ./authors { Author }
import ./beginnings { without_places }
import ./columns { Column, guess_columns, read_headings, read_roles, with_name_first }
import ./names { Name, NameCells, read_name }

pub fn read_authors(text: Str) -> List<Author> {
  cells = clipboard_text.read(if text.has('\t') { text } else { text.replace("|", "\t") })
  rows = cells.filter(row => row.any(cell => not cell.is_blank()))
  authors = if read_headings(rows.first() else return []) is some(columns) {
    rows[1..].map(row => read_row(row, columns))
  } else {
    read_without_headings(rows)
  }

  authors.filter(author => author.has_name())
}

fn read_without_headings(pasted: [List<Text>]) -> List<Author> {
  rows = pasted.map(row => with_name_first(row)).filter(row => not row.is_empty())
  columns = guess_columns(rows)
  List.filled_by(rows.size, at => read_row(rows[at], columns[at]))
}

fn read_row(row: [Text], columns: [Column]) -> Author {
  Name { given, family } = read_name(name_cells(row, columns))
  var author = Author { id: 0, given, family }
  for at, cell in row.first_items(columns.size) {
    match columns[at] {
      :email => if author.email.is_empty() { author.email = tidy(cell) }
      :orcid => if author.orcid.is_empty() { author.orcid = tidy(cell) }
      :institutions => author.institutions += cell.split(';').list().map(name => tidy(name))
      :roles => author.roles = without_repeats(author.roles + read_roles(cell))
      :name | :given | :middle | :family | :ignored => {}
    }
  }

  author.institutions = without_repeats(author.institutions.filter(name => not name.is_empty()))
  author
}

// Several columns can make up one part of a name, but only the first "Name" that's filled counts.
fn name_cells(row: [Text], columns: [Column]) -> NameCells {
  NameCells {
    name: name_parts(row, columns, :name).first() else "",
    given: name_parts(row, columns, :given).join(" "),
    middle: name_parts(row, columns, :middle).join(" "),
    family: name_parts(row, columns, :family).join(" "),
  }
}

fn name_parts(row: [Text], columns: [Column], wanted: Column) -> List<Text> {
  var cells = List<Text>()
  for at, cell in row {
    if columns.get(at) != wanted { continue }
    part = without_places(cell)
    if part != "" { cells.push(part) }
  }

  cells
}
