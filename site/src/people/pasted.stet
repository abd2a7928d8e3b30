// Reads authors that were pasted from a spreadsheet, or typed one to a line.
import extra/data_table/clipboard_text
import ../lists { without_repeats }
import ../prose { plain_words, tidy }
import ./authors { Author, Role }
import ./contacts { orcid_digits }

type Column = name | given | family | email | orcid | institutions | roles | ignored

pub fn read_authors(text: Str) -> List<Author> {
  cells = clipboard_text.read(if text.has('\t') { text } else { text.replace("|", "\t") })
  rows = cells.filter(row => row.any(cell => not cell.is_blank()))
  headings = (rows.first() else return []).map(cell => column_headed(plain_words(cell)))
  authors = if headings.any(column => column is :name | :given | :family) {
    rows[1..].map(row => read_row(row, headings))
  } else {
    rows.map(row => read_row(row, guess_columns(row)))
  }

  authors.filter(author => author.has_name())
}

// These only say which one, so it's the word after them that says what a column holds.
const qualifiers = [
  "first", "second", "third", "fourth", "fifth", "last", "1st", "2nd", "3rd", "4th", "5th",
  "primary", "secondary", "main", "other", "additional", "work", "contact", "institutional",
  "university",
]

// A heading that's made of these is about a name without saying so, unlike "Last updated".
const name_words = [
  "first", "given", "middle", "last", "family", "initial", "initials", "and", "or", "s", "required",
  "optional",
]

fn column_headed(heading: [Text]) -> Column {
  if heading is ["first" | "last", "author"] { return :ignored }

  words = heading.filter(word => word is not "author" | "authors" | "your")
  is_a_name = words.all(word => name_words.has(word)) or words.any(word => word.contains("name"))
  match words.filter(word => not qualifiers.has(word)) {
    ["institution" | "institutions" | "affiliation" | "affiliations", ..] =>
      institution_column(words)
    ["email", ..] | ["e", "mail", ..] => :email
    ["orcid", ..] => :orcid
    ["roles" | "contribution" | "contributions" | "credit", ..] => :roles
    else => match words {
      [] if not heading.is_empty() => :name
      ["name" | "names"] | ["full", "name"] => :name
      ["first" | "given" | "middle" | "forename" | "firstname", ..] if is_a_name => :given
      ["last" | "family" | "surname" | "lastname", ..] if is_a_name => :family
      else => :ignored
    }
  }
}

// "Institution email" holds an email, and not an institution.
fn institution_column(words: [Text]) -> Column {
  if words.any(word => word is "email" | "mail") { return :email }
  is_a_detail =
    words.any(word => word is "phone" | "telephone" | "fax" | "id" | "ror" | "url" | "website")
  if is_a_detail { :ignored } else { :institutions }
}

// With no headings, the name comes first and each other cell is known by what's in it.
fn guess_columns(row: [Text]) -> List<Column> {
  var columns = row.map(cell => column_holding(cell))
  is_split = columns.get(1) == :institutions and not row[0].trim().has(' ') and not row[1].has(',')
  if is_split { (columns[0], columns[1]) = (:given, :family) } else { columns[0] = :name }

  columns
}

fn column_holding(cell: Str) -> Column {
  if cell.has('@') { return :email }
  if orcid_digits(cell) is not none { return :orcid }

  // "Software Institute" has a role in it, but isn't made of roles.
  role_words = read_roles(cell).sum(role => key_words(role.label).size)
  if role_words > 0 and role_words == key_words(cell).size { :roles } else { :institutions }
}

fn read_row(row: [Text], columns: [Column]) -> Author {
  var author = Author { id: 0 }
  for at, cell in row.first_items(columns.size) {
    match columns[at] {
      :name => (author.given, author.family) = split_name(tidy(cell))
      :given => author.given = tidy("{author.given} {cell}")
      :family => author.family = tidy(cell)
      :email => if author.email.is_empty() { author.email = tidy(cell) }
      :orcid => author.orcid = tidy(cell)
      :institutions => author.institutions += cell.split(';').list().map(name => tidy(name))
      :roles => author.roles = without_repeats(author.roles + read_roles(cell))
      :ignored => {}
    }
  }

  author.institutions = without_repeats(author.institutions.filter(name => not name.is_empty()))
  author
}

// The family name is what's before a comma, or else the last word with particles such as "van".
fn split_name(name: Str) -> (Text, Text) {
  if name.cut(',') is (family, some(given)) { return (tidy(given), tidy(family)) }

  words = name.words().list()
  var start = max(words.size - 1, 0)
  while start > 1 and words[start - 1][0] is 'a'..='z' { start -= 1 }

  (words[..start].join(" "), words[start..].join(" "))
}

fn read_roles(cell: Str) -> List<Role> {
  words = key_words(cell).join(" ")
  Role.all.filter(role => words.contains(key_words(role.label).join(" ")))
}

fn key_words(text: Str) -> List<Text> {
  plain_words(text.replace("isation", "ization")).filter(word => word != "and")
}
