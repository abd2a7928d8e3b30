// Reads authors that were pasted from a spreadsheet, or typed one to a line.
import extra/data_table/clipboard_text
import ../lists { without_repeats }
import ../prose { plain_words, tidy }
import ./authors { Author, Role }
import ./contacts { orcid_digits }
import ./endings { split_ending }

type Column = name | given | middle | family | email | orcid | institutions | roles | ignored

pub fn read_authors(text: Str) -> List<Author> {
  cells = clipboard_text.read(if text.has('\t') { text } else { text.replace("|", "\t") })
  rows = cells.filter(row => row.any(cell => not cell.is_blank()))
  headings = (rows.first() else return []).map(cell => column_headed(plain_words(cell)))
  authors = if headings.any(column => column is :name | :given | :family) {
    rows[1..].map(row => read_row(row, headings))
  } else {
    read_without_headings(
      rows.map(row => with_title_joined(without_places(row))).filter(row => not row.is_empty())
    )
  }

  authors.filter(author => author.has_name())
}

// These only say which one, so it's the word after them that says what a column holds.
const qualifiers = [
  "first", "second", "third", "fourth", "fifth", "last", "1st", "2nd", "3rd", "4th", "5th",
  "primary", "secondary", "main", "other", "additional", "work", "contact", "institutional",
  "university",
]

// A heading that's made of these is about a name without saying so, unlike "Last updated".
const name_words = [
  "first", "given", "middle", "last", "family", "initial", "initials", "and", "or", "s", "required",
  "optional",
]

const digits = ascii_set("0123456789")

fn column_headed(heading: [Text]) -> Column {
  if heading is ["first" | "last", "author"] { return :ignored }
  if heading is ["co", "author" | "authors"] | ["co", "author", "name"] { return :name }

  words = heading
    .filter(word => word is not "author" | "authors" | "coauthor" | "of" | "your")
    .map(word => if word.to_int() is none { "{word.trim_end_chars(digits)}" } else { word })
  is_a_name = words.all(word => name_words.has(word)) or words.any(word => word.contains("name"))
  match words.filter(word => not qualifiers.has(word)) {
    ["institution" | "institutions" | "affiliation" | "affiliations", ..] =>
      institution_column(words)
    ["email", ..] | ["e", "mail", ..] => :email
    ["orcid", .., "verified" | "checked" | "confirmed"] => :ignored
    ["orcid", ..] => :orcid
    ["roles" | "contribution" | "contributions" | "credit", ..] => :roles
    else => match words {
      [] if not heading.is_empty() => :name
      ["name" | "names"] | ["full", "name"] => :name
      ["middle", ..] if is_a_name => :middle
      ["first" | "second", "surname"] => :family
      [first, ..] if is_a_name and (means_given(first) or means_family(first)) => name_column(words)
      else => :ignored
    }
  }
}

fn means_given(word: Str) -> Bool { word is "first" | "given" | "forename" | "firstname" }

fn means_family(word: Str) -> Bool { word is "last" | "family" | "surname" | "lastname" }

// "First and last name" holds both.
fn name_column(words: [Text]) -> Column {
  if not words.any(word => means_family(word)) { return :given }
  if words.any(word => means_given(word)) { :name } else { :family }
}

// "Institution email" holds an email, and not an institution.
fn institution_column(words: [Text]) -> Column {
  if words.any(word => word is "email" | "mail") { return :email }
  is_a_detail = words.any(
    word => word is "phone" | "telephone" | "fax" | "id" | "ror" | "url" | "website"
  ) or words is [_, "city" | "state" | "country"]
  if is_a_detail { :ignored } else { :institutions }
}

// A number is her place in the list. But an ORCID iD may be all digits too.
fn without_places(row: [Text]) -> List<Text> {
  row.filter(cell => not is_place(tidy(cell)) or orcid_digits(cell) is not none)
}

fn is_place(word: Str) -> Bool { word.trim_suffix(".").to_int() is not none }

fn without_numbers(cell: Str) -> Text {
  tidy(cell).words().list().filter(word => not is_place(word)).join(" ")
}

// "Dr. | Ana Ruiz" is read as "Dr. Ana Ruiz" is.
fn with_title_joined(row: [Text]) -> List<Text> {
  [first, second, ..] = row else return row.list()
  if first.is_blank() or after_titles(tidy(first)) != "" { return row.list() }
  ["{first} {second}"] + row[2..]
}

fn after_titles(name: Str) -> Str {
  var rest = name
  while rest.cut_in(ascii_set(". ")) is ("Dr" | "dr" | "Prof" | "prof", after) {
    rest = (after else "").trim_start()
  }

  rest
}

// A title may also open the given names, as in "Ruiz, Dr. Ana". A cell's only word is no title.
fn without_titles(name: Str) -> Text {
  rest = after_titles(name)
  if rest.cut_text(", ") is (family, some(given)) { return "{family}, {after_titles(given)}" }
  if rest.is_empty() { name } else { rest }
}

// "Ana María | Ruiz" looks like "Ana Ruiz | Yale", so a row goes by most of those of its length.
fn read_without_headings(rows: [List<Text>]) -> List<Author> {
  guesses = rows.map(row => (row.size, seems_split(row)))
  rows.map(row => {
    split = guesses.count(guess => guess == (row.size, true))
    whole = guesses.count(guess => guess == (row.size, false))
    read_row(row, guess_columns(row, if split == whole { seems_split(row) } else { split > whole }))
  })
}

// The name comes first and each other cell is known by what's in it.
fn guess_columns(row: [Text], is_split: Bool) -> List<Column> {
  var columns = row.map(cell => column_holding(cell))
  if is_split and may_be_family_name(row[1]) {
    (columns[0], columns[1]) = (:given, :family)
  } else {
    columns[0] = :name
  }

  columns
}

// Whether the name seems to fill two cells.
fn seems_split(row: [Text]) -> Bool {
  [first, second, ..] = row else return false
  name = without_numbers(first)

  // "Dr. Ana | Ruiz" looks like "Dr. Ruiz | Yale", unless an institution follows.
  has_institution =
    row[2..].any(cell => not cell.is_blank() and column_holding(cell) == :institutions)
  not (if has_institution { without_titles(name) } else { name }).has(' ')
    and may_be_family_name(second)
}

fn may_be_family_name(cell: Str) -> Bool {
  not split_ending(tidy(cell), follows_a_word: true).0.has(',')
    and column_holding(cell) == :institutions
}

fn column_holding(cell: Str) -> Column {
  if cell.has('@') { return :email }
  if orcid_digits(cell) is not none { return :orcid }

  // "Software Institute" has a role in it, but isn't made of roles.
  role_words = read_roles(cell).sum(role => key_words(role.label).size)
  if role_words > 0 and role_words == key_words(cell).size { :roles } else { :institutions }
}

fn read_row(row: [Text], columns: [Column]) -> Author {
  (given, family) = read_name(row, columns)
  var author = Author { id: 0, given, family }
  for at, cell in row.first_items(columns.size) {
    match columns[at] {
      :email => if author.email.is_empty() { author.email = tidy(cell) }
      :orcid => if author.orcid.is_empty() { author.orcid = tidy(cell) }
      :institutions => author.institutions += cell.split(';').list().map(name => tidy(name))
      :roles => author.roles = without_repeats(author.roles + read_roles(cell))
      :name | :given | :middle | :family | :ignored => {}
    }
  }

  author.institutions = without_repeats(author.institutions.filter(name => not name.is_empty()))
  author
}

// Returns the given and family names, without titles or degrees, and with any "Jr." at the end.
fn read_name(row: [Text], columns: [Column]) -> (Text, Text) {
  name_cell = name_parts(row, columns, :name).first() else ""
  first = split_ending(name_parts(row, columns, :given).join(" "))
  name = split_ending(name_cell, follows_a_word: first.0 != "")
  last = split_ending(
    name_parts(row, columns, :family).join(" "),
    follows_a_word: first.0 != "" or name.0 != "",
  )

  middle = name_parts(row, columns, :middle).join(" ")
  bare = join_name(without_titles(name.0), without_titles(first.0), middle, without_titles(last.0))
  is_whole = tidy("{bare.0} {bare.1}").has(' ')
  (given, family) = if is_whole { bare } else { join_name(name.0, first.0, middle, last.0) }
  suffix = [last.1, name.1, first.1].first_where(it => it != "") else ""
  (given, tidy("{family} {suffix}"))
}

// A "Name" column may have both the given and the family names, or the one that the rest lack.
fn join_name(name: Str, first: Str, middle: Str, family: Str) -> (Text, Text) {
  if name.is_empty() or (first != "" and family != "") { return (tidy("{first} {middle}"), family) }

  (words, known) = (plain_words(name), plain_words("{first} {family}"))
  if known.is_empty() or (words.size > known.size and known.all(word => words.has(word))) {
    (given, last) = split_name(name)
    return (if given.has(' ') { given } else { tidy("{given} {middle}") }, last)
  }

  if family.is_empty() {
    (tidy("{first} {middle}"), name)
  } else {
    (tidy("{name} {middle}"), family)
  }
}

// Numbers are left out, such as her place under "Author #", and so are blank cells.
fn name_parts(row: [Text], columns: [Column], wanted: Column) -> List<Text> {
  var cells = List<Text>()
  for at, cell in row {
    if columns.get(at) == wanted { cells.push(without_numbers(cell)) }
  }

  cells.filter(cell => cell != "")
}

// The family name is what's before a comma, or else the last word with particles such as "van".
fn split_name(name: Str) -> (Text, Text) {
  if name.cut(',') is (family, some(given)) { return (tidy(given), tidy(family)) }

  words = name.words().list()
  var start = max(words.size - 1, 0)
  while start > 1 and words[start - 1][0] is 'a'..='z' { start -= 1 }

  (words[..start].join(" "), words[start..].join(" "))
}

fn read_roles(cell: Str) -> List<Role> {
  words = key_words(cell).join(" ")
  Role.all.filter(role => words.contains(key_words(role.label).join(" ")))
}

fn key_words(text: Str) -> List<Text> {
  plain_words(text.replace("isation", "ization")).filter(word => word != "and")
}
