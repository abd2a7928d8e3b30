// Finds what each column of a pasted list holds, by its heading or else by its cells.
import ../prose { plain_words, tidy }
import ./authors { Role }
import ./beginnings { is_only_titles, is_place, without_places, without_titles }
import ./contacts { orcid_digits }
import ./endings { split_ending }

pub type Column = name | given | middle | family | email | orcid | institutions | roles | ignored

// Returns none unless this row is one of headings, which takes a column of names.
pub fn read_headings(row: [Text]) -> List<Column>? {
  columns = row.map(cell => column_headed(plain_words(cell)))
  if columns.any(column => column is :name | :given | :family) { columns } else { none }
}

// These only say which one, so it's the word after them that says what a column holds.
const qualifiers = [
  "first", "second", "third", "fourth", "fifth", "last", "1st", "2nd", "3rd", "4th", "5th",
  "primary", "secondary", "main", "other", "additional", "work", "contact", "institutional",
  "university",
]

// A heading that's made of these is about a name without saying so, unlike "Last updated".
const name_words = [
  "first", "given", "middle", "last", "family", "initial", "initials", "and", "or", "s", "required",
  "optional",
]

const digits = ascii_set("0123456789")

fn column_headed(heading: [Text]) -> Column {
  if heading is ["first" | "last", "author"] { return :ignored }
  if heading is ["co", "author" | "authors"] | ["co", "author", "name"] { return :name }

  words = heading
    .filter(word => word is not "author" | "authors" | "coauthor" | "of" | "your")
    .map(word => if word.to_int() is none { "{word.trim_end_chars(digits)}" } else { word })
  is_a_name = words.all(word => name_words.has(word)) or words.any(word => word.contains("name"))
  match words.filter(word => not qualifiers.has(word)) {
    ["institution" | "institutions" | "affiliation" | "affiliations", ..] =>
      institution_column(words)
    ["email", ..] | ["e", "mail", ..] => :email
    ["orcid", .., "verified" | "checked" | "confirmed"] => :ignored
    ["orcid", ..] => :orcid
    ["roles" | "contribution" | "contributions" | "credit", ..] => :roles
    else => match words {
      [] if not heading.is_empty() => :name
      ["name" | "names"] | ["full", "name"] => :name
      ["middle", ..] if is_a_name => :middle
      ["first" | "second", "surname"] => :family
      [first, ..] if is_a_name and (means_given(first) or means_family(first)) => name_column(words)
      else => :ignored
    }
  }
}

fn means_given(word: Str) -> Bool { word is "first" | "given" | "forename" | "firstname" }

fn means_family(word: Str) -> Bool { word is "last" | "family" | "surname" | "lastname" }

// "First and last name" holds both.
fn name_column(words: [Text]) -> Column {
  if not words.any(word => means_family(word)) { return :given }
  if words.any(word => means_given(word)) { :name } else { :family }
}

// "Institution email" holds an email, and not an institution.
fn institution_column(words: [Text]) -> Column {
  if words.any(word => word is "email" | "mail") { return :email }
  is_a_detail = words.any(
    word => word is "phone" | "telephone" | "fax" | "id" | "ror" | "url" | "website"
  ) or words is [_, "city" | "state" | "country"]
  if is_a_detail { :ignored } else { :institutions }
}

// With no headings, a name is known by coming first. So a cell that only has a place is left out,
// and "Dr. | Ana Ruiz" becomes "Dr. Ana Ruiz".
pub fn with_name_first(row: [Text]) -> List<Text> {
  // An ORCID iD may be all digits too.
  cells = row.filter(cell => not is_place(tidy(cell)) or orcid_digits(cell) is not none)
  if cells is [first, second, ..] and is_only_titles(first) {
    return ["{first} {second}"] + cells[2..]
  }

  cells
}

// Returns the columns of each row, which has its name first. "Ana María | Ruiz" looks like "Ana
// Ruiz
// | Yale", so a row goes by most of those of its length.
pub fn guess_columns(rows: [List<Text>]) -> List<List<Column>> {
  guesses = rows.map(row => (row.size, name_fills_two_cells(row)))
  rows.map(row => {
    split = guesses.count(guess => guess == (row.size, true))
    whole = guesses.count(guess => guess == (row.size, false))
    columns_of(row, if split == whole { name_fills_two_cells(row) } else { split > whole })
  })
}

// Each cell after the name is known by what's in it.
fn columns_of(row: [Text], is_split: Bool) -> List<Column> {
  var columns = row.map(cell => column_holding(cell))
  if is_split and may_be_family_name(row[1]) {
    (columns[0], columns[1]) = (:given, :family)
  } else {
    columns[0] = :name
  }

  columns
}

// Whether it seems to by this row alone, where the first cell has just one word of a name.
fn name_fills_two_cells(row: [Text]) -> Bool {
  [first, second, ..] = row else return false
  titled = without_places(first)

  // "Dr. Ana | Ruiz" looks like "Dr. Ruiz | Yale", unless an institution follows.
  has_institution =
    row[2..].any(cell => not cell.is_blank() and column_holding(cell) == :institutions)
  name = if has_institution { without_titles(titled) } else { titled }
  not name.has(' ') and may_be_family_name(second)
}

fn may_be_family_name(cell: Str) -> Bool {
  not split_ending(tidy(cell), follows_a_word: true).name.has(',')
    and column_holding(cell) == :institutions
}

fn column_holding(cell: Str) -> Column {
  if cell.has('@') { return :email }
  if orcid_digits(cell) is not none { return :orcid }

  // "Software Institute" has a role in it, but isn't made of roles.
  role_words = read_roles(cell).sum(role => key_words(role.label).size)
  if role_words > 0 and role_words == key_words(cell).size { :roles } else { :institutions }
}

pub fn read_roles(cell: Str) -> List<Role> {
  words = key_words(cell).join(" ")
  Role.all.filter(role => words.contains(key_words(role.label).join(" ")))
}

fn key_words(text: Str) -> List<Text> {
  plain_words(text.replace("isation", "ization")).filter(word => word != "and")
}
