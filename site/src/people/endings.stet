// What can follow a name: a suffix such as "Jr.", which is part of it, and degrees, which aren't.
import unicode

const suffixes = ["Jr", "Sr", "II", "III", "IV"]

const degrees = [
  "PhD", "MD", "MSc", "MPH", "BSc", "DSc", "ScD", "DPhil", "MPhil", "DrPH", "PharmD", "MBBS",
  "MBChB", "MBA", "DVM", "DDS",
]

// These need a comma and no stops, since "Wei Li MA" and "Gil Paz, M.A." are whole names.
const doubtful_degrees = ["MS", "MA", "BS", "BA", "RN", "DO", "JD"]

const gaps = ascii_set(", ")

// A name without its degrees or suffix, and that suffix, which may be empty.
pub data Suffixed { name: Text, suffix: Text }

// `follows_a_word` says that the name began in another cell.
pub fn split_ending(cell: Str, follows_a_word: Bool = false) -> Suffixed {
  closed_up = cell.replace("Ph. D.", "Ph.D.").replace("M. Sc.", "M.Sc.")
  var name: Str = closed_up, suffix = ""
  while cut_last_word(name) is some((rest, last)) {
    // After one word, "MD" and "IV" may be initials, as in "Rahman, MD".
    is_whole = follows_a_word or count_words(rest) >= 2
    has_comma = name[rest.size..].trim_end_chars(gaps).has(',')
    if is_suffix(last) and suffix == "" and (is_whole or not has_comma or last is not "II" | "IV") {
      suffix = last
    } else if not (is_whole and (is_degree(last) or (has_comma and doubtful_degrees.has(last)))) {
      break
    }

    name = rest
  }

  // As in "Smith, Jr., John".
  if suffix == ""
      and name.cut_last(',') is (start, some(given))
      and cut_suffix(start) is some((family, own)) {
    return Suffixed { name: "{family},{given}", suffix: own }
  }

  Suffixed { name, suffix }
}

// Returns none unless the name ends in a suffix, and has a word before that.
pub fn cut_suffix(name: Str) -> (Str, Str)? {
  (rest, last) = try cut_last_word(name)
  if is_suffix(last) { (rest, last) } else { none }
}

fn cut_last_word(name: Str) -> (Str, Str)? {
  (start, last) =
    unicode.split_suffix_where(name.trim_end_chars(gaps), char => char is not ' ' | ',')
  rest = start.trim_end_chars(gaps)
  if rest.is_empty() { none } else { (rest, last) }
}

fn count_words(name: Str) -> Int {
  name.split_in(gaps).count(word => not word.is_empty() and not is_suffix(word))
}

fn is_suffix(word: Str) -> Bool { suffixes.has(word.trim_suffix(".")) }

fn is_degree(word: Str) -> Bool {
  word.replace(".", "").split_in(ascii_set("/-")).all(part => degrees.has(part))
}
