// Takes out the line numbers that come with text from a PDF.
import unicode
import ./lines { split_keeping_cells }

const shortest_run = 10
const gaps = ascii_set(" \t")

// Returns none if the text has no line numbers. The tabs after a table's cells are kept.
pub fn without_line_numbers(text: Str) -> Text? {
  lines = split_keeping_cells(text)
  kept = unnumbered(lines)
  if kept == lines { none } else { kept.join("\n") }
}

// Whether this number is among ten in a row that are each one higher than the last.
spec fn is_line_number(numbers: [Int?], at: Int) -> Bool {
  any start in 0..numbers.size {
    start <= at < start + 10 and counts_up(numbers, start, start + 10)
  }
}

spec fn counts_up(numbers: [Int?], start: Int, end: Int) -> Bool {
  0 <= start and end <= numbers.size and every at in start + 1..end {
    numbers[at - 1] is some(last) and numbers[at] is some(next) and next == last + 1
  }
}

fn unnumbered(lines: [Text]) -> List<Text> {
  // Each line loses its first or last word just when that's a line number, and nothing else.
  claim result.size == lines.size
  claim every at in 0..lines.size { is_kept_as(lines, at, result[at]) }

  filled = lines.filter(line => line != "")
  at_start = mark_runs(filled.map(line => first_number(line)))
  at_end = mark_runs(filled.map(line => last_number(line)))

  var kept = List<Text>(), place = 0
  for line in lines {
    kept.push(if line == "" { "" } else { trimmed(line, at_start[place], at_end[place]) })
    if line != "" { place += 1 }
  }

  kept
}

spec fn is_kept_as(lines: [Text], at: Int, kept: Text) -> Bool {
  require 0 <= at < lines.size

  if lines[at] == "" { return kept == "" }

  (filled, place) = (lines.filter(line => line != ""), lines[..at].count(line => line != ""))
  kept == trimmed(
    lines[at],
    is_line_number(filled.map(line => first_number(line)), place),
    is_line_number(filled.map(line => last_number(line)), place),
  )
}

fn mark_runs(numbers: [Int?]) -> List<Bool> {
  claim result.size == numbers.size
  claim every at in 0..numbers.size { result[at] == is_line_number(numbers, at) }

  List.filled_by(numbers.size, at => is_in_run(numbers, at))
}

fn is_in_run(numbers: [Int?], at: Int) -> Bool {
  require 0 <= at < numbers.size
  claim result == is_line_number(numbers, at)

  for start in max(0, at + 1 - shortest_run)..=at {
    if starts_a_run(numbers, start) { return true }
  }

  false
}

fn starts_a_run(numbers: [Int?], start: Int) -> Bool {
  require 0 <= start < numbers.size
  claim result == counts_up(numbers, start, start + shortest_run)

  if start + shortest_run > numbers.size { return false }
  for at in start + 1..start + shortest_run {
    (some(last), some(next)) = (numbers[at - 1], numbers[at]) else return false
    if last.checked_add(1) != next { return false }
  }

  true
}

fn first_number(line: Str) -> Int? { line.cut_in(gaps).0.parse_digits(10) }

fn last_number(line: Str) -> Int? { cut_last_word(line).1.parse_digits(10) }

fn trimmed(line: Str, loses_first_word: Bool, loses_last_word: Bool) -> Text {
  rest = if loses_first_word { line.cut_in(gaps).1 else "" } else { line }

  // Only one tab belongs to the number, since a row may end in an empty cell.
  if loses_last_word { cut_last_word(rest).0.trim_suffix(" ").trim_suffix("\t") } else { rest }
}

fn cut_last_word(line: Str) -> (Str, Str) {
  unicode.split_suffix_where(line.trim_end(), char => char is not ' ' | '\t')
}
