import ../helpers { numbered }
import ./captions { read_captions }
import ./line_numbers { without_line_numbers }
import ./reading { read_manuscript }

fn rows_in(manuscript: Str, box: Str = "") -> List<Text> {
  text = without_line_numbers(manuscript) else "{manuscript}"
  split_around(text, read_captions(box)).filter(it => it.source == :row).map(it => it.text)
}

test "a row is set apart, even if it seems to run on from its caption or into the text" {
  text = "It grew.\nTable 1. Counts with lamps on\nsite\tcount\n\nNorth\t–\nmRNA fell (Fig. 1)."
  box = each("", "Table 1. Counts with lamps on")
  expect rows_in(text, box: box) == ["site count", "North –"]
  expect read_manuscript(text, captions: read_captions(box)).word_count == 6
}

test "rows can follow a caption that's wrapped, or that the box has in several paragraphs" {
  expect rows_in("Table 1. Sites in\nNorway\nA\tB") == ["A B"]
  caption = "TABLE I\nSITES\nValues are means."
  expect rows_in("{caption}\nA\tB", box: caption) == ["A B"]
}

test "a row is never a heading" {
  reading = read_manuscript("Table 1. Sites\nReferences\t12\nIt fell (Fig. 1).")
  expect reading.paragraphs.map(it => it.kind) == [:skipped, :skipped, :main]
}

table Line                 | text: Str {
  sentence                 | "It grew."
  indented                 | "\tIt grew."
  blank                    | " \t"
  cells                    | "North \t dry"
  cells_after_an_empty_one | "\tNorth\t\tdry"
  first_cell               | "Funding\t"
  middle_cell              | "\tSex \t \t"
  figure_caption           | "Figure 1. Kelp."
  table_caption            | "Table 1. Sites."
}

test "a table's rows are the lines with a tab after their text, up to the first other line" (
  lines: List<Line>,
  is_in_box: Bool,
) {
  var expected = List<Bool>(), is_in_table = false
  for line in lines.filter(line => line != :blank) {
    is_row = is_in_table and line is :cells | :cells_after_an_empty_one | :first_cell | :middle_cell
    expected.push(is_row)
    is_in_table = is_row or line == :table_caption
  }

  // With enough lines before them, any can have line numbers, which a tab may set off.
  captions = read_captions(if is_in_box { "Figure 1. Kelp.\nTable 1. Sites." } else { "" })
  padded = List.filled(10, Line.sentence) + lines
  for layout in ["@", "# @", "#\t@", "@\t#"] {
    text = numbered(padded.map(line => line.text), layout)
    pieces = split_around(without_line_numbers(text) else text, captions)
    expect (text, pieces[10..].map(it => it.source == :row)) == (text, expected)
  }
}
