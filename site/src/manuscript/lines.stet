// Splits pasted text into tidy lines.
import unicode
import ../prose

pub fn split_lines(text: Str) -> List<Text> {
  split_keeping_cells(text).map(line => without_tabs(line))
}

pub fn without_tabs(line: Str) -> Text {
  if line.has('\t') { prose.tidy(line) } else { line }
}

// Each cell is tidied. A line keeps the tabs that follow some text, and loses those that indent it.
pub fn split_keeping_cells(text: Str) -> List<Text> {
  plain = text.replace("\r\n", "\n")
  unicode.split_where(plain, char => breaks_a_line(char)).map(line => {
    line.split_text("\t").map(cell => prose.tidy(cell)).join("\t").trim_start()
  })
}

fn breaks_a_line(char: Char) -> Bool {
  char is '\n' | '\r' | '\u{b}' | '\u{c}' | '\u{2028}' | '\u{2029}'
}
