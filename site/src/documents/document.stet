// A document as styled blocks of text. The screen, the clipboard and the Word file are all made
// from the same blocks, so they can't say different things.

pub type Emphasis = plain | bold | raised
pub data Run { text: Text, emphasis: Emphasis = :plain }

pub type Style = kicker | title | byline | affiliation | note | heading | body
pub data Block { style: Style, runs: List<Run> }

// A run as a claim spells it out. A proof's text has no limit on its size, so a Run can't hold it.
pub spec data Piece { text: [u8], emphasis: Emphasis }

pub spec fn pieces(runs: [Run]) -> [Piece] {
  runs.map(run => Piece { text: run.text, emphasis: run.emphasis })
}

pub spec fn plain_piece(text: [u8]) -> Piece { Piece { text, emphasis: :plain } }

pub spec fn raised_piece(text: [u8]) -> Piece { Piece { text, emphasis: :raised } }

pub spec fn bold_piece(text: [u8]) -> Piece { Piece { text, emphasis: :bold } }

pub spec fn spelled_out(blocks: [Block]) -> [[Piece]] { blocks.map(block => pieces(block.runs)) }

pub fn plain(style: Style, text: Str) -> Block { Block { style, runs: [Run { text }] } }

// A paragraph such as "Keywords: kelp", whose label is bold.
pub fn labeled(label: Str, text: Str) -> Block {
  Block { style: :body, runs: [Run { text: "{label}: ", emphasis: :bold }, Run { text }] }
}

// Rows that have no text are left out.
pub fn labeled_rows(rows: [(Str, Text)]) -> List<Block> {
  rows.filter(row => not row.1.is_empty()).map(((label, text)) => labeled(label, text))
}

// A heading with nothing under it is left out.
pub fn under_heading(heading: Str, blocks: [Block]) -> List<Block> {
  if blocks.is_empty() { [] } else { [plain(:heading, heading)] + blocks }
}

// A line that begins with a raised number or sign.
pub fn footnote(style: Style, mark: Str, text: Str) -> Block {
  Block { style, runs: [Run { text: mark, emphasis: :raised }, Run { text: " {text}" }] }
}

pub fn to_text(blocks: [Block]) -> Text {
  groups = blocks.chunks_by(block => block.style)
  groups.map(group => group.map(block => block.text()).join("\n")).join("\n\n")
}

fn Block.text(self) -> Text {
  @runs.map(run => if run.emphasis == :raised { raise_digits(run.text) } else { run.text }).join("")
}

fn raise_digits(text: Str) -> Text {
  raised = "⁰¹²³⁴⁵⁶⁷⁸⁹".char_list()
  text.char_list()
    .map(char => "{if char.to_digit(10) is some(digit) { raised[digit] } else { char }}")
    .join("")
}

expect raise_digits("9,10,†") == "⁹,¹⁰,†"
