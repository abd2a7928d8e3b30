import ./document { Emphasis, footnote }

test "marks are raised, and text is escaped" {
  bytes = write_word_file([footnote(:affiliation, "12", "Texas A&M <Tromsø>\u{1}")])
  expect bytes.contains(`<w:vertAlign w:val="superscript"/></w:rPr><w:t xml:space="preserve">12<`)
  expect bytes.contains("> Texas A&amp;M &lt;Tromsø&gt;\u{fffd}<")
}

// Reads each paragraph back as its runs' texts, and whether each is raised.
fn read_back(file: [u8]) -> List<List<(Text, Bool)>> {
  xml = file.utf8_lossy()
  xml.split_text("<w:p>")[1..].map(paragraph => {
    paragraph.split_text("<w:r>")[1..].map(run => {
      (look, rest) = run.cut_text(`xml:space="preserve">`)
      ("{(rest else "").cut('<').0}", look.contains("superscript"))
    })
  })
}

test "a Word file has every run in order, and raises only the marks" (
  drawn: List<(Style, List<(u8, Emphasis)>)>,
) {
  blocks = drawn.map(((style, runs)) => Block {
    style,
    runs: runs.map(((number, emphasis)) => Run { text: " {number}", emphasis }),
  })

  expect read_back(write_word_file(blocks))
    == blocks.map(block => block.runs.map(run => (run.text, run.emphasis == :raised)))
}
