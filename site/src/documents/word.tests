import ./document { footnote }

test "marks are raised, and text is escaped" {
  bytes = write_word_file([footnote(:affiliation, "12", "Texas A&M <Tromsø>\u{1}")])
  expect bytes.contains(`<w:vertAlign w:val="superscript"/></w:rPr><w:t xml:space="preserve">12<`)
  expect bytes.contains("> Texas A&amp;M &lt;Tromsø&gt;\u{fffd}<")
}
