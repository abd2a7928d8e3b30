const pasted = """
  A title

  1. Results
  Figure 2 shows growth – lots of it, as seen in
  Figure 1. It was fast.
  Figure 3. A caption that was left in, like Fig. 4.
  References
  Ito (2020). On Fig. 5.
  Methods
  We dug (Fig. 6).
  Funding
  Nobody paid.
  Figure legends
  Figure 7 shows roots.
  """

test "captions and references in the manuscript cite nothing" {
  citations = read_manuscript(pasted).paragraphs.flat_map(paragraph => {
    paragraph.citations.map(it => "{paragraph.section}: {paragraph.text[it.start..it.end]}")
  })

  expect citations == ["1. Results: Figure 2", "1. Results: Figure 1", "Methods: Fig. 6"]
}

test "only the main text's words are counted" {
  // The title has 2, the results 15 without their dash, and the methods 4.
  expect read_manuscript(pasted).word_count == 21
}

expect read_manuscript(" \n") == Reading {}

test "a sentence is read the same whether or not it opens its paragraph" {
  name = each("Fig. 2", "Figure S2", "Extended Data Fig. 2")
  subject = each(
    " A shows",
    " b depicts",
    " C is",
    " A also illustrates",
    " A (left) shows",
    "Ai shows",
    "AB shows",
    ".1 shows",
    " A and B show",
    " A–C clearly indicate",
    " A, B and D are",
    ", A and B, shows",
    " (a) and (b) show",
    " (Left) shows",
    " A and Fig. 3 B show",
    " A and Table 1 show",
    ", related to Figure 1, shows",
    " con\u{fb01}rms",
  )
  sentence = "{name}{subject} growth (Figs. 3–5)."
  (alone, second) = (read_manuscript(sentence), read_manuscript("Yes. {sentence}"))
  expect alone.word_count == second.word_count - 1
  expect alone.paragraphs[0].citations.map(it => it.ranges)
    == second.paragraphs[0].citations.map(it => it.ranges)
}
