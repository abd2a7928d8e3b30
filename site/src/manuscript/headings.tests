import ../figures/helpers { cited_in_manuscript }
import ./reading { read_manuscript }

// What an author means by a heading, for the text below it.
type Meaning = counted | only_checked | unchecked

const known_headings: List<(Text, Meaning)> = [
  ("Results", :counted),
  ("2. Material and Methods", :counted),
  ("METHODS AND MATERIALS", :counted),
  ("Experimental Procedures", :counted),
  ("Experimental section", :counted),
  ("Patients and methods", :counted),
  ("Acknowledgments", :only_checked),
  ("Acknowledgement", :only_checked),
  ("Authors’ contributions", :only_checked),
  ("Conflict of interest", :only_checked),
  ("Declaration of interests", :only_checked),
  ("Data availability statement", :only_checked),
  ("Appendices", :only_checked),
  ("Appendix B", :only_checked),
  ("APPENDIX II", :only_checked),
  ("Appendix S1: The model", :only_checked),
  ("Appendix A. Proofs", :only_checked),
  ("Appendix C Field sites", :only_checked),
  ("Supplementary Methods", :only_checked),
  ("Supplementary Note 1: The model", :only_checked),
  ("Supplemental Experimental Procedures", :only_checked),
  ("Supporting Information", :only_checked),
  ("References", :unchecked),
  ("Literature Cited", :unchecked),
  ("Works Cited", :unchecked),
  ("Reference list", :unchecked),
  ("Supplementary References", :unchecked),
  ("Appendix References", :unchecked),
  ("Figure legends", :unchecked),
  ("Supplemental Figure Legends", :unchecked),
  ("Table legends", :unchecked),
  ("TABLE CAPTIONS", :unchecked),
  ("List of Tables", :unchecked),
  ("Figure and table legends", :unchecked),
  ("Supplemental Table Legends", :unchecked),
]

test "a section is read as its own heading says, whatever came before it" (picks: List<u8>) {
  sections = picks.map(pick => known_headings[pick % known_headings.size])
  reading = read_manuscript(sections.map(it => "{it.0}\nIt fell (Fig. 2).").join("\n"))
  expect reading.paragraphs.filter(it => not it.citations.is_empty()).map(it => it.section)
    == sections.filter(it => it.1 != :unchecked).map(it => it.0)
  expect reading.word_count == 4 * sections.count(it => it.1 == :counted)
}

test "a heading's words make a heading under any numbering, but not at the end of a sentence" {
  for heading in ["Methods", "Results", "Funding", "References", "Figure Legends"] {
    for frame in [
      "3 #", "3.1. #", "IV. #", "IV #", "B. #", "(b) #", "**#**", "#:", "#.", "# 112", "# (3)",
    ] {
      line = frame.replace("#", heading)
      expect (line, part_headed(line)) == (line, part_headed(heading))
    }

    for frame in ["#).", "(#).", "#) and", "#,", "# 12, 345–350 (2015).", "# 12 and 13.", "a #"] {
      line = frame.replace("#", heading)
      expect (line, part_headed(line)) == (line, none)
    }
  }
}

test "a heading can have a Roman numeral, and a wrapped line isn't a heading" {
  expect cited_in_manuscript("It grew.\nVI. REFERENCES\nIto, Fig. 2.") == ""
  expect cited_in_manuscript("References\nIto (2020).\nII. METHODS\nWe dug (Fig. 2).") == "Figure 2"
  expect cited_in_manuscript("It grew (see\nFigure Legends).\nIt fell (Fig. 2).") == "Figure 2"
}

test "a mention of an appendix isn't a heading" {
  mention = each(
    "Appendix A has the proofs.",
    "Appendix A (below) has them.",
    "Supplementary material is online.",
    "Supplementary Table 1 has the sites",
    "It's in the\nSupplementary Methods.",
    "It's in\nAppendix A. We dug.",
    "We dug (see also\nAppendix B)",
  )
  expect read_manuscript("{mention}\nIt fell.").paragraphs.all(it => it.kind == :main)
  expect read_manuscript("References\n{mention}\nIto, Fig. 9.").paragraphs[1..]
    .all(it => it.kind == :skipped)
}

test "a sentence that opens with a section's name is counted, however that's numbered" {
  section = each("Appendix", "Annex", "Supplementary Note")
  for label in ["A", "1", "IV", "S1", "A.1", "2.3.1", "A-1", "B.II", "A–C", "A.1–A.3"] {
    for rest in [
      " gives the proof.",
      " gives the proof that",
      ", which is long, has it.",
      " (below) has it.",
    ] {
      sentence = "{section} {label}{rest}"
      expect (sentence, read_manuscript("It grew.\n{sentence}\n\nKelp grew.").word_count)
        == (sentence, sentence.words().list().size + 4)
    }
  }
}

test "a supplementary table's caption isn't a heading" {
  caption = "Supplementary Table 1. Sites"
  expect read_manuscript("{caption}\nIt fell.").paragraphs.map(it => it.kind) == [:skipped, :main]
  expect read_manuscript("References\n{caption}\nIto, Fig. 9.").paragraphs[1..]
    .all(it => it.kind == :skipped)
}

expect read_manuscript("Appendix A: Data for Fig. 2").paragraphs[0].kind == :back_matter

expect part_headed("2. Materials & Methods") == :main and part_headed("Results vary.") is none
