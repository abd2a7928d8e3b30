import ../figures/helpers { cited_in_manuscript }

const pasted = """
  A title

  1. Results
  Figure 2 shows growth – lots of it, as seen in
  Figure 1. It was fast.
  Figure 3. A caption that was left in, like Fig. 4.
  References
  Ito (2020). On Fig. 5.
  Methods
  We dug (Fig. 6).
  Funding
  Nobody paid.
  Figure legends
  Figure 7 shows roots.
  """

test "captions and references in the manuscript cite nothing" {
  citations = read_manuscript(pasted).paragraphs.flat_map(paragraph => {
    paragraph.citations.map(it => "{paragraph.section}: {paragraph.text[it.start..it.end]}")
  })

  expect citations == ["1. Results: Figure 2", "1. Results: Figure 1", "Methods: Fig. 6"]
}

test "only the main text's words are counted" {
  // The title has 2, the results 15 without their dash, and the methods 4.
  expect read_manuscript(pasted).word_count == 21
}

expect read_manuscript(" \n") == Reading {}

test "a note to the typesetter isn't a citation" {
  expect read_manuscript(
    each("[Figure 2 about here]", "Insert Fig. 2 here.", "[S2 Fig about here]")
  ).paragraphs[0].kind == :skipped
  expect read_manuscript("We show Fig. 2 here.").paragraphs[0].kind == :main
}

test "a citation that ends in Fig can be wrapped before it" {
  citations = read_manuscript("It grew (S1\nFig).").paragraphs.flat_map(it => it.citations)
  expect citations.map(it => (it.start, it.end)) == [(9, 15)]
}

test "a sentence is read the same whether or not it opens its paragraph" {
  name = each("Fig. 2", "Figure S2", "Extended Data Fig. 2")
  subject = each(
    " A shows",
    " b depicts",
    " C is",
    " A also illustrates",
    " A (left) shows",
    "Ai shows",
    "AB shows",
    ".1 shows",
    " A and B show",
    " A–C clearly indicate",
    " A, B and D are",
    ", A and B, shows",
    " (a) and (b) show",
    " (Left) shows",
    " A and Fig. 3 B show",
    " A and Table 1 show",
    ", related to Figure 1, shows",
    " con\u{fb01}rms",
  )
  sentence = "{name}{subject} growth (Figs. 3–5)."
  (alone, second) = (read_manuscript(sentence), read_manuscript("Yes. {sentence}"))
  expect alone.word_count == second.word_count - 1
  expect alone.paragraphs[0].citations.map(it => it.ranges)
    == second.paragraphs[0].citations.map(it => it.ranges)
}

// What an author means by a heading, for the text below it.
type Meaning = counted | only_checked | unchecked

const known_headings: List<(Text, Meaning)> = [
  ("Results", :counted),
  ("2. Material and Methods", :counted),
  ("METHODS AND MATERIALS", :counted),
  ("Experimental Procedures", :counted),
  ("Experimental section", :counted),
  ("Patients and methods", :counted),
  ("Acknowledgments", :only_checked),
  ("Acknowledgement", :only_checked),
  ("Authors’ contributions", :only_checked),
  ("Conflict of interest", :only_checked),
  ("Declaration of interests", :only_checked),
  ("Data availability statement", :only_checked),
  ("Appendices", :only_checked),
  ("Appendix B", :only_checked),
  ("APPENDIX II", :only_checked),
  ("Appendix S1: The model", :only_checked),
  ("Appendix A. Proofs", :only_checked),
  ("Appendix C Field sites", :only_checked),
  ("Supplementary Methods", :only_checked),
  ("Supplementary Note 1: The model", :only_checked),
  ("Supplemental Experimental Procedures", :only_checked),
  ("Supporting Information", :only_checked),
  ("References", :unchecked),
  ("Literature Cited", :unchecked),
  ("Works Cited", :unchecked),
  ("Reference list", :unchecked),
  ("Supplementary References", :unchecked),
  ("Appendix References", :unchecked),
  ("Figure legends", :unchecked),
  ("Supplemental Figure Legends", :unchecked),
  ("Table legends", :unchecked),
  ("TABLE CAPTIONS", :unchecked),
  ("List of Tables", :unchecked),
  ("Figure and table legends", :unchecked),
  ("Supplemental Table Legends", :unchecked),
]

test "a section is read as its own heading says, whatever came before it" (picks: List<u8>) {
  sections = picks.map(pick => known_headings[pick % known_headings.size])
  reading = read_manuscript(sections.map(it => "{it.0}\nIt fell (Fig. 2).").join("\n"))
  expect reading.paragraphs.filter(it => not it.citations.is_empty()).map(it => it.section)
    == sections.filter(it => it.1 != :unchecked).map(it => it.0)
  expect reading.word_count == 4 * sections.count(it => it.1 == :counted)
}

test "a mention of an appendix isn't a heading" {
  mention = each(
    "Appendix A has the proofs.",
    "Appendix A (below) has them.",
    "Supplementary material is online.",
    "Supplementary Table 1 has the sites",
    "It's in the\nSupplementary Methods.",
    "It's in\nAppendix A. We dug.",
    "We dug (see also\nAppendix B)",
  )
  expect read_manuscript("{mention}\nIt fell.").paragraphs.all(it => it.kind == :main)
  expect read_manuscript("References\n{mention}\nIto, Fig. 9.").paragraphs[1..]
    .all(it => it.kind == :skipped)
}

// These would each be a heading on a line of their own.
const section_names = [
  "Appendix", "Appendix 1", "Appendix A.1", "Supplementary Information", "Supplementary Methods",
  "Methods", "Materials and Methods", "Acknowledgments", "Funding", "References", "Figure Legends",
]

test "a sentence about a section is counted whole, wherever its lines are broken" {
  sentence = each(
    "It grew, as shown in #.",
    "It's in the # for this paper.",
    "It grew. See #. It fell.",
    "We rely on #.",
    "It's given by Ito, our # (Fig. 1) and #.",
    "It's in the text, #.",
  )
  for name in section_names {
    words = sentence.replace("#", name).words().list()
    for last in 1..words.size {
      for first in 1..=last {
        lines = [words[..first], words[first..last], words[last..]].map(it => it.join(" "))
        text = "{lines.filter(line => line != "").join("\n")}\nKelp grew."
        expect (text, read_manuscript(text).word_count) == (text, words.size + 2)
      }
    }
  }
}

test "a sentence that opens with a section's name is counted, however that's numbered" {
  section = each("Appendix", "Annex", "Supplementary Note")
  for label in ["A", "1", "IV", "S1", "A.1", "2.3.1", "A-1", "B.II", "A–C", "A.1–A.3"] {
    for rest in [
      " gives the proof.",
      " gives the proof that",
      ", which is long, has it.",
      " (below) has it.",
    ] {
      sentence = "{section} {label}{rest}"
      expect (sentence, read_manuscript("It grew.\n{sentence}\n\nKelp grew.").word_count)
        == (sentence, sentence.words().list().size + 4)
    }
  }
}

test "a heading is still one below a line that doesn't lead into it" {
  above =
    each("It grew.", "It grew in\n", "Figure 1. Lamps on", "Bloomington, IN", "Tables and figures")
  for heading in section_names.list() + ["Appendix A.1 Proofs", "Appendix A.1: the proofs"] {
    expect read_manuscript("{above}\n{heading}\nKelp grew.").paragraphs.last()?.section == heading
  }
}

test "a supplementary table's caption isn't a heading" {
  caption = "Supplementary Table 1. Sites"
  expect read_manuscript("{caption}\nIt fell.").paragraphs.map(it => it.kind) == [:skipped, :main]
  expect read_manuscript("References\n{caption}\nIto, Fig. 9.").paragraphs[1..]
    .all(it => it.kind == :skipped)
}

expect read_manuscript("Appendix A: Data for Fig. 2").paragraphs[0].kind == :back_matter

test "a note in other words cites nothing, and a sentence that ends like one does" {
  expect cited_in_manuscript(each("[Insert Figure 2]", "[Please insert Figure 2 about here]")) == ""
  expect cited_in_manuscript("Figure 2 also applies here.") == "Figure 2"
}

test "no note cites a figure, however it's worded and set off" {
  name =
    each("Figure 2", "FIGURE 2", "Figs. 2 and 3", "Table 1 and Fig. 2a", "Supplementary Fig. 2")
  wordings = [
    "# here",
    "# about here",
    "# goes here",
    "Insert #",
    "Please insert # near here",
    "# should be placed here",
  ]
  frames = ["#", "[#]", "(#)", "<<#>>", "--- # ---", "**#**", "-----\n#\n-----"]
  notes = frames.flat_map(frame => wordings.map(it => frame.replace("#", it)))
    + ["[#]", "<#>", "It rose. [# about here] It rose.", "It rose (insert # here)."]
  for note in notes {
    text = "It grew (Fig. 1).\n{note.replace("#", name)}\nmRNA fell (Fig. 9)."
    expect (text, cited_in_manuscript(text)) == (text, "Figures 1 and 9")
  }
}

const placed_names = [
  "Figure 2", "Table IV", "table 2", "Figs. 2–4", "S2 Fig", "Extended Data Fig. (2)",
  "Figure 2 and Figure 3", "Table 1, Fig. 2; S3 Table", "eFigure 1 and Figure 2",
]

// # stands for the names.
const bracketed_notes = [
  "[Insert #]",
  "[ INSERT # ]",
  "[insert: # about here]",
  "[Insert #. Kelp, as in Fig. 5.]",
  "[Insert # from [12] beside Fig. 5]",
  "[# should be placed here]",
  "[#, and then Fig. 5, go HERE.]",
]

test "a note in square brackets cites nothing and hides nothing, wherever it stands or wraps" {
  frame = each(
    "It grew (Fig. 1). @ It fell (Fig. 9).",
    "It grew (Fig. 1)@and fell [Fig. 9].",
    "@ It grew (Figs. 1 and 9). @",
    "It grew (Fig. 1).\n@\nIt fell (Fig. 9).",
    "It grew [see Fig. 1 @ and Fig. 9].",
  )
  for names in placed_names {
    for wording in bracketed_notes {
      words = wording.replace("#", names).words().list()
      for at in 1..=words.size {
        note = "{words[..at].join(" ")}\n{words[at..].join(" ")}".trim()
        text = frame.replace("@", note)
        expect (text, cited_in_manuscript(text)) == (text, "Figures 1 and 9")
      }
    }
  }
}

test "on lines of its own, such a note isn't counted, however long it is" {
  note = bracketed_notes[each(0..bracketed_notes.size)]
  names = "Figure 2{each("", " and\nFigure 3", ", Figure 3".repeat(30))}"
  expect read_manuscript("It grew.\n{note.replace("#", names)}\nIt fell.").word_count == 4
}

test "square brackets that open or end in another way are no note" {
  brackets = each(
    "[Fig. 2]",
    "[see Figure 2]",
    "[insert in Fig. 2]",
    "[Insert size is in Fig. 2]",
    "[Fig. 2, here in red]",
    "[we show Fig. 2 again here]",
    "[Fig. 2] here [12]",
    "[Insert Fig. 2",
  )
  expect cited_in_manuscript("It grew {brackets}. It fell.") == "Figure 2"
}

test "a short line that's part of the text isn't a note" {
  line = each(
    "Figure 2 is relevant here.",
    "(Fig. 2)",
    "[Fig. 2(a)].",
    "We show Fig. 2 here.",
    "Insert size fell (Fig. 2).",
    "Place cells fired here (Fig. 2).",
    "(as in Fig. 2 here)",
  )
  expect cited_in_manuscript("It grew\n{line}") == "Figure 2"
}

test "a citation from a PDF can be hyphenated, or wrapped after a bracket" {
  expect cited_in_manuscript("It grew (Fig-\nure 2) and fell (Supple-\nmentary Fig. 3).")
    == "Figure 2 and Figure S3"
  expect cited_in_manuscript(each("It grew [Fig.\n2].", "It grew (\u{fb01}g. 2).")) == "Figure 2"
}

test "a sentence cites the same wherever its lines are broken" {
  // A word can be hyphenated at a =, and a line can be broken at a ^ or a space.
  citation = each(
    "(Fig=ure 2)",
    "(\u{fb01}g=ures 2 & 4)",
    "[Figs. 2(a) and 4(b)]",
    "(Figs. 2^–^4)",
    "(Figs. 2‐^4)",
    "(Figs. 2 – 4)",
    "(Sup=ple=men=tary Fig. 2)",
    "(Supp. Fig. 2)",
    "(SI Figs. 2, 4)",
    "(Sup=port=ing In=for=ma=tion Fig. 2)",
    "(Ex=tended Data Fig. 2)",
    "(P < 0.05; Fig. 2 A)",
    "(Ito;Fig. 2)12",
    "(S2 and S4 Figs)",
    "(Figs. 2A; 4B)",
  )
  sentence = "It grew {citation}. It fell (Fig. 9)."
  expected = cited_in_manuscript(unbroken(sentence))
  expect expected != "Figure 9"
  for at, byte in sentence.bytes {
    if byte is not ' ' | '=' | '^' { continue }
    text = unbroken(sentence[..at] + (if byte == '=' { "-\n" } else { "\n" }) + sentence[at + 1..])
    expect (text, cited_in_manuscript(text)) == (text, expected)
  }

  expect cited_in_manuscript(unbroken(sentence.replace("=", "\u{ad}"))) == expected
}

fn unbroken(text: Str) -> Text { text.replace("=", "").replace("^", "") }

test "a heading can have a Roman numeral, and a wrapped line isn't a heading" {
  expect cited_in_manuscript("It grew.\nVI. REFERENCES\nIto, Fig. 2.") == ""
  expect cited_in_manuscript("References\nIto (2020).\nII. METHODS\nWe dug (Fig. 2).") == "Figure 2"
  expect cited_in_manuscript("It grew (see\nFigure Legends).\nIt fell (Fig. 2).") == "Figure 2"
}

test "a heading's words make a heading under any numbering, but not at the end of a sentence" {
  for heading in ["Methods", "Results", "Funding", "References", "Figure Legends"] {
    for frame in [
      "3 #", "3.1. #", "IV. #", "IV #", "B. #", "(b) #", "**#**", "#:", "#.", "# 112", "# (3)",
    ] {
      line = frame.replace("#", heading)
      expect (line, part_headed(line)) == (line, part_headed(heading))
    }

    for frame in ["#).", "(#).", "#) and", "#,", "# 12, 345–350 (2015).", "# 12 and 13.", "a #"] {
      line = frame.replace("#", heading)
      expect (line, part_headed(line)) == (line, none)
    }
  }
}

test "a bullet isn't the dash of a range" {
  expect cited_in_manuscript("- Growth is in Fig. 1\n- Fig. 4 shows deaths") == "Figures 1 and 4"
}

test "a citation in brackets is the same however many of its sentence's lines are broken" {
  citation = each(
    "[Fig. 2]",
    "[Figs. 2(a)–5(b)]",
    "[Figures 2 to 5]",
    "[Figs. 2, 4 and S1]",
    "[Extended Data Fig. 2]",
    "[S2–S4 Figs]",
    "<Supplementary Fig. 2>",
  )
  for ending in ["in May.", "fighting back.", "and fell [12]"] {
    words = "It grew {citation} {ending}".words().list()
    expected = cited_in_manuscript(words.join(" "))
    expect expected != ""
    for last in 2..words.size {
      for first in 1..last {
        text =
          [words[..first], words[first..last], words[last..]].map(it => it.join(" ")).join("\n")
        expect (text, cited_in_manuscript(text)) == (text, expected)
      }
    }
  }
}

test "a note is a note before any line, unless it's only figures and the line goes on from it" {
  expect cited_in_manuscript(
    each(
      "[Insert Figure 2]\nin May.",
      "[Figure 2 about here]\nin May.",
      "[Table 1 and Fig. 2 here]\nin May.",
      "[Table 1 and Fig. 2]\nIt fell.",
      "[Figure 2]\n\nin May.",
      "[Figure 2]\npH fell.",
      "[Figure 2]\nfig 2: maps",
      "[Figure 2]",
    )
  ) == ""
}

expect cited_in_manuscript("It grew [Supplementary\nFig. 2] and fell (Extended\nData\nFig. 3).")
  == "Extended Data Figure 3 and Figure S2"

test "a table in brackets is a note or a wrapped citation, as a figure is" {
  expect cited_in_manuscript("It grew\n[Table 1 and Fig. 2]\nin May.") == "Figure 2 and Table 1"
  note = each(
    "[Table 3]",
    "[Table 3 about here]",
    "Insert table 3 here.",
    "[S1 Table near here]",
    "[Table IV]",
  )
  expect read_manuscript("It grew.\n{note}\nIt fell.").paragraphs[1].kind == :skipped
}

test "a line that only sounds like a table's note is counted" {
  expect read_manuscript(
    each("Place cells were stable here.", "Please note water tables here.")
  ).word_count == 5
}

test "a table's citation can be wrapped or hyphenated" {
  expect cited_in_manuscript(
    each(
      "It grew (Ta-\nble 2).",
      "It grew (Ta\u{ad}ble 2).",
      "See Table\n2.",
      "See Table\nII.",
      "It grew\n[Table II]\nin May.",
    )
  ) == "Table 2"
  expect cited_in_manuscript("The water\ntable 2 m down fell.") == ""
}

test "a line that ends in the word table doesn't run on into a caption" {
  line = each("Tables", "Depth of the water table")
  expect cited_in_manuscript("{line}\n{each("Table 1. Sites.", "Figure 1. Kelp.")}") == ""
}
