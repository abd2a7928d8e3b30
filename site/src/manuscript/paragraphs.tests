import ../figures/helpers { cited_in_manuscript }
import ./lines { split_lines }
import ./reading { read_manuscript }

test "lines are joined only where a sentence runs on" {
  pasted = "Results\r\nmRNA rose (Figs.\r\n2–\r\n4) and it\r\nstayed.\r\nIt fell.\n\n\nthe end"
  expect paragraphs_of(split_lines(pasted))
    == ["Results", "mRNA rose (Figs. 2–4) and it stayed.", "It fell.", "the end"]
}

test "a citation that ends in Fig can be wrapped before it" {
  citations = read_manuscript("It grew (S1\nFig).").paragraphs.flat_map(it => it.citations)
  expect citations.map(it => (it.start, it.end)) == [(9, 15)]
}

test "a citation from a PDF can be hyphenated, or wrapped after a bracket" {
  expect cited_in_manuscript("It grew (Fig-\nure 2) and fell (Supple-\nmentary Fig. 3).")
    == "Figure 2 and Figure S3"
  expect cited_in_manuscript(each("It grew [Fig.\n2].", "It grew (\u{fb01}g. 2).")) == "Figure 2"
}

test "a sentence cites the same wherever its lines are broken" {
  // A word can be hyphenated at a =, and a line can be broken at a ^ or a space.
  citation = each(
    "(Fig=ure 2)",
    "(\u{fb01}g=ures 2 & 4)",
    "[Figs. 2(a) and 4(b)]",
    "(Figs. 2^–^4)",
    "(Figs. 2‐^4)",
    "(Figs. 2 – 4)",
    "(Sup=ple=men=tary Fig. 2)",
    "(Supp. Fig. 2)",
    "(SI Figs. 2, 4)",
    "(Sup=port=ing In=for=ma=tion Fig. 2)",
    "(Ex=tended Data Fig. 2)",
    "(P < 0.05; Fig. 2 A)",
    "(Ito;Fig. 2)12",
    "(S2 and S4 Figs)",
    "(Figs. 2A; 4B)",
  )
  sentence = "It grew {citation}. It fell (Fig. 9)."
  expected = cited_in_manuscript(unbroken(sentence))
  expect expected != "Figure 9"
  for at, byte in sentence.bytes {
    if byte is not ' ' | '=' | '^' { continue }
    text = unbroken(sentence[..at] + (if byte == '=' { "-\n" } else { "\n" }) + sentence[at + 1..])
    expect (text, cited_in_manuscript(text)) == (text, expected)
  }

  expect cited_in_manuscript(unbroken(sentence.replace("=", "\u{ad}"))) == expected
}

fn unbroken(text: Str) -> Text { text.replace("=", "").replace("^", "") }

test "a citation in brackets is the same however many of its sentence's lines are broken" {
  citation = each(
    "[Fig. 2]",
    "[Figs. 2(a)–5(b)]",
    "[Figures 2 to 5]",
    "[Figs. 2, 4 and S1]",
    "[Extended Data Fig. 2]",
    "[S2–S4 Figs]",
    "<Supplementary Fig. 2>",
  )
  for ending in ["in May.", "fighting back.", "and fell [12]"] {
    words = "It grew {citation} {ending}".words().list()
    expected = cited_in_manuscript(words.join(" "))
    expect expected != ""
    for last in 2..words.size {
      for first in 1..last {
        text =
          [words[..first], words[first..last], words[last..]].map(it => it.join(" ")).join("\n")
        expect (text, cited_in_manuscript(text)) == (text, expected)
      }
    }
  }
}

expect cited_in_manuscript("It grew [Supplementary\nFig. 2] and fell (Extended\nData\nFig. 3).")
  == "Extended Data Figure 3 and Figure S2"

test "a table's citation can be wrapped or hyphenated" {
  expect cited_in_manuscript(
    each(
      "It grew (Ta-\nble 2).",
      "It grew (Ta\u{ad}ble 2).",
      "See Table\n2.",
      "See Table\nII.",
      "It grew\n[Table II]\nin May.",
    )
  ) == "Table 2"
  expect cited_in_manuscript("The water\ntable 2 m down fell.") == ""
}

test "a line that ends in the word table doesn't run on into a caption" {
  line = each("Tables", "Depth of the water table")
  expect cited_in_manuscript("{line}\n{each("Table 1. Sites.", "Figure 1. Kelp.")}") == ""
}

test "a bullet isn't the dash of a range" {
  expect cited_in_manuscript("- Growth is in Fig. 1\n- Fig. 4 shows deaths") == "Figures 1 and 4"
}

// These would each be a heading on a line of their own.
const section_names = [
  "Appendix", "Appendix 1", "Appendix A.1", "Supplementary Information", "Supplementary Methods",
  "Methods", "Materials and Methods", "Acknowledgments", "Funding", "References", "Figure Legends",
]

test "a sentence about a section is counted whole, wherever its lines are broken" {
  sentence = each(
    "It grew, as shown in #.",
    "It's in the # for this paper.",
    "It grew. See #. It fell.",
    "We rely on #.",
    "It's given by Ito, our # (Fig. 1) and #.",
    "It's in the text, #.",
  )
  for name in section_names {
    words = sentence.replace("#", name).words().list()
    for last in 1..words.size {
      for first in 1..=last {
        lines = [words[..first], words[first..last], words[last..]].map(it => it.join(" "))
        text = "{lines.filter(line => line != "").join("\n")}\nKelp grew."
        expect (text, read_manuscript(text).word_count) == (text, words.size + 2)
      }
    }
  }
}

test "a heading is still one below a line that doesn't lead into it" {
  above =
    each("It grew.", "It grew in\n", "Figure 1. Lamps on", "Bloomington, IN", "Tables and figures")
  for heading in section_names.list() + ["Appendix A.1 Proofs", "Appendix A.1: the proofs"] {
    expect read_manuscript("{above}\n{heading}\nKelp grew.").paragraphs.last()?.section == heading
  }
}
