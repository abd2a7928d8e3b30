import ../manuscript/reading { read_manuscript }
import ./helpers { cited, cited_in_manuscript }

const placed_names = [
  "Figure 2", "Table IV", "table 2", "Figs. 2–4", "S2 Fig", "Extended Data Fig. (2)",
  "Figure 2 and Figure 3", "Table 1, Fig. 2; S3 Table", "eFigure 1 and Figure 2",
]

// # stands for the names.
const bracketed_notes = [
  "[Insert #]",
  "[ INSERT # ]",
  "[insert: # about here]",
  "[Insert #. Kelp, as in Fig. 5.]",
  "[Insert # from [12] beside Fig. 5]",
  "[# should be placed here]",
  "[#, and then Fig. 5, go HERE.]",
]

test "a note in square brackets cites nothing and hides nothing, wherever it stands or wraps" {
  frame = each(
    "It grew (Fig. 1). @ It fell (Fig. 9).",
    "It grew (Fig. 1)@and fell [Fig. 9].",
    "@ It grew (Figs. 1 and 9). @",
    "It grew (Fig. 1).\n@\nIt fell (Fig. 9).",
    "It grew [see Fig. 1 @ and Fig. 9].",
  )
  for names in placed_names {
    for wording in bracketed_notes {
      words = wording.replace("#", names).words().list()
      for at in 1..=words.size {
        note = "{words[..at].join(" ")}\n{words[at..].join(" ")}".trim()
        text = frame.replace("@", note)
        expect (text, cited_in_manuscript(text)) == (text, "Figures 1 and 9")
      }
    }
  }
}

test "on lines of its own, such a note isn't counted, however long it is" {
  note = bracketed_notes[each(0..bracketed_notes.size)]
  names = "Figure 2{each("", " and\nFigure 3", ", Figure 3".repeat(30))}"
  expect read_manuscript("It grew.\n{note.replace("#", names)}\nIt fell.").word_count == 4
}

test "square brackets that open or end in another way are no note" {
  brackets = each(
    "[Fig. 2]",
    "[see Figure 2]",
    "[insert in Fig. 2]",
    "[Insert size is in Fig. 2]",
    "[Fig. 2, here in red]",
    "[we show Fig. 2 again here]",
    "[Fig. 2] here [12]",
    "[Insert Fig. 2",
  )
  expect cited_in_manuscript("It grew {brackets}. It fell.") == "Figure 2"
}

test "a note in mid-paragraph places all the figures and tables that it lists" {
  names =
    each("Table 2", "Table 2 and Table 3", "Fig. 2 and Table 2", "Tables 2, 3 and 4 and Fig. 2")
  note = each("[# about here]", "(insert # here)").replace("#", names)
  expect cited("It grew (Table 1). {note} It fell (Fig. 1).") == "Figure 1 and Table 1"
}

test "a note to the typesetter isn't a citation" {
  expect read_manuscript(
    each("[Figure 2 about here]", "Insert Fig. 2 here.", "[S2 Fig about here]")
  ).paragraphs[0].kind == :skipped
  expect read_manuscript("We show Fig. 2 here.").paragraphs[0].kind == :main
}

test "a note in other words cites nothing, and a sentence that ends like one does" {
  expect cited_in_manuscript(each("[Insert Figure 2]", "[Please insert Figure 2 about here]")) == ""
  expect cited_in_manuscript("Figure 2 also applies here.") == "Figure 2"
}

test "no note cites a figure, however it's worded and set off" {
  name =
    each("Figure 2", "FIGURE 2", "Figs. 2 and 3", "Table 1 and Fig. 2a", "Supplementary Fig. 2")
  wordings = [
    "# here",
    "# about here",
    "# goes here",
    "Insert #",
    "Please insert # near here",
    "# should be placed here",
  ]
  frames = ["#", "[#]", "(#)", "<<#>>", "--- # ---", "**#**", "-----\n#\n-----"]
  notes = frames.flat_map(frame => wordings.map(it => frame.replace("#", it)))
    + ["[#]", "<#>", "It rose. [# about here] It rose.", "It rose (insert # here)."]
  for note in notes {
    text = "It grew (Fig. 1).\n{note.replace("#", name)}\nmRNA fell (Fig. 9)."
    expect (text, cited_in_manuscript(text)) == (text, "Figures 1 and 9")
  }
}

test "a short line that's part of the text isn't a note" {
  line = each(
    "Figure 2 is relevant here.",
    "(Fig. 2)",
    "[Fig. 2(a)].",
    "We show Fig. 2 here.",
    "Insert size fell (Fig. 2).",
    "Place cells fired here (Fig. 2).",
    "(as in Fig. 2 here)",
  )
  expect cited_in_manuscript("It grew\n{line}") == "Figure 2"
}

test "a line that only sounds like a table's note is counted" {
  expect read_manuscript(
    each("Place cells were stable here.", "Please note water tables here.")
  ).word_count == 5
}

test "a note is a note before any line, unless it's only figures and the line goes on from it" {
  expect cited_in_manuscript(
    each(
      "[Insert Figure 2]\nin May.",
      "[Figure 2 about here]\nin May.",
      "[Table 1 and Fig. 2 here]\nin May.",
      "[Table 1 and Fig. 2]\nIt fell.",
      "[Figure 2]\n\nin May.",
      "[Figure 2]\npH fell.",
      "[Figure 2]\nfig 2: maps",
      "[Figure 2]",
    )
  ) == ""
}

test "a table in brackets is a note or a wrapped citation, as a figure is" {
  expect cited_in_manuscript("It grew\n[Table 1 and Fig. 2]\nin May.") == "Figure 2 and Table 1"
  note = each(
    "[Table 3]",
    "[Table 3 about here]",
    "Insert table 3 here.",
    "[S1 Table near here]",
    "[Table IV]",
  )
  expect read_manuscript("It grew.\n{note}\nIt fell.").paragraphs[1].kind == :skipped
}
