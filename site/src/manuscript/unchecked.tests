import ../figures/ranges { name_figures }
import ./reading { read_manuscript }

fn skipped(manuscript: Str) -> Text {
  name_figures(cited_figures(find_skipped_ranges(read_manuscript(manuscript))))
}

test "unchecked text names every figure within a range, but not another paper's" {
  expect skipped("It grew (Fig. 1).\nReferences\nSee Figs. 3–6, S2 and Fig. 9 of Ito (2019).")
    == "Figures 3–6 and Figure S2"
}

test "other names are taken from the checked text, however it's wrapped" {
  text = "It grew (eFigure\n3).\nReferences\nIto, Fig. A9.\nAppendix A\nIt fell (Fig.\nA1)."
  expect other_names_in_text(read_manuscript(text)) == ["eFigure 3", "Figure A1"]
}

test "in the captions box, only a name that starts a line is taken" {
  captions = "Figure 1. As in Figure A9.\n• **Fig. EV2.** Like Fig. EV8.\nAppendix Figure 1: Sites"
  expect other_names_in_captions(captions) == ["Figure EV2", "Appendix Figure 1"]
}

test "unchecked text names tables as it does figures" {
  text =
    "It grew (Table 1).\n[Table II about here]\nReferences\nSee Tables 3–5 and Table 9 of ref. 1."
  expect skipped(text) == "Tables 2–5"
}

test "a table's other name is found when it's wrapped or starts a caption, but not in a note" {
  text = "It grew (eTable\n3).\n[Insert eTable 9 here]\nIt fell (see Table\nA1)."
  expect other_names_in_text(read_manuscript(text)) == ["eTable 3", "Table A1"]
  expect other_names_in_captions("Table 1. As in Table A9.\neTable 2. Sites") == ["eTable 2"]
}
