import ../figures/ranges { name_figures }
import ./reading { read_manuscript }

fn skipped(manuscript: Str) -> Text {
  name_figures(cited_figures(find_skipped_ranges(read_manuscript(manuscript))))
}

test "unchecked text names every figure within a range, but not another paper's" {
  expect skipped("It grew (Fig. 1).\nReferences\nSee Figs. 3–6, S2 and Fig. 9 of Ito (2019).")
    == "Figures 3–6 and Figure S2"
}

test "other names are taken from the checked text, however it's wrapped" {
  text = "It grew (eFigure\n3).\nReferences\nIto, Fig. A9.\nAppendix A\nIt fell (Fig.\nA1)."
  expect other_names_in_text(read_manuscript(text)) == ["eFigure 3", "Figure A1"]
}

test "in the captions box, only a name that starts a line is taken" {
  captions = "Figure 1. As in Figure A9.\n• **Fig. EV2.** Like Fig. EV8.\nAppendix Figure 1: Sites"
  expect other_names_in_captions(captions) == ["Figure EV2", "Appendix Figure 1"]
}
