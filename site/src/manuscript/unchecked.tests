import ../figures/ranges { name_figures }
import ./reading { read_manuscript }

fn skipped(manuscript: Str) -> Text {
  name_figures(cited_figures(find_skipped_ranges(read_manuscript(manuscript))))
}

test "unchecked text names every figure within a range, but not another paper's" {
  expect skipped("It grew (Fig. 1).\nReferences\nSee Figs. 3–6, S2 and Fig. 9 of Ito (2019).")
    == "Figures 3–6 and Figure S2"
}
