// Whether a paper is called ready, for wordings that are easy to misread.
import test_tabs
import ../helpers { is_ready, open_paper, problems }

with test_tabs

test "a range with to counts in full, after a serial comma or a singular" {
  set_time_limit(2m)
  text = "It grew (Figs. 1–3). The loss is seen in Figures 1, 2, and 4 to 6 as a dip."
  tab = open_paper(text, figures: 4, tables: 0)
  expect problems(tab) == ["Figures 5 and 6 are missing from the captions."] and not is_ready(tab)
  expect is_ready(open_paper(text, figures: 6, tables: 0))
  tables = "It grew (Fig. 1). Table 1 to 3 list the sites. Tables 1, 2, and 4 to 6 list the rest."
  expect is_ready(open_paper(tables, tables: 6))
  expect is_ready(open_paper("In Fig. 1, 3 to 5 mice died.", tables: 0))
}
