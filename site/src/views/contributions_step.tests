import test_tabs { css }
import ../helpers { go_to, open_with, three_authors }

test "ticked roles become a statement, by role or by author" with test_tabs {
  tab = open_with(three_authors())
  go_to(tab, "Contributions")
  tab.click("Software by Abe Roy (A. Roy)")
  tab.click("Software by Ana Ruiz (A. Ruiz)")
  tab.click("Methodology by Abe Roy (A. Roy)")
  tab.click("Validation by Bo Li (B.L.)")
  expect tab.texts(css(".desk .block-body"))
    == ["Methodology: A. Roy.", "Software: A. Ruiz, A. Roy.", "Validation: B.L."]
  tab.click("By author")
  tab.click("Validation by Bo Li (B.L.)")
  expect tab.texts(css(".desk .block-body"))
    == ["A. Ruiz: Software.", "A. Roy: Methodology, Software."]
}
