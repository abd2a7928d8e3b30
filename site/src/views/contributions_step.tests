import test_tabs { css }
import ../helpers { go_to, open_with, three_authors }
import ../people/authors { Author }
import ../submission { Submission }

test "ticked roles become a statement, by role or by author" with test_tabs {
  tab = open_with(three_authors())
  go_to(tab, "Contributions")
  tab.click("Software by Abe Roy (A. Roy)")
  tab.click("Software by Ana Ruiz (A. Ruiz)")
  tab.click("Methodology by Abe Roy (A. Roy)")
  tab.click("Validation by Bo Li (B.L.)")
  expect tab.texts(css(".desk .block-body"))
    == ["Methodology: A. Roy.", "Software: A. Ruiz, A. Roy.", "Validation: B.L."]
  tab.click("By author")
  tab.click("Validation by Bo Li (B.L.)")
  expect tab.texts(css(".desk .block-body"))
    == ["A. Ruiz: Software.", "A. Roy: Methodology, Software."]
}

test "names that differ by a last stop get labels that can be told apart" with test_tabs {
  tab = open_with(Submission {
    authors: [
      Author { id: 1, given: "Arun", family: "K", roles: [:software] },
      Author { id: 2, given: "Anil", family: "K.", roles: [:validation] },
    ],
  })

  go_to(tab, "Contributions")
  expect tab.texts(css(".desk .block-body")) == ["Software: Arun K.", "Validation: Anil K."]
}
