import test_tabs { css, role }
import ../helpers { go_to, open_with, three_authors }
import ../submission { Funder, Submission }

with test_tabs

test "a funder's grants and recipients make the funding statement" {
  tab = open_with(three_authors())
  go_to(tab, "Funding")
  tab.click("This work had no specific funding")
  expect tab.texts(css(".desk .block-body")) == ["This work received no specific funding."]
  tab.click("Add funder")
  expect tab.is_focused("Funder") and tab.count(css(".desk .block-body")) == 0
  tab.type("Funder", "Kelp Trust")
  tab.type("Grant numbers", "K-101; K-102,")
  tab.type("Awarded to", "roy")
  tab.click(role(:option))
  expect tab.texts(css(".desk .block-body"))
    == ["This work was funded by Kelp Trust (grants K-101 and K-102 to A. Roy)."]
  tab.click("Remove funder")
  expect not tab.is_checked("This work had no specific funding")
}

test "a new author doesn't inherit the grant of one who was removed" {
  funder = Funder { id: 1, name: "Kelp Trust", recipients: [3, 2] }
  tab = open_with(Submission { ..three_authors(), funders: [funder] })
  tab.click("Edit Abe Roy")
  tab.click("Remove author")
  tab.click("Add author")
  go_to(tab, "Funding")
  expect tab.texts(css(".desk .block-body")) == ["This work was funded by Kelp Trust (to B.L.)."]
}
