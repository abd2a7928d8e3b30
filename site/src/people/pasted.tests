test "headings say what each column is, and unknown columns are left out" {
  pasted = "Surname\tFirst name\tPhone\tAffiliation 1\tAffiliation 2\tE-mail\r\nRuiz\tAna María\t555\tLima\tOslo\tana@example.org\r\n\t\t\r\nLi\tBo"
  expect read_authors(pasted) == [
    Author {
      id: 0,
      given: "Ana María",
      family: "Ruiz",
      email: "ana@example.org",
      institutions: ["Lima", "Oslo"],
    },
    Author { id: 0, given: "Bo", family: "Li" },
  ]
}

test "without headings, a cell is known by what's in it" {
  pasted = "Jan van Dam | Software Institute; Oslo | 0000-0002-1825-0097 | Writing - review and editing, visualisation | jan@example.org"
  expect read_authors(pasted) == [
    Author {
      id: 0,
      given: "Jan",
      family: "van Dam",
      email: "jan@example.org",
      orcid: "0000-0002-1825-0097",
      institutions: ["Software Institute", "Oslo"],
      roles: [:visualization, :review_and_editing],
    },
  ]
}

test "a name is split in any of its usual forms" {
  authors = read_authors("Ruiz García, Ana\nBo|Li|Oslo\nAda M. King\nSukarno")
  expect authors.map(author => "{author.given}/{author.family}")
    == ["Ana/Ruiz García", "Bo/Li", "Ada M./King", "/Sukarno"]
}

test "any text can be pasted" (text: Text) {
  expect read_authors(text).all(author => author.has_name())
}
