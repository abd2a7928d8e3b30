import ./document { to_text }

test "the title page marks each author, and explains each mark" {
  paper = Paper { title: " Kelp\nreturns", journal: "Tides", keywords: "kelp, otters" }
  authors = [
    Author {
      id: 1,
      given: "Ana",
      family: "Ruiz",
      institutions: ["Lima", "Oslo"],
      is_equal_contributor: true,
    },
    Author { id: 2, given: "Bo", family: "Li", is_equal_contributor: true },
    Author {
      id: 3,
      given: "Cy",
      family: "Ode",
      email: "cy@example.org",
      institutions: ["Accra", "Lima"],
      is_corresponding: true,
    },
  ]
  expect to_text(compose_title_page(paper, authors)) == """
    For submission to Tides

    Kelp returns

    Ana Ruiz¹,²,†, Bo Li† and Cy Ode¹,³,*

    ¹ Lima
    ² Oslo
    ³ Accra

    † These authors contributed equally.
    * Correspondence to Cy Ode (cy@example.org).

    Keywords: kelp, otters
    """
}

expect to_text(compose_title_page(Paper {}, [])) == "Untitled manuscript"

test "copied text raises every digit of the numbers, and none in the names" {
  names = List.filled_by(11, at => "Unit {at}")
  authors = [
    Author { id: 1, family: "Li", institutions: names },
    Author { id: 2, family: "Roy", institutions: ["Unit 10", "Unit 1"] },
  ]
  lines = to_text(compose_title_page(Paper {}, authors)).lines().map(line => "{line}")
  expect lines[2] == "Li¹,²,³,⁴,⁵,⁶,⁷,⁸,⁹,¹⁰,¹¹ and Roy²,¹¹" and lines.last() == "¹¹ Unit 10"
}

test "every corresponding author is named, each with her own address" {
  authors = [
    Author { id: 1, family: "Ruiz", email: "ruiz@example.org", is_corresponding: true },
    Author { id: 2, family: "Li", email: "li@example.org" },
    Author { id: 3, family: "Roy", email: "roy@example.org", is_corresponding: true },
  ]
  expect notes(authors) == [
    footnote(:note, "*", "Correspondence to Ruiz (ruiz@example.org) and Roy (roy@example.org)."),
  ]
}
