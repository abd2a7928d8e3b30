import ./finding { messages }

fn named(id: Int, family: Str) -> Author { Author { id, family, institutions: ["Oslo"] } }

test "each slip in the authors is reported once" {
  orcid = "0000-0002-1825-0097"
  authors = [
    Author { ..named(1, "Ruiz"), is_corresponding: true, is_equal_contributor: true, orcid },
    Author { ..named(2, "Li"), email: "li@", orcid: "https://orcid.org/{orcid}" },
    Author { id: 3, family: "LI", orcid: "12" },
    named(4, " "),
  ]
  expect messages(check_authors(authors)) == [
    "Ruiz needs an email address for correspondence.",
    "Li's email address isn't valid.",
    "LI's ORCID iD isn't valid.",
    "An author has no name.",
    "LI has no institution.",
    "Only Ruiz is marked as contributing equally.",
    "Ruiz and Li have the same ORCID iD.",
    "Li is listed more than once. Are they different people?",
  ]
  expect messages(check_authors([named(1, "Li")]))
    == ["Nobody is marked as the corresponding author."]
}

test "a long list of authors without roles is cut short" {
  expect messages(check_contributions(List.filled_by(6, id => named(id, "A{id}"))))
    == ["A0, A1, A2 and 3 others have no role.", "Nobody is credited with the original draft."]
}

expect check_funders([], true).is_empty() and check_funders([], false).size == 1
expect messages(check_funders([Funder { id: 1 }], false)) == ["A funder has no name."]
