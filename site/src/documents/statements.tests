import ./document { to_text }

// Their ids are not their places, and one between them has no role.
const namesakes = [
  Author { id: 3, given: "Wei", family: "Zhang", roles: [:software, :methodology] },
  Author { id: 0, given: "Wanda", family: "Zielinski" },
  Author { id: 1, given: "Wei", family: "Zhang", roles: [:software] },
]

test "namesakes are each credited with their own roles" {
  expect to_text(compose_contributions(namesakes, :by_role)[1..])
    == "Methodology: Wei Zhang (1).\nSoftware: Wei Zhang (1), Wei Zhang (2)."
  expect to_text(compose_contributions(namesakes, :by_author)[1..])
    == "Wei Zhang (1): Methodology, Software.\nWei Zhang (2): Software."
}

test "a grant goes to the authors with its ids, in the order of the byline" {
  funders = [
    Funder { id: 1, name: "Sea Fund", grants: "K1; K2", recipients: [1, 0, 9] },
    Funder { id: 2, name: " ", recipients: [0] },
    Funder { id: 3, name: "Kelp Trust", recipients: [3] },
  ]
  expect to_text(compose_funding(namesakes, funders, false)[1..])
    == "This work was funded by Sea Fund (grants K1 and K2 to W. Zielinski and Wei Zhang (2))"
      + " and Kelp Trust (to Wei Zhang (1))."
}
