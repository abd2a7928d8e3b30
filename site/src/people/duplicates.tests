test "a pair that was kept apart isn't suggested again, in either order" {
  names: List<Text> = ["Miami University", "Yale", "University of Miami"]
  pair = Pair { first: "Miami University", second: "University of Miami" }
  expect suggest_merges(names, []) == [Suggestion { pair, likeness: :order }]
  expect suggest_merges(names, [pair]).is_empty()
  expect suggest_merges(names.reversed(), [pair]).is_empty()
}

test "a merge keeps each author's order of institutions, and lists the kept one once" {
  authors = [
    Author { id: 1, institutions: ["M.I.T.", "Yale", "MIT"] },
    Author { id: 2, institutions: ["Yale", "M.I.T."] },
    Author { id: 3, institutions: ["Yale"] },
  ]
  merged = merge_institutions(authors, "M.I.T.", "MIT")
  expect merged.map(author => author.institutions.join("+")) == ["MIT+Yale", "Yale+MIT", "Yale"]
}
