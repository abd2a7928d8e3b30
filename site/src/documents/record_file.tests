import ../helpers { three_authors }

fn written(form: Submission) -> Text {
  write_record_file(form, Outcome(form.paper, 0, [], []), Clock.now())
}

test "the file gives each author's label and numbers" {
  file = json.decode<RecordFile>(written(three_authors()))
  expect file.authors[2]
    == ListedAuthor { name: "Abe Roy", label: "A. Roy", institution_numbers: [1, 3] }
  expect file.institutions == ["Lima", "Oslo", "Accra"]
}

test "any form reads back as it was written" (generated: Submission) {
  // The page gives out the ids, so they never clash in a form that it saves.
  var form = copy generated
  for at in 0..form.authors.size { form.authors[at].id = at }
  for at in 0..form.funders.size { form.funders[at].id = at }

  expect read_record_file(written(form)) == form
}

test "other files are refused" {
  expect read_record_file(
    each(
      "",
      `{}`,
      `{"format":"front-matter/2","form":{}}`,
      `{"format":"front-matter/1","form":{"authors":[{"id":1},{"id":1}]}}`,
    )
  ) is none
}
