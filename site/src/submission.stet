// All that the corresponding author enters, and the changes that she can make to it. Numbers,
// labels and findings are worked out from this, and never stored.
import json { Json }
import extra/sortable/moves { Move }
import ./figures/ranges { Declared, FigureCount }
import ./lists { without_repeats }
import ./people/authors { Author, Role, differ_only_in_labels }
import ./people/duplicates { Pair, is_merged, merge_institutions }
import ./prose

// The numbers are kept as they were typed, so that a mistake in one can be pointed out.
pub data Paper {
  title: Text = "",
  running_title: Text = "",
  journal: Text = "",
  keywords: Text = "",
  competing_interests: Text = "",
  figure_count: Text = "",
  word_limit: Text = "",
  table_count: Text = "",
  display_limit: Text = "",  // The most main figures and tables that the journal takes.
}

// `recipients` has authors' ids.
pub data Funder { key id: Int, name: Text = "", grants: Text = "", recipients: List<Int> = [] }

// How the contribution statement is arranged.
pub table Grouping | label: Str {
  by_role          | "By role"
  by_author        | "By author"
}

pub data Submission {
  paper: Paper = Paper {},
  authors: List<Author> = [],
  kept_apart: List<Pair> = [],
  grouping: Grouping = :by_role,
  funders: List<Funder> = [],
  is_unfunded: Bool = false,
  manuscript: Text = "",
  captions: Text = "",
}

pub Paper is Json
pub Funder is Json
pub Grouping is Json
pub Submission is Json

pub fn Paper.declared(self) -> Declared {
  Declared { figures: read_count(@figure_count), tables: read_count(@table_count) }
}

fn read_count(typed: Str) -> FigureCount? { FigureCount.of(try typed.trim().to_int()) }

// A comma may only mark thousands, since "6,5" isn't 65.
pub fn Paper.most_displays(self) -> Int? {
  typed = @display_limit.trim()
  limit = try typed.replace(",", "").parse_digits(10)
  if typed.has(',') and typed != limit.with_commas() { none } else { limit }
}

pub fn Paper.most_words(self) -> Int? { @word_limit.trim().replace(",", "").parse_digits(10) }

pub fn Funder.grant_numbers(self) -> List<Text> { prose.split_list(@grants) }

fn unused_id(ids: [Int]) -> Int {
  claim not ids.has(result)

  var id = ids.size + 1
  while ids.has(id) { id += 1 }

  id
}

// Gives the author a new id, and returns it.
pub fn Submission.add_author(edit self, author: Author) -> Int {
  id = unused_id(@authors.map(other => other.id))
  @authors.push(Author { ..author, id })
  id
}

pub fn Submission.add_authors(edit self, added: [Author]) {
  // They keep their own spellings, however like another author's those are.
  claim is_extended(old @authors, added, @authors)

  for at, author in added {
    invariant is_extended(old @authors, added[..at], @authors)

    _ = @add_author(author)
  }
}

spec fn is_extended(before: [Author], added: [Author], after: [Author]) -> Bool {
  after.size == before.size + added.size
    and after[..before.size] == before
    and every at in before.size..after.size {
      after[at] == Author { ..added[at - before.size], id: after[at].id }
        and not has_id(before, after[at].id)
    }
}

pub fn Submission.change_author(edit self, id: Int, change: fn(edit Author)) {
  if edit @authors.first_where(author => author.id == id) is some(author) { change(edit author) }
}

pub fn Submission.move_author(edit self, move: Move<Int>) {
  // The same authors remain, each with her own institutions and all her other details.
  claim is_permutation(@authors, old @authors)
  claim identical(self, Submission { ..old self, authors: @authors })

  // The others keep their order, and she lands just before the one she was dropped on, or last.
  claim @authors.filter(it => it.id != move.id) == (old @authors).filter(it => it.id != move.id)
  claim if has_id(old @authors, move.id) {
    match move.before {
      none => @authors.last()?.id == move.id
      some(next) => if next != move.id and has_id(old @authors, next) {
        any at in 1..@authors.size { @authors[at - 1].id == move.id and @authors[at].id == next }
      }
    }
  }

  move.apply(edit @authors, author => author.id)
}

spec fn has_id(authors: [Author], id: Int) -> Bool { authors.any(author => author.id == id) }

pub fn Submission.remove_author(edit self, id: Int) {
  claim @authors == old @authors.filter(author => author.id != id)

  // The id may be used again, and its next owner mustn't inherit a grant.
  claim every funder in @funders { not funder.recipients.has(id) }

  @authors.retain(author => author.id != id)
  for edit funder in @funders { funder.recipients.retain(recipient => recipient != id) }
}

pub fn Submission.affiliate(edit self, id: Int, institution: Str) {
  // She gets the spelling that was typed, and never another's that looks like it.
  claim @authors.size == old @authors.size
  claim every at, author in old @authors {
    every name: Text {
      @authors[at].institutions.has(name)
        == (author.institutions.has(name)
          or ((old @authors).find_where(it => it.id == id) == at
            and name == prose.tidy(institution)
            and name != ""))
    }
  }

  name = prose.tidy(institution)
  if name.is_empty() { return }
  @change_author(id, author => author.institutions = without_repeats(author.institutions + [name]))
}

pub fn Submission.set_role(edit self, id: Int, role: Role, is_held: Bool) {
  @change_author(id, author => {
    author.roles = Role.all.filter(it => if it == role { is_held } else { author.roles.has(it) })
  })
}

pub fn Submission.set_label(edit self, id: Int, typed: Str) {
  // Everyone keeps her place, name, institutions, roles and grants.
  claim identical(self, Submission { ..old self, authors: @authors })
  claim differ_only_in_labels(old @authors, @authors)
  claim every at, author in old @authors {
    @authors[at].typed_label
      == if (old @authors).find_where(it => it.id == id) == at { typed } else { author.typed_label }
  }

  @change_author(id, author => author.typed_label = typed)
}

pub fn Submission.merge(edit self, dropped: Str, kept: Str) {
  claim identical(self, Submission { ..old self, authors: @authors })
  claim @authors.size == old @authors.size
  claim every at, author in old @authors { is_merged(author, @authors[at], dropped, kept) }

  @authors = merge_institutions(@authors, dropped, kept)
}

pub fn Submission.add_funder(edit self) -> Int {
  id = unused_id(@funders.map(funder => funder.id))
  @funders.push(Funder { id })
  @is_unfunded = false
  id
}

pub fn Submission.change_funder(edit self, id: Int, change: fn(edit Funder)) {
  if edit @funders.first_where(funder => funder.id == id) is some(funder) { change(edit funder) }
}

test "an institution is tidied, and isn't added twice or blank" {
  var submission = Submission {}
  id = submission.add_author(Author { id: 0 })
  for name in [" Yale  University", "Yale University", " "] { submission.affiliate(id, name) }

  expect submission.authors[0].institutions == ["Yale University"]
}
