// Finds institutions that may have been entered twice, and merges those that the author approves.
import json { Json }
import ../lists { has_no_repeats, without_repeats }
import ./authors { Author }
import ./likeness { Likeness, Name, compare }

pub data Pair { first: Text, second: Text }
pub Pair is Json

pub data Suggestion { pair: Pair, likeness: Likeness }

// `kept_apart` has the pairs that she has said are different, in either order.
pub fn suggest_merges(institutions: [Text], kept_apart: [Pair]) -> List<Suggestion> {
  names = institutions.map(name => Name(name))
  var suggestions = List<Suggestion>()
  for at, first in institutions {
    for later in at + 1..institutions.size {
      found = compare(names[at], names[later]) else continue
      pair = Pair { first, second: institutions[later] }
      if kept_apart.has(pair) or kept_apart.has(Pair { first: pair.second, second: first }) {
        continue
      }

      suggestions.push(Suggestion { pair, likeness: found })
    }
  }

  suggestions
}

// Moves everyone at `dropped` to `kept`. If nobody is at `kept` yet, that renames the institution.
pub fn merge_institutions(authors: [Author], dropped: Text, kept: Text) -> List<Author> {
  claim result.size == authors.size
  claim every at in 0..authors.size { is_merged(authors[at], result[at], dropped, kept) }

  authors.map(author => moved(author, dropped, kept))
}

// Nothing changes but the institutions, none of those is lost or repeated, and nobody is given one
// that they didn't have under either name. Their order decides their numbers, so that's kept too.
pub spec fn is_merged(before: Author, after: Author, dropped: Text, kept: Text) -> Bool {
  (had, has) = (before.institutions, after.institutions)
  respelled = had.map(name => if name == dropped { kept } else { name })
  after == Author { ..before, institutions: after.institutions }
    and has.has(kept) == (had.has(kept) or had.has(dropped))
    and (every name: Text {
      if name != kept { has.has(name) == (had.has(name) and name != dropped) }
    })
    and has_no_repeats(has)
    and (every later in 0..has.size {
      every earlier in 0..later {
        any at in 0..had.size {
          respelled[at] == has[earlier] and not respelled[..at + 1].has(has[later])
        }
      }
    })
    and (if has_no_repeats(respelled) { has == respelled })
}

// No author has had one institution put in place of another, as she would by a merge.
pub spec fn nobody_is_moved(before: [Author], after: [Author]) -> Bool {
  every now in after {
    (every was in before { was.id != now.id }) or any was in before {
      was.id == now.id and (has_all_of(was, now) or has_all_of(now, was))
    }
  }
}

spec fn has_all_of(author: Author, other: Author) -> Bool {
  every name in other.institutions { author.institutions.has(name) }
}

fn moved(author: Author, dropped: Text, kept: Text) -> Author {
  claim is_merged(author, result, dropped, kept)

  renamed = author.institutions.map(name => if name == dropped { kept } else { name })
  Author { ..author, institutions: without_repeats(renamed) }
}
