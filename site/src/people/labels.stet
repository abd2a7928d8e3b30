// The short labels that stand for authors in the contribution and funding statements.
import text_search
import unicode
import ../prose
import ./authors { Author, differ_only_in_labels }
import ./endings { cut_suffix }

// Gives each author the label that was typed for her, or else the one that's worked out from the
// names. A typed label that would be mistaken for another's is numbered, as in "M.P. (2)".
pub fn label_authors(authors: [Author]) -> List<Text> {
  spec usual = work_out_labels(authors)
  spec asked = range_list(0, authors.size).map(at => authors[at].chosen_label() else usual[at])
  spec chosen = authors.map(author => author.chosen_label() is not none)
  claim result.size == authors.size
  claim are_distinct(result)
  claim every at in 0..authors.size { is_granted(asked, chosen, at, result[at]) }

  // Whatever is typed for the others, a blank field leaves an author's label as it was.
  claim every at, author in authors {
    if author.chosen_label() is none { result[at] == usual[at] }
  }

  // No two labels print alike, even with the stop that ends a sentence.
  claim every later in 0..result.size {
    every earlier in 0..later {
      prose.with_full_stop(result[earlier]) != prose.with_full_stop(result[later])
    }
  }

  worked_out = work_out_labels(authors)
  wanted = List.filled_by(authors.size, at => authors[at].chosen_label() else worked_out[at])
  is_typed = authors.map(author => author.chosen_label() is not none)
  prove wanted == asked
  labels = number_clashes(wanted, is_typed)
  prove every at in 0..authors.size {
    if not is_typed[at] { labels[at] == worked_out[at] }
  }

  prove every later in 0..labels.size {
    every earlier in 0..later {
      if is_typed[earlier] or is_typed[later] {
        label_key(labels[earlier]) != label_key(labels[later])
      }
    }
  }

  labels
}

// Typing a label, or clearing one, changes none of those that are worked out.
pub proof fn only_names_are_worked_from(before: [Author], after: [Author]) {
  require differ_only_in_labels(before, after)
  claim if work_out_labels(before) returns earlier {
    if work_out_labels(after) returns later { earlier == later }
  }

  if work_out_labels(before) returns _ and work_out_labels(after) returns _ {
    prove every at in 0..before.size {
      initials(before[at]) == initials(after[at])
        and short_name(before[at]) == short_name(after[at])
        and before[at].name() == after[at].name()
    }

    prove before.map(it => label_key(initials(it))) == after.map(it => label_key(initials(it)))
    prove before.map(it => label_key(short_name(it))) == after.map(it => label_key(short_name(it)))
    prove shortest_forms(before) == shortest_forms(after)
  }
}

spec fn is_granted(wanted: [Text], is_typed: [Bool], at: Int, label: Text) -> Bool {
  require 0 <= at < wanted.size <= is_typed.size

  if not is_contested(wanted, is_typed, at) { return label == wanted[at] }
  any number: Int { number >= 2 and label == numbered(wanted[at], number) }
}

// A typed label gives way to any that was worked out, and to one that's earlier in the byline.
spec fn is_contested(wanted: [Text], is_typed: [Bool], at: Int) -> Bool {
  require 0 <= at < wanted.size <= is_typed.size

  is_typed[at] and any other in 0..wanted.size {
    (other < at or not is_typed[other]) and reads_alike(wanted[other], wanted[at])
  }
}

spec fn stands_apart(labels: [Text], at: Int) -> Bool {
  require 0 <= at < labels.size

  every other in 0..labels.size { other == at or not reads_alike(labels[other], labels[at]) }
}

fn number_clashes(wanted: [Text], is_typed: [Bool]) -> List<Text> {
  require is_typed.size == wanted.size
  claim result.size == wanted.size
  claim every at in 0..wanted.size { is_granted(wanted, is_typed, at, result[at]) }
  claim every at in 0..wanted.size {
    if is_typed[at] { stands_apart(result, at) }
  }

  keys = wanted.map(label => label_key(label))
  var labels = List<Text>(), taken = copy keys
  for at, base in wanted {
    invariant labels.size == at
    invariant every done in 0..at { is_granted(wanted, is_typed, done, labels[done]) }
    invariant every label in wanted { taken.has(label_key(label)) }
    invariant every label in labels { label_key(label) returns _ }
    invariant every label in labels { taken.has(label_key(label)) }
    invariant every done in 0..at {
      (labels[done] == wanted[done] and not is_contested(wanted, is_typed, done))
        or every label in wanted { not reads_alike(label, labels[done]) }
    }

    invariant every later in 0..at {
      every earlier in 0..later {
        if is_typed[earlier] or is_typed[later] { not reads_alike(labels[earlier], labels[later]) }
      }
    }

    gives_way = is_typed[at] and must_give_way(keys, is_typed, at)
    prove gives_way == is_contested(wanted, is_typed, at)
    if gives_way {
      label = with_free_number(base, taken)
      taken.push(label_key(label))
      prove every other in wanted { not reads_alike(other, label) }
      prove every other in labels { not reads_alike(other, label) }
      labels.push(label)
    } else {
      labels.push(base)
    }

    prove is_granted(wanted, is_typed, at, labels[at])
  }

  labels
}

fn must_give_way(keys: [Text], is_typed: [Bool], at: Int) -> Bool {
  require 0 <= at < keys.size <= is_typed.size
  claim result == any other in 0..keys.size {
    (other < at or not is_typed[other]) and keys[other] == keys[at]
  }

  for other, its_key in keys {
    if (other < at or not is_typed[other]) and its_key == keys[at] { return true }
  }

  false
}

fn with_free_number(label: Str, taken: [Text]) -> Text {
  claim not taken.has(label_key(result))
  claim any number: Int { number >= 2 and result == numbered(label, number) }

  var number = 2
  while taken.has(label_key(numbered(label, number))) { number += 1 }

  numbered(label, number)
}

// Gives each author the shortest of "W.Z.", "W. Zhang" and "Wei Zhang" that's theirs alone.
// Namesakes are numbered in the order of the byline, as in "Wei Zhang (2)".
pub fn work_out_labels(authors: [Author]) -> List<Text> {
  claim result.size == authors.size
  claim are_distinct(result)

  // Nobody gets a label that was made from another's name.
  claim every at, author in authors { stands_for(result[at], author) }
  claim every at in 0..authors.size { is_numbered_in_turn(shortest_forms(authors), result, at) }

  number_repeats(shortest_forms(authors))
}

spec fn are_distinct(labels: [Text]) -> Bool {
  every later in 0..labels.size {
    every earlier in 0..later {
      labels[earlier] != labels[later] and label_key(labels[earlier]) != label_key(labels[later])
    }
  }
}

spec fn stands_for(label: Text, author: Author) -> Bool {
  is_made_from(label, initials(author))
    or is_made_from(label, short_name(author))
    or is_made_from(label, author.name())
}

spec fn is_made_from(label: Text, form: Text) -> Bool {
  label == form or any number: Int { label == numbered(form, number) }
}

spec fn shortest_form(authors: [Author], author: Author) -> Text {
  (letters, short) = (initials(author), short_name(author))
  if authors.count(other => reads_alike(initials(other), letters)) <= 1 { return letters }
  if authors.count(other => reads_alike(short_name(other), short)) <= 1 { return short }
  author.name()
}

// A form gets a number only if it would be mistaken without one. That's the lowest that's still
// free, so namesakes can't have each other's.
spec fn is_numbered_in_turn(forms: [Text], labels: [Text], at: Int) -> Bool {
  require 0 <= at < labels.size <= forms.size

  any turn: Int {
    turn >= 1
      and labels[at] == attempt(forms, at, turn)
      and every earlier in 1..turn { is_taken(labels[..at], attempt(forms, at, earlier)) }
  }
}

// The labels that a form can give are "Li" or "Li (1)", and then "Li (2)", "Li (3)" and so on.
spec fn attempt(forms: [Text], at: Int, turn: Int) -> Text {
  require 0 <= at < forms.size

  if turn == 1 and forms.count(other => reads_alike(other, forms[at])) <= 1 {
    forms[at]
  } else {
    numbered(forms[at], turn)
  }
}

spec fn is_taken(labels: [Text], label: Text) -> Bool {
  any other in labels { reads_alike(other, label) }
}

spec fn reads_alike(first: Text, second: Text) -> Bool { label_key(first) == label_key(second) }

// Labels that read alike have the same key. A reader goes by their letters, digits and stops. Case,
// accents, hyphens, spaces and marks that can't be seen don't count, and nor does the stop of "Jr."
// or "Sr.". Nor does a last stop, since "M.P" ends a sentence as "M.P.", even if a number is put
// after it.
fn label_key(label: Str) -> Text {
  folded = text_search.fold(prose.sentence(label)).replace("jr.", "jr").replace("sr.", "sr")
  noticed = unicode.split_where(folded, char => not is_noticed(char)).join("")
  (form, number) = unicode.split_suffix_where(noticed.trim_end_chars(stops), it => it.is_digit())
  "{form.trim_end_chars(stops)}{number}"
}

const stops = ascii_set(".")

fn is_noticed(char: Char) -> Bool {
  char == '.' or (unicode.is_word_char(char) and not unicode.is_default_ignorable(char))
}

fn is_unique(label: Str, keys: [Text]) -> Bool {
  own = label_key(label)
  keys.count(other => other == own) <= 1
}

fn shortest_forms(authors: [Author]) -> List<Text> {
  claim result.size == authors.size
  claim every at, author in authors { result[at] == shortest_form(authors, author) }

  initials_taken = authors.map(author => label_key(initials(author)))
  short_names_taken = authors.map(author => label_key(short_name(author)))
  prove every author in authors {
    initials_taken.count(other => other == label_key(initials(author)))
      == authors.count(other => reads_alike(initials(other), initials(author)))
  }

  prove every author in authors {
    short_names_taken.count(other => other == label_key(short_name(author)))
      == authors.count(other => reads_alike(short_name(other), short_name(author)))
  }

  authors.map(author => {
    if is_unique(initials(author), initials_taken) { return initials(author) }
    if is_unique(short_name(author), short_names_taken) { return short_name(author) }
    author.name()
  })
}

fn number_repeats(wanted: [Text]) -> List<Text> {
  claim result.size == wanted.size
  claim are_distinct(result)
  claim every at, form in wanted { is_made_from(result[at], form) }
  claim every at in 0..wanted.size { is_numbered_in_turn(wanted, result, at) }

  keys = wanted.map(label => label_key(label))
  var labels = List<Text>(), taken = List<Text>()
  for at, base in wanted {
    invariant are_distinct(labels) and taken == labels.map(given => label_key(given))
    invariant labels.size == at
    invariant every done in 0..at { is_made_from(labels[done], wanted[done]) }
    invariant every done in 0..at { is_numbered_in_turn(wanted, labels, done) }

    var number = 1
    var label: Text = if is_unique(base, keys) { base } else { numbered(base, 1) }
    while taken.has(label_key(label)) {
      invariant number >= 1 and label == attempt(wanted, at, number)
      invariant every earlier in 1..number { is_taken(labels, attempt(wanted, at, earlier)) }

      number += 1
      label = numbered(base, number)
    }

    taken.push(label_key(label))
    labels.push(label)
  }

  labels
}

fn numbered(form: Str, number: Int) -> Text { "{form} ({number})" }

pub fn initials(author: Author) -> Text {
  letters = initials_of(name_without_suffix(author))
  if letters.is_empty() { "?" } else { letters }
}

fn name_without_suffix(author: Author) -> Text {
  name = prose.tidy("{author.given} {author.family}")
  (rest, suffix) = cut_suffix(name) else return name

  // A lone "IV" after one given name is the family name itself.
  if prose.tidy(author.family) == suffix and not rest.has(' ') { name } else { rest }
}

fn short_name(author: Author) -> Text {
  if prose.tidy(author.family).is_empty() { return author.name() }
  prose.tidy("{initials_of(author.given)} {author.family}")
}

// Hyphens and the case of particles are kept, so "Jean-Paul van Dam" is "J.-P.v.D.".
fn initials_of(name: Str) -> Text {
  composed = unicode.nfc(name)
  words = unicode.split_where(composed, char => char.is_space() or char == '.')
  words.map(word => split_at_hyphens(word).filter_map(part => initial_of(part)).join("-")).join("")
}

fn split_at_hyphens(word: Str) -> List<Str> {
  unicode.split_where(word, char => char is '-' | '\u{2010}' | '\u{2011}' | '–')
}

fn initial_of(word: Str) -> Text? {
  for char in word.chars {
    if unicode.is_letter(char) { return "{char}." }
  }

  none
}
