// The page's state: the submission, which is saved at every change, and its history.
import json
import storage
import unicode
import extra/undo
import ./example/example { moth_paper }
import ./submission { Submission }

var history = undo.History<Submission>.new(max_steps: 200)

// This is the field that the latest change was typed in, or empty if it wasn't typed.
var latest_field = ""

// Undo would erase another tab's work, so a change from there ends the history.
live saved = storage.slot("submission", moth_paper(), on.outside_change: forget_history())

pub live current = @saved.value
pub live can_undo = @history.can_undo()
pub live can_redo = @history.can_redo()

// Every change but a merge or a new form goes through here. Those that are typed in one field, one
// after another, are undone together, until one wipes out some text or she leaves the field.
pub fn change(make_change: fn(edit Submission), field: Str = "") {
  var next = copy @current
  make_change(edit next)
  save_edit(@current, next, field)
}

pub fn end_typing() { @latest_field = "" }

// The claims in app.stet say which views may call this.
pub fn merge(dropped: Str, kept: Str) {
  var next = copy @current
  next.merge(dropped, kept)
  save(@current, next)
}

pub fn start_over(next: Submission) { save(@current, next) }

// This sets ordinary edits apart, so that app.stet can claim that none of them is a merge.
fn save_edit(was: Submission, next: Submission, field: Str) { save(was, next, field: field) }

fn save(was: Submission, next: Submission, field: Str = "") {
  if next == was { return }

  if field.is_empty() or field != @latest_field or wipes_text(was, next) { @history.record(was) }
  @latest_field = field
  @saved.set(next)
}

// Whether more than a character was taken out at once, as when a selection is typed over. Comparing
// the forms as they're saved covers every field.
fn wipes_text(was: Submission, next: Submission) -> Bool {
  (before, after) = (json.encode(was), json.encode(next))
  start = before.common_prefix(after).size
  end = before.size - before[start..].common_suffix(after[start..]).size

  // A line break, a quotation mark and a backslash are each saved with a backslash before them.
  removed = before[start..end].replace(`\\`, "/").replace(`\`, "")
  unicode.grapheme_count(removed) > 1
}

pub fn go_back() {
  var earlier = copy @current
  if @history.undo(edit earlier) { @saved.set(earlier) }
  end_typing()
}

pub fn go_forward() {
  var later = copy @current
  if @history.redo(edit later) { @saved.set(later) }
  end_typing()
}

fn forget_history() {
  @history.clear()
  end_typing()
}
