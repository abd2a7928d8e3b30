// Where she is in the form.
import storage
import ./checks/finding { Finding }
import ./steps { Step }

live saved_step = storage.slot("step", Step.authors, area: :session)

pub live step = @saved_step.value

// This is the id of the author whose details are open.
pub var open_author: Int? = none

// This is the offset of the citation that she last asked to see.
pub var shown_citation: Int? = none

pub fn go_to(next: Step) {
  @saved_step.set(next)
  Window.scroll_to("top")
}

pub fn show_author(id: Int?) { @open_author = id }

pub fn show_citation(offset: Int) {
  @shown_citation = offset
  Window.scroll_to("citation-{offset}")
}

pub fn go_to_finding(found: Finding) {
  go_to(found.step)
  if found.step == :authors and found.author is not none {
    show_author(found.author)
    Window.focus("given-names")
    Window.scroll_into_view("author-editor")
  }
}
