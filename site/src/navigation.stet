// Where she is in the form.
import storage
import ./steps { Step }

live saved_step = storage.slot("step", Step.authors, area: :session)

pub live step = @saved_step.value

// This is the id of the author whose details are open.
pub var open_author: Int? = none

// This is the offset of the citation that she last asked to see.
pub var shown_citation: Int? = none

pub fn go_to(next: Step) { @saved_step.set(next) }

pub fn show_author(id: Int?) { @open_author = id }

pub fn show_citation(offset: Int) {
  @shown_citation = offset
  Window.scroll_to("citation-{offset}")
}
