// Where she is in the form.
import storage
import ./steps { Step }

live saved_step = storage.slot("step", Step.authors, area: :session)

pub live step = @saved_step.value

// This is the id of the author whose details are open.
pub var open_author: Int? = none

pub fn go_to(next: Step) { @saved_step.set(next) }

pub fn show_author(id: Int?) { @open_author = id }
