// Adds many authors at once, after showing how they were read.
import widgets/dialog
import widgets/toasts
import ../form
import ../people/authors { Author }
import ../people/pasted { read_authors }
import ../results

// This is outside the view, so that a stray Escape doesn't lose a list that was typed by hand.
var text = ""

pub view PasteDialog(on.close) {
  live found = read_authors(@text)

  fn add_all() {
    form.change(it => it.add_authors(@found))
    toasts.show("Added {@found.size.with_noun("author", "authors")}.", kind: :success)
    clear_and_close()
  }

  fn clear_and_close() {
    @text = ""
    on.close()
  }

  <dialog.AlertDialog aria-label="Paste authors" style.width="42rem" on.close={on.close()}>
    <form on.submit={add_all()}>
      <h2>"Paste authors"</h2>
      <p class="muted">
        "Copy the rows of a spreadsheet, with their headings if it has any. Or type one author to a line, with | between the details."
      </p>
      <textarea
        aria-label="Authors to add"
        rows="5"
        autofocus
        style.max-height="12rem"
        placeholder="Ana Ruiz | ana@example.org | First institution; Second institution"
        value={edit @text}
      ></textarea>
      <ul class="list" style.max-height="14rem" style.overflow="auto">
        for at, author in @found key at { <FoundAuthor author={author}/> }
      </ul>
      <footer>
        <button type="button" on.click={clear_and_close()}>"Cancel"</button>
        <button class="primary" disabled={@found.is_empty()}>
          "Add {@found.size.with_noun("author", "authors")}"
        </button>
      </footer>
    </form>
  </dialog.AlertDialog>
}

view FoundAuthor(author: Author) {
  live details = [author.email, author.orcid].list()
    + author.institutions
    + author.roles.map(role => "{role.label}")

  <li>
    <div>
      <span>"{author.given} " <b>{author.family}</b></span>
      <small>{@details.filter(detail => not detail.is_empty()).join(" · ")}</small>
    </div>
    if results.authors.any(other => other.name() == author.name()) {
      <span class="badge warning">"Already listed"</span>
    }
  </li>
}
