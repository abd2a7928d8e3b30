// The ways to replace all that's in the form.
import icons { Icon }
import widgets/dialog
import widgets/menus
import widgets/toasts
import ../documents/record_file { read_record_file }
import ../example/example
import ../form
import ../navigation
import ../steps { Step }
import ../submission { Submission }

// Undo doesn't outlast a reload, so she's asked before any work of her own is replaced.
action replace_form(next: Submission, step: Step) {
  skip if running

  if form.current != Submission {} and form.current != example.moth_paper() {
    detail = "Undo can bring it back, but only until you close or reload this page."
    if not await dialog.confirm(
      "Replace what's in the form?",
      detail: detail,
      accept: "Replace",
      is_destructive: true,
    ) {
      return
    }
  }

  form.start_over(next)
  navigation.show_author(none)
  navigation.go_to(step)
}

pub action open_record(files: List<File>) {
  restart if running

  file = files.first() else return
  if await Files.read_text(file) is some(text) and read_record_file(text) is some(opened) {
    replace_form(opened, :finish)
  } else {
    toasts.show("That file isn't a record that this page saved.", kind: :error)
  }
}

pub view FormMenu() {
  <menus.Menu class="ghost icon" aria-label="More">
    view label() { <Icon name={icons.ellipsis}/> }
    <menus.MenuItem on.click={replace_form(Submission {}, :paper)}>
      "Start a blank form"
    </menus.MenuItem>
    <menus.MenuItem on.click={replace_form(example.moth_paper(), :authors)}>
      "Load the example"
    </menus.MenuItem>
  </menus.Menu>
}

pub view ExampleNotice() {
  if form.current.paper.title == example.title {
    <aside class="example-notice" aria-label="About the example">
      <p>
        <b>"Get a journal submission right before an editor sees it."</b>
        " This example has 21 authors, and some mistakes for you to mend."
      </p>
      <button class="small" on.click={replace_form(Submission {}, :paper)}>"Start my own"</button>
    </aside>
  }
}
