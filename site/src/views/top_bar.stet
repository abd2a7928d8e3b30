import icons { Icon }
import widgets/tabs
import ../checks/finding { count_problems }
import ../form
import ../navigation
import ../results
import ../steps { Step }
import ./institution_picker
import ./starting_over { FormMenu }

fn undo() {
  // An institution that's still in its field is her latest edit. Adding it later would clear Redo.
  institution_picker.add_what_was_typed()
  form.go_back()
}

pub view TopBar() {
  <header>
    <h1><span class="logo" aria-hidden="true">"¶"</span>"Front Matter"</h1>
    <nav>
      <tabs.Tabs
        id="steps"
        aria-label="Steps"
        items={Step.all}
        selected={navigation.step}
        on.select={navigation.go_to(value)}
      >
        view label(step) { <StepLabel step={step}/> }
      </tabs.Tabs>
    </nav>
    <div class="tools">
      <button
        class="ghost icon"
        aria-label="Undo"
        data-tip="Undo"
        disabled={not form.can_undo}
        on.click={undo()}
      >
        <Icon name={icons.undo_2}/>
      </button>
      <button
        class="ghost icon"
        aria-label="Redo"
        data-tip="Redo"
        disabled={not form.can_redo}
        on.click={form.go_forward()}
      >
        <Icon name={icons.redo_2}/>
      </button>
      <FormMenu/>
    </div>
  </header>
}

// Some steps have no findings only because they're waiting on others.
fn can_be_done(step: Step) -> Bool {
  match step {
    :institutions => not results.institutions.is_empty()
    :contributions => not results.authors.is_empty()
    :finish => results.is_ready
    else => true
  }
}

view StepLabel(step: Step) {
  live found = results.findings.filter(it => it.step == step)

  <span class="step-name">{step.label}</span>
  if not @found.is_empty() {
    <span class="tally" class.blocking={count_problems(@found) > 0}>"{@found.size}"</span>
    <span class="sr-only">" to look at"</span>
  } else if can_be_done(step) {
    <span class="done" role="img" aria-label="done"><Icon name={icons.check}/></span>
  }
}
