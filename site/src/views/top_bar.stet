import icons { Icon }
import widgets/tabs
import ../form
import ../navigation
import ../steps { Step }
import ./starting_over { FormMenu }

pub view TopBar() {
  <header>
    <h1><span class="logo" aria-hidden="true">"¶"</span>"Front Matter"</h1>
    <nav>
      <tabs.Tabs
        id="steps"
        aria-label="Steps"
        items={Step.all}
        selected={navigation.step}
        on.select={navigation.go_to(value)}
      >
        view label(step) { <StepLabel step={step}/> }
      </tabs.Tabs>
    </nav>
    <div class="tools">
      <button
        class="ghost icon"
        aria-label="Undo"
        data-tip="Undo"
        disabled={not form.can_undo}
        on.click={form.go_back()}
      >
        <Icon name={icons.undo_2}/>
      </button>
      <button
        class="ghost icon"
        aria-label="Redo"
        data-tip="Redo"
        disabled={not form.can_redo}
        on.click={form.go_forward()}
      >
        <Icon name={icons.redo_2}/>
      </button>
      <FormMenu/>
    </div>
  </header>
}

view StepLabel(step: Step) {
  <span class="step-name">{step.label}</span>
}
