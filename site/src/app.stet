// The frame of the page: the form on one side, and what it produces on the other.
import icons { Icon }
import extra/panes { Pane, Panes }
import widgets/dialog
import widgets/tabs
import widgets/toasts
import widgets/tooltips
import ./form
import ./navigation
import ./people/duplicates { nobody_is_moved }
import ./results
import ./steps { Step }
import ./views/authors_step { AuthorsStep }
import ./views/contributions_step { ContributionsStep }
import ./views/findings_list { FindingsList }
import ./views/finish_step { AllSheets, FinishStep }
import ./views/funding_step { FundingStep }
import ./views/institution_dialog
import ./views/institutions_step { InstitutionsStep }
import ./views/manuscript_step { ManuscriptStep }
import ./views/marked_text { MarkedText }
import ./views/paper_step { PaperStep }
import ./views/sheet { Sheet }
import ./views/starting_over { ExampleNotice }
import ./views/top_bar { TopBar }

// Institutions are merged only by the two views that ask for her approval. No other edit, in any
// handler or task, moves an author from one institution to another.
claim never uses form.merge except [
  institutions_step.Candidate,
  institution_dialog.InstitutionDialog,
]

claim never uses form.start_over except [starting_over.replace_form]
claim never uses form.save except [form.save_edit, form.merge, form.start_over]
claim before form.save_edit(was, next) { nobody_is_moved(was.authors, next.authors) }

// Nothing goes around those by saving the form itself, apart from Undo and Redo.
claim never uses Storage.set except [form.save, form.go_back, form.go_forward, navigation.go_to]

const layout = [Pane { label: "Form", least: 520 }, Pane { label: "Preview", least: 360 }]
const wide_screen = "(min-width: 64rem)"

var is_wide = Window.matches_media(wide_screen)

task follow_width {
  loop {
    await Window.wait_for(["resize"])
    @is_wide = Window.matches_media(wide_screen)
  }
}

view Page() {
  <div class="app" id="top" on.focusin={form.end_typing()}>
    <TopBar/>
    <ExampleNotice/>
    <main>
      if @is_wide {
        <Panes panes={layout}>
          view pane(index) {
            if index == 0 { <CurrentStep/> } else { <Preview/> }
          }
        </Panes>
      } else {
        <CurrentStep/>
        <Preview/>
      }
    </main>
    <div class="printout"><AllSheets/></div>
    <dialog.ConfirmDialog/>
    <toasts.ToastList/>
    <tooltips.Tooltips/>
  </div>
}

view CurrentStep() {
  // The key makes each step start at its top.
  <div class="form-side" id="form-side" tabindex="-1" key={navigation.step}>
    <tabs.Panel id="steps" class="step">
      match navigation.step {
        :paper => <PaperStep/>
        :authors => <AuthorsStep/>
        :institutions => <InstitutionsStep/>
        :contributions => <ContributionsStep/>
        :funding => <FundingStep/>
        :manuscript => <ManuscriptStep/>
        :finish => <FinishStep/>
      }
      if Step.all.get(Int(navigation.step) + 1) is some(next) { <NextButton step={next}/> }
    </tabs.Panel>
  </div>
}

view NextButton(step: Step) {
  // This button goes with its step, so the focus needs somewhere to be.
  fn go_on() {
    Window.focus("form-side")
    navigation.go_to(step)
  }

  <footer class="row">
    <button class="end" on.click={go_on()}>
      "Next: {step.label}"<Icon name={icons.arrow_right}/>
    </button>
  </footer>
}

view Preview() {
  live found = results.findings.filter(it => it.step == navigation.step)

  <aside class="desk" aria-label="Preview" tabindex="0" key={navigation.step}>
    // These are kept away from the fields, which would otherwise jump about as she types.
    if not @found.is_empty() { <div class="memo"><FindingsList findings={@found}/></div> }
    match navigation.step {
      :paper | :authors | :institutions => <Sheet name="Title page" blocks={results.title_blocks}/>
      :contributions => <Sheet name="Contribution statement" blocks={results.contribution_blocks}/>
      :funding => <Sheet name="Funding statement" blocks={results.funding_blocks}/>
      :manuscript => <MarkedText/>
      :finish => <AllSheets/>
    }
  </aside>
}
