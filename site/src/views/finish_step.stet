// What's still open, and the documents to take away.
import icons { Icon }
import uploads
import widgets/toasts
import ../documents/document { Block, to_text }
import ../documents/record_file { write_record_file }
import ../documents/word { word_type, write_word_file }
import ../form
import ../results
import ./findings_list { FindingsList }
import ./sheet { Sheet }
import ./starting_over

table Output             | title: Str               | about: Str {
  title_page             | "Title page"             | "Authors, institutions and funding"
  contribution_statement | "Contribution statement" | "Who did what, in CRediT's terms"
  submission_record      | "Submission record"      | "What was declared and checked"
}

fn blocks_of(output: Output) -> List<Block> {
  match output {
    :title_page => results.title_blocks
    :contribution_statement => results.contribution_blocks
    :submission_record => results.record_blocks
  }
}

fn download(output: Output) {
  name = "{output.name.replace("_", "-")}.docx"
  Files.download(Files.from_bytes(name, word_type, write_word_file(blocks_of(output))))
}

fn save_record() {
  text = write_record_file(form.current, results.outcome, Clock.now())
  Files.download(Files.from_bytes("submission-record.json", "application/json", text))
}

action copy_text(output: Output) {
  restart if running

  if await Clipboard.write(to_text(blocks_of(output))) {
    toasts.show("{output.title} copied.", kind: :success)
  } else {
    toasts.show("This browser wouldn't copy it. Try the Word file.", kind: :error)
  }
}

pub view FinishStep() {
  <header>
    <hgroup>
      <h2>"Finish"</h2><p>"Take these to your journal. This page sends nothing itself."</p>
    </hgroup>
    <button on.click={Window.print()}><Icon name={icons.printer}/>"Print all"</button>
  </header>
  <section class="card stack standing" class.ready={results.is_ready}>
    <h3>
      <Icon name={if results.is_ready { icons.badge_check } else { icons.file_pen_line }}/>
      {results.outcome.status()}
    </h3>
    if results.findings.is_empty() {
      <p class="muted">"The form is complete, and no check found anything to mend."</p>
    } else {
      <FindingsList findings={results.findings}/>
    }
  </section>
  <ul class="list">
    for output in Output.all { <OutputRow output={output}/> }
  </ul>
  <RecordFileCard/>
}

view RecordFileCard() {
  <uploads.DropZone class="record-file card stack" on.files={starting_over.open_record(value)}>
    <h3>"Keep it, or hand it on"</h3>
    <p class="muted">
      "The form is saved only in this browser. A record file has all of it, with the manuscript, as JSON that you or a coauthor can open here."
    </p>
    <div class="row">
      <button class="primary" on.click={save_record()}>
        <Icon name={icons.download}/>"Save record"
      </button>
      <uploads.FileButton
        accept=".json"
        multiple={false}
        on.files={starting_over.open_record(value)}
      >
        <Icon name={icons.folder_open}/>"Open a record"
      </uploads.FileButton>
    </div>
  </uploads.DropZone>
}

view OutputRow(output: Output) {
  live is_empty = blocks_of(output).is_empty()

  <li>
    <div><b>{output.title}</b><small>{output.about}</small></div>
    <button
      class="ghost"
      aria-label="Copy {output.title}"
      disabled={@is_empty}
      on.click={copy_text(output)}
    >
      <Icon name={icons.clipboard}/>"Copy"
    </button>
    <button aria-label="{output.title} for Word" disabled={@is_empty} on.click={download(output)}>
      <Icon name={icons.download}/>"Word"
    </button>
  </li>
}

pub view AllSheets() {
  for output in Output.all if not blocks_of(output).is_empty() {
    <Sheet name={output.title} blocks={blocks_of(output)}/>
  }
}
