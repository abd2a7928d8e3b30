import ../form
import ../results
import ./text_field { TextField }

pub view PaperStep() {
  live paper = results.paper

  <header>
    <hgroup>
      <h2>"Paper"</h2><p>"These details go on the title page, which fills in as you type."</p>
    </hgroup>
  </header>
  <label>
    "Title"
    <textarea
      rows="2"
      value={@paper.title}
      on.input={form.change(it => it.paper.title = value, field: "title")}
    ></textarea>
  </label>
  <div class="field-pair">
    <TextField
      label="Journal"
      text={@paper.journal}
      on.type={form.change(it => it.paper.journal = value, field: "journal")}
    />
    <TextField
      label="Running title"
      text={@paper.running_title}
      hint={@paper.running_title.trim().char_count().with_noun("character", "characters")}
      on.type={form.change(it => it.paper.running_title = value, field: "running title")}
    />
  </div>
  <TextField
    label="Keywords"
    text={@paper.keywords}
    on.type={form.change(it => it.paper.keywords = value, field: "keywords")}
  />
  <label>
    "Competing interests"
    <textarea
      rows="2"
      value={@paper.competing_interests}
      on.input={form.change(it => it.paper.competing_interests = value, field: "interests")}
    ></textarea>
  </label>
}
