import icons { Icon }
import text_search
import widgets/combobox
import ../form
import ../people/authors { Author }
import ../results
import ../submission { Funder }
import ./text_field { TextField }

fn add_funder() {
  form.change(it => _ = it.add_funder())
  if results.funders.last() is some(funder) { Window.focus("funder-{funder.id}") }
}

fn option_for(author: Author) -> combobox.Option {
  // A namesake's worked-out label is their name and a number, which tells them apart here too.
  label = results.worked_out_label_of(author.id)
  combobox.Option {
    value: "{author.id}",
    label: if label.starts_with(author.name()) { label } else { author.name() },
  }
}

pub view FundingStep() {
  <header>
    <hgroup>
      <h2>"Funding"</h2><p>"Each funder and grant is looked for in the manuscript."</p>
    </hgroup>
    <button class="primary" on.click={add_funder()}><Icon name={icons.plus}/>"Add funder"</button>
  </header>
  if results.funders.is_empty() {
    <label class="card">
      <input
        type="checkbox"
        checked={form.current.is_unfunded}
        on.change={form.change(it => it.is_unfunded = checked)}
      />
      "This work had no specific funding"
    </label>
  }
  for funder in results.funders { <FunderCard funder={funder}/> }
}

view FunderCard(funder: Funder) {
  live id = funder.id

  <section class="card stack">
    <div class="field-pair">
      <TextField
        id="funder-{@id}"
        label="Funder"
        text={funder.name}
        on.type={form.change(
          it => it.change_funder(@id, own => own.name = value),
          field: "funder {@id}",
        )}
      />
      <TextField
        label="Grant numbers"
        hint="Put commas between them."
        text={funder.grants}
        on.type={form.change(
          it => it.change_funder(@id, own => own.grants = value),
          field: "grants {@id}",
        )}
      />
    </div>
    <Recipients funder={funder}/>
    <div class="row">
      <button
        class="ghost small end"
        on.click={form.change(it => it.funders.retain(other => other.id != @id))}
      >
        <Icon name={icons.trash_2}/>"Remove funder"
      </button>
    </div>
  </section>
}

view Recipients(funder: Funder) {
  var search = ""
  live chosen = results.authors
    .filter(author => funder.recipients.has(author.id))
    .map(author => option_for(author))
  live offered = results.authors
    .map(author => option_for(author))
    .filter(option => text_search.contains(option.label, @search))

  fn choose(options: [combobox.Option]) {
    ids = options.filter_map(option => option.value.to_int())
    form.change(it => it.change_funder(funder.id, own => own.recipients = ids))
  }

  <div class="stack" style.gap="0.35rem">
    <label for="recipients-{funder.id}">"Awarded to"</label>
    <combobox.MultiSelect
      id="recipients-{funder.id}"
      chosen={@chosen}
      options={@offered}
      no_options="No author has that name."
      on.search={@search = value}
      on.change={choose(value)}
    />
  </div>
}
