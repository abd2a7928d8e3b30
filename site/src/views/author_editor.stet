// The details of one author.
import icons { Icon }
import widgets/toasts
import ../checks/entries { label_advice }
import ../form
import ../navigation
import ../people/authors { Author }
import ../people/contacts { email_problem, orcid_problem }
import ../results
import ./institution_picker { InstitutionPicker }
import ./text_field { TextField }

fn change(id: Int, make_change: fn(edit Author), field: Str = "") {
  form.change(
    it => it.change_author(id, make_change),
    field: if field.is_empty() { "" } else { "{field} {id}" },
  )
}

fn remove(author: Author) {
  toasts.show("Removed {author.name()}. Undo brings them back.")
  navigation.show_author(none)
  form.change(it => it.remove_author(author.id))
}

pub view AuthorEditor(author: Author) {
  live id = author.id

  <div class="editor" id="author-editor">
    <div class="field-pair">
      <TextField
        id="given-names"
        label="Given names"
        text={author.given}
        on.type={change(@id, it => it.given = value, field: "given")}
      />
      <TextField
        label="Family name"
        text={author.family}
        on.type={change(@id, it => it.family = value, field: "family")}
      />
      <TextField
        label="Email"
        inputmode="email"
        text={author.email}
        problem={email_problem(author.email) else ""}
        on.type={change(@id, it => it.email = value, field: "email")}
      />
      <TextField
        label="ORCID iD"
        placeholder="0000-0000-0000-0000"
        text={author.orcid}
        problem={orcid_problem(author.orcid) else ""}
        on.type={change(@id, it => it.orcid = value, field: "orcid")}
      />
      <TextField
        label="Label in the statements"
        placeholder={results.worked_out_label_of(@id)}
        text={author.typed_label}
        hint={label_advice(author, results.label_of(@id)) else ""}
        on.type={form.change(it => it.set_label(@id, value), field: "label {@id}")}
      />
    </div>
    <fieldset>
      <legend>"Institutions"</legend>
      <Affiliations author={author}/>
      <InstitutionPicker author={author}/>
    </fieldset>
    <div class="row">
      <label>
        <input
          type="checkbox"
          checked={author.is_corresponding}
          on.change={change(@id, it => it.is_corresponding = checked)}
        />
        "Corresponding author"
      </label>
      <label>
        <input
          type="checkbox"
          checked={author.is_equal_contributor}
          on.change={change(@id, it => it.is_equal_contributor = checked)}
        />
        "Contributed equally"
      </label>
      <button class="ghost small end" on.click={remove(author)}>
        <Icon name={icons.trash_2}/>"Remove author"
      </button>
    </div>
  </div>
}

view Affiliations(author: Author) {
  <ul class="affiliations" tabindex="-1">
    for at, name in author.institutions key at {
      <li>
        <span class="numeral">{results.number_of(name)}</span>
        <span class="name">{name}</span>
        if at > 0 {
          <button
            class="ghost icon small"
            aria-label="Move up {name}"
            on.click={change(author.id, it => it.institutions.swap(at - 1, at))}
          >
            <Icon name={icons.arrow_up}/>
          </button>
        }
        <button
          class="ghost icon small"
          aria-label="Remove {name}"
          on.click={change(author.id, it => it.institutions.retain(other => other != name))}
        >
          <Icon name={icons.x}/>
        </button>
      </li>
    }
  </ul>
}
