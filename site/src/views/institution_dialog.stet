// Renames an institution for all its authors, or merges it with one that wasn't suggested.
import widgets/dialog
import ../form
import ../prose { tidy }
import ../results

pub view InstitutionDialog(name: Text, on.close) {
  var typed = name
  live wanted = tidy(@typed)
  live others = results.institutions.filter(other => other != name)
  live is_merge = @others.has(@wanted)

  fn save() {
    form.merge(name, @wanted)
    on.close()
  }

  <dialog.Dialog aria-label="Rename or merge" style.width="38rem" on.close={on.close()}>
    <form on.submit={save()}>
      <h2>"Rename or merge"</h2>
      <label>"Name" <textarea rows="2" autofocus value={edit @typed}></textarea></label>
      if not @others.is_empty() {
        <label>
          "Or merge it into"
          <select
            style.width="100%"
            value={if @is_merge { @wanted } else { name }}
            on.change={@typed = value}
          >
            <option value={name}>"No other institution"</option>
            for other in @others { <option value={other}>{other}</option> }
          </select>
        </label>
      }
      if @is_merge {
        <p class="alert warning">
          "Its authors will join those of institution {results.number_of(@wanted)}."
        </p>
      }
      <footer>
        <button type="button" on.click={on.close()}>"Cancel"</button>
        <button class="primary" disabled={@wanted.is_empty() or @wanted == name}>
          if @is_merge { "Merge" } else { "Rename" }
        </button>
      </footer>
    </form>
  </dialog.Dialog>
}
