// A grid of who did what.
import fields
import extra/data_table
import ../form
import ../people/authors { Role }
import ../results
import ../submission { Grouping }

data Contributor { id: Int, name: Text, label: Text, roles: List<Role> }
Contributor is fields.Fields

live contributors = results.authors.map(author => Contributor {
  id: author.id,
  name: author.name(),
  label: results.label_of(author.id),
  roles: author.roles,
})

pub view ContributionsStep() {
  <header>
    <hgroup>
      <h2>"Contributions"</h2>
      <p>"Tick each author's CRediT roles, and the statement writes itself."</p>
    </hgroup>
    <div class="segmented" role="group" aria-label="Group the statement">
      for grouping in Grouping.all {
        <button
          aria-pressed={form.current.grouping == grouping}
          on.click={form.change(it => it.grouping = grouping)}
        >
          {grouping.label}
        </button>
      }
    </div>
  </header>
  if results.authors.is_empty() {
    <p class="empty">"Add the authors first."</p>
  } else {
    <RoleGrid/>
  }
}

view RoleGrid() {
  live columns = [
    data_table.column("name", results.authors.size.with_noun("author", "authors"), sortable: false),
  ]
    + Role.all.map(
      role => data_table.column(role.name, role.label, sortable: false, has_data: false)
    )
  live grid = data_table.table(@contributors, row => "{row.id}", @columns, is_paged: false)

  <data_table.Table table={@grid} label="Roles" cards={false} class="role-grid pin-first">
    view header(index, column) {
      <th scope="col" class.role={index > 0}><span>{column.label}</span></th>
    }
    view cell(row, field) {
      if Role.from_name(field) is some(role) {
        <input
          type="checkbox"
          aria-label="{role.label} by {row.name} ({row.label})"
          checked={row.roles.has(role)}
          on.change={form.change(it => it.set_role(row.id, role, checked))}
        />
      } else {
        <span class.danger={row.roles.is_empty()}>{row.name}</span>
      }
    }
  </data_table.Table>
}
