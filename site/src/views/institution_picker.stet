// The field that gives an author an institution. It offers those that other authors have, so that
// fewer duplicates are made.
import text_search
import widgets/combobox
import ../form
import ../people/authors { Author }
import ../results

// These are outside the view, since the click that leaves the field may also close its author.
var typed = ""
var typed_for = 0

fn add(id: Int, name: Text) {
  form.change(it => it.affiliate(id, name))
  @typed = ""
}

pub fn add_what_was_typed() { add(@typed_for, copy @typed) }

// What's left in the field is added, so that it isn't lost. That waits until the click or the key
// that left is over, since the new row would move whatever was being pressed.
action add_what_was_left() {
  restart if running

  await Window.wait_for(["click", "keyup"])

  // A checkbox's change comes just after its click, and drawing between the two would undo it.
  await sleep(0s)
  add_what_was_typed()
}

pub view InstitutionPicker(author: Author) {
  live offered = results.institutions.filter(name => {
    not author.institutions.has(name) and text_search.contains(name, @typed.trim())
  })

  <form on.submit={add(author.id, copy @typed)}>
    <combobox.Combobox
      aria-label="Add an institution"
      placeholder="Department, institution, city, country"
      text={@typed}
      options={@offered}
      on.input={(@typed, @typed_for) = (value, author.id)}
      on.pick={add(author.id, value)}
      on.blur={add_what_was_left()}
      on.focus={add_what_was_left.stop()}
    >
      view row(name) { {name} }
    </combobox.Combobox>
    <button>"Add"</button>
  </form>
}
