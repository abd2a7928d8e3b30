// The list of authors, in which one at a time can be opened for editing.
import icons { Icon }
import extra/sortable { Sortable }
import ../form
import ../navigation
import ../people/authors { Author }
import ../people/labels { initials }
import ../results
import ./author_editor { AuthorEditor }
import ./paste_dialog { PasteDialog }

fn add_author() {
  // Whoever starts the form is most likely the corresponding author.
  form.change(it => _ = it.add_author(Author { id: 0, is_corresponding: it.authors.is_empty() }))
  navigation.show_author(results.authors.last()?.id)
  Window.focus("given-names")
}

pub view AuthorsStep() {
  var is_pasting = false

  <header>
    <hgroup>
      <h2>"Authors"</h2><p>"Drag them into order, and the institutions renumber themselves."</p>
    </hgroup>
    <button on.click={@is_pasting = true}>
      <Icon name={icons.clipboard_paste}/>"Paste a list"
    </button>
    <button class="primary" on.click={add_author()}><Icon name={icons.plus}/>"Add author"</button>
  </header>
  if @is_pasting { <PasteDialog on.close={@is_pasting = false}/> }
  if results.authors.is_empty() {
    <p class="empty">"There are no authors yet. Add one, or paste them all from a spreadsheet."</p>
  } else {
    <Sortable
      class="authors"
      label="Authors"
      items={results.authors}
      id={author => author.id}
      name={author => author.name()}
      by_handle_only
      on.move={form.change(it => it.move_author(value))}
    >
      view row(author) { <AuthorRow author={author}/> }
    </Sortable>
  }
}

view AuthorRow(author: Author) {
  live is_open = navigation.open_author == author.id
  live label = results.label_of(author.id)
  live is_lengthened = author.chosen_label() is none and @label != initials(author)

  <button
    class="plain summary"
    aria-label="Edit {author.name()}"
    aria-expanded={@is_open}
    data-tip={if @is_lengthened { "Another author has the same initials" }}
    on.click={navigation.show_author(if @is_open { none } else { author.id })}
  >
    <span class="author-name">{author.name()}</span>
    if author.is_corresponding {
      <span class="sign" data-tip="Corresponding author"><Icon name={icons.mail}/></span>
    }
    if author.is_equal_contributor { <span class="sign" data-tip="Contributed equally">"†"</span> }
    <span class="author-label" class.lengthened={@is_lengthened}>{@label}</span>
    <span class="numbers">
      for number in results.marks_of(author.id) { <span class="numeral">"{number}"</span> }
    </span>
    <Icon name={if @is_open { icons.chevron_up } else { icons.chevron_down }}/>
  </button>
  if @is_open { <AuthorEditor author={author}/> }
}
