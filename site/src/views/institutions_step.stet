// The numbered institutions, below the questions about those that may be duplicates.
import icons { Icon }
import widgets/toasts
import ../form
import ../people/duplicates { Suggestion }
import ../prose { listed }
import ../results
import ./institution_dialog { InstitutionDialog }

fn members(institution: Text) -> Text {
  listed(
    results.authors
      .filter(author => author.institutions.has(institution))
      .map(author => author.name())
  )
}

fn approve_merge(dropped: Text, kept: Text) {
  toasts.show("Merged into {kept}.", kind: :success)
  form.merge(dropped, kept)
}

pub view InstitutionsStep() {
  var editing: Text? = none

  <header>
    <hgroup>
      <h2>"Institutions"</h2>
      <p>"They're numbered by first appearance. None is merged unless you say so."</p>
    </hgroup>
  </header>
  if not results.suggestions.is_empty() {
    <div class="stack" tabindex="-1">
      for suggestion in results.suggestions key (suggestion.pair.first, suggestion.pair.second) {
        <Question suggestion={suggestion}/>
      }
    </div>
  }
  if results.institutions.is_empty() {
    <p class="empty">"Institutions appear here as you give them to authors."</p>
  }
  <ol class="list">
    for at, name in results.institutions key name {
      <li>
        <span class="numeral">"{at + 1}"</span>
        <div class="institution">{name}<small>{members(name)}</small></div>
        <button
          class="ghost icon"
          aria-label="Rename or merge {name}"
          data-tip="Rename or merge"
          on.click={@editing = name}
        >
          <Icon name={icons.pencil}/>
        </button>
      </li>
    }
  </ol>
  if @editing is some(name) {
    <InstitutionDialog name={name} on.close={@editing = none}/>
  }
}

view Question(suggestion: Suggestion) {
  live pair = suggestion.pair

  <section class="card question">
    <header>
      <div>
        <h3>"Are these the same place?"</h3>
        <small class="muted">{suggestion.likeness.reason}</small>
      </div>
      <button class="small" on.click={form.change(it => it.kept_apart.push(@pair))}>
        "No, keep both"
      </button>
    </header>
    <Candidate name={@pair.first} other={@pair.second}/>
    <Candidate name={@pair.second} other={@pair.first}/>
  </section>
}

// One of the two spellings, with the words that the other lacks marked.
view Candidate(name: Text, other: Text) {
  live other_words = other.words().list().map(word => "{word.trim_suffix(",")}")

  <div class="candidate">
    <span class="numeral">{results.number_of(name)}</span>
    <div class="institution">
      <span>
        for at, word in name.words().list() key at {
          if at > 0 { " " }
          if @other_words.has(word.trim_suffix(",")) {
            {word}
          } else {
            <mark>{word}</mark>
          }
        }
      </span>
      <small class="muted">{members(name)}</small>
    </div>
    <button class="small" aria-label="Merge as {name}" on.click={approve_merge(other, name)}>
      <Icon name={icons.merge}/>"Merge as this"
    </button>
  </div>
}
