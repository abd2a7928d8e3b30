import ../checks/declared { count_displays, name_displays }
import ../figures/ranges { FigureCount, Noun }
import ../form
import ../results
import ./figure_table { FigureTable }
import ./text_field { TextField }

pub view ManuscriptStep() {
  <header>
    <hgroup>
      <h2>"Manuscript"</h2><p>"Paste the text and its captions. Neither leaves this browser."</p>
    </hgroup>
  </header>
  <div class="field-pair"><PastedTexts/><Declarations/></div>
  if results.figure_reports.is_empty() {
    <p class="empty">"Each figure and table will be listed here, with the places that cite it."</p>
  } else {
    for noun in Noun.all { <FigureTable noun={noun}/> }
    <small class="muted">
      "Each line runs from the text's start to its end. The large dots are first mentions, and should step down to the right. Press any dot to see its sentence."
    </small>
  }
}

view PastedTexts() {
  <div class="text-field">
    <label>
      "Manuscript text"
      <textarea
        spellcheck="false"
        value={results.manuscript_text}
        on.input={form.change(it => it.manuscript = value, field: "manuscript")}
      ></textarea>
    </label>
    if results.is_manuscript_numbered { <LineNumbersNote/> }
  </div>
  <div class="text-field">
    <label>
      "Figure and table captions"
      <textarea
        spellcheck="false"
        placeholder="Figure 1. Begin each caption on a new line.\nTable 1. They can be in any order."
        value={results.captions_text}
        on.input={form.change(it => it.captions = value, field: "captions")}
      ></textarea>
    </label>
    if results.are_captions_numbered { <LineNumbersNote/> }
  </div>
}

view LineNumbersNote() {
  <small class="muted">"Line numbers were left out."</small>
}

view Declarations() {
  live paper = results.paper

  <TextField
    label="Main figures declared"
    inputmode="numeric"
    text={@paper.figure_count}
    hint="{count_captions(:figure).with_noun("caption", "captions")} found in all"
    problem={count_problem(@paper.figure_count, @paper.declared().figures)}
    on.type={form.change(it => it.paper.figure_count = value, field: "figure count")}
  />
  <TextField
    label="Main tables declared"
    inputmode="numeric"
    text={@paper.table_count}
    hint="{count_captions(:table).with_noun("table caption", "table captions")} found in all"
    problem={count_problem(@paper.table_count, @paper.declared().tables)}
    on.type={form.change(it => it.paper.table_count = value, field: "table count")}
  />
  <TextField
    label="Word limit, if any"
    inputmode="numeric"
    text={@paper.word_limit}
    hint="{results.read_text.word_count.with_noun("word", "words")} of main text"
    problem={limit_problem(@paper.word_limit, @paper.most_words())}
    on.type={form.change(it => it.paper.word_limit = value, field: "word limit")}
  />
  <TextField
    label="Limit on figures and tables, if any"
    inputmode="numeric"
    text={@paper.display_limit}
    hint={name_displays(count_displays(results.figure_reports))}
    problem={limit_problem(@paper.display_limit, @paper.most_displays())}
    on.type={form.change(it => it.paper.display_limit = value, field: "display limit")}
  />
}

fn count_captions(noun: Noun) -> Int {
  results.found_captions.count(it => it.figure.series.noun == noun)
}

fn count_problem(typed: Str, count: FigureCount?) -> Str {
  if typed.is_blank() or count is not none { "" } else { "Enter a number from 0 to 999." }
}

fn limit_problem(typed: Str, limit: Int?) -> Str {
  if typed.is_blank() or limit is not none { "" } else { "Enter a whole number." }
}
