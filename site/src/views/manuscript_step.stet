import ../form
import ../results
import ./figure_table { FigureTable }
import ./text_field { TextField }

pub view ManuscriptStep() {
  <header>
    <hgroup>
      <h2>"Manuscript"</h2><p>"Paste the text and its captions. Neither leaves this browser."</p>
    </hgroup>
  </header>
  <div class="field-pair"><PastedTexts/><Declarations/></div>
  if results.figure_reports.is_empty() {
    <p class="empty">"Each figure will be listed here, with the places that cite it."</p>
  } else {
    <FigureTable/>
  }
}

view PastedTexts() {
  <div class="text-field">
    <label>
      "Manuscript text"
      <textarea
        spellcheck="false"
        value={results.manuscript_text}
        on.input={form.change(it => it.manuscript = value, field: "manuscript")}
      ></textarea>
    </label>
    if results.is_manuscript_numbered { <LineNumbersNote/> }
  </div>
  <div class="text-field">
    <label>
      "Figure and table captions"
      <textarea
        spellcheck="false"
        placeholder="Figure 1. Begin each caption on a new line.\nTable 1. They can be in any order."
        value={results.captions_text}
        on.input={form.change(it => it.captions = value, field: "captions")}
      ></textarea>
    </label>
    if results.are_captions_numbered { <LineNumbersNote/> }
  </div>
}

view LineNumbersNote() {
  <small class="muted">"Line numbers were left out."</small>
}

view Declarations() {
  live paper = results.paper

  <TextField
    label="Main figures declared"
    inputmode="numeric"
    text={@paper.figure_count}
    hint="{results.legends.size.with_noun("caption", "captions")} found in all"
    problem={
      if @paper.figure_count.is_blank() or @paper.declared_figures() is not none {
        ""
      } else {
        "Enter a number from 0 to 999."
      }
    }
    on.type={form.change(it => it.paper.figure_count = value, field: "figure count")}
  />
  <TextField
    label="Word limit, if any"
    inputmode="numeric"
    text={@paper.word_limit}
    hint="{results.read_text.word_count.with_noun("word", "words")} of main text"
    problem={
      if @paper.word_limit.is_blank() or @paper.most_words() is not none {
        ""
      } else {
        "Enter a whole number."
      }
    }
    on.type={form.change(it => it.paper.word_limit = value, field: "word limit")}
  />
}
