// The questions that tests ask about citations.
import ../manuscript/reading { read_manuscript }
import ./audit { cited_figures }
import ./citations { Citation, find_citations }
import ./ranges { Figure, name_figures }

fn figures_of(citations: [Citation]) -> List<Figure> {
  cited_figures(citations.flat_map(citation => citation.ranges))
}

// All that a paragraph cites, in the order that it first does.
pub fn figures_in(text: Str) -> List<Figure> { figures_of(find_citations(text)) }

pub fn names_in(text: Str) -> List<Text> { figures_in(text).map(figure => figure.name()) }

// The same figures, sorted and named together, as in "Figures 1 and 3–5".
pub fn cited(text: Str) -> Text { name_figures(figures_in(text)) }

// Unlike `cited`, this first joins wrapped lines, and skips captions, references and lines of
// notes.
pub fn cited_in_manuscript(text: Str) -> Text {
  name_figures(figures_of(read_manuscript(text).paragraphs.flat_map(it => it.citations)))
}

// The words that the page would mark for each citation.
pub fn marked(text: Str) -> List<Text> {
  find_citations(text).map(citation => "{text[citation.start..citation.end]}")
}
