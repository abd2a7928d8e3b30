// The questions that tests ask about citations, and the lists and sentences that they ask them of.
import ../manuscript/reading { read_manuscript }
import ./audit { cited_figures }
import ./citations { Citation, find_citations }
import ./ranges { Figure, name_figures }

fn figures_of(citations: [Citation]) -> List<Figure> {
  cited_figures(citations.flat_map(citation => citation.ranges))
}

// All that a paragraph cites, in the order that it first does.
pub fn figures_in(text: Str) -> List<Figure> { figures_of(find_citations(text)) }

pub fn names_in(text: Str) -> List<Text> { figures_in(text).map(figure => figure.name()) }

// The same figures, sorted and named together, as in "Figures 1 and 3–5".
pub fn cited(text: Str) -> Text { name_figures(figures_in(text)) }

// Unlike `cited`, this first joins wrapped lines, and skips captions, references and lines of
// notes.
pub fn cited_in_manuscript(text: Str) -> Text {
  name_figures(figures_of(read_manuscript(text).paragraphs.flat_map(it => it.citations)))
}

// The words that the page would mark for each citation.
pub fn marked(text: Str) -> List<Text> {
  find_citations(text).map(citation => "{text[citation.start..citation.end]}")
}

// One figure or range in a list. Its numbers are drawn as distances, so that the list runs upward.
pub type Distance = Int where 0 <= it <= 3
pub data Entry { gap: Distance, length: Distance, link: u8, dash: u8 }
pub type Entries = List<Entry> where 1 <= it.size <= 5

const list_links = [", ", " and ", ", and ", " & "]
pub const dashes = ["–", "-", " – ", " to ", " through "]

// Returns a list as an author would write it, and the numbers that she means by it.
pub fn write_list(entries: Entries, prefix: Str, panels: Str) -> (Text, List<Int>) {
  var text = "", meant = List<Int>()
  for at, entry in entries {
    first = (meant.last() else 0) + 1 + entry.gap
    if at > 0 { text.add(list_links[entry.link % list_links.size]) }
    text.add("{prefix}{first}{panels}")
    if entry.length > 0 {
      text.add("{dashes[entry.dash % dashes.size]}{prefix}{first + entry.length}{panels}")
    }

    meant += List.filled_by(entry.length + 1, step => first + step)
  }

  (text, meant)
}

// # stands for a citation and what follows it. Each of these leads to a different rule.
pub const sentences = [
  "It grew (#).", "It grew (see #).", "It grew (#, n = 5).", "See #.", "See # after dosing.",
  "# after dosing, show growth.", "In # later, it grew.",
]
