import ../figures/ranges { FigureCount, Noun }
import ./captions { read_captions }
import ./reading { read_manuscript }

// Says of each figure how many captions and citations it has.
fn tally(manuscript: Str, box: Str) -> List<Text> {
  captions = read_captions(box)
  report_figures(read_manuscript(manuscript, captions: captions), captions, Declared {})
    .map(it => "{it.figure.name()}: {it.captions.size} captioned, {it.mentions.size} cited")
}

// # stands for the caption's own number.
const openings = [
  "Figure S#.",
  "Fig. S# |",
  "Fig. S#",
  "**Figure S#.**",
  "Fig. S# a",
  "Fig. S# a, b",
  "Fig. S# (a)",
  "Fig. S# (Color online)",
  "Fig. S# (Color online) a",
  "Figure S#, related to Figure 1.",
  "Figure S# (related to Figures 1 and 2).",
  "S# Fig.",
  "S# Figure:",
]

const titles = ["Kelp", "A map", "T cells", "β-catenin", "mRNA", "3D models"]
const endings = [".", "", " with lamps on", " that we swam in", ",", " –", ", as in S9 Fig."]
const later_lines = ["", "\nBars in Fig. S#b are means.", "\nSee the top of\nFigure S#. It's red."]
const leads = ["It fell.", "With the lamps on", "It fell,"]

data Choice { opening: u8, title: u8, ending: u8, later_line: u8, lead: u8 }
type Choices = List<Choice> where it.size <= 6

fn first_line(choice: Choice) -> Text {
  title = titles[choice.title % titles.size]
  "{openings[choice.opening % openings.size]} {title}{endings[choice.ending % endings.size]}"
}

fn with_noun(text: Str, noun: Noun) -> Text {
  if noun == :figure { return text }
  text.replace("Figure", "Table").replace("Fig. S", "Table S").replace("Fig.", "Table.")
}

test "any captions are each found once, and add no citation wherever they're left" (
  choices: Choices,
  noun: Noun,
) {
  var captions = "", scattered = "", expected = List<Text>()
  var body = ""
  for at, choice in choices {
    later = later_lines[choice.later_line % later_lines.size]
    caption = with_noun("{first_line(choice)}{later}\n", noun).replace("#", "{at + 1}")
    sentence = with_noun("It grew (Fig. S{at + 1}).\n", noun)
    captions.add(caption)
    body.add(sentence)
    scattered.add("{leads[choice.lead % leads.size]}\n{caption}{sentence}")
    expected.push("{noun.singular} S{at + 1}: 1 captioned, 1 cited")
  }

  expect tally(body + captions, captions) == expected
  expect tally(scattered, captions) == expected
}

test "any caption that's only in the manuscript cites nothing" (choice: Choice, noun: Noun) {
  expect tally("It grew.\n{with_noun(first_line(choice), noun).replace("#", "1")}", "").is_empty()
}

// With so few figures, citations and captions often name the same one.
type Few = Int where 1 <= it <= 4
data Cite { is_table: Bool, is_supplementary: Bool, from: Few, to: Few, ends_paragraph: Bool }

fn number_of(is_supplementary: Bool, number: Int) -> Text {
  if is_supplementary { "S{number}" } else { "{number}" }
}

// Judges one figure as README.md says to, without reading any text. It's only given the citations
// and captions of figures, or else only those of tables.
fn plain_faults(
  cites: [Cite],
  captions: [(Bool, Few)],
  declared: Few?,
  is_supplementary: Bool,
  number: Int,
) -> List<Fault> {
  // A reader meets the number that opens a range before the rest, which matters in "Figs. 3–1".
  ranges = cites
    .filter(it => it.is_supplementary == is_supplementary)
    .flat_map(it => [Cite { ..it, to: it.from }, it])
  captioned = captions.filter(it => it.0 == is_supplementary).map(it => Int(it.1))
  firsts = List.filled_by(number + 1, own => {
    ranges.find_where(it => min(it.from, it.to) <= own <= max(it.from, it.to))
  })

  (count, first) = (captioned.count(it => it == number), firsts[number])
  is_declared = not is_supplementary and number <= (declared else 0)

  var faults = List<Fault>()
  if count == 0 and (first is not none or is_declared or captioned.any(it => it > number)) {
    faults.push(:missing)
  }

  if count > 0 and first is none { faults.push(:uncited) }
  if first is some(own) and firsts.any(it => (it else 0) > own) { faults.push(:out_of_order) }
  if count > 1 { faults.push(:repeated) }
  if count > 0 and declared is not none and not is_supplementary and not is_declared {
    faults.push(:undeclared)
  }

  faults
}

test "the verdicts on pasted text agree with a plain model" (
  cites: List<Cite>,
  figure_captions: List<(Bool, Few)>,
  table_captions: List<(Bool, Few)>,
  figure_count: Few?,
  table_count: Few?,
) {
  var text = ""
  for cite in cites {
    (from, to) =
      (number_of(cite.is_supplementary, cite.from), number_of(cite.is_supplementary, cite.to))
    (one, several) = if cite.is_table { ("Table", "Tables") } else { ("Fig.", "Figs.") }
    text.add(if from == to { "It grew ({one} {to})." } else { "See {several} {from}–{to}." })
    text.add(if cite.ends_paragraph { "\n" } else { " " })
  }

  var expected = List<(Text, List<Fault>)>(), box = ""
  for is_table in [false, true] {
    noun = if is_table { "Table" } else { "Figure" }
    captions = if is_table { table_captions } else { figure_captions }
    declared = if is_table { table_count } else { figure_count }
    own_cites = cites.filter(cite => cite.is_table == is_table)
    for is_supplementary in [false, true] {
      for number in 1..=4 {
        faults = plain_faults(own_cites, captions, declared, is_supplementary, number)
        if not faults.is_empty() or captions.has((is_supplementary, number)) {
          expected.push(("{noun} {number_of(is_supplementary, number)}", faults))
        }
      }
    }

    box = captions.map(it => "\n{noun} {number_of(it.0, it.1)}. Kelp.").join("") + box
  }

  all_captions = read_captions(box)
  counts = Declared {
    figures: figure_count.map(it => FigureCount(it)),
    tables: table_count.map(it => FigureCount(it)),
  }

  reports =
    report_figures(read_manuscript(text + box, captions: all_captions), all_captions, counts)
  expect reports.map(it => (it.figure.name(), it.faults())) == expected
}

test "a series is the same in citations and captions, whatever it's called" {
  kinds = ["Supplementary", "Supplemental", "Supporting", "Suppl.", "Supp", "Sup.", "Supplement"]
  nouns = ["", " Information", " Material", " Materials", " Data", " Appendix"]
  names = kinds.flat_map(kind => nouns.map(noun => ("{kind}{noun}", "Figure S1")))
    + ["Extended Data", "Ext. Data", "Extended", "ED"].map(it => ("{it}", "Extended Data Figure 1"))
  for (name, meant) in names {
    for space in [" ", "~"] {
      citation = "{name} Fig. 1".replace(" ", space)
      expect (citation, tally("It grew ({citation}).", "Figure 1. Kelp.\n{name} Figure 1. Sites."))
        == (citation, ["Figure 1: 1 captioned, 0 cited", "{meant}: 1 captioned, 1 cited"])
    }
  }
}

test "an ordinary word before a figure doesn't change its series" {
  lead = each("The data supporting", "We extended", "To supplement", "It's in the Supplement.")
  expect tally("{lead} Figure 1 is new.", "") == ["Figure 1: 0 captioned, 1 cited"]
}

test "any jumble can be read, and each of its citations can be marked" (picks: List<u8>) {
  pieces = [
    "Fig.",
    "Figs. ",
    "\u{fb01}g",
    "-\n",
    "ure ",
    "In ",
    "Supp. ",
    "1",
    "20",
    "S",
    "a",
    "–",
    ",",
    ";",
    "~",
    ".",
    " and ",
    " (top)",
    "(",
    ")",
    "[",
    "]",
    " ",
    "\n",
    "é",
    "\u{ad}",
    "• ",
    "IV. ",
    "Methods",
    " here",
    "Table ",
    "Tables II",
    "[Insert ",
    " to ",
    " continued",
    "Appendix A.",
    "\t",
  ]
  text = picks.map(pick => "{pieces[pick % pieces.size]}").join("")
  for paragraph in read_manuscript(text, captions: read_captions(text)).paragraphs {
    var end = 0
    for citation in paragraph.citations {
      expect end <= citation.start
        and paragraph.text.slice(citation.start, citation.end) is not none
      end = citation.end
    }
  }
}

test "a name and the word continued are read as they are with brackets, in either box" {
  name = each("Table 1", "TABLE I", "table 1", "Fig. 1", "Supplementary Figure 1", "S1 Table")
  for frame in ["#", "**#**", "• #"] {
    paper = "{name}. Kelp.\nSite\tMass\n{frame}\nSite\tMass\nIt fell."
    meant = paper.replace("#", "{name} (continued)")
    for gap in [" ", ", ", ",", "\u{a0}"] {
      for word in ["continued", "continued.", "Continued", "CONTINUED", "cont.", "cont", "cont’d"] {
        text = paper.replace("#", "{name}{gap}{word}")
        expect (text, tally(text, text)) == (text, tally(meant, meant))
        expect (text, tally(text, "")) == (text, [])
        expect (text, read_manuscript(text).word_count) == (text, read_manuscript(meant).word_count)
      }
    }
  }
}
