import ./captions { read_captions }
import ./reading { read_manuscript }

// Says of each figure how many captions and citations it has.
fn tally(manuscript: Str, captions: Str) -> List<Text> {
  legends = read_captions(captions)
  report_figures(read_manuscript(manuscript, captions: legends), legends, none)
    .map(it => "{it.figure.name()}: {it.captions.size} captioned, {it.mentions.size} cited")
}

// # stands for the caption's own number.
const openings = [
  "Figure S#.",
  "Fig. S# |",
  "Fig. S#",
  "**Figure S#.**",
  "Fig. S# a",
  "Fig. S# a, b",
  "Fig. S# (a)",
  "Fig. S# (Color online)",
  "Fig. S# (Color online) a",
  "Figure S#, related to Figure 1.",
  "Figure S# (related to Figures 1 and 2).",
  "S# Fig.",
  "S# Figure:",
]

const titles = ["Kelp", "A map", "T cells", "β-catenin", "mRNA", "3D models"]
const endings = [".", "", " with lamps on", " that we swam in", ",", " –", ", as in S9 Fig."]
const later_lines = ["", "\nBars in Fig. S#b are means.", "\nSee the top of\nFigure S#. It's red."]
const leads = ["It fell.", "With the lamps on", "It fell,"]

data Choice { opening: u8, title: u8, ending: u8, later_line: u8, lead: u8 }
type Choices = List<Choice> where it.size <= 6

fn first_line(choice: Choice) -> Text {
  title = titles[choice.title % titles.size]
  "{openings[choice.opening % openings.size]} {title}{endings[choice.ending % endings.size]}"
}

test "any captions are each found once, and add no citation wherever they're left" (
  choices: Choices,
) {
  var captions = "", scattered = "", expected = List<Text>()
  var body = ""
  for at, choice in choices {
    later = later_lines[choice.later_line % later_lines.size]
    caption = "{first_line(choice)}{later}\n".replace("#", "{at + 1}")
    sentence = "It grew (Fig. S{at + 1}).\n"
    captions.add(caption)
    body.add(sentence)
    scattered.add("{leads[choice.lead % leads.size]}\n{caption}{sentence}")
    expected.push("Figure S{at + 1}: 1 captioned, 1 cited")
  }

  expect tally(body + captions, captions) == expected
  expect tally(scattered, captions) == expected
}

test "any caption that's only in the manuscript cites nothing" (choice: Choice) {
  expect tally("It grew.\n{first_line(choice).replace("#", "1")}", "").is_empty()
}
