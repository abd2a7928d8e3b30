// What the page makes of the line numbers that come with text from a PDF.
import test_tabs { BrowserTab, css }
import ../../helpers {
  five_captions, go_to, numbered, open_paper, open_with, paste_over, ready_form, record_lines,
  verdicts,
}
import ../../submission { Funder, Submission }

with test_tabs

test "a PDF's line numbers aren't figures or words" {
  text = "Kelp grew in the spring (Fig.\n1) and then it slowed (Figs. 2–\n5) in the fall."
    + "\nIt was cold at every site.".repeat(9)
  tab = open_paper(
    numbered(text.lines(), each("@", "# @", "@ #"), first: 101),
    figures: 2,
    captions: five_captions,
  )
  tab.type("Main figures declared", "5")
  expect verdicts(tab) == List.filled(5, "In order") and tab.is_visible("70 words of main text")
}

// All that the page has made of the two boxes.
fn all_read(tab: BrowserTab) -> List<Text> {
  tab.texts(css(".desk article, .about")) + record_lines(tab)
}

// Breaks the lines after every few words.
fn wrapped(text: Str, width: Int) -> Text {
  text.lines()
    .flat_map(line => line.words().list().chunks(width).list().map(it => it.join(" ")))
    .join("\n")
}

test "numbering the lines changes nothing that the page reads, shows or records" {
  set_time_limit(2m)
  width = each(1, 3)
  captions = wrapped(
    "Figure 1. Kelp at each of the sites that we swam in.\nFigure 2. Otters.\nBars in Fig. 2b are the means of all our counts.\nFigure A1. Tides in spring.",
    width,
  )
  text = wrapped(
    "It grew (Figs. 3 to 5) and fell (Fig. 1).\nFunding\nSea Fund paid, by grant K 10001.\nReferences\nIto, Fig. 9.",
    width,
  ).replace("Funding", "{captions}\nFunding")
  reads = ["@", "# @", "@ #", " #\t@\u{a0}# "].map(layout => {
    tab = open_with(Submission {
      ..ready_form(),
      funders: [Funder { id: 1, name: "Sea Fund", grants: "K 10001" }],
      manuscript: numbered(text.lines(), layout, first: 101),
      captions: numbered(captions.lines(), layout, first: 101),
    })

    go_to(tab, "Manuscript")
    all_read(tab)
  })

  for other in reads { expect other == reads[0] }
}

test "a box keeps its line numbers, and says under it that they were left out" {
  field = each("Manuscript text", "Figure and table captions")
  (tab, notes) =
    (open_paper("", figures: 2, captions: ""), css(".text-field:has(textarea):has(small)"))
  text = numbered(List.filled(10, "It was cold."), "# @", first: 101)
  tab.paste(field, text)
  expect tab.value(field) == text and tab.is_visible("Line numbers were left out.")
  expect tab.texts(notes) is [only] and only.starts_with(field)
  paste_over(tab, field, text.cut_last('\n').0)
  expect tab.count(notes) == 0
}
