// Reads a pasted manuscript into paragraphs, with the citations in each.
import unicode
import ../figures/citations { Citation, find_citations }
import ./captions { Caption, read_caption }
import ./notes { is_placeholder }
import ./paragraphs { Part, paragraphs_of, part_headed, split_lines }

// Captions and references are `skipped`. Otherwise every caption that was left in the manuscript
// would cite its own figure, and no figure could be found to be uncited.
pub type Kind = heading | main | back_matter | skipped

// `section` is the latest heading, and `offset` is how many bytes of text that's read come first.
pub data Paragraph { text: Text, kind: Kind, section: Text, offset: Int, citations: List<Citation> }

pub data Reading { paragraphs: List<Paragraph> = [], length: Int = 0, word_count: Int = 0 }

// `captions` are those of the captions box, which may have been left in the manuscript as well.
pub fn read_manuscript(manuscript: Str, captions: [Caption] = []) -> Reading {
  spec pieces = split_around(split_lines(manuscript), captions)
  claim result.paragraphs.size == pieces.size
  claim every at, piece in pieces { is_read_from(result.paragraphs[at], piece.0, piece.1) }
  claim every at in 0..pieces.size { is_under_latest_heading(result.paragraphs, at) }

  // However the text was split, whatever reads as a caption cites no figure, and so not its own.
  claim every paragraph in result.paragraphs {
    if read_caption(paragraph.text) is not none { paragraph.citations.is_empty() }
  }

  var reading = Reading {}, part = Part.main, section = ""
  for at, (text, is_caption) in split_around(split_lines(manuscript), captions) {
    invariant reading.paragraphs.size == at
    invariant every done in 0..at {
      is_read_from(reading.paragraphs[done], pieces[done].0, pieces[done].1)
    }

    invariant every done in 0..at { is_under_latest_heading(reading.paragraphs, done) }
    invariant section == if at == 0 { "" } else { reading.paragraphs[at - 1].section }
    invariant part == (part_headed(section) else :main)

    heading = part_headed(text)
    if heading is some(next) { (part, section) = (next, text) }

    // An appendix's title can cite a figure, and only a paragraph's citations are marked.
    kind = if heading is none or not find_citations(text).is_empty() {
      kind_of(part, is_caption or read_caption(text) is not none or is_placeholder(text))
    } else {
      Kind.heading
    }

    citations: List<Citation> = if kind == :skipped { [] } else { find_citations(text) }
    reading.paragraphs.push(Paragraph { text, kind, section, offset: reading.length, citations })
    if kind != :skipped { reading.length += text.size }
    if kind == :main { reading.word_count += count_words(text) }
  }

  reading
}

// A caption cites nothing. Nothing else loses a citation, but for a note to the typesetter and the
// text under a heading of references or legends.
spec fn is_read_from(paragraph: Paragraph, text: Text, is_in_captions_box: Bool) -> Bool {
  is_caption = is_in_captions_box or read_caption(text) is not none
  is_unchecked = is_caption
    or is_placeholder(text)
    or part_headed(paragraph.section) is some(:references | :legends)
  paragraph.text == text
    and if is_unchecked {
      paragraph.citations.is_empty()
    } else {
      paragraph.citations == find_citations(text)
    }
}

// A section lasts until the next heading and no longer, so references can't hide what follows them.
spec fn is_under_latest_heading(all: [Paragraph], at: Int) -> Bool {
  require 0 <= at < all.size

  if part_headed(all[at].text) is not none { return all[at].section == all[at].text }
  if at == 0 { all[at].section == "" } else { all[at].section == all[at - 1].section }
}

// Returns the paragraphs, and whether each is one of these captions. A caption is set apart whole,
// even if it has several paragraphs, or seems to run on from the line before it or into the next.
fn split_around(lines: [Text], captions: [Caption]) -> List<(Text, Bool)> {
  var paragraphs = List<(Text, Bool)>(), start = 0
  for at, line in lines {
    if at < start or line.is_empty() { continue }
    for caption in captions {
      count = caption.lines_filled(lines[at..]) else continue
      paragraphs += paragraphs_of(lines[start..at]).map(text => (text, false))
      paragraphs.push((caption.whole, true))
      start = at + count
      break
    }
  }

  paragraphs + paragraphs_of(lines[start..]).map(text => (text, false))
}

table kind_of(part: Part, stands_for_a_figure: Bool) -> Kind {
  :main        | false => :main
  :back_matter | false => :back_matter
  _            | _     => :skipped
}

fn count_words(text: Str) -> Int {
  text.words().list().count(word => word.char_list().any(char => unicode.is_word_char(char)))
}
