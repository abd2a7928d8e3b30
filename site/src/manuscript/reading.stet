// Reads a pasted manuscript into paragraphs, with the citations in each.
import unicode
import ../figures/citations { Citation, find_citations }
import ../figures/notes { is_note_paragraph }
import ./captions { Caption, read_caption }
import ./headings { Part, part_headed }
import ./pieces { Piece, split_around }

// Captions, tables' rows and references are `skipped`. Otherwise every caption that was left in the
// manuscript would cite its own figure, and no figure could be found to be uncited.
pub type Kind = heading | main | back_matter | skipped

// `section` is the latest heading, and `offset` is how many bytes of text that's read come first.
pub data Paragraph { text: Text, kind: Kind, section: Text, offset: Int, citations: List<Citation> }

pub data Reading { paragraphs: List<Paragraph> = [], length: Int = 0, word_count: Int = 0 }

// `captions` are those of the captions box, which may have been left in the manuscript as well.
pub fn read_manuscript(manuscript: Str, captions: [Caption] = []) -> Reading {
  spec pieces = split_around(manuscript, captions)
  claim result.paragraphs.size == pieces.size
  claim every at, piece in pieces { is_read_from(result.paragraphs[at], piece) }
  claim every at, piece in pieces { is_under_latest_heading(result.paragraphs, at, piece) }
  claim result.word_count == result.paragraphs.sum(words_counted)

  // However the text was split, whatever reads as a caption cites no figure, and so not its own.
  claim every paragraph in result.paragraphs {
    if read_caption(paragraph.text) is not none { paragraph.citations.is_empty() }
  }

  var reading = Reading {}, part = Part.main, section = ""
  for at, piece in split_around(manuscript, captions) {
    invariant reading.paragraphs.size == at
    invariant every done in 0..at { is_read_from(reading.paragraphs[done], pieces[done]) }

    invariant every done in 0..at {
      is_under_latest_heading(reading.paragraphs, done, pieces[done])
    }

    invariant reading.word_count == reading.paragraphs.sum(words_counted)
    invariant section == if at == 0 { "" } else { reading.paragraphs[at - 1].section }
    invariant part == (part_headed(section) else :main)

    Piece { text, source } = piece
    heading = if source == :row { none } else { part_headed(text) }
    if heading is some(next) { (part, section) = (next, text) }

    // An appendix's title can cite a figure, and only a paragraph's citations are marked.
    kind = if heading is none or not find_citations(text).is_empty() {
      kind_of(part, source != :prose or read_caption(text) is not none or is_note_paragraph(text))
    } else {
      Kind.heading
    }

    citations: List<Citation> = if kind == :skipped { [] } else { find_citations(text) }
    reading.paragraphs.push(Paragraph { text, kind, section, offset: reading.length, citations })
    if kind != :skipped { reading.length += text.size }
    if kind == :main { reading.word_count += count_words(text) }
  }

  reading
}

// A caption or a table's row cites nothing, and isn't main text. Nothing else loses a citation, but
// for a note to the typesetter and the text under a heading of references or legends.
spec fn is_read_from(paragraph: Paragraph, piece: Piece) -> Bool {
  text = piece.text
  is_caption = piece.source == :boxed_caption or read_caption(text) is not none
  is_unchecked = is_caption
    or piece.source == :row
    or is_note_paragraph(text)
    or part_headed(paragraph.section) is some(:references | :legends)
  paragraph.text == text
    and (if piece.source == :row { paragraph.kind == :skipped })
    and if is_unchecked {
      paragraph.citations.is_empty() and paragraph.kind != :main
    } else {
      paragraph.citations == find_citations(text)
    }
}

spec fn words_counted(paragraph: Paragraph) -> Int {
  if paragraph.kind == :main { count_words(paragraph.text) } else { 0 }
}

// A section lasts until the next heading and no longer, so references can't hide what follows them.
// A row is no heading, even if it only says "References" and a number.
spec fn is_under_latest_heading(all: [Paragraph], at: Int, piece: Piece) -> Bool {
  require 0 <= at < all.size

  if piece.source != :row and part_headed(all[at].text) is not none {
    return all[at].section == all[at].text
  }

  if at == 0 { all[at].section == "" } else { all[at].section == all[at - 1].section }
}

table kind_of(part: Part, stands_for_a_figure: Bool) -> Kind {
  :main        | false => :main
  :back_matter | false => :back_matter
  _            | _     => :skipped
}

fn count_words(text: Str) -> Int {
  text.words().list().count(word => word.char_list().any(char => unicode.is_word_char(char)))
}
