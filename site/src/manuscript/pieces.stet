// Splits a manuscript into paragraphs, and sets apart the captions and tables that were left in it.
import ../figures/notes { unwrap_notes }
import ./captions { Caption, read_caption }
import ./lines { split_keeping_cells, without_tabs }
import ./paragraphs { add_line }

// A `boxed_caption` was matched with the captions box. Other captions are among the `prose`.
pub type Source = prose | boxed_caption | row

pub data Piece { text: Text, source: Source }

// One of these captions is set apart whole, even if it has several paragraphs, or seems to run on
// from the line before it or into the next. So is each of the rows below a table's caption.
pub fn split_around(manuscript: Str, captions: [Caption]) -> List<Piece> {
  with_cells = unwrap_notes(split_keeping_cells(manuscript))
  lines = with_cells.map(line => without_tabs(line))

  // `prose` has the paragraphs since the last piece that was set apart.
  var pieces = List<Piece>(), prose = List<Text>(), next = 0, is_in_table = false
  for at, line in lines {
    if at < next { continue }

    if match_caption(lines[at..], captions) is some((caption, count)) {
      set_apart(edit pieces, edit prose, Piece { text: caption.whole, source: :boxed_caption })
      (next, is_in_table) = (at + count, caption.is_of_a_table())
    } else if with_cells[at].has('\t') and takes_a_row(prose, is_in_table) {
      set_apart(edit pieces, edit prose, Piece { text: line, source: :row })
      is_in_table = true
    } else {
      add_line(edit prose, lines.get(at - 1) else "", line)
    }
  }

  pieces + prose.map(text => Piece { text, source: :prose })
}

// Returns the caption that these lines begin with, and how many it fills.
fn match_caption(lines: [Text], captions: [Caption]) -> (Caption, Int)? {
  if lines[0].is_empty() { return none }
  for caption in captions {
    if caption.lines_filled(lines) is some(count) { return (caption, count) }
  }

  none
}

// Any paragraph ends the table above it, and begins another if it's a table's caption.
fn takes_a_row(prose: [Text], is_in_table: Bool) -> Bool {
  last = prose.last() else return is_in_table
  read_caption(last) is some(caption) and caption.is_of_a_table()
}

fn set_apart(edit pieces: List<Piece>, edit prose: List<Text>, take piece: Piece) {
  pieces += prose.map(text => Piece { text, source: :prose })
  pieces.push(piece)
  prose.clear()
}
