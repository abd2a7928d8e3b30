// Finds the citations of figures and tables in a paragraph.
import ./brackets { unbracketed_tokens }
import ./notes { count_placed, square_note_size }
import ./other_papers { is_in_another_paper }
import ./ranges { FigureRange }
import ./spans { Span, read_citation }
import ./tokens { Tokens, may_name_either }

// `start` and `end` are offsets in the paragraph, in bytes.
pub data Citation { start: Int, end: Int, ranges: List<FigureRange> }

// `with_notes` also finds the figures that a note to the typesetter names, but doesn't cite.
pub fn find_citations(paragraph: Str, with_notes: Bool = false) -> List<Citation> {
  if not may_name_either(paragraph) { return [] }

  tokens = unbracketed_tokens(paragraph)
  var citations = List<Citation>()
  for span in take find_spans(paragraph, tokens, with_notes) {
    if is_in_another_paper(tokens, span.start, span.end) or is_in_appendix(tokens, span) {
      continue
    }

    Span { start, end, ranges } = take span
    citations.push(Citation {
      start: tokens.all[start].start,
      end: tokens.all[end - 1].end,
      ranges,
    })
  }

  citations
}

fn find_spans(paragraph: Str, tokens: Tokens, with_notes: Bool) -> List<Span> {
  var spans = List<Span>(), at = 0
  while at < tokens.all.size {
    if not with_notes and skip_square_note(paragraph, tokens, at) is some(end) {
      at = end
    } else if read_citation(tokens, at) is some(span) {
      at = span.end
      spans.push(span)
      if not with_notes { spans.truncate(spans.size - count_placed(tokens, spans)) }
    } else {
      at += 1
    }
  }

  spans
}

// If a note in square brackets starts at this token, returns the position of the one after it.
fn skip_square_note(paragraph: Str, tokens: Tokens, at: Int) -> Int? {
  if tokens.text(at) != "[" { return none }

  offset = tokens.all[at].start
  size = try square_note_size(paragraph[offset..])
  tokens.all.partition_point(token => token.start < offset + size)
}

// An appendix's own series isn't checked, but "Appendix Figure 2" mustn't pass for Figure 2.
fn is_in_appendix(tokens: Tokens, span: Span) -> Bool {
  tokens.text(span.start - 1) == "appendix" and span.ranges.all(range => range.series.tier == :main)
}
