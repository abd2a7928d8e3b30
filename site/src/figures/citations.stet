// Finds the citations of figures and tables in a paragraph.
import ./brackets { unbracketed_tokens }
import ./links { read_link }
import ./other_papers { is_in_another_paper }
import ./ranges { FigureRange }
import ./spans { read_citation }
import ./square_notes { square_note_size }
import ./tokens { Tokens, may_name_either }

// `start` and `end` are offsets in the paragraph, in bytes.
pub data Citation { start: Int, end: Int, ranges: List<FigureRange> }

// Citations with only links between them. No list runs into a table, so this is how one note can
// place both of "[Table 1 and Fig. 2 about here]". `start` and `next` are tokens' positions.
data Chain { start: Int = 0, next: Int? = none, citations_before: Int = 0, has_table: Bool = false }

// `with_notes` also finds the figures that a note to the typesetter names, but doesn't cite.
pub fn find_citations(paragraph: Str, with_notes: Bool = false) -> List<Citation> {
  if not may_name_either(paragraph) { return [] }

  tokens = unbracketed_tokens(paragraph)
  var citations = List<Citation>(), at = 0, chain = Chain {}
  while at < tokens.all.size {
    offset = tokens.all[at].start
    if not with_notes
        and tokens.text(at) == "["
        and square_note_size(paragraph[offset..]) is some(size) {
      at = tokens.all.partition_point(token => token.start < offset + size)
      continue
    }

    (ranges, end) = read_citation(tokens, at) else {
      at += 1
      continue
    }

    if chain.next != at {
      chain = Chain { start: at, citations_before: citations.size }
    }

    chain.next = read_link(tokens, end).map(it => it.1)
    if ranges[0].series.noun == :table { chain.has_table = true }

    is_elsewhere = is_in_another_paper(tokens, at, end) or is_in_appendix(tokens, at, ranges)
    if chain.has_table and not with_notes and is_being_placed(tokens, chain.start, end) {
      citations.truncate(chain.citations_before)
    } else if not is_elsewhere and (with_notes or not is_being_placed(tokens, at, end)) {
      citations.push(Citation { start: offset, end: tokens.all[end - 1].end, ranges })
    }

    at = end
  }

  citations
}

// An appendix's own series isn't checked, but "Appendix Figure 2" mustn't pass for Figure 2.
fn is_in_appendix(tokens: Tokens, start: Int, ranges: [FigureRange]) -> Bool {
  tokens.text(start - 1) == "appendix" and ranges.all(range => range.series.tier == :main)
}

// A note to the typesetter, such as "[Fig. 2 about here]", can stand in the middle of a paragraph.
fn is_being_placed(tokens: Tokens, start: Int, end: Int) -> Bool {
  match (tokens.text(end), tokens.text(end + 1)) {
    ("about" | "near" | "around" | "goes", "here") | ("here", "]") => true
    ("here", _) => tokens.all[max(0, start - 4)..start].any(token => token.text == "insert")
    else => false
  }
}
