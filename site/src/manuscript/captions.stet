// Reads figure captions, each of which begins a paragraph with its figure's name.
import unicode
import ../figures/citations { find_citations, is_verb }
import ../figures/ranges { Figure }
import ../figures/references { Item, is_dash, read_item, read_opening }
import ../figures/tokens { Tokens }
import ./paragraphs { part_headed, split_paragraphs }

pub data Caption { figure: Figure, text: Text }

// A paragraph that doesn't begin a caption goes on with the one before it.
pub fn read_captions(text: Str) -> List<Caption> {
  var captions = List<Caption>()
  for paragraph in split_paragraphs(text) {
    if read_caption(paragraph) is some(caption) {
      captions.push(caption)
    } else if part_headed(paragraph) is none and edit captions.last() is some(last) {
      last.text = "{last.text} {paragraph}".trim()
    }
  }

  captions
}

// "Figure 2. Growth" and "Fig. 2 Growth" are captions, but "Figure 2 shows growth" is a sentence.
pub fn read_caption(paragraph: Str) -> Caption? {
  // Markdown puts these before a heading or bold text.
  line = paragraph.trim_start_chars(ascii_set("*#_ "))
  tokens = Tokens(line.first_chars(60))
  opening = try read_opening(tokens, 0)
  item = try read_item(tokens, opening.end, opening.series)
  if opening.is_plural or opens_with_several(line.first_chars(60)) or is_subject(tokens, item) {
    return none
  }

  after_number = if item.has_prefix { opening.end + 2 } else { opening.end + 1 }
  rest = line[tokens.all[after_number - 1].end..]
  words = unicode.split_prefix_where(rest, char => char == ' ' or is_separator("{char}")).1
  if is_separator(tokens.text(after_number))
      or starts_a_title(line[tokens.all[item.end - 1].end..]) {
    return Caption { figure: item.figure, text: words }
  }

  none
}

fn opens_with_several(line: Str) -> Bool {
  find_citations(line).any(citation => citation.start == 0 and citation.ranges.size > 1)
}

// Whether the figure is the subject of a sentence. A panel's letter can look like the start of a
// title, so it takes a verb to tell "Fig. 2 A shows" from "Fig. 2 A map" and "Fig. 2 B cells".
fn is_subject(tokens: Tokens, item: Item) -> Bool {
  var at = skip_brackets(tokens, item.loose_end)
  if tokens.text(at) == "." and tokens.is_attached(at + 1) and tokens.is_number(at + 1) { at += 2 }
  while tokens.text(at) is "," | "also" | "both" | "together" or tokens.text(at).ends_with("ly") {
    at += 1
  }

  word = tokens.all.get(at) else return false
  if word.is_capitalized { return false }

  has_several_panels = item.loose_end > item.end + 1
  match word.text {
    "is" | "was" | "has" => true
    "and" => read_opening(tokens, at + 1) is not none or tokens.text(at + 1) is "table" | "tables"
    "plots" => false  // As in "Fig. 2 Q–Q plots".
    else => is_verb(word.text.trim_suffix("s")) and (has_several_panels or word.text.ends_with("s"))
  }
}

// Skips a note such as "(left)", if there's one here.
fn skip_brackets(tokens: Tokens, at: Int) -> Int {
  if tokens.text(at) != "(" { return at }
  length = tokens.all[at..].find_where(token => token.text == ")") else return at
  at + length + 1
}

fn is_separator(mark: Str) -> Bool { mark is "." | ":" | "|" | "*" or is_dash(mark) }

// A title's first word has a capital somewhere, as in "Growth" or "mRNA", or is a number.
fn starts_a_title(text: Str) -> Bool {
  word = text.trim_start().cut(' ').0
  word.is_empty()
    or (word[0] != '(' and word.char_list().any(char => unicode.is_upper(char) or char.is_digit()))
}
