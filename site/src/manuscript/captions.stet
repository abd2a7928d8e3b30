// Reads captions, each of which begins a paragraph with its figure's or table's name.
import unicode
import ../figures/amounts { cannot_be_counted, has_unit, may_have_unit }
import ../figures/citations { find_citations }
import ../figures/numerals { arabic_tokens }
import ../figures/ranges { Figure, Series }
import ../figures/references {
  Item, closing_noun, is_dash, read_any_item, read_item, read_opening, with_closing,
}
import ../figures/spans { read_citation }
import ../figures/tokens { Tokens, may_name_either }
import ../figures/verbs { is_verb }
import ./continued { only_says_continued, opens_with_continued }
import ./headings { part_headed }
import ./lines { split_lines }
import ./paragraphs { paragraphs_of }

// `whole` is the text with the figure's name before it, as it was pasted.
pub data Caption { figure: Figure, text: Text, whole: Text }

pub fn Caption.is_of_a_table(self) -> Bool { @figure.series.noun == :table }

// A paragraph that doesn't begin a caption goes on with the one before it.
pub fn read_captions(text: Str) -> List<Caption> {
  var captions = List<Caption>()
  for paragraph in split_at_captions(split_lines(text)) {
    if read_new_caption(paragraph) is some(caption) {
      captions.push(caption)
    } else if part_headed(paragraph) is none and edit captions.last() is some(last) {
      last.text = "{last.text} {paragraph}".trim()
      last.whole.add(" {paragraph}")
    }
  }

  captions
}

// "Figure 2 (continued)" goes on with a caption that has begun already.
fn read_new_caption(paragraph: Str) -> Caption? {
  caption = try read_caption(paragraph)
  if opens_with_continued(caption.text) { none } else { caption }
}

// After "lamps on" or "as in", a line such as "Figure 2. Counts" may begin a caption or end a
// sentence. It's taken for a caption unless its figure has another.
fn split_at_captions(lines: [Text]) -> List<Text> {
  var captioned = paragraphs_of(lines).filter_map(paragraph => read_new_caption(paragraph)?.figure)
  var paragraphs = List<Text>(), start = 0
  for at in 1..lines.size {
    caption = read_new_caption(lines[at]) else continue
    has_text = not caption.text.is_empty()
      or (lines.get(at + 1) is some(next) and not next.is_empty() and read_caption(next) is none)
    if captioned.has(caption.figure) or not has_text or splits_a_name(lines[at - 1], caption) {
      continue
    }

    captioned.push(caption.figure)
    paragraphs += paragraphs_of(lines[start..at])
    start = at
  }

  paragraphs + paragraphs_of(lines[start..])
}

// Whether what looks like a caption of "Figure 2" is the end of "Supplementary Figure 2".
fn splits_a_name(line_before: Str, caption: Caption) -> Bool {
  caption.figure.series.tier == :main
    and ["Supplementary", "Supplemental", "Suppl.", "Extended Data"].any(
      end => line_before.ends_with(end)
    )
}

// If these lines begin with all of this caption, however it's wrapped, returns how many it fills.
pub fn Caption.lines_filled(self, lines: [Text]) -> Int? {
  // A name alone could as well end a sentence.
  if @text.is_empty() { return none }

  var rest: Str = @whole
  for at, line in lines {
    rest = (try rest.strip_prefix(line)).trim_start()
    if rest.is_empty() { return at + 1 }
  }

  none
}

// "Figure 2. Growth" and "Fig. 2 Growth" are captions, but "Figure 2 shows growth" is a sentence.
pub fn read_caption(paragraph: Str) -> Caption? {
  line = without_bullet(paragraph)
  if not may_name_either(line.first_chars(60)) { return none }

  tokens = arabic_tokens(line.first_chars(160))
  (item, after_name) = try read_name(tokens)
  if opens_with_several(line, tokens, after_name) or is_subject(tokens, item) { return none }
  if is_depth(tokens, item) { return none }

  rest = line[tokens.all[after_name - 1].end..]
  words = unicode.split_prefix_where(rest, char => char is ' ' | ',' or is_separator("{char}")).1
  if is_separator(tokens.text(after_name))
      or only_says_continued(words)
      or says_related_to(tokens, item.end)
      or has_title(line, tokens, item.end) {
    return Caption { figure: item.figure, text: words, whole: paragraph }
  }

  none
}

// Reads "Figure 2" or "S2 Fig". Returns that figure, and the position of the token after its name.
fn read_name(tokens: Tokens) -> (Item, Int)? {
  if read_opening(tokens, 0) is some(opening) {
    if opening.is_plural { return none }
    item = try read_item(tokens, opening.end, opening.series)
    return (item, item.number_end)
  }

  noun = try closing_noun(tokens, try read_any_item(tokens, 0))
  item = with_closing(tokens, try read_item(tokens, 0, Series { noun }))
  if not item.has_prefix or tokens.text(item.end - 1).ends_with("s") { return none }

  (item, item.end)
}

// A line can be wrapped in the middle of "the water table 1.5 m down".
fn is_depth(tokens: Tokens, item: Item) -> Bool {
  is_decimal = tokens.text(item.number_end) == "."
    and tokens.is_attached(item.number_end + 1)
    and tokens.is_number(item.number_end + 1)
  tokens.text(0) == "table"
    and not tokens.is_capitalized(0)
    and (is_decimal or has_unit(tokens, item) or may_have_unit(tokens, item))
}

// Drops what a list puts before an item, and what Markdown puts before a heading or bold text.
pub fn without_bullet(paragraph: Str) -> Str {
  (first, rest) = paragraph.cut(' ')
  is_numbered =
    2 <= first.size <= 3 and first.trim_start_chars(ascii_set("0123456789")) is "." | ")"
  is_bullet = first is "•" | "·" | "-" | "–" | "\u{f0b7}"  // The last of these is Word's.
  line = if is_numbered or is_bullet { rest else "" } else { paragraph }
  line.trim_start_chars(ascii_set("*#_ "))
}

fn opens_with_several(line: Str, tokens: Tokens, after_name: Int) -> Bool {
  citations = find_citations(line.first_chars(60))
  several = citations.first_where(it => it.start == 0 and it.ranges.size > 1) else return false

  // A spaced dash can also stand before a title, as in "Fig. 2 – 24, 48 and 72 h".
  may_be_titled = is_dash(tokens.text(after_name))
    and not tokens.is_attached(after_name)
    and read_opening(tokens, after_name + 1) is none
  next = tokens.all.count(token => token.start < several.end)
  not may_be_titled or cannot_be_counted(tokens.text(next))
}

// Whether the figure is the subject of a sentence. A panel's letter can look like the start of a
// title, so it takes a verb to tell "Fig. 2 A shows" from "Fig. 2 A map" and "Fig. 2 B cells".
fn is_subject(tokens: Tokens, item: Item) -> Bool {
  var at = skip_brackets(tokens, item.loose_end)
  if item.is_closed and tokens.text(at) == "." { at += 1 }
  if tokens.text(at) == "." and tokens.is_attached(at + 1) and tokens.is_number(at + 1) { at += 2 }
  while tokens.text(at) is "," | "also" | "both" | "together" | "clearly" | "respectively" {
    at += 1
  }

  // "Fig. 1–Table 3 show it" is no range, but it's no title either.
  if is_dash(tokens.text(at)) and read_citation(tokens, at + 1) is some(span) {
    return span.ranges[0].series.noun != item.figure.series.noun and is_verb(tokens.text(span.end))
  }

  word = tokens.all.get(at) else return false
  if word.is_capitalized { return false }

  has_several_panels = item.loose_end > item.end + 1
  match word.text {
    // A late letter is more likely a symbol, as in "Fig. 2 N is limiting".
    "is" | "was" | "has" => tokens.text(at - 1).bytes is not ['j'..='z']
    "and" => read_opening(tokens, at + 1) is not none or tokens.text(at + 1) is "table" | "tables"
    "plots" => false  // As in "Fig. 2 Q–Q plots".
    else => is_verb(word.text.trim_suffix("s")) and (has_several_panels or word.text.ends_with("s"))
  }
}

// "Figure S1, related to Figure 1" begins a caption, unless its sentence goes on to a verb.
fn says_related_to(tokens: Tokens, start: Int) -> Bool {
  first = if tokens.text(start) == "," { start + 1 } else { start }
  if tokens.text(first) != "related" or tokens.text(first + 1) != "to" { return false }

  for at in first..tokens.all.size {
    word = tokens.text(at)
    if word is "." | ":" | "|" and tokens.text(at - 1) is not "fig" | "figs" { break }
    if word is "is" | "was" | "has" or is_verb(word.trim_suffix("s")) { return false }
  }

  true
}

// Whether a title comes next, after any asides in brackets and panels' letters in lower case.
fn has_title(line: Str, tokens: Tokens, start: Int) -> Bool {
  var at = start
  loop {
    is_joiner = at > start and (tokens.text(at) is "," | "and" or is_dash(tokens.text(at)))
    next = if is_joiner { at + 1 } else { at }
    end = if is_small_letter(tokens, next) { next + 1 } else { skip_brackets(tokens, next) }
    if end == next { break }
    at = end
  }

  if at > start and tokens.text(at) is "." | ":" | "|" | ")" | "*" {
    return not (tokens.is_attached(at + 1) and is_small_letter(tokens, at + 1))  // As in "i.e.".
  }

  if at > start and is_small_letter(tokens, at - 1) and tokens.text(at) == "," { at += 1 }
  starts_a_title(line[tokens.all[at - 1].end..])
    and (at == start or not names_a_figure_or_table(tokens, at))
}

// With no number, "Table" can begin a panel's title, as in "Fig. 2 (a) Table of counts".
fn names_a_figure_or_table(tokens: Tokens, at: Int) -> Bool {
  opening = read_opening(tokens, at) else return false
  opening.series.noun == :figure or read_any_item(tokens, opening.end) is not none
}

fn is_small_letter(tokens: Tokens, at: Int) -> Bool {
  tokens.text(at).bytes is ['a'..='z'] and not tokens.is_capitalized(at)
}

// Skips an aside such as "(left)", if there's one here.
fn skip_brackets(tokens: Tokens, at: Int) -> Int {
  if tokens.text(at) != "(" { return at }
  length = tokens.all[at..].find_where(token => token.text == ")") else return at
  at + length + 1
}

fn is_separator(mark: Str) -> Bool { mark is "." | ":" | "|" | "*" or is_dash(mark) }

// A title's first word has a capital, a digit or a Greek letter, as "mRNA" and "β-catenin" do.
fn starts_a_title(text: Str) -> Bool {
  word = text.trim_start().cut(' ').0
  word.is_empty() or (word[0] != '(' and word.char_list().any(char => marks_a_title(char)))
}

fn marks_a_title(char: Char) -> Bool {
  // Folding makes the micro sign a mu.
  is_greek = unicode.script(unicode.fold_char(char)) == :greek
  unicode.is_upper(char) or char.is_digit() or is_greek
}
