// Tells an amount from a figure's number, by the word that follows it.
import ./references { Item }
import ./tokens { Tokens }
import ./verbs { is_sure_verb, is_verb }

const units = [
  "%", "°", "℃", "×", "fold", "percent", "ms", "sec", "min", "mins", "hr", "hrs", "wk", "yr",
  "seconds", "minutes", "hours", "days", "weeks", "months", "years", "nm", "mm", "cm", "km", "ng",
  "mg", "kg", "ml", "mv", "hz", "khz", "kda", "bp", "kb", "ppm", "rpm", "μm", "μg", "μl", "μs",
  "mol", "mmol", "μmol", "nmol", "kpa", "kev", "kv", "mw", "dpi", "dpf", "hpf", "lux",
]

// These can follow "See Figs. 3–5", and none is a thing to count.
const linking_words = [
  "and", "or", "but", "too", "also", "as", "on", "of", "to", "from", "by", "about", "that", "whose",
  "when", "while", "if", "here", "instead", "again", "plus", "along", "together", "panel", "inset",
  "panels", "insets", "legends", "captions", "whereas",
]

// A number that counts something is followed by a noun or a unit, and not by one of these.
const small_words = ["are", "were", "for", "in", "at", "with", "above", "below", "which", "where"]

const micro_sign = "\u{b5}"

pub fn is_small_word(word: Str) -> Bool { small_words.has(word) }

// Whether a number before this word has to be a figure's, and not an amount.
pub fn cannot_be_counted(word: Str) -> Bool {
  is_small_word(word) or is_verb(word) or word is "shows" | "clearly" | "together" | "the" | "we"
}

// Whether nothing is left here for the number before it to count.
pub fn ends_a_phrase(tokens: Tokens, at: Int) -> Bool {
  match tokens.text(at) {
    "" | ")" | "]" | ";" => true
    // These can also be in the middle of a number, such as 2.5 or 1,200.
    "." | "," | ":" => not (tokens.is_attached(at + 1) and tokens.is_number(at + 1))
    else => is_sure_verb(tokens.text(at))
  }
}

// Whether the number has a unit that can't be a panel, as in "20 min" and "3-fold".
pub fn has_unit(tokens: Tokens, item: Item) -> Bool {
  at = if tokens.text(item.number_end) == "-" { item.number_end + 1 } else { item.number_end }
  word = tokens.all.get(at) else return false

  // "MS" and "ML" aren't units.
  if item.has_prefix or (word.is_capitalized and word.text != "hz") { return false }
  units.has(word.text.replace(micro_sign, "μ"))
}

// Whether the number has one letter that could as well be a unit as a panel, as in "24h".
pub fn may_have_unit(tokens: Tokens, item: Item) -> Bool {
  letter = tokens.all.get(item.number_end) else return false

  // The n of "24h, n = 5" has been read as a second panel.
  is_alone = item.loose_end == item.number_end + 1 or tokens.text(item.loose_end) is "=" | "<"
  is_unit = match letter.text.bytes {
    ['c'] => letter.is_capitalized and item.figure.number >= 20
    ['d' | 'g' | 'h'] => not letter.is_capitalized
    ['j'..='z'] => true
    else => false
  }

  is_unit and is_alone and not item.has_prefix
}

// Whether a range starts at a panel whose letter is no unit, as "5a–12d" does.
pub fn starts_at_a_panel(tokens: Tokens, from: Item, to: Item) -> Bool {
  letter = tokens.text(from.number_end)
  is_set_apart = from.loose_end == from.number_end + 1 and letter.bytes is ['a'..='z']
  if not (from.has_panels or is_set_apart) or may_have_unit(tokens, from) { return false }

  // The letters of "1e-5", "5 A–10 A", "4C–37C" and "2D–3D" may not be panels at all.
  if letter == "e" and tokens.text(from.end) == "-" and not to.has_letters() { return false }
  letter != tokens.text(to.number_end)
    or (from.has_panels and not (tokens.is_capitalized(from.number_end) and letter is "c" | "d"))
}

// Whether the number counts or measures what follows it, as in "20 cells" and "5 h". The verb in
// "Figs. 3–5 track it" has a plural subject, so it doesn't end like a plural noun. Nor has it a
// capital, as "Gy" has.
pub fn is_count(tokens: Tokens, item: Item) -> Bool {
  word = tokens.text(item.end)
  if linking_words.has(word) { return false }

  is_plural = word.size > 3 and word.ends_with("s") and word.bytes is not [.., 's' | 'u' | 'i', 's']
  is_plural
    or tokens.is_capitalized(item.end)
    or word is "mice" | "fish" | "men" | "women" | "children" | "people" | "larvae" | "nuclei"
    or (not item.has_panels and may_have_unit(tokens, item))
}

// Whether what follows the number can't be what it counts, as in "3–5 too" and "3–5 showing it".
pub fn stands_alone(tokens: Tokens, item: Item) -> Bool {
  word = tokens.text(item.end)
  item.has_panels or linking_words.has(word) or word.ends_with("ing") or word is "[" | "—"
}
