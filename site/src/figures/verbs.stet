// The verbs that have figures as their subject, from the surest sign of a citation to the weakest.
import ./tokens { Tokens }

// A count seldom comes before one of these, so each ends a list as a stop does.
const sure_verbs = [
  "show", "illustrate", "depict", "present", "display", "compare", "summarize", "summarise", "plot",
  "demonstrate", "reveal", "give", "respectively",
]

// These can also follow a count, as in "In Fig. 2, 3 have died".
const other_verbs = [
  "are", "were", "have", "contain", "indicate", "confirm", "suggest", "support", "provide",
  "represent", "describe", "report", "highlight", "outline", "exhibit", "examine", "explore",
  "explain", "quantify", "visualize", "visualise", "establish",
]

// "List" is as often a noun, as in "Table 1 and 30 list items", or in the title of a caption. So it
// only vouches for the end of a range, and `is_verb` leaves it out.
const verbs_after_a_range = ["list"]

pub fn is_sure_verb(word: Str) -> Bool { sure_verbs.has(word) }

pub fn is_verb(word: Str) -> Bool { sure_verbs.has(word) or other_verbs.has(word) }

pub fn is_verb_only_after_a_range(word: Str) -> Bool { verbs_after_a_range.has(word) }

// After a range, this tells "Figure 1 to 3 tracks the loss" from "Table 1 to 30 rows".
pub fn is_singular_verb(tokens: Tokens, at: Int) -> Bool {
  stem = tokens.text(at).strip_suffix("s") else return false
  is_verb(stem)
    or is_verb_only_after_a_range(stem)
    or tokens.text(at + 1) is "the" | "it" | "them" | "how"
}
