// Knows the "continued" of a caption or a table that goes on. It answers two questions. The first
// is strict, since a wrong yes would hide a sentence's citation. The second is asked of what's
// already a caption, so it can allow more words.
import ../figures/tokens { Tokens }

// Whether the words after a name make its line a caption, though it has no stop and no title. This
// tells "Table 1 continued" from "Table 1 continued the trend".
pub fn only_says_continued(words: Str) -> Bool {
  is_continued(words.trim_end_chars(ascii_set(".:*")).lower_ascii())
}

// Whether a caption's text goes on from an earlier caption. This tells "(continued)" and "Continued
// on next page" from the title "Continued growth".
pub fn opens_with_continued(text: Str) -> Bool {
  tokens = Tokens(text.trim_prefix("(").first_chars(20))
  is_continued(tokens.text(0))
    and tokens.text(1) is "" | "." | ":" | "(" | ")" | "*" | "'" | "’" | "on" | "from"
}

fn is_continued(word: Str) -> Bool { word is "continued" | "cont" | "contd" | "cont'd" | "cont’d" }
