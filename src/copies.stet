// Two headlines are copies of one if they differ only in stray spacing.
import ./count

table Gap    | text: Str {
  closed     | ""
  space      | " "
  line_break | "\n"
}

// Returns the headline with no stray spacing, which is the same for all of its copies.
//
// Don't judge this in place of what was typed. It may be shorter, and may rejoin a word that's
// broken at its hyphen.
pub fn tidy(headline: Str) -> Text {
  var tidied = "", gap = Gap.closed
  for char in headline.char_list() {
    if char == '\n' {
      gap = :line_break
    } else if count.is_space(char) {
      if gap is :closed { gap = :space }
    } else {
      if not tidied.is_empty() { tidied.add(gap.text) }
      tidied.push_char(char)
      gap = :closed
    }
  }

  tidied
}
