// Two headlines are copies of one if they differ only in stray spacing or invisible characters.
import unicode
import ./unseen

table Gap    | text: Str {
  closed     | ""
  space      | " "
  line_break | "\n"
}

// This is all of Unicode's white space.
spec fn is_spacing(char: Char) -> Bool {
  char is '\t'..='\r' | ' ' | '\u{85}' | '\u{a0}' | '\u{1680}' | '\u{2000}'..='\u{200a}'
    or char is '\u{2028}' | '\u{2029}' | '\u{202f}' | '\u{205f}' | '\u{3000}'
}

// Claims use this, so keep it apart from `unseen.is_unseen`.
spec fn is_invisible(char: Char) -> Bool {
  unicode.is_default_ignorable(char) and char != '\u{200c}' and char != '\u{200d}'
}

// The gap that the spacing at the end of these characters makes.
spec fn gap_after(chars: [Char]) -> Gap {
  last = chars.last() else return :closed
  if is_invisible(last) { return gap_after(chars[..chars.size - 1]) }
  if not is_spacing(last) { return :closed }
  if last == '\n' or gap_after(chars[..chars.size - 1]) is :line_break {
    :line_break
  } else {
    :space
  }
}

// Each character that shows, with the gap between it and the one before.
spec fn glyphs(chars: [Char]) -> [(Gap, Char)] {
  claim result.map(glyph => glyph.1)
    == chars.filter(char => not is_spacing(char) and not is_invisible(char))

  last = chars.last() else return []
  before = chars[..chars.size - 1]
  if is_spacing(last) or is_invisible(last) { return glyphs(before) }
  glyphs(before) + [(if glyphs(before).is_empty() { Gap.closed } else { gap_after(before) }, last)]
}

pub spec fn are_copies(first: Str, second: Str) -> Bool {
  glyphs(first.char_list()) == glyphs(second.char_list())
}

spec fn set_out(shown: [(Gap, Char)]) -> [u8] {
  (gap, char) = shown.last() else return []
  set_out(shown[..shown.size - 1]) + gap.text.bytes + "{char}".bytes
}

pub proof fn tidy_tells_copies(first: Str, second: Str) {
  claim (tidy(first) == tidy(second)) == are_copies(first, second)
}

// Any run of spacing can be put for another, so long as a gap stays a gap and a line break stays a
// line break. At either end of the headline, even that doesn't matter.
pub proof fn stray_spacing_is_ignored(start: [Char], one: [Char], other: [Char], rest: [Char]) {
  require every char in one { is_spacing(char) }
  require every char in other { is_spacing(char) }
  require start.is_empty()
    or rest.is_empty()
    or (one.is_empty() == other.is_empty() and one.has('\n') == other.has('\n'))
  claim glyphs(start + one + rest) == glyphs(start + other + rest)

  only_widens(start, one)
  only_widens(start, other)
  if not rest.is_empty() { go_on_alike(start + one, start + other, rest) }
}

pub proof fn invisible_characters_are_ignored(start: [Char], char: Char, rest: [Char]) {
  require is_invisible(char)
  claim glyphs(start + [char] + rest) == glyphs(start + rest)

  go_on_alike(start + [char], start, rest)
}

proof fn only_widens(start: [Char], run: [Char]) {
  require every char in run { is_spacing(char) }
  claim glyphs(start + run) == glyphs(start)
  claim if not run.is_empty() {
    gap_after(start + run)
      == if run.has('\n') or gap_after(start) is :line_break { Gap.line_break } else { Gap.space }
  }

  if not run.is_empty() { only_widens(start, run[..run.size - 1]) }
}

proof fn go_on_alike(one: [Char], other: [Char], rest: [Char]) {
  require glyphs(one) == glyphs(other)
  require glyphs(one).is_empty() or gap_after(one) == gap_after(other)
  claim glyphs(one + rest) == glyphs(other + rest)
  claim glyphs(one + rest).is_empty() or gap_after(one + rest) == gap_after(other + rest)

  if not rest.is_empty() { go_on_alike(one, other, rest[..rest.size - 1]) }
}

// Returns the headline with no stray spacing, which is the same for all of its copies.
//
// Don't judge this in place of what was typed. It may be shorter, and may rejoin a word that's
// broken at its hyphen.
pub fn tidy(headline: Str) -> Text {
  claim result.bytes == set_out(glyphs(headline.char_list()))
  claim glyphs(result.char_list()) == glyphs(headline.char_list())

  chars = headline.char_list()
  var tidied = "", gap = Gap.closed
  for done, char in chars {
    invariant gap == gap_after(chars[..done])
    invariant tidied.is_empty() == glyphs(chars[..done]).is_empty()
    invariant tidied.bytes == set_out(glyphs(chars[..done]))
    invariant glyphs(tidied.char_list()) == glyphs(chars[..done])
      and gap_after(tidied.char_list()) is :closed

    if char == '\n' {
      gap = :line_break
    } else if char.is_space() {
      if gap is :closed { gap = :space }
    } else if not unseen.is_unseen(char) {
      if not tidied.is_empty() { tidied.add(gap.text) }
      tidied.push_char(char)
      gap = :closed
    }
  }

  tidied
}
