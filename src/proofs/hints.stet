// Why `proposals` may pass over a swap by the counts of its words, without building its line.
part of hints

proof fn a_mend_saves_enough(hint: Hint, item: Story, headline: Str) {
  claim if hint.is_as_shown(headline) and hint.mends(item, headline) {
    hint.saves(count.exact_halves(story.lines(headline)[hint.line]) - item.width_halves)
  }

  if hint.is_as_shown(headline) and hint.mends(item, headline) {
    (before, after) = (headline.bytes[..hint.start], headline.bytes[hint.start + hint.from.size..])
    prove headline == before + hint.from + after
    same_breaks(before, hint.from, hint.to, after)
    line_around(before, hint.from, after)
    line_around(before, hint.to, after)
    (left, right) = (before.parts('\n')[hint.line], after.parts('\n')[0])
    prove story.lines(headline)[hint.line] == left + hint.from + right
    prove story.lines(hint.headline)[hint.line] == left + hint.to + right
    pieces_are_text(left, hint.from, right)
    count.counts_add_up(left, hint.from, left + hint.from)
    count.counts_add_up(left + hint.from, right, story.lines(headline)[hint.line])
    count.counts_add_up(left, hint.to, left + hint.to)
    count.counts_add_up(left + hint.to, right, story.lines(hint.headline)[hint.line])
  }
}

proof fn line_around(before: [u8], middle: [u8], after: [u8]) {
  require not middle.has('\n')

  spec line = before.count(byte => byte == '\n')
  claim line < before.parts('\n').size and line < (before + middle + after).parts('\n').size
  claim (before + middle + after).parts('\n')[line]
    == before.parts('\n')[line] + middle + after.parts('\n')[0]
}

proof fn same_breaks(before: [u8], from: [u8], to: [u8], after: [u8]) {
  require not from.has('\n')
  require (before + from + after).count(byte => byte == '\n')
    == (before + to + after).count(byte => byte == '\n')
  claim not to.has('\n')
}

proof fn pieces_are_text(left: [u8], middle: Str, right: [u8]) {
  require middle.size > 0 and is_utf8(left + middle + right)
  claim is_utf8(left) and is_utf8(right)

  whole = left + middle + right
  utf8_match(whole, middle, left.size)
}
