// Finds brackets and quote marks, and tells those from a word's own apostrophe by where that is.
import unicode
import ./words { Word }

// A bracket, or any quote mark that can't also be an apostrophe.
pub fn is_paired(char: Char) -> Bool {
  is_quote(char)
    or char is '(' | ')' | '[' | ']' | '{' | '}' | '<' | '>' | '`'
    or unicode.category(char) is :open_punctuation | :close_punctuation
}

fn is_quote(char: Char) -> Bool {
  char is '"' | '“' | '”' | '„' | '«' | '»' | '‹' | '›' | '\u{ff02}'
}

// Says whether the text closes each bracket that it opens, and has its double quotes in pairs.
pub fn is_balanced(text: Str) -> Bool {
  chars = text.char_list()
  kinds = chars.filter(char => not is_quote(char)).map(char => unicode.category(char))
  chars.count(char => is_quote(char)) % 2 == 0
    and kinds.count(kind => kind is :open_punctuation)
      == kinds.count(kind => kind is :close_punctuation)
}

// `may_own` is just after an s, so it may be a plural's. One that's `alone` touches no word.
type Role = opens | closes | may_own | alone

// An apostrophe that isn't inside a word or an 's. `word` is the position of the word it touches.
pub type Apostrophe { at: Size, role: Role, word: Size? }

fn Apostrophe.is_placed_as(self, other: Apostrophe) -> Bool {
  @word == other.word and (@role is :opens) == (other.role is :opens)
}

fn loose_apostrophes(text: Str, found: [Word]) -> List<Apostrophe> {
  var loose = List<Apostrophe>(), from: Size = 0, next: Size = 0
  while from < text.size {
    to = words.next_gap(text, from)
    word: Size? = if found.get(next) is some(ahead) and ahead.start < to { next } else { none }
    for at in from..to {
      if apostrophe_size(text, at) == 0 { continue }
      role = if word is none { some(Role.alone) } else { role_beside(found[next], text, at) }
      if role is some(known) { loose.push(Apostrophe { at, role: known, word }) }
    }

    if word is not none { next += 1 }
    from = to + 1
  }

  loose
}

// Returns none if the apostrophe is part of the word, as in "won't", "cat's" and "'90s".
fn role_beside(word: Word, text: Str, at: Size) -> Role? {
  if at < word.start {
    is_clipped = word.key.bytes is ['0'..='9', '0', 's'] or word.key[..] is "em" | "til" | "tis"
    return if is_clipped and at + apostrophe_size(text, at) == word.start { none } else { :opens }
  }

  if at < word.end or words.is_owners_s(text, at + apostrophe_size(text, at)) { return none }
  if at == word.end and word.key.ends_with("s") { :may_own } else { :closes }
}

// Returns 0 if no apostrophe starts at this byte.
fn apostrophe_size(text: Str, at: Size) -> Size {
  if words.char_at(text, at) is some(char) and words.is_apostrophe(char) {
    char.utf8_size()
  } else {
    0
  }
}

// `positions` has the byte of each apostrophe that opens or closes a single quote in a text.
// `unclosed` counts the quotes that never close.
//
// Swaps go by this. The remarks on breaks have their own test, `breaks.is_quote_open`, which
// doesn't always agree with it.
pub data Quotes { positions: Set<Size>, unclosed: Size }

// `found` has the text's words. A quote ends at the first apostrophe that could close it. But if
// that could be a plural's, it's in doubt, and gives way to a later one that couldn't be. So in
// "'Kids' ward' shut", the quote first ends after "Kids", and then after "ward" instead.
pub fn Quotes.new(text: Str, found: [Word]) -> Quotes {
  var positions = Set<Size>(), unclosed: Size = 0, doubtful_end: Size? = none
  for apostrophe in loose_apostrophes(text, found) {
    // The last word owns nothing.
    could_own = apostrophe.role is :may_own and apostrophe.word != found.size - 1
    if apostrophe.role is :opens or (apostrophe.role is :alone and unclosed == 0) {
      unclosed += 1
    } else if unclosed > 0 {
      unclosed -= 1
    } else if doubtful_end is some(plurals) and not could_own {
      _ = positions.swap_remove(plurals)
    } else {
      continue  // It has no quote to close, so it's the word's own.
    }

    _ = positions.add(apostrophe.at)
    doubtful_end = if apostrophe.role is :may_own { apostrophe.at } else { none }
  }

  Quotes { positions, unclosed }
}

// Returns the quote marks in a phrase that's at byte `start` of the text.
pub fn Quotes.inside(self, phrase: Str, start: Size) -> List<Apostrophe> {
  loose_apostrophes(phrase, words.read(phrase))
    .filter(apostrophe => Size.of(start + apostrophe.at) is some(at) and @positions.has(at))
}

// Says whether a listed phrase has an apostrophe in the place of each of these.
pub fn has_all(listed: Str, wanted: [Apostrophe]) -> Bool {
  own = loose_apostrophes(listed, words.read(listed))
  wanted.all(apostrophe => own.any(other => apostrophe.is_placed_as(other)))
}

// Returns where the word ends, if its own 's or final apostrophe is counted as part of it.
pub fn end_with_ending(word: Word, text: Str, quotes: Quotes) -> Size {
  require word.end <= text.size and text.is_boundary(word.end)
  claim word.end <= result <= text.size and text.is_boundary(result)

  var end = word.end, is_past_pause = false
  for at in word.end..words.next_gap(text, word.end) {
    char = words.char_at(text, at) else continue
    is_own = words.is_apostrophe(char) and not is_past_pause and not quotes.positions.has(at)
    if is_own or words.is_owners_s(text, at) { end = at + char.utf8_size() }
    if char is ',' | ';' | ':' | '!' | '?' { is_past_pause = true }
  }

  end
}

// Says whether the text's last word has an 's or an apostrophe of its own.
pub fn has_ending(text: Str) -> Bool {
  found = words.read(text)
  found.last() is some(last) and end_with_ending(last, text, Quotes(text, found)) > last.end
}
