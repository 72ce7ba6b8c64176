// Finds brackets and quote marks, and tells those from a word's own apostrophe by where that is.
import unicode
import ./words { Word }

// A bracket, or any quote mark that can't also be an apostrophe.
pub fn is_paired(char: Char) -> Bool {
  is_quote(char)
    or char is '(' | ')' | '[' | ']' | '{' | '}' | '<' | '>' | '`'
    or unicode.category(char) is :open_punctuation | :close_punctuation
}

fn is_quote(char: Char) -> Bool {
  char is '"' | '“' | '”' | '„' | '«' | '»' | '‹' | '›' | '\u{ff02}'
}

// Says whether the text closes each bracket that it opens, and has its double quotes in pairs.
pub fn is_balanced(text: Str) -> Bool {
  chars = text.char_list()
  kinds = chars.filter(char => not is_quote(char)).map(char => unicode.category(char))
  chars.count(char => is_quote(char)) % 2 == 0
    and kinds.count(kind => kind is :open_punctuation)
      == kinds.count(kind => kind is :close_punctuation)
}

// `may_own` is just after an s, so it may be a plural's. One that's `alone` touches no word.
type Role = opens | closes | may_own | alone

// An apostrophe that isn't inside a word or an 's. `word` is the position of the word it touches.
pub type Apostrophe { at: Size, role: Role, word: Size? }

fn Apostrophe.is_placed_as(self, other: Apostrophe) -> Bool {
  @word == other.word and (@role is :opens) == (other.role is :opens)
}

fn loose_apostrophes(text: Str, found: [Word]) -> List<Apostrophe> {
  var loose = List<Apostrophe>(), from: Size = 0, next: Size = 0
  while from < text.size {
    to = words.next_gap(text, from)
    word: Size? = if found.get(next) is some(ahead) and ahead.start < to { next } else { none }
    for at in from..to {
      if apostrophe_size(text, at) == 0 { continue }
      role = if word is none { some(Role.alone) } else { role_beside(found[next], text, at) }
      if role is some(known) { loose.push(Apostrophe { at, role: known, word }) }
    }

    if word is not none { next += 1 }
    from = to + 1
  }

  loose
}

// Returns none if the apostrophe is part of the word, as in "won't", "cat's" and "'90s".
fn role_beside(word: Word, text: Str, at: Size) -> Role? {
  if at < word.start {
    is_clipped = word.key.bytes is ['0'..='9', '0', 's'] or word.key[..] is "em" | "til" | "tis"
    return if is_clipped and at + apostrophe_size(text, at) == word.start { none } else { :opens }
  }

  if at < word.end or words.is_owners_s(text, at + apostrophe_size(text, at)) { return none }
  if at == word.end and word.key.ends_with("s") { :may_own } else { :closes }
}

// Returns 0 if no apostrophe starts at this byte.
fn apostrophe_size(text: Str, at: Size) -> Size {
  if words.char_at(text, at) is some(char) and words.is_apostrophe(char) {
    char.utf8_size()
  } else {
    0
  }
}

// Where a text's single quotes open and close, in bytes, and how many of them never close.
pub data Quotes { positions: Set<Size>, unclosed: Size }

// `found` has the text's words. A quote ends at the first apostrophe that could close it, unless
// that could be a plural's and a later one couldn't, as in "'Kids' ward' shut".
pub fn Quotes.new(text: Str, found: [Word]) -> Quotes {
  var marks = List<Size>(), open = List<Size>(), is_in_doubt = false
  for mark in loose_apostrophes(text, found) {
    if mark.role is :opens or (mark.role is :alone and open.is_empty()) {
      open.push(mark.at)
    } else if open.pop() is none {
      // The last word owns nothing.
      could_own = mark.role is :may_own and mark.word != found.size - 1
      if could_own or not is_in_doubt { continue }
      _ = marks.pop()
    }

    marks.push(mark.at)
    is_in_doubt = mark.role is :may_own
  }

  Quotes { positions: Set.of(marks), unclosed: open.size }
}

// Returns the quote marks in a phrase that's at byte `start` of the text.
pub fn Quotes.inside(self, phrase: Str, start: Size) -> List<Apostrophe> {
  loose_apostrophes(phrase, words.read(phrase))
    .filter(mark => Size.of(start + mark.at) is some(at) and @positions.has(at))
}

// Says whether a listed phrase has an apostrophe in the place of each of these.
pub fn has_all(listed: Str, marks: [Apostrophe]) -> Bool {
  own = loose_apostrophes(listed, words.read(listed))
  marks.all(mark => own.any(other => mark.is_placed_as(other)))
}

// Returns where the word ends, if its own 's or final apostrophe is counted as part of it.
pub fn end_with_ending(word: Word, text: Str, quotes: Quotes) -> Size {
  require word.end <= text.size and text.is_boundary(word.end)
  claim word.end <= result <= text.size and text.is_boundary(result)

  var end = word.end, is_past_pause = false
  for at in word.end..words.next_gap(text, word.end) {
    char = words.char_at(text, at) else continue
    is_own = words.is_apostrophe(char) and not is_past_pause and not quotes.positions.has(at)
    if is_own or words.is_owners_s(text, at) { end = at + char.utf8_size() }
    if char is ',' | ';' | ':' | '!' | '?' { is_past_pause = true }
  }

  end
}

// Says whether the text's last word has an 's or an apostrophe of its own.
pub fn has_ending(text: Str) -> Bool {
  found = words.read(text)
  found.last() is some(last) and end_with_ending(last, text, Quotes(text, found)) > last.end
}
