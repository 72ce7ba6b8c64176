// Reads a headline as words, and finds accepted words and phrases among them.
import unicode

pub data Word {
  // What the word is compared by: in lower case, and without the punctuation around it or an 's.
  key: Text,
  // The line that it starts on.
  line: Size,
  // Where the part that the key stands for is in the whole headline, in bytes.
  start: Size,
  end: Size,
}

// A word or a phrase from a teacher's list. `text` is how the teacher spelled it.
pub data Term { text: Text, keys: List<Text> } where not keys.is_empty()

// The word is in the headline where it says, and hasn't been cut out of a longer one: a gap lies
// between it and every other letter, except for the s of its 's.
pub spec fn Word.is_whole_in(self, headline: Str) -> Bool {
  @start < @end <= headline.size
    and headline.is_boundary(@start)
    and headline.is_boundary(@end)
    and @line == breaks_before(headline, @start)
    and every at in @start..@end { not is_gap_at(headline, at) }
    and every at in 0..@start {
      if is_letter_at(headline, at) { has_gap(headline, at, @start) }
    }
    and every at in @end..headline.size {
      if is_letter_at(headline, at) { has_gap(headline, @end, at) or is_owners_s(headline, at) }
    }
}

// The word starts with a letter or a number's sign, and ends with a letter.
spec fn Word.is_trimmed_in(self, headline: Str) -> Bool {
  (is_letter_at(headline, @start) or @has_sign_in(headline)) and any last in @start..@end {
    is_letter_at(headline, last) and every at in last + 1..@end { not headline.is_boundary(at) }
  }
}

spec fn Word.has_sign_in(self, headline: Str) -> Bool {
  any first in @start..min(@start + max_sign_bytes + 1, @end) {
    is_amount_at(headline, first) and every at in @start..first { not is_letter_at(headline, at) }
  }
}

spec fn has_gap(headline: Str, from: Int, to: Int) -> Bool {
  any at in max(from, 0)..min(to, headline.size) { is_gap_at(headline, at) }
}

pub spec fn breaks_before(headline: [u8], at: Int) -> Int {
  headline[..at.clamp(0, headline.size)].count(byte => byte == '\n')
}

pub fn read(headline: Str) -> List<Word> {
  claim every word in result { word.is_whole_in(headline) and word.is_trimmed_in(headline) }
  claim every word in result { word.key == key_of(headline[word.start..word.end]) }

  // No word is left out or out of turn, so a phrase can't be found with a word in its midst.
  claim every at in 0..headline.size {
    if is_letter_at(headline, at) and not is_owners_s(headline, at) {
      any word in result { word.start <= at < word.end }
    }
  }

  claim every i in 0..result.size, later in i + 1..result.size {
    result[i].end < result[later].start
  }

  var found = List<Word>(), from: Size = 0, line: Size = 0
  while from < headline.size {
    // `from` is just past a gap's first byte. The rest of a wider gap is skipped as punctuation is.
    invariant from == 0 or from > headline.size or is_gap_at(headline, from - 1)
    invariant every word in found { word.end < from and word.is_whole_in(headline) }
    invariant every word in found { word.key == key_of(headline[word.start..word.end]) }

    to = next_gap(headline, from)
    if word_in(headline, from, to, line) is some(word) { found.push(word) }
    line += headline.bytes[from..min(to + 1, headline.size)].count(byte => byte == '\n')
    from = to + 1
  }

  found
}

pub fn next_gap(headline: Str, from: Size) -> Size {
  require from <= headline.size
  claim from <= result <= headline.size
  claim result == headline.size or is_gap_at(headline, result)
  claim every at in from..result { not is_gap_at(headline, at) }

  for at in from..headline.size {
    if is_gap_at(headline, at) { return at }
  }

  headline.size
}

// Returns the word between two neighboring gaps, or none if there's only punctuation there. `line`
// is the one that `from` is on.
fn word_in(headline: Str, from: Size, to: Size, line: Size) -> Word? {
  proved require from <= to <= headline.size and line == breaks_before(headline, from)
  proved require from == 0 or is_gap_at(headline, from - 1)
  proved require to == headline.size or is_gap_at(headline, to)
  proved require every at in from..to { not is_gap_at(headline, at) }
  claim (result is none) == every at in from..to { not is_letter_at(headline, at) }
  claim if result is some(word) { from <= word.start and word.end <= to }
  claim if result is some(word) { word.is_whole_in(headline) }
  claim if result is some(word) { word.is_trimmed_in(headline) }
  claim if result is some(word) { word.key == key_of(headline[word.start..word.end]) }
  claim if result is some(word) {
    every at in from..to {
      if is_letter_at(headline, at) { word.start <= at < word.end or is_owners_s(headline, at) }
    }
  }

  first = try first_letter(headline, from, to)
  var last = last_letter(headline, first, to)
  if last > first and is_owners_s(headline, last) { last = last_letter(headline, first, last) }

  start = first - if is_amount_at(headline, first) { sign_size(headline, first) } else { 0 }
  end = last + (char_at(headline, last) else panic("a letter is there")).utf8_size()

  prove every at in end..to {
    if is_letter_at(headline, at) { is_owners_s(headline, at) }
  }

  prove to == headline.size or not is_letter_at(headline, to)
  Word {
    key: key_of(headline[start..end]),
    line: line + headline.bytes[from..start].count(byte => byte == '\n'),
    start,
    end,
  }
}

fn first_letter(headline: Str, from: Size, to: Size) -> Size? {
  claim if result is some(first) { from <= first < to and is_letter_at(headline, first) }
  claim every at in from..(result else to) { not is_letter_at(headline, at) }

  for at in from..to {
    if is_letter_at(headline, at) { return at }
  }

  none
}

fn last_letter(headline: Str, first: Size, to: Size) -> Size {
  proved require first < to and is_letter_at(headline, first)
  claim first <= result < to and is_letter_at(headline, result)
  claim every at in result + 1..to { not is_letter_at(headline, at) }

  for at in reverse first..to {
    if is_letter_at(headline, at) { return at }
  }

  first
}

// Returns none if no character starts at this byte.
pub fn char_at(headline: Str, at: Int) -> Char? {
  claim (result is not none) == (0 <= at < headline.size and headline.is_boundary(at))
  claim if result is some(char) {
    headline.is_boundary(at + char.utf8_size())
      and every inside in at + 1..at + char.utf8_size() { not headline.is_boundary(inside) }
  }

  var rest = try headline.slice(at, headline.size)
  rest.next_char()
}

// Words end at spaces, line breaks, long dashes and rows of hyphens. A single hyphen, or the comma
// in 1,200, doesn't end one.
fn is_gap_at(headline: Str, at: Size) -> Bool {
  claim if result { at < headline.size and headline.is_boundary(at) }
  claim if headline.get(at) is some('!'..='~') and headline.get(at) != '-' { not result }

  // A hyphen ends a word just when there's another beside it.
  claim if is_hyphen_mark(char_at(headline, at)) {
    result
      == (is_hyphen_mark(char_before(headline, at))
        or is_hyphen_mark(char_at(headline, at + (char_at(headline, at)?.utf8_size() else 0))))
  }

  claim if headline.get(at) == ' ' { result }
  claim if headline.get(at) == '\n' and not result { is_hyphen_mark(char_before(headline, at)) }

  char = char_at(headline, at) else return false
  if is_hyphen(char) {
    return hyphen_size(headline, at) > 0
      or (char_at(headline, at + char.utf8_size()) is some(next) and is_hyphen(next))
  }

  is_blank_or_dash(char) and not (char == '\n' and ends_in_hyphen(headline[..at]))
}

// Claims use this, so keep it apart from `is_hyphen`.
spec fn is_hyphen_mark(char: Char?) -> Bool {
  char is some('-' | '\u{2010}' | '\u{2011}' | '–' | '−')
}

fn is_blank_or_dash(char: Char) -> Bool { char.is_space() or char == '—' }

// A hyphenated word is still one word if its line ends at the hyphen.
pub fn ends_in_hyphen(line: Str) -> Bool {
  size = hyphen_size(line, line.size)
  size > 0
    and char_before(line, line.size - size) is some(char)
    and not is_hyphen(char)
    and not is_blank_or_dash(char)
}

// Returns the size of the hyphen that's just before this byte, or 0 if there's none.
fn hyphen_size(headline: Str, at: Int) -> Size {
  if char_before(headline, at) is some(char) and is_hyphen(char) { char.utf8_size() } else { 0 }
}

// A word processor has several forms for each of these two keys.
fn is_hyphen(char: Char) -> Bool { char is '-' | '\u{2010}' | '\u{2011}' | '–' | '−' }
pub fn is_apostrophe(char: Char) -> Bool { char is '\'' | '‘' | '’' }

// Returns the character that ends just before this byte, if one does.
fn char_before(headline: Str, at: Int) -> Char? {
  claim if result is some(char) { result == char_at(headline, at - char.utf8_size()) }

  var before = try headline.slice(0, at)
  before.next_back()
}

// A digit, % or a currency symbol counts as a letter here.
fn is_letter_at(headline: Str, at: Size) -> Bool {
  claim if headline.get(at) is some(byte) and byte is ' '..='~' {
    result == (byte is 'a'..='z' | 'A'..='Z' | '0'..='9' | '$' | '%')
  }

  char = char_at(headline, at) else return false
  if is_blank_or_dash(char) or is_hyphen(char) { return false }
  char is '%'
    or unicode.category(char) is :currency_symbol
    or not unicode.is_punctuation_or_symbol(char)
}

pub fn is_owners_s(headline: Str, at: Size) -> Bool {
  headline.get(at) is some('s' | 'S')
    and char_before(headline, at) is some(char)
    and is_apostrophe(char)
}

fn is_amount_at(headline: Str, at: Size) -> Bool {
  char_at(headline, at) is some(char)
    and (char.is_digit() or unicode.category(char) is :currency_symbol)
}

// The longest sign is "−.".
const max_sign_bytes = 4

// Neither -5 nor .5 is the number 5. A mark that's doubled, as in ...5, is only punctuation.
fn sign_size(headline: Str, amount: Size) -> Size {
  claim result <= min(amount, max_sign_bytes)

  if char_before(headline, amount) == '.' {
    if char_before(headline, amount - 1) == '.' { return 0 }
    return minus_size(headline, amount - 1) + 1
  }

  minus_size(headline, amount)
}

// Like `hyphen_size`, but the last hyphen of a dash isn't a minus.
fn minus_size(headline: Str, at: Int) -> Size {
  size = hyphen_size(headline, at)
  if hyphen_size(headline, at - size) > 0 { 0 } else { size }
}

fn key_of(spelling: Str) -> Text {
  unicode.name_key(in_keyboard_forms(spelling).replace("\n", ""))
}

// Returns the text with the keyboard's hyphen and apostrophe in place of any other.
pub fn in_keyboard_forms(text: Str) -> Text {
  var plain = ""
  for char in text.chars {
    match char {
      _ if is_apostrophe(char) => plain.push('\'')
      _ if is_hyphen(char) => plain.push('-')
      else => plain.push_char(char)
    }
  }

  plain
}

pub fn without_accents(text: Str) -> Text {
  var bare = ""
  for char in unicode.nfd(text).chars {
    if unicode.category(char) is not :nonspacing_mark { bare.push_char(char) }
  }

  bare
}

// Returns none if `text` has no word in it.
pub fn Term.read(text: Str) -> Term? {
  keys = read(text).map(word => word.key)
  if keys.is_empty() { return none }
  Term { text: unicode.words(text).join(" "), keys }
}

// Returns a run of a headline's words as a term. Their keys are kept, since a word that's taken out
// of its headline may not read the same.
pub fn Term.of_run(headline: Str, run: [Word]) -> Term {
  require not run.is_empty()
  claim result.stands_at(run, 0) and result.keys.size == run.size

  spellings = run.map(word => headline[word.start..word.end].replace("\n", ""))
  Term { text: spellings.join(" "), keys: run.map(word => word.key) }
}

pub spec fn Term.stands_at(self, words: [Word], at: Int) -> Bool {
  0 <= at <= words.size - @keys.size and every i in 0..@keys.size { words[at + i].key == @keys[i] }
}

pub spec fn Term.stands_in(self, words: [Word]) -> Bool {
  any at in 0..words.size { @stands_at(words, at) }
}

pub fn Term.is_at(self, words: [Word], at: Size) -> Bool {
  claim result == @stands_at(words, at)

  if at > words.size - @keys.size { return false }
  for i, key in @keys {
    if words[at + i].key != key { return false }
  }

  true
}

// A phrase may run on from one line to the next.
pub fn Term.is_in(self, words: [Word]) -> Bool {
  claim result == @stands_in(words)

  for at in 0..words.size {
    if @is_at(words, at) { return true }
  }

  false
}

// A listed phrase has words both before `next` and from there on.
pub spec fn is_inside_phrase(lists: [List<Term>], words: [Word], next: Int) -> Bool {
  any terms in lists, term in terms, start in 0..next {
    next < start + term.keys.size and term.stands_at(words, start)
  }
}

pub fn splits_a_phrase(lists: [List<Term>], words: [Word], next: Size) -> Bool {
  claim result == is_inside_phrase(lists, words, next)

  lists.any(terms => terms.any(term => term.runs_across(words, next)))
}

fn Term.runs_across(self, words: [Word], next: Size) -> Bool {
  claim result == any start in 0..next { next < start + @keys.size and @stands_at(words, start) }

  for start in max(next - @keys.size + 1, 0)..next {
    if @is_at(words, start) { return true }
  }

  false
}
