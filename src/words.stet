// Reads a headline as words, and finds accepted words and phrases among them.
import unicode

pub data Word {
  // What the word is compared by: in lower case, and without the punctuation around it or an 's.
  key: Text,
  // The line that it starts on.
  line: Size,
  // Where the part that the key stands for is in the whole headline, in bytes.
  start: Size,
  end: Size,
}

// A word or a phrase from a teacher's list. `text` is how the teacher spelled it.
pub data Term { text: Text, keys: List<Text> } where not keys.is_empty()

pub fn read(headline: Str) -> List<Word> {
  var found = List<Word>(), line: Size = 0, start: Size = 0, start_line: Size = 0
  for (at, char) in unicode.char_indices("{headline}\n") {
    if char == '\n' { line += 1 }
    if not is_blank_or_dash(char) or is_break_in_word(headline, at) { continue }
    if word_in(headline[start..at], start_line, start) is some(word) { found.push(word) }
    (start, start_line) = (at + char.utf8_size(), line)
  }

  found
}

// Words end at spaces, line breaks and long dashes. A hyphen, or the comma in 1,200, doesn't end
// one.
fn is_blank_or_dash(char: Char) -> Bool { char.is_space() or char == '—' }

// A hyphenated word is still one word if its line ends at the hyphen.
fn is_break_in_word(headline: Str, at: Size) -> Bool {
  if headline.get(at) != '\n' { return false }
  var before = headline[..at].strip_suffix("-") else return false
  before.next_back() is some(char) and char != '-' and not is_blank_or_dash(char)
}

// Returns none if `token` is only punctuation.
fn word_in(token: Str, line: Size, offset: Size) -> Word? {
  (opening, rest) = unicode.split_prefix_where(token, char => not is_significant(char))
  if rest.is_empty() { return none }

  // The second trim is for a word such as U.S.'s.
  body = without_closing(without_possessive(without_closing(rest)))
  start = if is_amount(body) { without_sign(opening).size } else { opening.size }
  end = opening.size + body.size
  Word {
    key: key_of(token[start..end]),
    line: line + token[..start].count("\n"),
    start: offset + start,
    end: offset + end,
  }
}

fn key_of(spelling: Str) -> Text {
  var plain = ""
  for char in spelling.chars {
    match char {
      '’' => plain.push('\'')
      '−' | '–' => plain.push('-')
      '\n' => {}
      else => plain.push_char(char)
    }
  }

  unicode.name_key(plain)
}

fn is_amount(body: Str) -> Bool {
  body.chars.first() is some(char)
    and (char.is_digit() or unicode.category(char) is :currency_symbol)
}

// Neither -5 nor .5 is the number 5. A mark that's doubled, as in ...5, is only punctuation.
fn without_sign(opening: Str) -> Str {
  for sign in ["-.", "−.", "–.", "-", "−", "–", "."] {
    if opening.strip_suffix(sign) is some(before) and not before.ends_with(sign) { return before }
  }

  opening
}

fn without_closing(text: Str) -> Str {
  unicode.split_suffix_where(text, char => not is_significant(char)).0
}

fn is_significant(char: Char) -> Bool {
  char is '%'
    or unicode.category(char) is :currency_symbol
    or not (char == '\n' or unicode.is_punctuation_or_symbol(char))
}

fn without_possessive(word: Str) -> Str {
  for ending in ["'s", "'S", "’s", "’S"] {
    if word.strip_suffix(ending) is some(owner) { return owner }
  }

  word
}

// Returns none if `text` has no word in it.
pub fn Term.read(text: Str) -> Term? {
  keys = read(text).map(word => word.key)
  if keys.is_empty() { return none }
  Term { text: unicode.words(text).join(" "), keys }
}

pub spec fn Term.stands_at(self, words: [Word], at: Int) -> Bool {
  0 <= at <= words.size - @keys.size and every i in 0..@keys.size { words[at + i].key == @keys[i] }
}

pub spec fn Term.stands_in(self, words: [Word]) -> Bool {
  any at in 0..words.size { @stands_at(words, at) }
}

pub fn Term.is_at(self, words: [Word], at: Size) -> Bool {
  claim result == @stands_at(words, at)

  if at > words.size - @keys.size { return false }
  for i, key in @keys {
    if words[at + i].key != key { return false }
  }

  true
}

// A phrase may run on from one line to the next.
pub fn Term.is_in(self, words: [Word]) -> Bool {
  claim result == @stands_in(words)

  for at in 0..words.size {
    if @is_at(words, at) { return true }
  }

  false
}
