// A plain model of the rules, and untidy headlines to try it on.
//
// It's written from README.md and NOTES.md, and calls none of the program's counting or matching.
import unicode
import ./story { Story }

// This knows only the characters that `headline_from` uses.
pub fn halves(line: Str) -> Int {
  line.replace("’", "'").replace("—", "M").replace("\u{a0}", " ").bytes.sum(byte => {
    if "flitjI1 .,;:!'()-".has(byte) {
      1
    } else if "MW".has(byte) {
      4
    } else if "mw%&@".has(byte) or byte is 'A'..='Z' {
      3
    } else {
      2
    }
  })
}

const punctuation = ascii_set(`.,;:!?'"()-`)

pub fn keys(headline: Str) -> List<Text> {
  var plain = headline.lower_ascii().replace("’", "'").replace("\u{a0}", " "), joined = ""
  while plain.contains("---") { plain = plain.replace("---", "--") }
  for line in plain.replace("--", " ").replace("—", " ").split('\n') {
    is_broken = line.ends_with("-") and not " {line}".ends_with(" -")
    joined.add(if is_broken { line } else { "{line} " })
  }

  joined.words().filter_map(token => key_of(token))
}

fn key_of(token: Str) -> Text? {
  word = token.trim_chars(punctuation).trim_suffix("'s").trim_chars(punctuation)
  if word.is_empty() { return none }
  is_amount = word[0] is '0'..='9' | '$'
  for sign in ["-.", "-", "."] {
    if is_amount and token.contains(sign + word) and not token.contains(sign + sign + word) {
      return sign + word
    }
  }

  Text(word)
}

// Says for each fact whether the headline gives it.
pub fn ticks(item: Story, headline: Str) -> List<Bool> {
  spaced = " {keys(headline).join(" ")} "
  item.facts.map(
    fact => fact.accepted.any(term => spaced.contains(" {keys(term.text).join(" ")} "))
  )
}

pub fn passes(item: Story, headline: Str) -> Bool {
  headline.count("\n") < item.line_count
    and headline.lines().all(line => halves(line) <= item.width_halves)
    and not ticks(item, headline).has(false)
}

// Unicode's default ignorable characters, but for the two joiners. Each run has its first and last.
pub const invisible_runs: List<(u32, u32)> = [
  (0xad, 0xad),
  (0x34f, 0x34f),
  (0x61c, 0x61c),
  (0x115f, 0x1160),
  (0x17b4, 0x17b5),
  (0x180b, 0x180f),
  (0x200b, 0x200b),
  (0x200e, 0x200f),
  (0x202a, 0x202e),
  (0x2060, 0x206f),
  (0x3164, 0x3164),
  (0xfe00, 0xfe0f),
  (0xfeff, 0xfeff),
  (0xffa0, 0xffa0),
  (0xfff0, 0xfff8),
  (0x1bca0, 0x1bca3),
  (0x1d173, 0x1d17a),
  (0xe0000, 0xe0fff),
]

// Which invisible character to slip into a text, and where.
pub data Speck { run: u8, offset: u16, at: u16 }

pub fn specked(text: Str, specks: [Speck]) -> Text {
  var chars = text.char_list()
  for speck in specks {
    (first, last) = invisible_runs[speck.run % invisible_runs.size]
    char = Char.of(first + speck.offset % (last - first + 1)) else panic("it's a character")
    chars.insert(Int(speck.at) % (chars.size + 1), char)
  }

  chars.map(char => "{char}").join("")
}

// Two headlines are copies if this is the same for both.
pub fn tidy(headline: Str) -> Text {
  shown = headline.char_list().filter(char => {
    not invisible_runs.any(((first, last)) => first <= Int(char) <= last)
  })

  plain = shown.map(char => "{char}").join("")
  lines = plain.split('\n').map(line => unicode.words(line).join(" "))
  lines.filter(line => line != "").join("\n")
}

// What a student might type around a listed word, and whether it's still that word.
pub table Dress | before: Str | after: Str | is_same_word: Bool {
  bare          | ""          | ""         | true
  comma         | ""          | ","        | true
  quoted        | "'"         | "!'"       | true
  bracketed     | "("         | ")."       | true
  trailing_off  | "..."       | "?"        | true
  owner         | ""          | "'s"       | true
  quoted_owner  | "\""        | "’S\""     | true
  plural        | ""          | "ss"       | false
  negated       | ""          | "'t"       | false
  prefixed      | "un"        | ""         | false
  ex            | "ex-"       | ""         | false
  proof_against | ""          | "-proof"   | false
  broken_before | "ex-\n"     | ""         | false
  broken_after  | ""          | "-\nproof" | false
  run_together  | "so,"       | ""         | false
  thousand      | "1,"        | ""         | false
  percent       | ""          | "%"        | false
  dollars       | "$"         | ""         | false
}

pub table Gap | text: Str {
  space       | " "
  two_spaces  | "  "
  line_break  | "\n"
  long_dash   | "—"
  typed_dash  | "--"
  longer_dash | "---"
  hyphen      | " - "
  minus       | " (-"
}

// One of a story's listed terms, chosen by `pick`, and what's typed after it.
pub data Piece { pick: u8, dress: Dress?, is_in_capitals: Bool, gap: Gap }

pub fn headline_from(item: Story, pieces: [Piece]) -> Text {
  terms = item.synonyms.flat_map(listed => listed.map(term => term.text))
  var headline = ""
  for index, piece in pieces {
    dress = piece.dress else :bare
    typed = "{dress.before}{terms[piece.pick % terms.size]}{dress.after}"
    headline.add(if piece.is_in_capitals { typed.upper_ascii() } else { typed })
    if index < pieces.size - 1 { headline.add(piece.gap.text) }
  }

  headline
}

// Says whether putting one listed term for another would make a line fit and keep the facts,
// however it reads. This knows only a headline whose words are bare, and spelled as they're listed.
pub fn has_a_swap(item: Story, headline: Str) -> Bool {
  item.synonyms.any(terms => terms.any(from => terms.any(to => headline.lines().any(line => {
    swapped = " {line} ".replace(" {from.text} ", " {to.text} ").trim()
    halves(swapped) <= item.width_halves < halves(line)
      and keeps_facts(item, headline, headline.replace(line, swapped))
  }))))
}

pub fn keeps_facts(item: Story, headline: Str, changed: Str) -> Bool {
  told = ticks(item, headline)
  for index, is_told in ticks(item, changed) {
    if told[index] and not is_told { return false }
  }

  true
}
