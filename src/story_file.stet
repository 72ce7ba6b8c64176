// Reads the plain text in which a teacher writes stories. README.md describes it.
import unicode
import ./count
import ./names
import ./story { Fact, Positive, Story }
import ./unseen { as_seen }
import ./words { Term }

pub data Mistake { line_number: Int, message: Text }

type Key = story | width | lines | text | fact | synonyms | answer

// A "key: value" line, along with the indented lines that continue it.
type Entry { line_number: Int, key: Key, value: Text }

// Fails at any mistake, so that a class never gets part of an exercise.
pub fn parse(text: Str) -> List<Story> {
  var stories = List<Story>(), titles = Set<Text>()
  for section in sections(text) {
    parsed = parse_story(section)
    if not titles.add(names.title_key(parsed.title)) {
      fail section[0].mistake("another story has this title")
    }

    stories.push(parsed)
  }

  if stories.is_empty() {
    fail Mistake { line_number: 1, message: "there are no stories" }
  }

  stories
}

// Reads a file in which each line is written like a story's synonyms.
pub fn parse_thesaurus(text: Str) -> List<List<Term>> {
  var lists = List<List<Term>>()
  for index, line in text.lines() {
    lists.append(
      parse_term_lists(Entry { line_number: index + 1, key: :synonyms, value: line }, line)
    )
  }

  lists
}

fn Entry.mistake(self, message: Str) -> Mistake { Mistake { line_number: @line_number, message } }

// Returns the entries of each story. Its first is always the title.
fn sections(text: Str) -> List<List<Entry>> {
  var found = List<List<Entry>>()
  for entry in entries(text) {
    if entry.key is :story { found.push([]) }
    if found.is_empty() { fail entry.mistake(`begin with "story:" and a title`) }
    found[found.size - 1].push(entry)
  }

  found
}

fn entries(text: Str) -> List<Entry> {
  var found = List<Entry>()
  for index, line in with_plain_breaks(as_seen(text)).lines() {
    line_number = index + 1
    content = unicode.words(line).join(" ")
    if content.is_empty() or line.starts_with("#") { continue }
    if content.char_list().any(char => unicode.category(char) is :control) {
      fail Mistake { line_number, message: "this line has a control character" }
    }

    entry = entry_in(content, line_number)
    if line[0].is_space() and not found.is_empty() {
      // A fact that ran on from the line above would be lost without anyone knowing.
      if entry is not none or content.starts_with("#") {
        message = "this looks like a line of its own, so unindent it or break the text elsewhere"
        fail Mistake { line_number, message }
      }

      found[found.size - 1].value.add(" {content}")
      continue
    }

    some(started) = entry else {
      headings = Key.all.map(known => "{known.name}:").join(" ")
      fail Mistake { line_number, message: "indent this line, or begin it with one of {headings}" }
    }

    found.push(started)
  }

  for edit entry in found {
    entry.value = Text(entry.value.trim())
    if entry.value.is_empty() { fail entry.mistake("there's nothing after the colon") }
  }

  found
}

// An editor may show any of these as a new line.
fn with_plain_breaks(text: Str) -> Text {
  var plain = ""
  for char in text.replace("\r\n", "\n").chars {
    is_break = char is '\r' | '\x0b' | '\x0c' | '\u{85}' | '\u{2028}' | '\u{2029}'
    plain.push_char(if is_break { '\n' } else { char })
  }

  plain
}

fn entry_in(content: Str, line_number: Int) -> Entry? {
  (name, value) = content.cut(':')
  Entry { line_number, key: try Key.from_name(name.trim().lower_ascii()), value: try value }
}

fn parse_story(section: [Entry]) -> Story {
  var parsed = Story {
    title: section[0].value,
    text: only(section, :text).value,
    width_halves: parse_width(only(section, :width)),
    line_count: parse_line_count(only(section, :lines)),
    facts: [],
  }

  var answer = List<Entry>()
  for entry in section {
    match entry.key {
      :fact => add_fact(edit parsed, entry)
      :synonyms => parsed.synonyms.append(parse_term_lists(entry, entry.value))
      :answer => answer.push(entry)
      :story | :width | :lines | :text => {}
    }
  }

  if parsed.facts.is_empty() { fail section[0].mistake(`this story has no "fact:"`) }
  if not answer.is_empty() { parsed.answer = checked_answer(parsed, answer) }
  parsed
}

fn only(section: [Entry], key: Key) -> Entry {
  match section.filter(entry => entry.key == key)[..] {
    [entry] => entry
    [] => fail section[0].mistake("this story has no \"{key.name}:\"")
    [_, second, ..] => fail second.mistake("this story already has \"{key.name}:\"")
  }
}

fn parse_width(entry: Entry) -> Positive {
  halves_in(entry.value) else fail entry.mistake("a width is above 0, and like 18 or 18.5")
}

fn halves_in(width: Str) -> Positive? {
  without_half = width.strip_suffix(".5") else width.strip_suffix("½")
  units = try (without_half else width.trim_suffix(".0")).parse_digits(10)
  whole = try (try Int.of(units)).checked_mul(2)
  Positive.of(if without_half is none { whole } else { whole + 1 })
}

fn parse_line_count(entry: Entry) -> Positive {
  if entry.value.to_int() is some(number) and Positive.of(number) is some(lines) { return lines }
  fail entry.mistake("the number of lines is a whole number above 0")
}

fn add_fact(edit parsed: Story, entry: Entry) {
  (label, listed) = entry.value.cut('=')
  if label.is_blank() or listed is none {
    fail entry.mistake(`write a fact like "fact: Who did it = goats, herd"`)
  }

  lists = parse_term_lists(entry, listed else "")
  accepted = lists.flat_map(terms => terms)
  if not accepted.any(term => could_fit(parsed, term)) {
    fail entry.mistake("none of these words fits the width")
  }

  parsed.facts.push(Fact { label: label.trim(), accepted })
  parsed.synonyms.append(lists)
}

// Case doesn't matter to a fact, and lower case is never the wider. A word's key may be, since it
// spells ß as ss.
fn could_fit(parsed: Story, term: Term) -> Bool {
  words.read(term.text).all(word => {
    spelling = unicode.lower(words.in_keyboard_forms(term.text[word.start..word.end]))
    fits_in_pieces(parsed, word.key) or fits_in_pieces(parsed, spelling)
  })
}

// A word may be broken after a hyphen, if the box has another line.
fn fits_in_pieces(parsed: Story, word: Str) -> Bool {
  if parsed.line_count == 1 { return parsed.fits(word) }
  word.replace("-", "-\n").lines().all(piece => parsed.fits(piece))
}

// Commas separate terms that can stand in for each other, and semicolons separate such lists.
fn parse_term_lists(entry: Entry, text: Str) -> List<List<Term>> {
  var lists = List<List<Term>>()
  for listed in text.split(';') {
    var terms = List<Term>()
    for item in split_at_commas(listed) {
      terms.push(Term.read(item) else fail entry.mistake("a word is missing from this list"))
    }

    lists.push(terms)
  }

  lists
}

// A comma between two digits is part of a number.
fn split_at_commas(text: Str) -> List<Str> {
  var items = List<Str>(), start: Size = 0
  for at, byte in text.bytes {
    if byte != ',' { continue }
    if text.get(at - 1) is some('0'..='9') and text.get(at + 1) is some('0'..='9') { continue }
    items.push(text[start..at])
    start = at + 1
  }

  items.push(text[start..])
  items
}

// The answer shows that the story can be done, so it has to pass.
fn checked_answer(parsed: Story, answer: [Entry]) -> Text {
  claim if succeeds { parsed.passes(result) }

  headline = answer.map(entry => entry.value).join("\n")
  if parsed.passes(headline) { return headline }

  if answer.first_where(entry => not parsed.fits(entry.value)) is some(entry) {
    counted = count.written(count.halves(entry.value))
    fail entry.mistake(
      "this counts {counted}, and the width is {count.written(parsed.width_halves)}"
    )
  }

  if parsed.missing_facts(headline).first() is some(fact) {
    fail answer[0].mistake("the answer has no word for \"{fact.label}\"")
  }

  fail answer[0].mistake("the answer has more lines than the box")
}
