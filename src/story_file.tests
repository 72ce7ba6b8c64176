import ./model { Speck }

const sample = """
  # For Monday
  story: Goats
  width: 8.5
  lines: 2
  text: Goats ate
    the roses: all 1,200.
  fact: Who = goats, the herd; goat
  fact: How many = 1,200,all
  synonyms: devour, eat
  answer: Goats eat
  answer: 1,200
  """

fn spellings(terms: [Term]) -> Text { terms.map(term => term.text).join("|") }

// Returns the mistake that's found once `right` has been changed to `wrong` in the sample.
fn mistake(right: Str, wrong: Str) -> Text {
  _ = parse(sample.replace(right, wrong)) catch e { return "{e.line_number}: {e.message}" }
  "none"
}

test "a story is read" {
  [goats] = parse(sample)[..] else panic("there's one story")
  expect goats.title == "Goats" and goats.text == "Goats ate the roses: all 1,200."
  expect goats.width_halves == 17 and goats.line_count == 2
  expect goats.facts.map(fact => "{fact.label}={spellings(fact.accepted)}")
    == ["Who=goats|the herd|goat", "How many=1,200|all"]
  expect goats.synonyms.map(terms => spellings(terms))
    == ["goats|the herd", "goat", "1,200|all", "devour|eat"]
  expect goats.answer == "Goats eat\n1,200"
}

test "a file from Notepad reads the same" {
  expect parse("\u{feff}" + sample.replace("\n", "\r\n").replace("story", "Story")) == parse(sample)
}

table LineBreak       | text: Str {
  line_feed           | "\n"
  windows             | "\r\n"
  carriage_return     | "\r"
  vertical_tab        | "\x0b"
  form_feed           | "\x0c"
  next_line           | "\u{85}"
  line_separator      | "\u{2028}"
  paragraph_separator | "\u{2029}"
}

// Returns the stories in a file, or else its mistake.
fn outcome(file: Str) -> (List<Story>, Mistake?) {
  stories = parse(file) catch e { return ([], e) }
  (stories, none)
}

test "whichever breaks end its lines, a file has the same stories or the same mistake" (
  kinds: [LineBreak; 5],
  slip: (u16, Bool)?,
) {
  var file = "{sample}\n\n# For Tuesday\n{sample.replace("story: Goats", "story: More")}"
  if slip is some((at, is_indented)) {
    file.insert(Int(at) % file.size, if is_indented { "\n " } else { "\n" })
  }

  var mixed = ""
  for index, line in file.lines() {
    ending = kinds[index % kinds.size].text

    // A carriage return and then a line feed are one break, so they can't stand for two.
    would_join = mixed.ends_with("\r") and line.is_empty() and ending == "\n"
    mixed.add("{line}{if would_join { "\r\n" } else { ending }}")
  }

  expect outcome(mixed) == outcome(file)
}

test "a file can have several stories, with different titles" {
  expect parse("{sample}\n{sample.replace("story: Goats", "story: More")}").size == 2
  expect parse("{sample}\n{sample.replace("story: Goats", "story: GOATS")}") fails Mistake {
    line_number: 13,
    message: "another story has this title",
  }
}

test "a box has to be a real size" {
  expect mistake("8.5", each("8", "8.0", "8½")) == "none"
  expect mistake("8.5", each("0", "-8", "8.25", "wide", "9223372036854775807"))
    == "3: a width is above 0, and like 18 or 18.5"
  expect mistake("lines: 2", each("lines: 0", "lines: 2.5", "lines: 99999999999999999999"))
    == "4: the number of lines is a whole number above 0"
}

test "a mistake is reported with its line" {
  expect parse("# Nothing yet") fails Mistake { line_number: 1, message: "there are no stories" }
  expect mistake("story: Goats", "") == `3: begin with "story:" and a title`
  expect mistake("story: Goats", "story:") == "2: there's nothing after the colon"
  expect mistake("width: 8.5", "") == `2: this story has no "width:"`
  expect mistake("lines: 2", "lines: 2\nlines: 3") == `5: this story already has "lines:"`
  expect mistake("fact:", "#") == `2: this story has no "fact:"`
  expect mistake("  the roses", "the roses").starts_with("6: indent this line")
  expect mistake("Who =", each("Who", "=")).starts_with("7: write a fact like")
  expect mistake("goats, the", "goats, , the") == "7: a word is missing from this list"
  expect mistake("devour", "\x1b[2J") == "9: this line has a control character"
}

test "a story that can't be done as its teacher meant is refused" {
  expect mistake("1,200,all", "multitudinous") == "8: none of these words fits the width"
  expect mistake("8.5", "7.5") == "10: this counts 8, and the width is 7½"
  expect mistake("answer: 1,200", "") == `10: the answer has no word for "How many"`
  expect mistake("lines: 2", "lines: 1") == "10: the answer has more lines than the box"
}

test "a word that fits only when it's broken at a hyphen isn't refused" {
  file = "story: A\nwidth: 9\nlines: 2\ntext: B\nfact: Who = nine-year-old"
  expect parse("{file}\nanswer: nine-year-\nanswer: old")[0].answer == "nine-year-\nold"
  expect parse(file.replace("lines: 2", "lines: 1")) fails Mistake { line_number: 5, .. }
}

table Part | text: Str {
  narrow   | "ill"
  wide     | "MWM"
  accented | "Peña"
  sharp_s  | "Straße"
  number   | "$1,200"
  initials | "U.S."
}

// How two parts are joined in the teacher's list, and in their answer.
table Joint        | listed: Str | typed: Str {
  space            | " "         | " "
  break_at_space   | " "         | "\n"
  hyphen           | "-"         | "-"
  break_at_hyphen  | "-"         | "-\n"
  break_at_typeset | "\u{2011}"  | "-\n"
}

test "a story whose answer fills its box is read" (first: Part, rest: [(Joint, Part); 2]) {
  listed = first.text + rest.map(((joint, part)) => joint.listed + part.text).join("")
  typed = first.text + rest.map(((joint, part)) => joint.typed + part.text).join("")
  answer = if each(true, false) { typed.lower_ascii() } else { typed }
  widest = answer.lines().map(line => count.halves(line)).max() else panic("it has a line")
  box = "width: {count.written(widest)}\nlines: {answer.lines().size}"
  answers = answer.replace("\n", "\nanswer: ")
  expect parse("story: A\n{box}\ntext: B\nfact: C = {listed}\nanswer: {answers}")[0].answer
    == answer
}

const indented = "this looks like a line of its own, so unindent it or break the text elsewhere"

test "a stray space doesn't lose a fact or an accepted word" {
  expect mistake("fact: Who", " fact: Who") == "7: {indented}"
  expect mistake("1,200,all", "1,200,all\n  # or eleven?") == "9: {indented}"
}

test "a line that is indented by mistake is named, or else changes nothing" {
  lines = "{sample}\n# For Tuesday\n{sample.replace("story: Goats", "Story : More")}".lines()
  var slipped = lines.map(line => Text(line))
  at = each(0..lines.size)
  slipped[at].insert(0, each(" ", "\t", "    "))
  stories = parse(slipped.join("\n")) catch e {
    expect e.line_number == at + 1
    return
  }

  expect stories == parse(lines.join("\n"))
}

test "a word that was copied from a web page can be typed" {
  copied = sample.replace("Who = goats", each("Who = go\u{ad}ats", "Who = goats\u{200b}"))
  expect parse(copied.replace("answer:", "#"))[0].passes("Goats eat\nall")
}

test "an invisible character changes nothing, wherever it is" {
  at = each(0..=sample.size)
  unseen = each("\u{ad}", "\u{200b}", "\u{200e}", "\u{202c}", "\u{2060}", "\u{2069}", "\u{feff}")
  expect parse(sample[..at] + unseen + sample[at..]) == parse(sample)
}

test "no invisible characters change a story or a mistake" (specks: [Speck; 4]) {
  file = each(sample, sample.replace("\n", "\r\n").replace("8.5", "7.5"))
  expect outcome(model.specked(file, specks)) == outcome(file)
}

test "a joiner is kept, since some languages spell with it" {
  spelled = "Who = goats, a\u{200c}b\u{200d}c"
  expect parse(sample.replace("Who = goats", spelled))[0].facts[0]
      .term_in(words.read("a\u{200c}b\u{200d}c"))
    is not none
}

test "a damaged file is read or refused, and never crashes" (at: u16, cut: u8, added: Text) {
  start = Int(at) % sample.size
  damaged = sample[..start] + added + sample[min(start + Int(cut), sample.size)..]
  _ = parse(damaged) catch e {
    breaks = damaged.char_list().count(char => LineBreak.all.any(kind => kind.text == "{char}"))
    expect 1 <= e.line_number <= breaks - damaged.count("\r\n") + 1
    return
  }
}
