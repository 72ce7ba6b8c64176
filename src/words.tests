import ./helpers/samples { BuiltIn, story_of }
import ./model { Piece }

fn keys(headline: Str) -> List<Text> { read(headline).map(word => word.key) }

fn says(headline: Str, accepted: Str) -> Bool {
  term = Term.read(accepted) else panic("that has no word")
  term.is_in(read(headline))
}

test "case, punctuation and possessives are left out of a word" {
  expect keys("'MAYOR'S  goat,' she\nsays—again!") == ["mayor", "goat", "she", "says", "again"]
  expect keys("Mayor’s goats’ pen") == ["mayor", "goats", "pen"]
  expect keys("... - \n") == []
}

test "only a whole word matches" {
  expect says("Goats: gone", "goats") and says("PEÑA wins", "Pen\u{303}a")
  expect not says("Scapegoats", "goats") and not says("goat", "goats")
  expect not says("Team won't", "won") and not says("goat-proof", "goat")
  expect says("Team won’t", "won't")
}

test "a number isn't found inside another" {
  expect says("It costs $1,200.", "$1,200") and says("Low of -5", "-5")
  expect not says(each("1,200", "2000", "$200", "200%", "-200", ".200", "1.200"), "200")
}

test "a number keeps its sign behind a bracket or a quote" {
  expect not says(each("(-5)", "'-5'", "(.5)", "-.5", "−5", "–5"), "5") and not says("-$5", "$5")
  expect says(each("(-5)", "−5", "–5"), "-5") and says("'-.5'", "-.5")
  expect says(each("...5", "--5", "(5)", "#5"), "5")
}

test "a word that ends in punctuation can have an 's" {
  expect says("U.S.'s goats", "U.S.") and says("Yahoo!’s goats", "Yahoo!")
}

test "a hyphenated word is one word, even if a line ends at its hyphen" {
  expect not says("Scape-\ngoats", each("goats", "scape")) and not says("9-\nyear-old", "9")
  expect says("A 9-year-\nold wins", "9-year-old") and says("U.S.-\nled", "U.S.-led")
  expect keys(each("Goats -\neat", "Goats--\neat", "Goats- \neat", "Goats-\n\neat"))
    == ["goats", "eat"]
  expect read("a-\nb c").map(word => word.line) == [0, 1]
}

test "two hyphens separate words in a headline or a list, and are never a sign" {
  expect says("Goats--eat", "goats") and says("Rose garden", "rose--garden")
  expect keys("Low---5 --.5 -- -5") == ["low", "5", ".5", "-5"]
}

test "a word processor's hyphens and apostrophes are the keyboard's" {
  expect says("A 9-year-old wins", each("9\u{2010}year\u{2010}old", "9\u{2011}year\u{2011}old"))
  expect says("Hawai'i wins", "Hawai‘i")
  expect not says("Scape–\ngoats", "goats") and says("A 9–year–\nold wins", "9-year-old")
}

// Sets each of the keyboard's hyphens and apostrophes in one of its forms, chosen by `picks`.
fn typeset(typed: Str, picks: [u8]) -> Text {
  var printed = ""
  for index, char in typed.char_list() {
    forms: List<Char> = match char {
      '-' => ['-', '\u{2010}', '\u{2011}', '–', '−']
      '\'' => ['\'', '‘', '’']
      else => [char]
    }

    printed.push_char(forms[picks[index % picks.size] % forms.size])
  }

  printed
}

test "however its marks are set, a headline has the plain model's words" (
  which: BuiltIn,
  pieces: [Piece; 6],
  picks: [u8; 7],
) {
  typed = model.headline_from(story_of(which), pieces)
  expect keys(typeset(typed, picks)) == model.keys(typed)
}

test "a mark's form never matters, whatever is beside it" (choices: [u8; 8], picks: [u8; 8]) {
  typed = choices.map(choice => ["-", "-", "'", ".", "\n", " ", "5", "s"][choice % 8]).join("")
  expect keys(typeset(typed, picks)) == keys(typed)
}

test "a row of hyphens is read as a long dash is, whatever is beside it" (
  choices: [u8; 8],
  picks: [u8; 7],
  extra: u8,
) {
  pieces = ["—", "—", "a-s", "'", ".", "\n", " ", "5", "$", "s", "(-5", "a-\n"]
  long = choices.map(choice => pieces[choice % pieces.size]).join("")
  typed = typeset(long.replace("—", "-".repeat(extra % 3 + 2)), picks)
  expect read(typed).map(word => (word.key, word.line))
    == read(long).map(word => (word.key, word.line))
}

test "a phrase needs all its words in order, on one line or two" {
  expect says("City  council votes", "city council") and says("City\ncouncil", "city council")
  expect not says(each("council city", "city bus council", "the city"), "city council")
}

test "a word knows where it is" {
  expect read("é\n (Ann's)")[1] == Word { key: "ann", line: 1, start: 5, end: 8 }
}

test "any text can be read, and its words are in order" (headline: Text) {
  var end = 0
  for word in read(headline) {
    expect end <= word.start < word.end and not word.key.is_empty()
    expect word.line == headline[..word.start].count("\n")
    end = word.end
  }
}

expect Term.read(" ?! ") is none
