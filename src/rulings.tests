import ./helpers/samples { accept, goats, minute, spike, story_of, take_back }
import ./hints
import ./remarks
import ./story_file

fn listing(all: [Ruling]) -> List<Text> {
  Book.new(all).on("GOATS at the library").map(ruling => ruling.decision.described())
}

test "a ruling stands until it's taken back, and can be made again" {
  gobble = accept(1, goats(), "What they did", "gobble")
  spiked = spike(2, goats(), "Roses eat\nlibrary goats", "The goats did.")
  lines: List<Text> = [
    "Accepted for What they did: gobble",
    "Spiked: Roses eat / library goats (The goats did.)",
  ]
  expect listing([spiked, gobble]) == lines
  expect listing([gobble, spiked, take_back(3, gobble)]) == lines[1..]
  again = Ruling { ..gobble, at: minute(4) }
  expect listing([gobble, spiked, take_back(3, gobble), again]) == lines.reversed()
}

test "a ruling counts once, and an older copy doesn't bring it back" {
  gobble = accept(1, goats(), "What they did", "gobble")
  shouted = accept(2, Story { ..goats(), title: "GOATS AT THE LIBRARY" }, "WHAT THEY DID", "GOBBLE")
  expect listing([gobble, shouted, gobble]).size == 1
  all = [gobble, shouted, take_back(each(2, 3), gobble), gobble, shouted]
  expect listing(all).is_empty() and listing(all.reversed()).is_empty()
}

test "rulings on other stories, facts, words and spellings of a headline are apart" {
  others = [
    accept(1, story_of(:first_bell), "What they did", "gobble"),
    accept(1, goats(), "Where", "gobble"),
    accept(1, goats(), "What they did", "gobble up"),
    spike(1, goats(), "Goats!", "No."),
    spike(1, goats(), "goats", "No."),
  ]

  taken = [accept(1, goats(), "What they did", "gobble"), spike(1, goats(), "Goats", "No.")]
  expect standing(others[..] + taken + taken.map(ruling => take_back(2, ruling))) == others
}

test "spikes on copies are one ruling, shown with no stray spacing, and the latest counts" {
  first = spike(1, goats(), " Roses  eat\n\nlibrary goats", "Backwards.")
  second = spike(2, goats(), "Roses\u{a0}eat\nlibrary goats ", "Still backwards.")
  expect listing([first]) == ["Spiked: Roses eat / library goats (Backwards.)"]
  expect listing([second, first]) == ["Spiked: Roses eat / library goats (Still backwards.)"]
  expect listing([first, second, take_back(each(2, 3), each(first, second))]).is_empty()
  expect listing([first, take_back(1, first), second]) == listing([second])
}

test "a spike catches every copy and nothing else, on the desk and in the results" {
  made = spike(1, goats(), each("Roses eat\nlibrary goats", "Roses  eat\nlibrary goats \n"), "No.")
  for (typed, is_copy) in [
    ("Roses eat\nlibrary goats", true),
    (" Roses\u{202f}eat \n\n library  goats\u{a0}\n", true),
    ("roses eat\nlibrary goats", false),
    ("Roses eat\nlibrary goats!", false),
    ("Roses\neat library goats", false),
    ("Roses eat library goats", false),
    ("Roseseat\nlibrary goats", false),
  ] {
    for (all, stands) in [([made][..], true), ([made, take_back(2, made)][..], false)] {
      ruled = copy Book.new(all).on(goats().title)
      expect (spike_on(ruled, typed) is not none) == (is_copy and stands)
      expect (applied(goats(), ruled).spike_on(typed) is not none) == (is_copy and stands)
    }
  }
}

test "a new ruling comes after the rest, even if the clock has gone back" {
  made = [accept(9, goats(), "Where", "branch"), accept(3, goats(), "Where", "stacks")]
  expect time_after(made, minute(each(0, 9))) > minute(9)
  expect time_after(made, minute(10)) == minute(10) and time_after([], minute(1)) == minute(1)
}

fn with_words(listed: Str) -> Story {
  story_file.parse("""
    story: A
    width: 12
    lines: 2
    text: B
    fact: What = devour, eat{listed}
    fact: Where = library, branch
    synonyms: up, on
    """)[0]
}

table Token  | text: Str {
  gobble     | "Gobble "
  up         | "up "
  devour     | "devour "
  library    | "library "
  line_break | "\n"
}

test "an accepted word is as if it were listed after a semicolon" (tokens: [Token; 5]) {
  word = each("gobble", "gobble up", "devour library", "up")
  ruled = applied(with_words(""), [accept(1, with_words(""), "WHAT", word)])
  listed = with_words("; {word}")
  headline = tokens.map(token => token.text).join("")
  expect ruled.facts == listed.facts and ruled.passes(headline) == listed.passes(headline)
  expect remarks.advice(ruled, headline) == remarks.advice(listed, headline)
  expect hints.offer(ruled, headline, []) == hints.offer(listed, headline, [])
}
