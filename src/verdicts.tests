import ./helpers/samples { BuiltIn, accept, filing, goats, filing_before_marking, spike, story_of }
import ./model { Piece }
import ./story_file

// Judges the headline as a filing of today and as one from before marking, which have to agree.
fn judged(item: Story, headline: Str, ruled: [Ruling]) -> Verdict {
  verdict = judge(filing(0, "Ann", item, headline), ruled)
  expect judge(filing_before_marking(0, "Ann", item, headline), ruled) == verdict
  verdict
}

test "an accepted word passes a headline that fits and lacks nothing else" {
  gobble = [accept(1, goats(), "what THEY did", "gobble")]
  expect judged(goats(), "Goats GOBBLE\nlibrary roses", gobble) is :passed
  expect judged(goats(), "Goats gobble\nlibrary roses", []) is :sent_back
  for headline in [
    "Hungry goats gobble\nlibrary roses",
    "Goats gobble\nlibrary\nroses",
    "Goats gobble\nprize roses",
    "Library roses\ngobbled by goats",
    "Goats eat\ngobble roses",
  ] {
    expect judged(goats(), headline, gobble) is :sent_back
  }
}

test "each missing fact needs a word of its own" {
  item = story_of(:checkmate)
  champ = accept(1, item, "The prize", "champ")
  run = accept(2, item, "What she did", "is state chess champ")
  expect judged(item, "Girl, 9, is state\nchess champ", [champ]) is :sent_back
  expect judged(item, "Girl, 9, is state\nchess champ", [champ, run]) is :passed
  expect judged(item, "Girl, 9, is\nchess champ", [champ, run]) is :sent_back
}

test "a spiked headline is spiked whatever words are accepted" {
  headline = "Roses gobble\nlibrary goats"
  ruled = [spike(2, goats(), headline, "No."), accept(1, goats(), "What they did", "gobble")]
  expect judged(goats(), headline, ruled[..each(1, 2)]) is :spiked
  expect judged(goats(), "{headline}!", ruled) is :passed
}

test "what the student was shown has no say in it" {
  gobbled = Attempt { ..filing(0, "Gus", goats(), "Goats gobble\nlibrary roses"), passed: true }
  expect seen(gobbled) is :passed and judge(gobbled, []) is :sent_back
  eaten = filing(0, "Bob", goats(), "Roses eat\nlibrary goats")
  turned_down = Attempt { ..eaten, passed: false, spiked: true, remarks: ["Spiked: No."] }
  expect seen(turned_down) is :spiked and judge(turned_down, []) is :passed
}

test "a filing is judged by its story as that was then" {
  wider = Story { ..goats(), width_halves: 99, facts: goats().facts[..2].map(fact => fact) }
  gobble = [accept(1, wider, "What they did", "gobble")]
  expect judged(goats(), "Hungry goats gobble\nlibrary roses", gobble) is :sent_back
  expect judged(goats(), "Goats gobble\nprize roses", gobble) is :sent_back
  expect judged(goats(), "Goats gobble\nlibrary roses", gobble) is :passed
  expect judged(
    goats(),
    "Goats gobble\nprize roses",
    gobble[..] + [accept(2, wider, "Where", "prize")],
  ) is :passed
}

test "labels with commas, or that are alike, don't confuse an old filing" {
  item = story_file.parse("""
    story: A
    width: 30
    lines: 1
    text: B
    fact: Who = cat
    fact: When = today
    fact: Who, When = news
    fact: Why. = fun
    fact: WHY. = joy
    """)[0]
  listed = each(0..32)
  accepted = each(0..16)
  var headline = "word", ruled = List<Ruling>()
  for index, fact in item.facts {
    if (listed >> index) & 1 == 1 { headline.add(" {fact.accepted[0].text}") }
    if (accepted >> index) & 1 == 1 { ruled.push(accept(index, item, fact.label, "word")) }
  }

  given = listed | accepted | ((accepted & 8) << 1)
  expect (judged(item, headline, ruled) is :passed) == (given == 31)
}

test "a filing passes just when the plain model would pass it with those words listed" (
  which: BuiltIn,
  pieces: [Piece; 4],
  width: u8,
  picks: [(u8, u8); 3],
) {
  real = story_of(which)
  headline = model.headline_from(real, pieces)
  item = Story { ..real, width_halves: Int(width) + 1, facts: real.facts[..3].map(fact => fact) }
  choices = model.keys(headline) + ["absent"]
  var relisted = copy item, ruled = List<Ruling>()
  for (fact, choice) in picks {
    (label, word) = (item.facts[fact % 3].label, choices[choice % choices.size])
    ruled.push(accept(1, item, label, word))
    relisted.facts[fact % 3].accepted.push(words.Term { text: word, keys: [word] })
  }

  expect (judged(item, headline, ruled) is :passed) == model.passes(relisted, headline)
}

test "an old filing's word is still read with its invisible characters" {
  gobble = [accept(1, goats(), "What they did", "gobble")]
  expect judged(goats(), "Goats gobble\u{200b}\nlibrary roses", gobble) is :sent_back
}
