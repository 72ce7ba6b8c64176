import ./helpers/samples { BuiltIn, story_of }
import ./model { Dress, Piece }

fn fact(label: Str, accepted: [Str]) -> Fact {
  Fact { label, accepted: accepted.filter_map(text => Term.read(text)) }
}

// "Goats eat" counts 8 exactly.
fn narrow_story() -> Story {
  Story {
    title: "Goats",
    text: "Goats ate the roses.",
    width_halves: 16,
    line_count: 2,
    facts: [fact("Who", ["goats", "herd"]), fact("What", ["roses", "rose bed"])],
  }
}

test "a line may fill the box exactly, but not by half a unit more" {
  expect narrow_story().passes("Goats eat\nroses")
  expect not narrow_story()
    .passes(each("Goats eat!\nroses", "Goats eat \nroses", "roses\nGoats eat!"))
}

test "every fact needs a word, and any of its words will do" {
  expect narrow_story().passes("Herd ate\nrose bed") and narrow_story().passes("Rose\nbed: herd")
  expect not narrow_story()
    .passes(each("Goats eat", "Goats eat\nherd", "Goat eats\nroses", "", "\n"))
}

test "the box has no more lines than it says" {
  expect not narrow_story().passes("Goats\neat\nroses")
}

test "a word that's broken across lines is two words" {
  expect not narrow_story().passes("Roses: go\nats")
}

test "punctuation or an 's leaves a fact ticked, and a near miss doesn't" {
  for accepted in ["goats", "rose bed", "9", "9-year-old"] {
    for dress in Dress.all {
      item = Story { ..narrow_story(), facts: [fact("What", [accepted])] }
      for (before, after) in [("", ""), ("Big ", " gone"), ("Big—", "\ngone")] {
        headline = "{before}{dress.before}{accepted}{dress.after}{after}"
        expect item.missing_facts(headline).is_empty() == dress.is_same_word
      }
    }
  }
}

test "an untidy headline has the plain model's words and verdict" (
  which: BuiltIn,
  pieces: [Piece; 6],
  width: u8,
) {
  real = story_of(which)
  headline = model.headline_from(real, pieces)
  expect words.read(headline).map(word => word.key) == model.keys(headline)

  // Few of these headlines have every fact, so each fact is tried as a story of its own too.
  expect real.passes(headline) == model.passes(real, headline)
  for fact in real.facts {
    item = Story { ..real, facts: [fact], width_halves: Int(width) + 1 }
    expect item.passes(headline) == model.passes(item, headline)
  }
}
