fn fact(label: Str, accepted: [Str]) -> Fact {
  Fact { label, accepted: accepted.filter_map(text => Term.read(text)) }
}

// "Goats eat" counts 8 exactly.
fn goats() -> Story {
  Story {
    title: "Goats",
    text: "Goats ate the roses.",
    width_halves: 16,
    line_count: 2,
    facts: [fact("Who", ["goats", "herd"]), fact("What", ["roses", "rose bed"])],
  }
}

test "a line may fill the box exactly, but not by half a unit more" {
  expect goats().passes("Goats eat\nroses")
  expect not goats().passes(each("Goats eat!\nroses", "Goats eat \nroses", "roses\nGoats eat!"))
}

test "every fact needs a word, and any of its words will do" {
  expect goats().passes("Herd ate\nrose bed") and goats().passes("Rose\nbed: herd")
  expect not goats().passes(each("Goats eat", "Goats eat\nherd", "Goat eats\nroses", "", "\n"))
}

test "the box has no more lines than it says" { expect not goats().passes("Goats\neat\nroses") }

test "a word that's broken across lines is two words" {
  expect not goats().passes("Roses: go\nats")
}
