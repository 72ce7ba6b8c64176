import ./helpers/samples { accept, class, filing, goats, filing_before_marking, spike }
import ./story_file

fn listing(filed: [Attempt], ruled: [Ruling] = [], item: Story = goats()) -> List<Text> {
  entries(item, filed, ruled).map(entry => {
    "{entry.students.join("+")} {entry.verdict.word}: {entry.missing.join("+")}"
  })
}

test "those sent back come first, then passes, then spiked ones, by most students and then age" {
  expect listing(class()) == [
    "Eve+Fay sent back: What they did",
    "Ann sent back: What they did",
    "Dee sent back: What they did+Where",
    "Bob passed: ",
  ]

  ruled = [
    accept(7, goats(), "What they did", "gobble"),
    spike(8, goats(), "Goats gobble\nlibrary garden", "No."),
  ]

  expect listing(class(), ruled)
    == ["Dee sent back: Where", "Ann passed: ", "Bob passed: ", "Eve+Fay spiked: "]
}

fn filings(typed: [(Str, Str)]) -> List<Attempt> {
  typed.map(((name, headline)) => filing(1, name, goats(), headline))
}

test "a student counts once, and copies are one headline with no stray spacing" {
  filed = filings([("Cy", "goats"), ("Ann", "Goats "), ("Bo", "Goats"), ("BO", "\n Goats")])
  expect entries(goats(), filed, []).map(entry => "{entry.students.join("+")}: {entry.headline}")
    == ["Ann+Bo: Goats", "Cy: goats"]
}

test "a copy that was over never passes, and is named only under a result that it has" {
  (gobble, wide) = ("Goats gobble\nlibrary roses", " ".repeat(20))
  over = each("{gobble}{wide}", "{gobble}\n")
  filed = filings([("Ann", over), ("Bo", "Goats"), ("Cy", "Goats"), ("Dee", gobble)])
  expect listing(filed[..1]).is_empty()
  expect listing(filed)[0] == "Ann+Dee sent back: What they did"
  expect entries(goats(), filed, [])[0].typed == gobble

  word = accept(2, goats(), "What they did", "gobble")
  expect passed_by(word, goats(), filed, []).map(entry => entry.students) == [["Dee"]]
  expect listing(filed, [word])[1..] == ["Dee passed: "]
  expect listing(filed, [word, spike(3, goats(), gobble, "No.")])[1..] == ["Ann+Dee spiked: "]
}

test "part of a word doesn't pass because a copy has it whole, and a spike covers both" {
  joined = "Library ex-\ngoats eat roses"
  filed = filings([("Ann", "Library ex- \ngoats eat roses"), ("Bo", joined)])
  expect listing(filed) == ["Bo sent back: Who did it", "Ann passed: "]
  expect listing(filed, [spike(2, goats(), joined, "No.")]) == ["Ann+Bo spiked: "]
}

test "a headline has an entry for each result that a change of story has given it" {
  eased = Story { ..goats(), facts: [goats().facts[0]] }
  filed = [class()[0], filing(2, "Gus", eased, class()[0].headline)]
  expect listing(filed, [], eased) == ["Ann sent back: What they did", "Gus passed: "]
}

test "an old filing's label keeps its comma" {
  item = story_file.parse(
    "story: A\nwidth: 9\nlines: 1\ntext: B\nfact: Who, exactly = cat\nfact: Age = 9"
  )[0]
  expect listing([filing_before_marking(1, "Ann", item, "Kitten")], [], item)
    == ["Ann sent back: Who, exactly+Age"]
}
