import ./built_in
import ./samples { accept, class, filing, old_filing, spike }
import ./story_file

fn goats() -> Story { built_in.stories()[0] }

fn listing(filed: [Attempt], ruled: [Ruling] = [], item: Story = goats()) -> List<Text> {
  entries(item, filed, ruled).map(entry => {
    "{entry.students.join("+")} {entry.verdict.word}: {entry.missing.join("+")}"
  })
}

test "those sent back come first, then passes, then spiked ones, by most students and then age" {
  expect listing(class()) == [
    "Eve+Fay sent back: What they did",
    "Ann sent back: What they did",
    "Dee sent back: What they did+Where",
    "Bob passed: ",
  ]

  ruled = [
    accept(7, goats(), "What they did", "gobble"),
    spike(8, goats(), "Goats gobble\nlibrary garden", "No."),
  ]

  expect listing(class(), ruled)
    == ["Dee sent back: Where", "Ann passed: ", "Bob passed: ", "Eve+Fay spiked: "]
}

test "a student counts once, and headlines are the same only if they're typed alike" {
  filed = [("Ann", "Goats "), ("Bo", "Goats"), ("BO", "Goats"), ("Cy", "goats")]
  expect entries(goats(), filed.map(((name, typed)) => filing(1, name, goats(), typed)), [])
      .map(entry => "{entry.students.join("+")}: {entry.headline}")
    == ["Ann: Goats ", "Bo: Goats", "Cy: goats"]
}

test "a headline has an entry for each result that a change of story has given it" {
  eased = Story { ..goats(), facts: [goats().facts[0]] }
  filed = [class()[0], filing(2, "Gus", eased, class()[0].headline)]
  expect listing(filed, [], eased) == ["Ann sent back: What they did", "Gus passed: "]
}

test "an old filing's label keeps its comma" {
  item = story_file.parse(
    "story: A\nwidth: 9\nlines: 1\ntext: B\nfact: Who, exactly = cat\nfact: Age = 9"
  )[0]
  expect listing([old_filing(1, "Ann", item, "Kitten")], [], item)
    == ["Ann sent back: Who, exactly+Age"]
}
