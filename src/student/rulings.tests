// What a student sees of a teacher's rulings.
import ../helpers/fake_file { FakeFile }
import ../helpers/keyboard { backspace, escape, file_it, open }
import ../helpers/samples { goats, story_of }
import ../helpers/session { Student, screen_after }
import ../results { Results }
import ../story { Story }
import ../verdicts

with Results = FakeFile {}

fn spike(headline: Str, reason: Str) {
  Results.rulings.push(samples.spike(1, goats(), headline, reason))
}

fn accept(item: Story, label: Str, word: Str) {
  Results.rulings.push(samples.accept(1, item, label, word))
}

test "a spiked headline shows its whole reason as a fault, as its copies do, and no other" {
  reason = "{"The goats did the eating. ".repeat(5)}Finis."
  spike("Roses eat\nlibrary goats", reason)
  var student = Student()
  screen = student.press("\rRoses eat\rlibrary goats")
  expect screen.contains("✗ Spiked: The goats did") and screen.contains("Finis.")
  expect screen.count("[✓]") == 4 and not screen.contains("It fits")
  expect student.press("\t").contains("is spiked, so write another")
  expect student.press("{escape} ").contains("✗ Spiked: The goats did")
  expect student.press("{backspace}{each("!", "{backspace}S")}").contains("It fits")
}

test "a story's answer isn't held up as a model once it's spiked" {
  spike("Hired goats eat\nlibrary's roses{each("", " ")}", "Dull.")
  screen = screen_after("\rGoats eat\rlibrary roses\r")
  expect screen.contains("✓ Passed") and not screen.contains("Hired")
}

test "an accepted word is hinted and ticked, and its pass goes when it's taken back" {
  accept(goats(), "What they did", "gobble")
  expect screen_after("\r\t").contains("eaten, gobble")
  expect screen_after("\rLibrary roses\rgobbled by goats").contains("[ ] What they did")
  var gus = Student()
  expect gus.press("\rGoats GOBBLE\rlibrary blooms").contains("[✓] What they did: gobble")
  expect gus.press("\r").contains("✓ Passed") and screen_after("").contains("1 of 8 passed")
  Results.rulings.push(samples.take_back(2, Results.rulings[0]))
  expect screen_after("").contains("0 of 8 passed") and screen_after("").contains("✗ sent back")
}

test "a student needn't file again once their word is accepted" {
  Results.attempts = [
    samples.filing_before_marking(1, "Ann", goats(), "Goats gobble\nlibrary roses"),
    samples.filing_before_marking(2, "Ann", goats(), "Goats"),
  ]

  accept(goats(), "What they did", "gobble")
  screen = screen_after("\r")
  expect screen.contains("1 of 8 passed") and screen.contains("Goats gobble")
}

test "no ruling passes a headline that was over when filed, even if its box has grown" {
  expect screen_after("\rHungry goats gobble\rlibrary roses\r").contains("✗ Sent back")
  wider = Story { ..goats(), width_halves: 99 }
  accept(wider, "What they did", "gobble")
  var ann = Student([wider])
  expect ann.press("").contains("0 of 1 passed")
}

test "no swap loses a fact that an accepted word gives" {
  typed = "{open(:checkmate)}Girl, 9, wins\ras chess champion\t"
  before = screen_after(typed)
  expect before.contains(" 16 of 15") and before.contains("champion → champ (the line counts 13½)")
  accept(story_of(:checkmate), "The prize", "champion")
  expect not screen_after(typed).contains("→ champ")
  expect screen_after("{typed}{escape}").count("[✓]") == 5
}

test "a spiked headline comes back with its reason, and is turned down" {
  headline = each("Roses eat\nlibrary goats", "Roses eat\nlibrary goats \n")
  item = Story { ..goats(), line_count: 3 }
  Results.attempts = [samples.filing_before_marking(0, "Ann", item, headline)]
  spike(headline, "The goats did the eating.")
  var ann = Student([item])
  list = ann.press("")
  expect list.contains("0 of 1 passed") and list.contains("✗ spiked")
  expect ann.press("\r").contains("✗ Spiked: The goats did the eating.")
  expect ann.press(file_it).contains("Turned down") and ann.press("\r{escape}").contains("✗ spiked")
  expect Results.attempts[1].remarks == ["Spiked: The goats did the eating."]
  expect verdicts.seen(Results.attempts[1]) is :spiked
}

test "the last try goes by the clock, as it does in the report" {
  Results.attempts = [
    samples.filing(2, "Ann", goats(), "Roses eat\nlibrary goats"),
    samples.filing(1, "Ann", goats(), "Goats"),
  ]

  spike("Roses eat\nlibrary goats", "No.")
  expect screen_after("").contains("✗ spiked") and screen_after("\r").contains("✗ Spiked: No.")
}
