// What a student sees of filings that an earlier program saved.
import ../helpers/fake_file { FakeFile }
import ../helpers/keyboard { escape }
import ../helpers/samples { filed_with_specks, goats }
import ../helpers/session { Student, screen_after }
import ../results { Results }
import ../story_file
import ../verdicts

with Results = FakeFile {}

test "an old pass stays on the list, whatever its invisible characters did for it" {
  file = "story: Toys\nwidth: 20\nlines: 1\ntext: B\nfact: What = Lego®\u{fe0f}"
  (item, headline) = each(
    (story_file.parse(file)[0], "Lego®\u{fe0f} stolen"),
    (goats(), "Library ex-\u{200b}\ngoats eat roses"),
  )

  Results.attempts = [filed_with_specks("Ann", item, headline, [])]
  var ann = Student([item])
  expect ann.press("").contains("1 of 1 passed")
}

test "an old filing that an invisible character spoiled is still sent back, until it's filed again" {
  headline = "Goats\u{200b} eat\nlibrary roses"
  Results.attempts = [filed_with_specks("Ann", goats(), headline, ["Who did it"])]
  var ann = Student()
  expect ann.press("").contains("✗ sent back") and ann.press("\r\r").contains("✓ Passed")
}

test "a word that's accepted with an invisible character can be typed, and keeps its old pass" {
  word = each("gobble\u{200b}", "gob\u{ad}ble", "gobble❤\u{fe0f}")
  headline = "Goats {word}\nlibrary roses"
  Results.attempts = [filed_with_specks("Ann", goats(), headline, ["What they did"])]
  Results.rulings.push(samples.accept(1, goats(), "What they did", word))
  expect screen_after("").contains("1 of 8 passed")
  var bo = Student(name: "Bo")
  expect bo.press("\r\t").count("ble") == 1
  expect bo.press("{escape}Goats gobble\rlibrary roses\r").contains("✓ Passed")
  expect Results.attempts.all(attempt => verdicts.judge(attempt, Results.rulings) is :passed)
  Results.rulings.push(samples.take_back(2, Results.rulings[0]))
  expect screen_after("").contains("0 of 8 passed")
}
