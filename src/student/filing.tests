// Filing a headline, and coming back to it later.
import ../helpers/fake_file { FakeFile }
import ../helpers/keyboard { backspace, escape, file_it, open, up }
import ../helpers/samples { goats }
import ../helpers/session { Student, one_story, screen_after }
import ../results { Results }
import ../story

with Results = FakeFile {}

table Typed | keys: Str {
  goats     | "Goats "
  devour    | "devour "
  roses     | "roses "
  library   | "library"
  accent    | "\u{301}"
  enter     | "\r"
  tab       | "\t"
  back      | "\x1b"
  up        | "\x1b[A"
  down      | "\x1b[B"
  left      | "\x1b[D"
  erase     | "\x7f"
  undo      | "\x1f"
  widths    | "\x14"
  file      | "\x13"
}

test "a headline that passes is recorded, and the next story comes up" {
  var student = Student()
  screen = student.press("\r\t{escape}Goats eat roses\rat library\t{escape}\r")
  expect screen.contains("✓ Passed") and screen.contains("Hired goats eat / library's roses")
  [attempt] = Results.attempts[..] else panic("one headline was filed")
  expect attempt.student == "Ann" and attempt.story == "Goats at the library"
  expect attempt.headline == "Goats eat roses\nat library" and attempt.passed and attempt.hints == 1
  list = student.press("\r")
  expect list.contains("✓ passed") and list.contains("1 of 8 passed") and student.app.selected == 1
}

test "a headline that's sent back is recorded too, and doesn't give the answer away" {
  var student = Student()
  screen = student.press("\r{file_it}Goats devour roses{file_it}")
  expect screen.contains("✗ Sent back") and not screen.contains("Hired")
  expect Results.attempts.map(attempt => (attempt.passed, attempt.remarks.join(" ")))
    == [(false, "Line 1 is 1 over. Missing: Where.")]
  expect student.press("\r{escape}").contains("✗ sent back")
}

test "a headline that wasn't saved gets no verdict, and can be filed again" {
  var student = Student()
  Results.record.answer_next(each(:failed("the disk is full"), :timed_out))
  screen = student.press("\rGoats eat roses\rat library\r")
  expect screen.contains("couldn't be saved") and screen.contains("0 of 8 passed")
  expect student.press("\r\r").contains("1 of 8 passed")
}

test "each request for hints is saved once, with its own story's next filing" {
  var student = Student()
  _ = student.press(
    "\rGoats\t{escape}\t{escape}{escape}{open(:first_bell)}Board{file_it}{escape}{escape}"
  )
  Results.record.answer_next(:failed("the disk is full"))
  _ = student.press("{up}\r{file_it}{escape}\t{escape}{file_it}{escape}{file_it}")
  expect Results.attempts.map(attempt => (attempt.headline, attempt.hints))
    == [("Board", 0), ("Goats", 3), ("Goats", 0)]
}

test "a student who comes back finds their own work, and a pass stands" {
  expect screen_after("\rGoats eat roses\rat library\r{escape}x\r").contains("1 of 8 passed")
  var ann = Student(name: "ANN"), bo = Student(name: "Bo")
  screen = ann.press("\r")
  expect screen.contains("1 of 8 passed") and screen.contains("It fits")
  expect bo.press("").contains("0 of 8 passed")
}

test "a student who comes back gets their last pass, or else their last try" {
  var student = Student(one_story("9", "1"))
  for (headline, restored) in [
    ("Dog", "Dog"),
    ("Pig", "Pig"),
    ("A cat", "A cat"),
    ("Hen", "A cat"),
    ("The cat", "The cat"),
  ] {
    _ = student.press("\r{backspace.repeat(9)}{headline}{file_it}")

    // Work on a story that isn't in the list is left alone.
    expect screen_after("").contains("0 of 8 passed")
    student = Student(one_story("9", "1"))
    _ = student.press("\r{escape}")
    expect student.app.desk().headline() == restored
    expect student.app.passed_count() == Int(restored.contains("cat"))
  }
}

test "a pass doesn't carry over to a narrower box" {
  var first = Student(one_story("9", "1"))
  expect first.press("\rA cat sat\r").contains("1 of 1 passed")
  var second = Student(one_story("5", "1"))
  expect second.press("").contains("0 of 1 passed")
}

test "a headline that was sent back has to be filed again, even if its box has grown" {
  var first = Student(one_story("5", "1"))
  expect first.press("\rA cat sat\r").contains("✗ Sent back")
  var second = Student(one_story("9", "1"))
  list = second.press("")
  expect list.contains("0 of 1 passed") and list.contains("✗ sent back")
  expect second.press("\r").contains("It fits") and second.press("\r").contains("1 of 1 passed")
}

test "whatever is pressed, every verdict follows the rules" (steps: [Typed; 24]) {
  var student = Student()
  for step in steps { _ = student.press(step.keys) }
  for attempt in Results.attempts {
    item =
      student.app.stories.first_where(item => item.title == attempt.story) else panic("it's listed")
    expect attempt.passed == item.passes(attempt.headline)
    expect story.lines(attempt.headline).size <= item.line_count
  }
}

test "after a pass on the last story, the next one to pass is found from the top" {
  Results.attempts = [samples.filing(1, "Ann", goats(), "Goats eat\nlibrary roses")]
  var ann = Student()
  expect ann.press("{open(:swimming_pig)}Crews save\rpig in pool{file_it}").contains("✓ Passed")
  expect ann.press("\r").contains("Ann: 2 of 8 passed")
  expect ann.press("\r").contains("The Marlow school board")
    and ann.app.story().title == "A later first bell"
}
