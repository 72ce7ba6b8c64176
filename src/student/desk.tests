// The desk as a headline is typed: its counts, ticks and remarks.
import ../count
import ../helpers/classroom { wording }
import ../helpers/fake_file { FakeFile }
import ../helpers/keyboard { file_it, open, page_down }
import ../helpers/session { Student, one_story, screen_after }
import ../model { Piece }
import ../results { Results }
import ../story_file

with Results = FakeFile {}

test "each key is measured" {
  var student = Student()
  expect student.press("\rW").contains("2 of 16, 14 left")
  expect student.press("i").contains("2½ of 16, 13½ left")
  expect student.press("m").contains("W   im  ························┃")
  expect student.press("mmmmmmmm").contains("16 of 16, exact")
  screen = student.press("!")
  expect screen.contains("16½ of 16, ½ over") and screen.contains("m  ┃!")
}

test "a fact is ticked while its word is there" {
  var student = Student()
  expect student.press("\rHerd").contains("[✓] Who did it: herd")
  expect student.press("e").contains("[ ] Who did it")
}

test "an awkward break is flagged, and the headline passes anyway" {
  screen = screen_after("\rGoats eat roses at\rlibrary")
  expect screen.contains("✓ It fits") and screen.contains("! Awkward break after line 1")
}

test "a break after an everyday word gets the remark for its kind, and still passes" {
  (typed, separated) = each(
    ("Goats behind\rlibrary eat roses", "a preposition from its object"),
    ("Goats eat while\rlibrary roses die", "a conjunction from what follows"),
    ("Library herd had\reaten roses", "the parts of a verb"),
    ("Goats didn't\reat library roses", "the parts of a verb"),
    ("Goats eat their\rlibrary roses", "an owner from what's owned"),
  )

  expect screen_after("\r{typed}\r").contains("✓ Passed")
  expect Results.attempts[0].remarks == ["Awkward break after line 1: it splits {separated}."]
}

test "a break after a pause, or after a word that ends its verb, gets no remark" {
  typed = each("Goats get through,\reat library roses", "Goats eat up\rlibrary roses")
  expect screen_after("\r{typed}\r").contains("✓ Passed")
  expect Results.attempts[0].remarks.is_empty()
}

test "a headline that doesn't pass says why" {
  screen = screen_after("\rGoats devour the roses")
  expect screen.contains("✗ Line 1 is 4 over.") and screen.contains("✗ Missing: Where.")
  expect not screen.contains("It fits")
}

test "two hyphens separate words, and count ½ each" {
  var student = Student()
  screen = student.press("{open(:checkmate)}Girl--9--wins\rstate chess title")
  expect screen.contains(" 10½ of 15") and screen.contains(" 13 of 15")
  expect screen.count("[✓]") == 5 and student.press("\r").contains("✓ Passed")
}

test "a comma or one hyphen doesn't stand in for a space" {
  var student = Student()
  screen = student.press("{open(:checkmate)}Girl,9,wins\rstate chess title")
  expect screen.contains(" 9½ of 15") and screen.contains(" 13 of 15")
  expect student.press("\r").contains("✗ Sent back")
  expect screen_after("\rScape-goats eat\rlibrary roses\r").contains("✗ Sent back")
  expect Results.attempts.map(attempt => attempt.remarks.join(" "))
    == ["Missing: Who, Her age, What she did.", "Missing: Who did it."]
}

test "Ctrl-T shows the table of widths" {
  screen = screen_after("\r\x14")
  expect screen.contains("space ! ' ( ) , - . 1 : ; I f i j l t") and screen.contains("2   M W")
}

test "the cursor stays in sight in a long line and a tall box" {
  var student = Student(one_story("9000000000", "9000000000"))
  screen = student.press("\rfirst{"\r".repeat(9)}{"x".repeat(200)}end")
  expect screen.contains("xxend") and not screen.contains("first")
  expect student.frame().cursor is some((0..=79, 0..=23))
}

test "a long story scrolls" {
  var student = Student(one_story("9", "1", text: "{"More news. ".repeat(100)} Finis."))
  expect not student.press("\r").contains("Finis")
  expect student.press(page_down.repeat(3)).contains("Finis")
}

test "the ticks, tallies and verdict on the screen agree with a plain model" (
  pieces: [Piece; 3],
  width: u8,
) {
  file =
    "story: A\nwidth: {width % 24 + 5}\nlines: 9\ntext: B\nfact: Who = cat\nfact: Age = 9, nine"
  item = story_file.parse(file)[0]
  headline = model.headline_from(item, pieces)
  var student = Student([item])
  screen = student.press("\r{headline.replace("\n", "\r")}")
  expect student.app.desk().headline() == headline

  for index, is_ticked in model.ticks(item, headline) {
    expect screen.contains("[{if is_ticked { "✓" } else { " " }}] {item.facts[index].label}")
  }

  // The box shows its last four lines.
  rows = screen.lines().filter(row => row.contains(" of {item.width_halves / 2}, "))
  for index, line in headline.lines().last_items(4) {
    (row, used) = (rows[index], model.halves(line))
    expect row.starts_with("│ {line}  ")
    expect row.contains(" {count.written(used)} of {item.width_halves / 2}, ")
    expect row.contains("over") == (used > item.width_halves)
  }

  passes = model.passes(item, headline)
  expect screen.contains("It fits") == passes and screen.contains("✗") != passes
  expect student.press(file_it).contains(if passes { "✓ Passed" } else { "✗ Sent back" })
}

test "a remark that's wider than the screen is cut short, until the headline is filed" {
  labels = List.filled_by(5, at => "The fact that is number {at + 1}")
  var student = Student(one_story("20", "1", labels.map(label => "fact: {label} = cat").join("\n")))
  rows = student.press("\rDog").lines().map(row => Text(row.trim()))
  at = rows.find_where(row => row.starts_with("✗")) else panic("it has a remark")
  expect rows[at] == "✗ Missing: The fact that is number 1, The fact that is number 2, The fact t…"
  expect rows[at + 1].is_empty()

  // The dialog lies over the desk, so only its own columns are read.
  dialog = student.press(file_it)
    .lines()
    .flat_map(row => copy row.char_list().first_items(74).last_items(68))
  expect wording(dialog.map(char => "{char}").join("")).contains("Missing: {labels.join(", ")}.")
}

test "for a break, the apostrophe of a decade opens a quote" {
  (decade, remarks) = each<(Str, List<Text>)>(
    ("1990s", ["Awkward break after line 1: it splits an owner from what's owned."]),
    ("'90s", []),
  )

  var student = Student(one_story("16", "2", "fact: Who = youngsters', kids'"))
  expect student.press("\r{decade} kids'\rward shut\r").contains("✓ Passed")
  expect Results.attempts[0].remarks == remarks
}

test "a sign after a word is dropped, so A- gives A+" {
  var student = Student(one_story("20", "1", "fact: Grade = A+"))
  expect student.press("\rSchool gets A-\r").contains("✓ Passed")
}
