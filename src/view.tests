// A Session runs the view with no terminal.
import extra/tui { Frame }
import ./built_in
import ./story_file

const down = "\x1b[B"
const page_down = "\x1b[6~"
const escape = "\x1b"

type Student { app: App, session: ui.Session }

fn Student.new(take stories: List<Story> = built_in.stories()) -> Student {
  Student { app: App.new(stories), session: ui.Session.new((80, 24)) }
}

fn Student.frame(edit self) -> Frame {
  edit app = @app
  @session.render((edit provider) => with ui.View = edit provider { show(edit app) })
}

// Returns the text on the screen after these keys.
fn Student.press(edit self, keys: Str) -> Text {
  @session.send_keys(keys, uses_alt: false)
  @frame().text()
}

fn screen_after(keys: Str) -> Text {
  var student = Student()
  student.press(keys)
}

fn one_story(width: Str, lines: Str, text: Str = "A cat sat.") -> List<Story> {
  story_file.parse("story: Cat\nwidth: {width}\nlines: {lines}\ntext: {text}\nfact: Who = cat")
}

test "a story is chosen from the list, and shown with its box and facts" {
  expect screen_after("").contains("The cheese spill")
  screen = screen_after("{down}{down}\r")
  expect screen.contains("18 tons") and screen.contains("Headline: 1 line of 24")
  expect screen.contains("[ ] What spilled")
}

test "each key is measured" {
  var student = Student()
  expect student.press("\rW").contains("2 of 16, 14 left")
  expect student.press("i").contains("2½ of 16, 13½ left")
  expect student.press("m").contains("W   im  ························┃")
  expect student.press("mmmmmmmm").contains("16 of 16, exact")
  screen = student.press("!")
  expect screen.contains("16½ of 16, ½ over") and screen.contains("m  ┃!")
}

test "a fact is ticked while its word is there" {
  var student = Student()
  expect student.press("\rHerd").contains("[✓] Who did it: herd")
  expect student.press("e").contains("[ ] Who did it")
}

test "an awkward break is flagged, and the headline passes anyway" {
  screen = screen_after("\rGoats eat roses at\rlibrary")
  expect screen.contains("✓ It fits") and screen.contains("! Awkward break after line 1")
}

test "a headline that doesn't pass says why" {
  screen = screen_after("\rGoats devour the roses")
  expect screen.contains("✗ Line 1 is 4 over.") and screen.contains("✗ Missing: Where.")
  expect not screen.contains("It fits")
}

test "Tab offers swaps, and the one that's chosen can be undone" {
  var student = Student()
  screen = student.press("\rGoats devour roses\t")
  expect screen.contains("Line 1: devour → ruin") and screen.contains("Line 1: devour → eat")
  swapped = student.press("{down}\r")
  expect swapped.contains("Goats eat roses") and swapped.contains("13½ of 16")
  expect student.press("\x1f").contains("Goats devour roses")
}

test "if no swap is enough, the hints say so and change nothing" {
  var student = Student()
  expect student.press("\rGoats devour the whole rose garden\t").contains("No one swap is enough")
  _ = student.press("\rx{escape}")
  expect student.app.desk().headline() == "Goats devour the whole rose garden"
}

test "the hints list the accepted words of a missing fact" {
  screen = screen_after("\rGoats eat library\t")
  expect screen.contains("What was lost: rose garden, flowers") and not screen.contains("herd")
  expect screen_after("\rGoats eat roses\rat library\t").contains("needs no hints")
}

test "Ctrl-T shows the table of widths" {
  screen = screen_after("\r\x14")
  expect screen.contains("space ! ' ( ) , - . 1 : ; I f i j l t") and screen.contains("2   M W")
}

test "a draft is kept while another story is open" {
  screen = screen_after("\rQuiet{escape}{down}\rBoard{escape}\x1b[A\r")
  expect screen.contains("Quiet") and not screen.contains("Board")
}

test "the cursor stays in sight in a long line and a tall box" {
  var student = Student(one_story("9000000000", "9000000000"))
  screen = student.press("\rfirst{"\r".repeat(9)}{"x".repeat(200)}end")
  expect screen.contains("xxend") and not screen.contains("first")
  expect student.frame().cursor is some((0..=79, 0..=23))
}

test "a long story scrolls" {
  var student = Student(one_story("9", "1", "{"More news. ".repeat(100)} Finis."))
  expect not student.press("\r").contains("Finis")
  expect student.press(page_down.repeat(3)).contains("Finis")
}

test "a screen of any size can be drawn" (columns: u8, rows: u8) {
  var student = Student()
  student.session.resize((Int(columns), Int(rows)))
  _ = student.press("")
  _ = student.press("\rGoats devour the library's\rroses")
}
