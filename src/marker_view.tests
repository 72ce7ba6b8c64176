import extra/tui { Frame }
import ./built_in
import ./results { Attempt, Contents, Marks }
import ./rulings { Ruling }
import ./samples { filing }
import ./story { Story }

const down = "\x1b[B"
const end = "\x1b[F"
const escape = "\x1b"

shared type FakeMarks { attempts: List<Attempt> = samples.class(), rulings: List<Ruling> = [] }

FakeMarks is Marks {
  fn read(self) -> Marks.read { :found(Contents { attempts: @attempts, rulings: @rulings }) }

  fn rule(edit self, ruling: Ruling) -> Marks.rule {
    @rulings.push(ruling)
    :saved
  }
}

with Marks = FakeMarks {}

fn goats() -> Story { built_in.stories()[0] }

type Teacher { state: Marker, session: ui.Session }

fn Teacher.new(take stories: List<Story> = built_in.stories()) -> Teacher {
  contents = Contents { attempts: Marks.attempts, rulings: Marks.rulings }
  Teacher { state: Marker.new(stories, contents), session: ui.Session.new((80, 24)) }
}

fn Teacher.frame(edit self) -> Frame {
  edit state = @state
  @session.render((edit provider) => with ui.View = edit provider { show(edit state) })
}

// Returns the text on the screen after these keys.
fn Teacher.press(edit self, keys: Str) -> Text {
  @session.send_keys(keys, uses_alt: false)
  @frame().text()
}

fn screen_after(keys: Str) -> Text {
  var teacher = Teacher()
  teacher.press(keys)
}

// Returns the words on the screen, without its borders and spacing.
fn wording(screen: Str) -> Text { screen.replace("│", " ").words().list().join(" ") }

test "the headlines that fit are listed with their results, missing facts and students" {
  expect wording(screen_after("\r")).contains(
    [
      "✗ sent back “Goats gobble / library garden” Missing: What they did Filed by Eve, Fay",
      "✗ sent back “Goats gobble / library roses” Missing: What they did Filed by Ann",
      "✗ sent back “Goats gobble / prize roses” Missing: What they did; Where Filed by Dee",
      "✓ passed “Roses eat / library goats” Filed by Bob",
    ].join(" ")
  )
  expect not screen_after("\r").contains("Hungry")
  expect screen_after("{down}\rw").contains("No headline that fits")
}

test "the filings for stories that weren't given are counted, once each" {
  expect screen_after("").contains("0 filings are for stories that aren't in this list")
  Marks.attempts = samples.class() + samples.class()
  var teacher = Teacher([built_in.stories()[1]])
  var shouting = Teacher([Story { ..goats(), title: "GOATS AT THE LIBRARY" }])
  expect teacher.press("").contains("6 filings are for stories that aren't in this list")
  expect shouting.press("").contains("0 filings are") and shouting.press("\r").contains("Eve, Fay")
}

test "the story can be read to its end, with its words" {
  var teacher = Teacher([Story { ..goats(), text: "{"More news. ".repeat(300)}Finis." }])
  expect not teacher.press("\rr").contains("Finis")
  screen = teacher.press(end)
  expect screen.contains("Finis.") and screen.contains("Who did it: goats, herd")
  expect teacher.press(escape).contains("Filed by Ann")
}

test "every student can be found, however many filed one headline" {
  Marks.attempts = List.filled_by(300, at => filing(at, "Student {at}", goats(), "Goats"))
  expect wording(screen_after("\r")).contains("Student 11 and 288 more")
  expect screen_after("\rw{end}").contains("Student 299")
}

test "opening a story shows what has been filed since the start, or says why it can't" {
  var teacher = Teacher()
  Marks.attempts.push(filing(9, "Gus", goats(), "Goats"))
  Marks.read.answer_next(each(:failed("it's gone"), :timed_out))
  expect teacher.press("\r").contains("couldn't be read")
  screen = teacher.press("\r")
  expect screen.contains("Filed by Gus") and not screen.contains("couldn't be read")
}
