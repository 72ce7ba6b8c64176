import extra/tui { Frame }
import ./built_in
import ./helpers/classroom { wording }
import ./helpers/fake_file { FakeFile }
import ./helpers/keyboard { down, end, escape }
import ./helpers/samples { filing, goats, story_of }
import ./model
import ./results { Contents, Marking }
import ./rulings { Ruling }
import ./story { Story }

with Marking = FakeFile { attempts: samples.class() }

type Teacher { state: Marker, session: ui.Session }

fn Teacher.new(take stories: List<Story> = built_in.stories()) -> Teacher {
  contents = Contents { attempts: Marking.attempts, rulings: Marking.rulings }
  Teacher { state: Marker.new(stories, contents), session: ui.Session.new((80, 24)) }
}

fn Teacher.frame(edit self) -> Frame {
  edit state = @state
  @session.render((edit provider) => with ui.View = edit provider { show(edit state) })
}

// Returns the text on the screen after these keys.
fn Teacher.press(edit self, keys: Str) -> Text {
  @session.send_keys(keys, uses_alt: false)
  @frame().text()
}

fn screen_after(keys: Str) -> Text {
  var teacher = Teacher()
  teacher.press(keys)
}

test "the headlines that fit are listed with their results, missing facts and students" {
  expect wording(screen_after("\r")).contains(
    [
      "✗ sent back “Goats gobble / library garden” Missing: What they did Filed by Eve, Fay",
      "✗ sent back “Goats gobble / library roses” Missing: What they did Filed by Ann",
      "✗ sent back “Goats gobble / prize roses” Missing: What they did; Where Filed by Dee",
      "✓ passed “Roses eat / library goats” Filed by Bob",
    ].join(" ")
  )
  expect not screen_after("\r").contains("Hungry")
  expect screen_after("{down}\rw").contains("No headline that fits")
}

test "the filings for stories that weren't given are counted, once each" {
  expect screen_after("").contains("0 filings are for stories that aren't in this list")
  Marking.attempts = samples.class() + samples.class()
  var teacher = Teacher([story_of(:first_bell)])
  var shouting = Teacher([Story { ..goats(), title: "GOATS AT THE LIBRARY" }])
  expect teacher.press("").contains("6 filings are for stories that aren't in this list")
  expect shouting.press("").contains("0 filings are") and shouting.press("\r").contains("Eve, Fay")
}

test "the story can be read to its end, with its words" {
  var teacher = Teacher([Story { ..goats(), text: "{"More news. ".repeat(300)}Finis." }])
  expect not teacher.press("\rr").contains("Finis")
  screen = teacher.press(end)
  expect screen.contains("Finis.") and screen.contains("Who did it: goats, herd")
  expect teacher.press(escape).contains("Filed by Ann")
}

test "twelve students are named under a headline, and any more are counted" {
  names = "A B C D E F G H I J K L M".words().list()
  filed = List.filled_by(names.size, at => filing(at, names[at], goats(), "Goats"))
  twelve = "Filed by A, B, C, D, E, F, G, H, I, J, K, L"
  Marking.attempts = copy filed[..12]
  expect screen_after("\r").lines().any(row => wording(row) == twelve)
  Marking.attempts = filed
  expect screen_after("\r").lines().any(row => wording(row) == "{twelve} and 1 more")
  expect wording(screen_after("\rw")).contains(names.join(" "))
}

test "every student can be found, however many filed one headline" {
  Marking.attempts = List.filled_by(300, at => filing(at, "Student {at}", goats(), "Goats"))
  expect wording(screen_after("\r")).contains("Student 11 and 288 more")
  expect screen_after("\rw{end}").contains("Student 299")
}

test "opening a story shows what has been filed since the start, or says why it can't" {
  var teacher = Teacher()
  Marking.attempts.push(filing(9, "Gus", goats(), "Goats"))
  Marking.read.answer_next(each(:failed("it's gone"), :timed_out))
  expect teacher.press("\r").contains("couldn't be read")
  screen = teacher.press("\r")
  expect screen.contains("Filed by Gus") and not screen.contains("couldn't be read")
}

fn standing() -> List<Text> {
  rulings.Book.new(Marking.rulings).on(goats().title).map(ruling => ruling.decision.described())
}

test "a pass is spiked with a reason, which can be taken back and given again" {
  var teacher = Teacher()
  expect teacher.press("\r{end}s").contains("press Enter to spike it")
  expect wording(teacher.press(" The goats  did. \r"))
    .contains("✗ spiked “Roses eat / library goats” Reason: The goats did. Filed by Bob")
  expect standing() == ["Spiked: Roses eat / library goats (The goats did.)"]
  expect teacher.press("t").contains("Spiked: Roses eat / library goats (The goats did.)")
  expect wording(teacher.press("\r")).contains("✓ passed “Roses eat") and standing().is_empty()
  expect teacher.press("t\r").contains("No ruling stands")

  // No time has passed, so only the order of saving can tell these apart.
  _ = teacher.press("{escape}sNo.\r")
  expect standing() == ["Spiked: Roses eat / library goats (No.)"]
}

test "a blank reason, Esc and a headline that's sent back save nothing" {
  var teacher = Teacher()
  expect not teacher.press("\rsNo.\r").contains("spike")
  blank = each("", "   ", "\u{a0}\u{3000}", " \u{200b}")
  expect teacher.press("{end}s{blank}\r").contains("needs a reason")
  expect teacher.press("No.{escape}").contains("✓ passed")
  expect teacher.press("s\r").contains("needs a reason") and Marking.rulings.is_empty()
}

test "the ruling that's chosen is taken back, unless Esc cancels that" {
  Marking.rulings = [samples.spike(1, goats(), "A", "No."), samples.spike(2, goats(), "B", "No.")]
  expect screen_after("\rt{down}{escape}").contains("Filed by") and Marking.rulings.size == 2
  expect screen_after("\rt{down}\r").contains("Taken back") and standing() == ["Spiked: A (No.)"]
}

test "a ruling that can't be saved changes nothing, and can be tried again" {
  var teacher = Teacher()
  listed = teacher.press("\r{end}")
  Marking.rule.answer_next(:failed("the disk is full"))
  expect teacher.press("sNo.\r").contains("nothing has changed: the disk is full")
  expect teacher.press(escape) == listed
  Marking.read.answer_next(:failed("it's gone"))
  expect teacher.press("sNo.\r").contains("nothing has changed: it's gone")
  Marking.rule.answer_next(:timed_out)
  expect teacher.press("\r").contains("may not be saved") and Marking.rulings.is_empty()
  expect teacher.press("\r").contains("✓ Saved") and standing().size == 1
}

test "a ruling is taken back even if another teacher made it too, by a clock that's ahead" {
  var teacher = Teacher()
  _ = teacher.press("\r{end}sNo.\rt")
  Marking.rulings.push(Ruling { ..Marking.rulings[0], at: Clock.now() + 24h })
  expect teacher.press("\r").contains("✓ passed") and standing().is_empty()
}

test "a word is accepted once the teacher has seen what it would pass" {
  var teacher = Teacher()
  _ = teacher.press("\r{down}a\r{down}\r")
  Marking.attempts.push(filing(9, "Gus", goats(), "Goats GOBBLE\nlibrary blooms"))
  shown = wording(teacher.press("\r"))
  expect shown.contains("Accept “gobble” for What they did?") and Marking.rulings.is_empty()
  expect shown.contains("3 more headlines would then pass") and shown.count("Filed by") == 3
  expect ["Eve, Fay", "Ann", "Gus"].all(name => shown.contains("Filed by {name}"))
  listed = wording(teacher.press("\r"))
  expect standing() == ["Accepted for What they did: gobble"]
  expect listed.contains("✗ sent back “Goats gobble / prize roses” Missing: Where Filed by Dee")
  expect listed.count("✓ passed") == 4
  expect ui.highlighted_text(teacher.frame()).contains("Goats gobble / library roses")
}

test "Esc cancels a word at any step" {
  var teacher = Teacher()
  listed = teacher.press("\r{down}")
  expect teacher.press("a{"\r".repeat(each(0..=3))}{escape}") == listed
  expect Marking.rulings.is_empty()
}

test "a headline that lacks two facts needs two rulings, and a run may cross a line" {
  item = story_of(:checkmate)
  Marking.attempts = [
    samples.filing_before_marking(1, "Ann", item, "Girl, 9, is state\nchess champ"),
    samples.filing_before_marking(2, "Bob", item, "Girl, 9, is\nchess champ"),
  ]

  var teacher = Teacher([item])
  first = teacher.press("\ra{down}\r{end}\r\r")
  expect first.contains("“champ” for The prize") and first.contains("0 more headlines")
  second = teacher.press("\ra\r{down}{down}\r{end}\r")
  expect second.contains("“is state chess champ” for What she did")
  expect second.contains("1 more headline would") and second.contains("Filed by Ann")
  listed = wording(teacher.press("\r"))
  expect listed.contains("✓ passed “Girl, 9, is state / chess champ”")
  expect listed.contains("✗ sent back “Girl, 9, is / chess champ” Missing: What she did Filed")
}

test "a word that's broken at its hyphen is accepted whole" {
  Marking.attempts = [filing(1, "Ann", goats(), "Library goats de-\nflower roses")]
  expect screen_after("\ra\r{down}{down}\r\r\r").contains("✓ passed")
  expect standing() == ["Accepted for What they did: de-flower"]
}

test "a word that stray spacing has parted at its hyphen can still be accepted" {
  Marking.attempts = [filing(1, "Ann", goats(), "Library goats de-\n flower roses")]
  expect screen_after("\ra\r{down}{down}{down}\r\r\r").contains("✓ passed")
  expect standing() == ["Accepted for What they did: flower"]
}

test "a headline with no words has none to accept" {
  Marking.attempts = [filing(1, "Ann", goats(), "?!")]
  expect screen_after("\ra\r\r\r\r").contains("has no words") and Marking.rulings.is_empty()
}

test "any run of a headline's words gives the fact in that headline" (
  pieces: [model.Piece; 3],
  first: u8,
  more: u8,
) {
  item = Story {
    ..goats(),
    width_halves: 999,
    line_count: 9,
    facts: [story_of(:first_bell).facts[0]],
  }

  Marking.attempts = [filing(1, "Ann", item, model.headline_from(goats(), pieces))]
  var teacher = Teacher([item])
  screen = teacher.press("\ra\r{down.repeat(first % 5)}\r{down.repeat(more % 5)}\r\r")
  expect screen.contains("✓ passed")
  expect rulings.applied(item, Marking.rulings).passes(Marking.attempts[0].headline)
}

table Key   | typed: Str {
  enter     | "\r"
  accept    | "a\r\r\r"
  word      | "a"
  spike     | "s"
  take_back | "t"
  read      | "r"
  who       | "w"
  down      | "\x1b[B"
  end       | "\x1b[F"
  back      | "\x1b"
}

test "any keys can be pressed on a screen of any size" (keys: [Key; 20], size: (u8, u8)?) {
  var teacher = Teacher()
  (columns, rows) = size else (80, 24)
  teacher.session.resize((Int(columns), Int(rows)))
  _ = teacher.press("\r")
  for key in keys {
    screen = teacher.press(key.typed)
    expect size is not none or screen.contains("escape ") or screen.contains("q quit")
  }
}
