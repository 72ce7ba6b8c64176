// Text from elsewhere, with its odd spaces, hyphens and invisible characters.
import ../count
import ../helpers/fake_file { FakeFile }
import ../helpers/keyboard { file_it, left, open, pasted }
import ../helpers/samples { BuiltIn, story_of }
import ../helpers/session { Student, screen_after }
import ../model { Piece, Speck }
import ../results { Attempt, Results }
import ../story { Story }
import ../story_file

with Results = FakeFile {}

type Arrival = typed | pasted | restored

// Returns what a student sees of a headline, of its hints, after the first swap and after filing.
fn screens_for(item: Story, headline: Str, arrival: Arrival) -> List<Text> {
  Results.attempts = []
  if arrival is :restored {
    Results.attempts.push(Attempt {
      ..samples.filing_before_marking(0, "Ann", item, "?"),
      headline,
    })
  }

  keys = match arrival {
    :typed => headline.replace("\n", "\r")
    :pasted => pasted(headline)
    :restored => ""
  }

  var student = Student([item])
  var screens = List<Text>()
  for pressed in ["\r{keys}", "\t", "\r", file_it] { screens.push(student.press(pressed)) }
  screens
}

test "a pasted no-break space counts as a space" {
  var student = Student()
  screen = student.press("\r{pasted("Goats\u{a0}ruin\u{202f}roses")}\rat library")
  expect screen.contains(" 14½ of 16") and screen.contains(" 8 of 16")
  expect student.press("\r").contains("✓ Passed")
}

test "a pasted headline gets the counts and verdict of the typed one that it looks like" (
  which: BuiltIn,
  pieces: [Piece; 3],
  picks: [u8; 5],
  back: u8,
) {
  item = Story { ..story_of(which), line_count: 9 }
  typed = model.headline_from(item, pieces)
  var typeset = ""
  for index, char in typed.char_list() {
    forms: List<Char> = match char {
      ' ' => ['\u{a0}', '\u{202f}', ' ']
      '-' => ['\u{2010}', '\u{2011}', '-']
      else => [char]
    }

    typeset.push_char(forms[picks[index % picks.size] % forms.size])
  }

  // Each is broken at the same place by Enter, and then filed.
  for (name, headline) in [("Ann", typed), ("Bo", typeset)] {
    var student = Student([item], name)
    _ = student.press("\r{pasted(headline)}{left.repeat(back % 12)}\r{file_it}")
  }

  [plain, fancy] = Results.attempts[..] else panic("both were filed")
  expect story.lines(fancy.headline).map(line => count.halves(line))
    == story.lines(plain.headline).map(line => model.halves(line))
  expect fancy.passed == plain.passed
}

test "an invisible character takes no room, and hides no fact" {
  unseen = each("\u{200b}", "\u{ad}", "\u{200e}", "\u{2060}", "\u{fe0f}", "\u{34f}")
  var student = Student()
  screen = student.press("{open(:swimming_pig)}{pasted("Crews{unseen} save\npig in pool")}")
  expect screen.contains(" 10½ of 10½, exact") and student.press(file_it).contains("✓ Passed")
}

test "an emoji's invisible end hides no fact, in a headline or in a story" {
  expect screen_after("\rGoats eat\rlibrary roses❤\u{fe0f}\r").contains("✓ Passed")
  facts = "fact: What = Lego®\u{fe0f}\nfact: How = stolen"
  var student = Student(story_file.parse("story: Toys\nwidth: 20\nlines: 1\ntext: B\n{facts}"))
  expect student.press("\rLego sets stolen\r").contains("✓ Passed")
}

test "however they reach the desk, invisible characters change nothing that a student is shown" (
  which: BuiltIn,
  pieces: [Piece; 3],
  specks: [Speck; 3],
  over_by: u8,
  arrival: Arrival,
) {
  set_time_limit(120s)
  real = story_of(which)
  headline = model.headline_from(real, pieces)
  widest = headline.lines().map(line => model.halves(line)).max() else panic("it has a line")
  item = Story { ..real, width_halves: max(widest - over_by % 4, 1), line_count: 9 }
  expect screens_for(item, model.specked(headline, specks), arrival)
    == screens_for(item, headline, arrival)
}
