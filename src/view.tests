// A Session runs the view with no terminal.
import extra/tui { Frame }
import ./built_in
import ./count
import ./helpers/fake_file { FakeFile }
import ./helpers/keyboard {
  backspace, down, escape, file_it, left, open, page_down, page_up, pasted, undo, up,
}
import ./helpers/samples { BuiltIn, goats, story_of }
import ./model { Piece, Speck }
import ./results { Attempt, Results }
import ./rulings { Book, Ruling }
import ./story { Story }
import ./story_file
import ./verdicts

with Results = FakeFile {}

type Student { app: App, session: ui.Session }

// A student who has signed in, after whatever has been filed so far.
fn Student.new(take stories: List<Story> = built_in.stories(), name: Str = "Ann") -> Student {
  var student = Student {
    app: App.new(stories, Results.attempts, Book.new(Results.rulings)),
    session: ui.Session.new((80, 24)),
  }

  _ = student.press("{name}\r")
  student
}

fn Student.frame(edit self) -> Frame {
  edit app = @app
  @session.render((edit provider) => with ui.View = edit provider { show(edit app) })
}

// Returns the text on the screen after these keys.
fn Student.press(edit self, keys: Str) -> Text {
  @session.send_keys(keys, uses_alt: false)
  @frame().text()
}

fn screen_after(keys: Str) -> Text {
  var student = Student()
  student.press(keys)
}

fn one_story(width: Str, lines: Str, text: Str = "A cat sat.") -> List<Story> {
  story_file.parse("story: Cat\nwidth: {width}\nlines: {lines}\ntext: {text}\nfact: Who = cat")
}

test "a story is chosen from the list, and shown with its box and facts" {
  expect screen_after("").contains("The cheese spill")
  screen = screen_after(open(:cheese_spill))
  expect screen.contains("18 tons") and screen.contains("Headline: 1 line of 24")
  expect screen.contains("[ ] What spilled")
}

test "each key is measured" {
  var student = Student()
  expect student.press("\rW").contains("2 of 16, 14 left")
  expect student.press("i").contains("2½ of 16, 13½ left")
  expect student.press("m").contains("W   im  ························┃")
  expect student.press("mmmmmmmm").contains("16 of 16, exact")
  screen = student.press("!")
  expect screen.contains("16½ of 16, ½ over") and screen.contains("m  ┃!")
}

test "a fact is ticked while its word is there" {
  var student = Student()
  expect student.press("\rHerd").contains("[✓] Who did it: herd")
  expect student.press("e").contains("[ ] Who did it")
}

test "an awkward break is flagged, and the headline passes anyway" {
  screen = screen_after("\rGoats eat roses at\rlibrary")
  expect screen.contains("✓ It fits") and screen.contains("! Awkward break after line 1")
}

test "a break after an everyday word gets the remark for its kind, and still passes" {
  (typed, separated) = each(
    ("Goats behind\rlibrary eat roses", "a preposition from its object"),
    ("Goats eat while\rlibrary roses die", "a conjunction from what follows"),
    ("Library herd had\reaten roses", "the parts of a verb"),
    ("Goats didn't\reat library roses", "the parts of a verb"),
    ("Goats eat their\rlibrary roses", "an owner from what's owned"),
  )

  expect screen_after("\r{typed}\r").contains("✓ Passed")
  expect Results.attempts[0].remarks == ["Awkward break after line 1: it splits {separated}."]
}

test "a break after a pause, or after a word that ends its verb, gets no remark" {
  typed = each("Goats get through,\reat library roses", "Goats eat up\rlibrary roses")
  expect screen_after("\r{typed}\r").contains("✓ Passed")
  expect Results.attempts[0].remarks.is_empty()
}

test "a headline that doesn't pass says why" {
  screen = screen_after("\rGoats devour the roses")
  expect screen.contains("✗ Line 1 is 4 over.") and screen.contains("✗ Missing: Where.")
  expect not screen.contains("It fits")
}

test "two hyphens separate words, and count ½ each" {
  var student = Student()
  screen = student.press("{open(:checkmate)}Girl--9--wins\rstate chess title")
  expect screen.contains(" 10½ of 15") and screen.contains(" 13 of 15")
  expect screen.count("[✓]") == 5 and student.press("\r").contains("✓ Passed")
}

test "a comma or one hyphen doesn't stand in for a space" {
  var student = Student()
  screen = student.press("{open(:checkmate)}Girl,9,wins\rstate chess title")
  expect screen.contains(" 9½ of 15") and screen.contains(" 13 of 15")
  expect student.press("\r").contains("✗ Sent back")
  expect screen_after("\rScape-goats eat\rlibrary roses\r").contains("✗ Sent back")
  expect Results.attempts.map(attempt => attempt.remarks.join(" "))
    == ["Missing: Who, Her age, What she did.", "Missing: Who did it."]
}

test "a pasted no-break space counts as a space" {
  var student = Student()
  screen = student.press("\r{pasted("Goats\u{a0}ruin\u{202f}roses")}\rat library")
  expect screen.contains(" 14½ of 16") and screen.contains(" 8 of 16")
  expect student.press("\r").contains("✓ Passed")
}

test "an invisible character takes no room, and hides no fact" {
  unseen = each("\u{200b}", "\u{ad}", "\u{200e}", "\u{2060}", "\u{fe0f}", "\u{34f}")
  var student = Student()
  screen = student.press("{open(:swimming_pig)}{pasted("Crews{unseen} save\npig in pool")}")
  expect screen.contains(" 10½ of 10½, exact") and student.press(file_it).contains("✓ Passed")
}

test "an emoji's invisible end hides no fact, in a headline or in a story" {
  expect screen_after("\rGoats eat\rlibrary roses❤\u{fe0f}\r").contains("✓ Passed")
  facts = "fact: What = Lego®\u{fe0f}\nfact: How = stolen"
  var student = Student(story_file.parse("story: Toys\nwidth: 20\nlines: 1\ntext: B\n{facts}"))
  expect student.press("\rLego sets stolen\r").contains("✓ Passed")
}

type Arrival = typed | pasted | restored

// Returns what a student sees of a headline, of its hints, after the first swap and after filing.
fn screens_for(item: Story, headline: Str, arrival: Arrival) -> List<Text> {
  Results.attempts = []
  if arrival is :restored {
    Results.attempts.push(Attempt { ..samples.old_filing(0, "Ann", item, "?"), headline })
  }

  keys = match arrival {
    :typed => headline.replace("\n", "\r")
    :pasted => pasted(headline)
    :restored => ""
  }

  var student = Student([item])
  var screens = List<Text>()
  for pressed in ["\r{keys}", "\t", "\r", file_it] { screens.push(student.press(pressed)) }
  screens
}

test "however they reach the desk, invisible characters change nothing that a student is shown" (
  which: BuiltIn,
  pieces: [Piece; 3],
  specks: [Speck; 3],
  over_by: u8,
  arrival: Arrival,
) {
  set_time_limit(120s)
  real = story_of(which)
  headline = model.headline_from(real, pieces)
  widest = headline.lines().map(line => model.halves(line)).max() else panic("it has a line")
  item = Story { ..real, width_halves: max(widest - over_by % 4, 1), line_count: 9 }
  expect screens_for(item, model.specked(headline, specks), arrival)
    == screens_for(item, headline, arrival)
}

test "a pasted headline gets the counts and verdict of the typed one that it looks like" (
  which: BuiltIn,
  pieces: [Piece; 3],
  picks: [u8; 5],
  back: u8,
) {
  item = Story { ..story_of(which), line_count: 9 }
  typed = model.headline_from(item, pieces)
  var typeset = ""
  for index, char in typed.char_list() {
    forms: List<Char> = match char {
      ' ' => ['\u{a0}', '\u{202f}', ' ']
      '-' => ['\u{2010}', '\u{2011}', '-']
      else => [char]
    }

    typeset.push_char(forms[picks[index % picks.size] % forms.size])
  }

  // Each is broken at the same place by Enter, and then filed.
  for (name, headline) in [("Ann", typed), ("Bo", typeset)] {
    var student = Student([item], name)
    _ = student.press("\r{pasted(headline)}{left.repeat(back % 12)}\r{file_it}")
  }

  [plain, fancy] = Results.attempts[..] else panic("both were filed")
  expect story.lines(fancy.headline).map(line => count.halves(line))
    == story.lines(plain.headline).map(line => model.halves(line))
  expect fancy.passed == plain.passed
}

test "Tab offers swaps, and the one that's chosen can be undone" {
  var student = Student()
  screen = student.press("\rGoats devour roses\t")
  expect screen.contains("Line 1: devour → ruin") and screen.contains("Line 1: devour → eat")
  swapped = student.press("{down}\r")
  expect swapped.contains("Goats eat roses") and swapped.contains("13½ of 16")
  expect student.press(undo).contains("Goats devour roses")
}

test "a synonym with an ending of its own replaces the old word's" {
  (facts, width, typed, hint, swapped) = each(
    (
      "fact: Who = McDonald's, McD's\nfact: What = closes",
      14,
      "McDonald's closes",
      "McDonald's → McD's (the line counts 12)",
      "McD's closes",
    ),
    (
      "fact: Whose = children's, kids'",
      16,
      "Children's ward shut",
      "Children's → Kids' (the line counts 13½)",
      "Kids' ward shut",
    ),
  )

  var student = Student(story_file.parse("story: A\nwidth: {width}\nlines: 1\ntext: B\n{facts}"))
  expect student.press("\r{typed}\t").contains("Line 1: {hint}")
  _ = student.press("\r")
  expect student.app.desk().headline() == swapped
}

test "any other synonym leaves the old word's ending behind" {
  var student = Student()
  _ = student.press("{open(:missing_money)}Walter Womack's\rmissing $40K\rprobed\t\r")
  expect student.app.desk().headline() == "Womack's\nmissing $40K\nprobed"
}

test "a phrase with a quote mark or a bracket inside gives its fact, and gets no swap" {
  pig = "{open(:swimming_pig)}Crews save\rhog in (swimming) pool"
  expect screen_after(pig).count("[✓]") == 4
  typed = each(pig, "{open(:cheese_spill)}\"Melted\" cheese spillage shuts road")
  expect screen_after("{typed}\t").contains("no swap to offer")
}

test "the marks around a whole phrase stay when it's swapped" {
  (typed, counted, swapped) = each(
    ("{open(:swimming_pig)}Crews save\rhog in (swimming pool)", 10, "Crews save\nhog in (pool)"),
    ("{open(:cheese_spill)}\"Melted cheese\" spill shuts road", 22, `"Cheese" spill shuts road`),
  )

  var student = Student()
  expect student.press("{typed}\t\r").contains(" {counted} of ")
  expect student.app.desk().headline() == swapped
}

test "if no swap is enough, the hints say so and change nothing" {
  var student = Student()
  expect student.press("\rGoats devour the whole rose garden\t").contains("no swap to offer")
  _ = student.press("\rx{escape}")
  expect student.app.desk().headline() == "Goats devour the whole rose garden"
}

test "the hints don't deny a swap that they only withhold" {
  // "school" for "high school" would make this fit, but the first line has that word.
  screen = screen_after("{open(:first_bell)}School board OKs\rlater high school bell now\t")
  expect screen.contains("no swap to offer") and not screen.contains("enough")
  expect screen_after("{open(:first_bell)}School board OKs\rlater school bell now")
    .contains("It fits")
}

test "the hints don't suggest another line in a box of one" {
  screen = screen_after("{open(:cheese_spill)}Cheese shuts road for the whole of Friday\t")
  expect screen.contains("Cut a word") and not screen.contains("another line")
}

test "the hints list the accepted words of a missing fact" {
  screen = screen_after("\rGoats eat library\t")
  expect screen.contains("What was lost: rose garden, flowers") and not screen.contains("herd")
  expect screen_after("\rGoats eat roses\rat library\t").contains("needs no hints")
}

test "the hints leave the headline and its counts in view" {
  lines = ["Walter Womack faces an", "investigation into the", "town's fireworks money"]
  screen = screen_after("{open(:missing_money)}{lines.join("\r")}\t")
  for index, counted in ["21½", "17", "20½"] {
    expect screen.lines()
      .any(row => row.starts_with("│ {lines[index]}  ") and row.contains(" {counted} of 13, "))
  }

  expect screen.contains("Line 2: investigation → inquiry (the line counts 12½)")
  expect screen.contains("Line 2: investigation → audit (the line counts 10½)")
  expect screen.contains("How much: $40,000, $40K")
  expect screen.contains("What became of it: vanished, missing, lost, disappears, vanishes")
}

test "the hints don't offer \"an probe\"" {
  missing_money = open(:missing_money)
  screen = screen_after("{missing_money}An investigation\rof lost $40K\rhits mayor\t")
  expect screen.contains("→ inquiry (the line counts 9)") and not screen.contains("probe")
  expect screen.contains("→ audit (the line counts 7)")
  expect screen_after("{missing_money}The investigation\rof lost $40K\rhits mayor\t").count("→")
    == 3

  // The article may end the line above.
  above = "Walter Womack faces an\rinvestigation into the\rtown's fireworks money"
  expect screen_after("{missing_money}{above}\t").count("→") == 2
}

test "Ctrl-T shows the table of widths" {
  screen = screen_after("\r\x14")
  expect screen.contains("space ! ' ( ) , - . 1 : ; I f i j l t") and screen.contains("2   M W")
}

test "a student has to give a name" {
  var student = Student(name: "  ")
  expect student.press("").contains("Type your name")
  expect student.press("Ann  Lee \r").contains("Ann Lee: 0 of 8 passed")
}

test "a headline that passes is recorded, and the next story comes up" {
  var student = Student()
  screen = student.press("\r\t{escape}Goats eat roses\rat library\t{escape}\r")
  expect screen.contains("✓ Passed") and screen.contains("Hired goats eat / library's roses")
  [attempt] = Results.attempts[..] else panic("one headline was filed")
  expect attempt.student == "Ann" and attempt.story == "Goats at the library"
  expect attempt.headline == "Goats eat roses\nat library" and attempt.passed and attempt.hints == 1
  list = student.press("\r")
  expect list.contains("✓ passed") and list.contains("1 of 8 passed") and student.app.selected == 1
}

test "a headline that's sent back is recorded too, and doesn't give the answer away" {
  var student = Student()
  screen = student.press("\r{file_it}Goats devour roses{file_it}")
  expect screen.contains("✗ Sent back") and not screen.contains("Hired")
  expect Results.attempts.map(attempt => (attempt.passed, attempt.remarks.join(" ")))
    == [(false, "Line 1 is 1 over. Missing: Where.")]
  expect student.press("\r{escape}").contains("✗ sent back")
}

test "a headline that wasn't saved gets no verdict, and can be filed again" {
  var student = Student()
  Results.record.answer_next(each(:failed("the disk is full"), :timed_out))
  screen = student.press("\rGoats eat roses\rat library\r")
  expect screen.contains("couldn't be saved") and screen.contains("0 of 8 passed")
  expect student.press("\r\r").contains("1 of 8 passed")
}

test "each request for hints is saved once, with its own story's next filing" {
  var student = Student()
  _ = student.press(
    "\rGoats\t{escape}\t{escape}{escape}{open(:first_bell)}Board{file_it}{escape}{escape}"
  )
  Results.record.answer_next(:failed("the disk is full"))
  _ = student.press("{up}\r{file_it}{escape}\t{escape}{file_it}{escape}{file_it}")
  expect Results.attempts.map(attempt => (attempt.headline, attempt.hints))
    == [("Board", 0), ("Goats", 3), ("Goats", 0)]
}

test "a student who comes back finds their own work, and a pass stands" {
  expect screen_after("\rGoats eat roses\rat library\r{escape}x\r").contains("1 of 8 passed")
  var ann = Student(name: "ANN"), bo = Student(name: "Bo")
  screen = ann.press("\r")
  expect screen.contains("1 of 8 passed") and screen.contains("It fits")
  expect bo.press("").contains("0 of 8 passed")
}

test "a student who comes back gets their last pass, or else their last try" {
  var student = Student(one_story("9", "1"))
  for (headline, restored) in [
    ("Dog", "Dog"),
    ("Pig", "Pig"),
    ("A cat", "A cat"),
    ("Hen", "A cat"),
    ("The cat", "The cat"),
  ] {
    _ = student.press("\r{backspace.repeat(9)}{headline}{file_it}")

    // Work on a story that isn't in the list is left alone.
    expect screen_after("").contains("0 of 8 passed")
    student = Student(one_story("9", "1"))
    _ = student.press("\r{escape}")
    expect student.app.desk().headline() == restored
    expect student.app.passed_count() == Int(restored.contains("cat"))
  }
}

test "a pass doesn't carry over to a narrower box" {
  var first = Student(one_story("9", "1"))
  expect first.press("\rA cat sat\r").contains("1 of 1 passed")
  var second = Student(one_story("5", "1"))
  expect second.press("").contains("0 of 1 passed")
}

test "a headline that was sent back has to be filed again, even if its box has grown" {
  var first = Student(one_story("5", "1"))
  expect first.press("\rA cat sat\r").contains("✗ Sent back")
  var second = Student(one_story("9", "1"))
  list = second.press("")
  expect list.contains("0 of 1 passed") and list.contains("✗ sent back")
  expect second.press("\r").contains("It fits") and second.press("\r").contains("1 of 1 passed")
}

table Typed | keys: Str {
  goats     | "Goats "
  devour    | "devour "
  roses     | "roses "
  library   | "library"
  accent    | "\u{301}"
  enter     | "\r"
  tab       | "\t"
  back      | "\x1b"
  up        | "\x1b[A"
  down      | "\x1b[B"
  left      | "\x1b[D"
  erase     | "\x7f"
  undo      | "\x1f"
  widths    | "\x14"
  file      | "\x13"
}

test "whatever is pressed, every verdict follows the rules" (steps: [Typed; 24]) {
  var student = Student()
  for step in steps { _ = student.press(step.keys) }
  for attempt in Results.attempts {
    item =
      student.app.stories.first_where(item => item.title == attempt.story) else panic("it's listed")
    expect attempt.passed == item.passes(attempt.headline)
    expect story.lines(attempt.headline).size <= item.line_count
  }
}

test "the ticks, tallies and verdict on the screen agree with a plain model" (
  pieces: [Piece; 3],
  width: u8,
) {
  file =
    "story: A\nwidth: {width % 24 + 5}\nlines: 9\ntext: B\nfact: Who = cat\nfact: Age = 9, nine"
  item = story_file.parse(file)[0]
  headline = model.headline_from(item, pieces)
  var student = Student([item])
  screen = student.press("\r{headline.replace("\n", "\r")}")
  expect student.app.desk().headline() == headline

  for index, is_ticked in model.ticks(item, headline) {
    expect screen.contains("[{if is_ticked { "✓" } else { " " }}] {item.facts[index].label}")
  }

  // The box shows its last four lines.
  rows = screen.lines().filter(row => row.contains(" of {item.width_halves / 2}, "))
  for index, line in headline.lines().last_items(4) {
    (row, used) = (rows[index], model.halves(line))
    expect row.starts_with("│ {line}  ")
    expect row.contains(" {count.written(used)} of {item.width_halves / 2}, ")
    expect row.contains("over") == (used > item.width_halves)
  }

  passes = model.passes(item, headline)
  expect screen.contains("It fits") == passes and screen.contains("✗") != passes
  expect student.press(file_it).contains(if passes { "✓ Passed" } else { "✗ Sent back" })
}

test "all that the hints say of a line that's over is true" (
  which: BuiltIn,
  picks: [u8; 3],
  over_by: u8,
  has_spare_line: Bool,
) {
  real = story_of(which)
  terms = real.synonyms.flat_map(listed => listed.map(term => term.text))
  headline = picks.map(pick => terms[pick % terms.size]).join(" ")
  width_halves = max(model.halves(headline) - over_by % 16 - 1, 1)
  item = Story { ..real, width_halves, line_count: if has_spare_line { 2 } else { 1 } }
  var student = Student([item])
  screen = student.press("\r{headline}\t")
  expect has_spare_line or not screen.contains("another line")
  expect not (screen.contains("enough") and model.has_a_swap(item, headline))

  // Enter takes the first swap that's shown, if there is one.
  _ = student.press("\r")
  swapped = student.app.desk().headline()
  expect (swapped != headline) == screen.contains("→")
  expect (swapped == headline) == screen.contains("no swap to offer")
  if swapped != headline {
    expect screen.contains("(the line counts {count.written(model.halves(swapped))})")
    expect model.halves(swapped) <= width_halves and model.keeps_facts(item, headline, swapped)
  }
}

// Returns a story and a headline for it. Each line is over, and has `swaps` swaps. Each of the
// `facts` is missing, and has `words` accepted words. A wordy synonym is too long for one row.
fn crowded(lines: Int, swaps: Int, facts: Int, words: Int, is_wordy: Bool) -> (Story, Text) {
  var file = "story: A\nwidth: 30\nlines: {lines}\ntext: B\nfact: Who = cat\n", typed = List<Text>()
  for line in 0..lines {
    long = "{"m".repeat(20)}{line}"
    typed.push("{long} cat")
    synonyms = List.filled_by(swaps, at => "{"i".repeat(if is_wordy { 40 } else { 1 })}{line}x{at}")
    file.add("synonyms: {([long] + synonyms).join(", ")}\n")
  }

  for fact in 0..facts {
    file.add("fact: F = {List.filled_by(words, at => "word{fact}x{at}y").join(", ")}\n")
  }

  (story_file.parse(file)[0], typed.join("\r"))
}

// Says whether this line of the headline is on the screen, with its count and its row of type.
fn shows_line(screen: Str, line: Str) -> Bool {
  rows = screen.lines()
  rows.find_where(row => row.starts_with("│ {line}  ")) is some(at)
    and rows[at].contains(" {count.written(model.halves(line))} of 30, ")
    and rows[at + 1].contains("┃")
}

test "however many hints there are, each can be reached, and the box stays in view" (
  sizes: [u8; 4],
  is_wordy: Bool,
  extra_room: (u8, u8)?,
) {
  set_time_limit(120s)
  (lines, swaps, facts, words) = (sizes[0] % 9 + 1, sizes[1] % 4, sizes[2] % 6, sizes[3] % 30 + 1)
  (item, typed) = crowded(lines, swaps, facts, words, is_wordy)
  (wider, taller) = extra_room else (0, 0)
  var student = Student([item])
  student.session.resize((80 + wider % 40, 24 + taller % 20))
  opening = student.press("\r{pasted(typed)}\t")
  headline = story.lines(student.app.desk().headline()).map(line => Text(line))

  var screens = [opening] + List<Text>()
  for index in 0..lines * swaps {
    // The swap that Enter would take is in view, and so is its line.
    (line, screen) = (index / swaps, screens[index])
    expect ui.highlighted_text(student.frame()).contains("i{line}x{index % swaps}")
    expect shows_line(screen, headline[line])
    screens.push(student.press(down))
  }

  for _ in 0..facts * 5 { screens.push(student.press(page_down)) }

  // The screen has room for six lines and some hints, and for another line in each two rows more.
  if lines <= 6 + taller % 20 / 2 {
    expect screens.all(screen => headline.all(line => shows_line(screen, line)))
  }

  var hints = item.facts[1..].flat_map(fact => fact.accepted.map(term => term.text))
  for terms in item.synonyms[1..=lines] { hints.extend(terms[1..].map(term => term.text)) }
  expect hints.all(hint => screens.any(screen => screen.contains(hint)))
  is_all_shown = hints.all(hint => opening.contains(hint)) and opening.count(")") == lines * swaps
  expect opening.contains("for more") == not is_all_shown
}

test "the accepted words scroll both ways, and the chosen swap stays chosen" {
  (item, typed) = crowded(4, 3, 3, 20, false)
  var student = Student([item])
  opening = student.press("\r{pasted(typed)}\t{down}")
  expect opening.contains("Up, Down for more") and opening.contains("Page Up, Page Down for more")
  expect student.frame().cursor is none
  expect not student.press(page_down).contains("word0x0y") and student.press(page_up) == opening
  expect student.press("{page_down}\r").contains("│ i0x1 cat")
}

test "the hints leave a long story where it was scrolled to" {
  var student = Student(one_story("9", "1", "{List.filled_by(200, at => "News {at}.").join(" ")}"))
  scrolled = student.press("\r{each("", "Cat")}{page_down}")
  _ = student.press("\t{page_down}")
  expect student.press(each(escape, "\t")) == scrolled
}

test "a draft is kept while another story is open" {
  screen = screen_after("\rQuiet{escape}{open(:first_bell)}Board{escape}{up}\r")
  expect screen.contains("Quiet") and not screen.contains("Board")
}

test "the cursor stays in sight in a long line and a tall box" {
  var student = Student(one_story("9000000000", "9000000000"))
  screen = student.press("\rfirst{"\r".repeat(9)}{"x".repeat(200)}end")
  expect screen.contains("xxend") and not screen.contains("first")
  expect student.frame().cursor is some((0..=79, 0..=23))
}

test "a long story scrolls" {
  var student = Student(one_story("9", "1", "{"More news. ".repeat(100)} Finis."))
  expect not student.press("\r").contains("Finis")
  expect student.press(page_down.repeat(3)).contains("Finis")
}

test "a screen of any size can be drawn" (columns: u8, rows: u8) {
  var student = Student()
  student.session.resize((Int(columns), Int(rows)))
  _ = student.press("")
  for keys in ["\rGoats devour roses", "\t", "{escape}\x14", "{escape}{file_it}"] {
    _ = student.press(keys)
  }
}

fn spike(headline: Str, reason: Str) {
  Results.rulings.push(samples.spike(1, goats(), headline, reason))
}

fn accept(item: Story, label: Str, word: Str) {
  Results.rulings.push(samples.accept(1, item, label, word))
}

test "a spiked headline shows its whole reason as a fault, as its copies do, and no other" {
  reason = "{"The goats did the eating. ".repeat(5)}Finis."
  spike("Roses eat\nlibrary goats", reason)
  var student = Student()
  screen = student.press("\rRoses eat\rlibrary goats")
  expect screen.contains("✗ Spiked: The goats did") and screen.contains("Finis.")
  expect screen.count("[✓]") == 4 and not screen.contains("It fits")
  expect student.press("\t").contains("is spiked, so write another")
  expect student.press("{escape} ").contains("✗ Spiked: The goats did")
  expect student.press("{backspace}{each("!", "{backspace}S")}").contains("It fits")
}

test "a story's answer isn't held up as a model once it's spiked" {
  spike("Hired goats eat\nlibrary's roses{each("", " ")}", "Dull.")
  screen = screen_after("\rGoats eat\rlibrary roses\r")
  expect screen.contains("✓ Passed") and not screen.contains("Hired")
}

test "an accepted word is hinted and ticked, and its pass goes when it's taken back" {
  accept(goats(), "What they did", "gobble")
  expect screen_after("\r\t").contains("eaten, gobble")
  expect screen_after("\rLibrary roses\rgobbled by goats").contains("[ ] What they did")
  var gus = Student()
  expect gus.press("\rGoats GOBBLE\rlibrary blooms").contains("[✓] What they did: gobble")
  expect gus.press("\r").contains("✓ Passed") and screen_after("").contains("1 of 8 passed")
  Results.rulings.push(samples.take_back(2, Results.rulings[0]))
  expect screen_after("").contains("0 of 8 passed") and screen_after("").contains("✗ sent back")
}

test "a student needn't file again once their word is accepted" {
  Results.attempts = [
    samples.old_filing(1, "Ann", goats(), "Goats gobble\nlibrary roses"),
    samples.old_filing(2, "Ann", goats(), "Goats"),
  ]

  accept(goats(), "What they did", "gobble")
  screen = screen_after("\r")
  expect screen.contains("1 of 8 passed") and screen.contains("Goats gobble")
}

test "no ruling passes a headline that was over when filed, even if its box has grown" {
  expect screen_after("\rHungry goats gobble\rlibrary roses\r").contains("✗ Sent back")
  wider = Story { ..goats(), width_halves: 99 }
  accept(wider, "What they did", "gobble")
  var ann = Student([wider])
  expect ann.press("").contains("0 of 1 passed")
}

test "no swap loses a fact that an accepted word gives" {
  typed = "{open(:checkmate)}Girl, 9, wins\ras chess champion\t"
  before = screen_after(typed)
  expect before.contains(" 16 of 15") and before.contains("champion → champ (the line counts 13½)")
  accept(story_of(:checkmate), "The prize", "champion")
  expect not screen_after(typed).contains("→ champ")
  expect screen_after("{typed}{escape}").count("[✓]") == 5
}

test "a spiked headline comes back with its reason, and is turned down" {
  headline = each("Roses eat\nlibrary goats", "Roses eat\nlibrary goats \n")
  item = Story { ..goats(), line_count: 3 }
  Results.attempts = [samples.old_filing(0, "Ann", item, headline)]
  spike(headline, "The goats did the eating.")
  var ann = Student([item])
  list = ann.press("")
  expect list.contains("0 of 1 passed") and list.contains("✗ spiked")
  expect ann.press("\r").contains("✗ Spiked: The goats did the eating.")
  expect ann.press(file_it).contains("Turned down") and ann.press("\r{escape}").contains("✗ spiked")
  expect Results.attempts[1].remarks == ["Spiked: The goats did the eating."]
  expect verdicts.seen(Results.attempts[1]) is :spiked
}

test "the last try goes by the clock, as it does in the report" {
  Results.attempts = [
    samples.filing(2, "Ann", goats(), "Roses eat\nlibrary goats"),
    samples.filing(1, "Ann", goats(), "Goats"),
  ]

  spike("Roses eat\nlibrary goats", "No.")
  expect screen_after("").contains("✗ spiked") and screen_after("\r").contains("✗ Spiked: No.")
}

// A filing from when the desk kept invisible characters. It fit, and lacked these facts.
fn filed_with_specks(name: Str, item: Story, headline: Str, unlisted: List<Text>) -> Attempt {
  Attempt {
    ..samples.filing(0, name, item, headline),
    passed: unlisted.is_empty(),
    findings: results.Findings { fits: true, unlisted },
  }
}

test "an old pass stays on the list, whatever its invisible characters did for it" {
  file = "story: Toys\nwidth: 20\nlines: 1\ntext: B\nfact: What = Lego®\u{fe0f}"
  (item, headline) = each(
    (story_file.parse(file)[0], "Lego®\u{fe0f} stolen"),
    (goats(), "Library ex-\u{200b}\ngoats eat roses"),
  )

  Results.attempts = [filed_with_specks("Ann", item, headline, [])]
  var ann = Student([item])
  expect ann.press("").contains("1 of 1 passed")
}

test "an old filing that an invisible character spoiled is still sent back, until it's filed again" {
  headline = "Goats\u{200b} eat\nlibrary roses"
  Results.attempts = [filed_with_specks("Ann", goats(), headline, ["Who did it"])]
  var ann = Student()
  expect ann.press("").contains("✗ sent back") and ann.press("\r\r").contains("✓ Passed")
}

test "a word that's accepted with an invisible character can be typed, and keeps its old pass" {
  word = each("gobble\u{200b}", "gob\u{ad}ble", "gobble❤\u{fe0f}")
  headline = "Goats {word}\nlibrary roses"
  Results.attempts = [filed_with_specks("Ann", goats(), headline, ["What they did"])]
  accept(goats(), "What they did", word)
  expect screen_after("").contains("1 of 8 passed")
  var bo = Student(name: "Bo")
  expect bo.press("\r\t").count("ble") == 1
  expect bo.press("{escape}Goats gobble\rlibrary roses\r").contains("✓ Passed")
  expect Results.attempts.all(attempt => verdicts.judge(attempt, Results.rulings) is :passed)
  Results.rulings.push(samples.take_back(2, Results.rulings[0]))
  expect screen_after("").contains("0 of 8 passed")
}
