// The hints: what they offer, and how they share the screen with the box.
import extra/term_ui as ui
import ../count
import ../helpers/classroom { wording }
import ../helpers/fake_file { FakeFile }
import ../helpers/keyboard { down, escape, open, page_down, page_up, pasted, undo }
import ../helpers/samples { BuiltIn, story_of }
import ../helpers/session { Student, one_story, screen_after }
import ../model
import ../results { Results }
import ../story { Story }
import ../story_file

with Results = FakeFile {}

// Returns a story and a headline for it. Each line is over, and has `swaps` swaps. Each of the
// `facts` is missing, and has `words` accepted words. A wordy synonym is too long for one row.
fn crowded(lines: Int, swaps: Int, facts: Int, words: Int, is_wordy: Bool) -> (Story, Text) {
  var file = "story: A\nwidth: 30\nlines: {lines}\ntext: B\nfact: Who = cat\n", typed = List<Text>()
  for line in 0..lines {
    long = "{"m".repeat(20)}{line}"
    typed.push("{long} cat")
    synonyms = List.filled_by(swaps, at => "{"i".repeat(if is_wordy { 40 } else { 1 })}{line}x{at}")
    file.add("synonyms: {([long] + synonyms).join(", ")}\n")
  }

  for fact in 0..facts {
    file.add("fact: F = {List.filled_by(words, at => "word{fact}x{at}y").join(", ")}\n")
  }

  (story_file.parse(file)[0], typed.join("\r"))
}

// Says whether this line of the headline is on the screen, with its count and its row of type.
fn shows_line(screen: Str, line: Str) -> Bool {
  rows = screen.lines()
  rows.find_where(row => row.starts_with("│ {line}  ")) is some(at)
    and rows[at].contains(" {count.written(model.halves(line))} of 30, ")
    and rows[at + 1].contains("┃")
}

test "Tab offers swaps, and the one that's chosen can be undone" {
  var student = Student()
  screen = student.press("\rGoats devour roses\t")
  expect screen.contains("Line 1: devour → ruin") and screen.contains("Line 1: devour → eat")
  swapped = student.press("{down}\r")
  expect swapped.contains("Goats eat roses") and swapped.contains("13½ of 16")
  expect student.press(undo).contains("Goats devour roses")
}

test "a synonym with an ending of its own replaces the old word's" {
  (facts, width, typed, hint, swapped) = each(
    (
      "fact: Who = McDonald's, McD's\nfact: What = closes",
      14,
      "McDonald's closes",
      "McDonald's → McD's (the line counts 12)",
      "McD's closes",
    ),
    (
      "fact: Whose = children's, kids'",
      16,
      "Children's ward shut",
      "Children's → Kids' (the line counts 13½)",
      "Kids' ward shut",
    ),
  )

  var student = Student(one_story("{width}", "1", facts))
  expect student.press("\r{typed}\t").contains("Line 1: {hint}")
  _ = student.press("\r")
  expect student.app.desk().headline() == swapped
}

test "any other synonym leaves the old word's ending behind" {
  var student = Student()
  _ = student.press("{open(:missing_money)}Walter Womack's\rmissing $40K\rprobed\t\r")
  expect student.app.desk().headline() == "Womack's\nmissing $40K\nprobed"
}

test "a swap doesn't mend the ending that it leaves behind" {
  var student = Student(one_story("16", "1", "fact: What = shut"))
  screen = student.press("\rChildren's ward shut\t")
  expect screen.contains("Children → Kids (the line counts 14½)") and screen.count("→") == 1
  _ = student.press("\r")
  expect student.app.desk().headline() == "Kids's ward shut"
}

test "a swap passes a name's capital on" {
  screen = screen_after("{open(:swimming_pig)}Crews save\rbig Wilhelmina\t")
  expect screen.count("→") == 3
    and wording(screen).contains(
      [
        "Line 2: Wilhelmina → Swine (the line counts 8½)",
        "Line 2: Wilhelmina → Hog (the line counts 6½)",
        "Line 2: Wilhelmina → Pig (the line counts 6)",
      ].join(" ")
    )
}

test "for a swap, the apostrophe of a decade opens no quote, but that of a year does" {
  (date, swapped) = each(("'90s", "'90s kids' ward\nshut"), ("'99", "'99 kids'' ward\nshut"))
  var student = Student(one_story("16", "2", "fact: Who = youngsters', kids'"))
  _ = student.press("\r{date} youngsters' ward\rshut\t\r")
  expect student.app.desk().headline() == swapped
}

test "a phrase with a quote mark or a bracket inside gives its fact, and gets no swap" {
  pig = "{open(:swimming_pig)}Crews save\rhog in (swimming) pool"
  expect screen_after(pig).count("[✓]") == 4
  typed = each(pig, "{open(:cheese_spill)}\"Melted\" cheese spillage shuts road")
  expect screen_after("{typed}\t").contains("no swap to offer")
}

test "the marks around a whole phrase stay when it's swapped" {
  (typed, counted, swapped) = each(
    ("{open(:swimming_pig)}Crews save\rhog in (swimming pool)", 10, "Crews save\nhog in (pool)"),
    ("{open(:cheese_spill)}\"Melted cheese\" spill shuts road", 22, `"Cheese" spill shuts road`),
  )

  var student = Student()
  expect student.press("{typed}\t\r").contains(" {counted} of ")
  expect student.app.desk().headline() == swapped
}

test "the hints don't offer \"an probe\"" {
  missing_money = open(:missing_money)
  screen = screen_after("{missing_money}An investigation\rof lost $40K\rhits mayor\t")
  expect screen.contains("→ inquiry (the line counts 9)") and not screen.contains("probe")
  expect screen.contains("→ audit (the line counts 7)")
  expect screen_after("{missing_money}The investigation\rof lost $40K\rhits mayor\t").count("→")
    == 3

  // The article may end the line above.
  above = "Walter Womack faces an\rinvestigation into the\rtown's fireworks money"
  expect screen_after("{missing_money}{above}\t").count("→") == 2
}

test "if no swap is enough, the hints say so and change nothing" {
  var student = Student()
  expect student.press("\rGoats devour the whole rose garden\t").contains("no swap to offer")
  _ = student.press("\rx{escape}")
  expect student.app.desk().headline() == "Goats devour the whole rose garden"
}

test "the hints don't deny a swap that they only withhold" {
  // "school" for "high school" would make this fit, but the first line has that word.
  screen = screen_after("{open(:first_bell)}School board OKs\rlater high school bell now\t")
  expect screen.contains("no swap to offer") and not screen.contains("enough")
  expect screen_after("{open(:first_bell)}School board OKs\rlater school bell now")
    .contains("It fits")
}

test "the hints don't suggest another line in a box of one" {
  screen = screen_after("{open(:cheese_spill)}Cheese shuts road for the whole of Friday\t")
  expect screen.contains("Cut a word") and not screen.contains("another line")
}

test "the hints list the accepted words of a missing fact" {
  screen = screen_after("\rGoats eat library\t")
  expect screen.contains("What was lost: rose garden, flowers") and not screen.contains("herd")
  expect screen_after("\rGoats eat roses\rat library\t").contains("needs no hints")
}

test "all that the hints say of a line that's over is true" (
  which: BuiltIn,
  picks: [u8; 3],
  over_by: u8,
  has_spare_line: Bool,
) {
  real = story_of(which)
  terms = real.synonyms.flat_map(listed => listed.map(term => term.text))
  headline = picks.map(pick => terms[pick % terms.size]).join(" ")
  width_halves = max(model.halves(headline) - over_by % 16 - 1, 1)
  item = Story { ..real, width_halves, line_count: if has_spare_line { 2 } else { 1 } }
  var student = Student([item])
  screen = student.press("\r{headline}\t")
  expect has_spare_line or not screen.contains("another line")
  expect not (screen.contains("enough") and model.has_a_swap(item, headline))

  // Enter takes the first swap that's shown, if there is one.
  _ = student.press("\r")
  swapped = student.app.desk().headline()
  expect (swapped != headline) == screen.contains("→")
  expect (swapped == headline) == screen.contains("no swap to offer")
  if swapped != headline {
    expect screen.contains("(the line counts {count.written(model.halves(swapped))})")
    expect model.halves(swapped) <= width_halves and model.keeps_facts(item, headline, swapped)
  }
}

test "the hints leave the headline and its counts in view" {
  lines = ["Walter Womack faces an", "investigation into the", "town's fireworks money"]
  screen = screen_after("{open(:missing_money)}{lines.join("\r")}\t")
  for index, counted in ["21½", "17", "20½"] {
    expect screen.lines()
      .any(row => row.starts_with("│ {lines[index]}  ") and row.contains(" {counted} of 13, "))
  }

  expect screen.contains("Line 2: investigation → inquiry (the line counts 12½)")
  expect screen.contains("Line 2: investigation → audit (the line counts 10½)")
  expect screen.contains("How much: $40,000, $40K")
  expect screen.contains("What became of it: vanished, missing, lost, disappears, vanishes")
}

test "however many hints there are, each can be reached, and the box stays in view" (
  sizes: [u8; 4],
  is_wordy: Bool,
  extra_room: (u8, u8)?,
) {
  set_time_limit(120s)
  (lines, swaps, facts, words) = (sizes[0] % 9 + 1, sizes[1] % 4, sizes[2] % 6, sizes[3] % 30 + 1)
  (item, typed) = crowded(lines, swaps, facts, words, is_wordy)
  (wider, taller) = extra_room else (0, 0)
  var student = Student([item])
  student.session.resize((80 + wider % 40, 24 + taller % 20))
  opening = student.press("\r{pasted(typed)}\t")
  headline = story.lines(student.app.desk().headline()).map(line => Text(line))

  var screens = [opening] + List<Text>()
  for index in 0..lines * swaps {
    // The swap that Enter would take is in view, and so is its line.
    (line, screen) = (index / swaps, screens[index])
    expect ui.highlighted_text(student.frame()).contains("i{line}x{index % swaps}")
    expect shows_line(screen, headline[line])
    screens.push(student.press(down))
  }

  for _ in 0..facts * 5 { screens.push(student.press(page_down)) }

  // The screen has room for six lines and some hints, and for another line in each two rows more.
  if lines <= 6 + taller % 20 / 2 {
    expect screens.all(screen => headline.all(line => shows_line(screen, line)))
  }

  var hints = item.facts[1..].flat_map(fact => fact.accepted.map(term => term.text))
  for terms in item.synonyms[1..=lines] { hints.extend(terms[1..].map(term => term.text)) }
  expect hints.all(hint => screens.any(screen => screen.contains(hint)))
  is_all_shown = hints.all(hint => opening.contains(hint)) and opening.count(")") == lines * swaps
  expect opening.contains("for more") == not is_all_shown
}

test "the accepted words scroll both ways, and the chosen swap stays chosen" {
  (item, typed) = crowded(4, 3, 3, 20, false)
  var student = Student([item])
  opening = student.press("\r{pasted(typed)}\t{down}")
  expect opening.contains("Up, Down for more") and opening.contains("Page Up, Page Down for more")
  expect student.frame().cursor is none
  expect not student.press(page_down).contains("word0x0y") and student.press(page_up) == opening
  expect student.press("{page_down}\r").contains("│ i0x1 cat")
}

test "the hints leave a long story where it was scrolled to" {
  var student =
    Student(one_story("9", "1", text: "{List.filled_by(200, at => "News {at}.").join(" ")}"))
  scrolled = student.press("\r{each("", "Cat")}{page_down}")
  _ = student.press("\t{page_down}")
  expect student.press(each(escape, "\t")) == scrolled
}
