import ./helpers/samples { accept, bare_filing, goats, filing_before_marking, spike, take_back }
import ./rulings { Ruling }

fn rows_of(attempts: [Attempt]) -> List<Row> { rows(attempts, Book.new([])) }

fn page(attempts: [Attempt], ruled: [Ruling] = []) -> Text {
  as_text(rows(attempts, Book.new(ruled)), Book.new(ruled))
}

fn sheet(attempts: [Attempt], ruled: [Ruling] = []) -> Text {
  as_csv(rows(attempts, Book.new(ruled)), Book.new(ruled))
}

fn lesson() -> List<Attempt> {
  [
    bare_filing("Zoë", "Goats", "Goats", passed: false, at: 1),
    bare_filing("Zoë", "Goats", "Goats eat\nroses", passed: true, at: 2),
    bare_filing("zoë", "Goats", "Oops", passed: false, at: 3),
    bare_filing("Bo", "Goats", "Second", passed: false, at: 5),
    bare_filing("Bo", "Goats", "First", passed: false, at: 4),
    bare_filing("Bo", "Cat", "Cat saved", passed: true, at: 6),
  ]
}

test "each student gets their last pass, or else their last try" {
  expect page(lesson()) == """
    Cat: 1 of 1 passed
    Student  Result  Tries  Hints  Headline
    Bo       passed      1      1  Cat saved

    Goats: 1 of 2 passed
    Student  Result     Tries  Hints  Headline
    Bo       sent back      2      2  Second
    Zoë      passed         3      3  Goats eat / roses

    """
}

test "the order of the files, or a file that's given twice, changes nothing" {
  expect rows_of(lesson().reversed() + lesson()) == rows_of(lesson())
}

test "two filings are counted apart, however close together they were" {
  first = bare_filing("Bo", "Cat", "Cat saved", passed: false, at: 1)
  soon_after = Attempt { ..first, at: first.at + 1us }
  expect rows_of([first, soon_after])
    == [Row { best: soon_after, verdict: :sent_back, tries: 2, hints: 2 }]

  // Two copies of the program can have different boxes for a story with one title.
  passing = Attempt { ..first, passed: true }
  expect rows_of(each([first, passing], [passing, first]))
    == [Row { best: passing, verdict: :passed, tries: 2, hints: 2 }]
}

test "a student's text can't run in a spreadsheet or a terminal" {
  crafty = [bare_filing("=SUM(1)", "Cat", "\x1b[2J", passed: false, at: 0)]
  expect sheet(crafty).contains("'=SUM(1)")
  expect not sheet(crafty).contains("\x1b") and not page(crafty).contains("\x1b")
}

test "the spreadsheet has the remarks and the time too" {
  attempt = Attempt {
    ..bare_filing("Bo", "Cat", "Cat,\ndog", passed: false, at: 1),
    remarks: ["Missing: What."],
  }

  expect sheet([attempt]).lines()[1]
    == `Cat,Bo,sent back,1,1,"Cat, / dog",Missing: What.,1970-01-01T00:01:00.000Z,sent back,`
}

expect page([]) == "Nothing has been filed yet.\n"

test "a result comes from the last headline that now passes, and the rulings follow the table" {
  class = [
    filing_before_marking(1, "Ann", goats(), "Goats gobble\nlibrary roses"),
    filing_before_marking(2, "Ann", goats(), "Goats"),
    filing_before_marking(3, "Bob", goats(), "Roses eat\nlibrary goats"),
    filing_before_marking(4, "Cy", goats(), "Goats eat\nlibrary roses"),
    filing_before_marking(5, "Cy", goats(), "Roses eat\nlibrary goats"),
    bare_filing("Bo", "Pig", "Pig saved", passed: true, at: 6),
  ]

  gobble = accept(7, goats(), "What they did", "gobble")
  ruled = [spike(8, goats(), "Roses eat\nlibrary goats", "The goats did the eating."), gobble]
  expect page(class, ruled) == """
    Goats at the library: 2 of 3 passed
    Student  Result  Tries  Hints  Headline
    Ann      passed      2      0  Goats gobble / library roses
    Bob      spiked      1      0  Roses eat / library goats
    Cy       passed      2      0  Goats eat / library roses
    Accepted for What they did: gobble
    Spiked: Roses eat / library goats (The goats did the eating.)

    Pig: 1 of 1 passed
    Student  Result  Tries  Hints  Headline
    Bo       passed      1      1  Pig saved

    """
  lines = sheet(class, ruled).lines().map(line => Text(line))
  expect lines[0].ends_with(",Remarks,Filed,Seen,Reason")
  expect lines[1].ends_with(",Missing: What they did.,1970-01-01T00:01:00.000Z,sent back,")
  expect lines[2].ends_with("Z,passed,The goats did the eating.") and lines[3].ends_with(",passed,")
  expect page(class, ruled[..] + ruled.map(ruling => take_back(9, ruling))) == page(class)
}

test "a ruling's text can't run in a spreadsheet or a terminal either" {
  class = [filing_before_marking(1, "Ann", goats(), "\x1b[2J")]
  ruled = [spike(2, goats(), "\x1b[2J", "=SUM(1)\x1b"), accept(3, goats(), "Where", "a\x1bb")]
  expect sheet(class, ruled).contains("'=SUM(1)")
  expect not sheet(class, ruled).contains("\x1b") and not page(class, ruled).contains("\x1b")
}
