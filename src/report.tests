fn filed(minute: Int, student: Str, story: Str, headline: Str, passed: Bool) -> Attempt {
  Attempt {
    student,
    story,
    headline,
    passed,
    remarks: [],
    hints: 1,
    at: Moment.epoch() + 1m * minute,
  }
}

fn lesson() -> List<Attempt> {
  [
    filed(1, "Zoë", "Goats", "Goats", false),
    filed(2, "Zoë", "Goats", "Goats eat\nroses", true),
    filed(3, "zoë", "Goats", "Oops", false),
    filed(5, "Bo", "Goats", "Second", false),
    filed(4, "Bo", "Goats", "First", false),
    filed(6, "Bo", "Cat", "Cat saved", true),
  ]
}

test "each student gets their last pass, or else their last try" {
  expect as_text(rows(lesson())) == """
    Cat: 1 of 1 passed
    Student  Result  Tries  Hints  Headline
    Bo       passed      1      1  Cat saved

    Goats: 1 of 2 passed
    Student  Result     Tries  Hints  Headline
    Bo       sent back      2      2  Second
    Zoë      passed         3      3  Goats eat / roses

    """
}

test "the order of the files, or a file that's given twice, changes nothing" {
  expect rows(lesson().reversed() + lesson()) == rows(lesson())
}

test "two filings are counted apart, however close together they were" {
  first = filed(1, "Bo", "Cat", "Cat saved", false)
  soon_after = Attempt { ..first, at: first.at + 1us }
  expect rows([first, soon_after]) == [Row { best: soon_after, tries: 2, hints: 2 }]

  // Two copies of the program can have different boxes for a story with one title.
  passing = Attempt { ..first, passed: true }
  expect rows(each([first, passing], [passing, first]))
    == [Row { best: passing, tries: 2, hints: 2 }]
}

test "a student's text can't run in a spreadsheet or a terminal" {
  crafty = rows([filed(0, "=SUM(1)", "Cat", "\x1b[2J", false)])
  expect as_csv(crafty).contains("'=SUM(1)")
  expect not as_csv(crafty).contains("\x1b") and not as_text(crafty).contains("\x1b")
}

test "the spreadsheet has the remarks and the time too" {
  attempt = Attempt { ..filed(1, "Bo", "Cat", "Cat,\ndog", false), remarks: ["Missing: What."] }
  expect as_csv(rows([attempt])).lines()[1]
    == `Cat,Bo,sent back,1,1,"Cat, / dog",Missing: What.,1970-01-01T00:01:00.000Z`
}

expect as_text(rows([])) == "Nothing has been filed yet.\n"
