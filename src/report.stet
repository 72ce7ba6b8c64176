// Sums up the results for a teacher, with a row for each student on each story.
import csv
import printf
import time
import unicode
import ./names
import ./results { Attempt }
import ./rulings { Book }
import ./story
import ./verdicts { Verdict }

// `best` is the last headline that now passes, or else the last one. `verdict` is its result now.
pub data Row { best: Attempt, verdict: Verdict, tries: Int, hints: Int }

pub spec fn Row.is_about(self, attempt: Attempt) -> Bool { key_of(@best) == key_of(attempt) }

// The row shows a later try that passes just if the attempt does, or the attempt itself, or else a
// pass. So a later try never takes a pass away.
pub spec fn Row.does_justice_to(self, attempt: Attempt, book: Book) -> Bool {
  passes = verdict_on(attempt, book) is :passed
  if (@verdict is :passed) == passes { attempt.at <= @best.at } else { @verdict is :passed }
}

fn verdict_on(attempt: Attempt, book: Book) -> Verdict {
  verdicts.judge(attempt, book.on(attempt.story))
}

spec fn Row.adds_up(self, filed: [Attempt]) -> Bool {
  @tries == tries_under(key_of(@best), filed) and @hints == hints_under(key_of(@best), filed)
}

pub fn rows(attempts: [Attempt], book: Book) -> List<Row> {
  claim every attempt in attempts {
    any row in result { row.is_about(attempt) and row.does_justice_to(attempt, book) }
  }

  // Nobody is shown with a headline that wasn't filed, with another's result, or twice for one
  // story.
  claim every row in result {
    attempts.has(row.best) and row.verdict == verdict_on(row.best, book)
  }

  claim every i in 0..result.size, later in i + 1..result.size {
    not result[i].is_about(result[later].best)
  }

  claim every row in result { row.adds_up(results.filings(attempts)) }

  filed = results.filings(attempts)
  by_key = rows_by_key(filed, book)
  unsorted = by_key.values()
  spec entries = by_key.entry_list()
  prove every i, row in unsorted {
    identical(row, entries[i].value) and entries[i].key == key_of(row.best)
  }

  prove every attempt in filed {
    any row in unsorted { row.is_about(attempt) and row.does_justice_to(attempt, book) }
  }

  prove every i in 0..unsorted.size, later in i + 1..unsorted.size {
    not unsorted[i].is_about(unsorted[later].best)
  }

  unsorted.sorted_by(row => key_of(row.best))
}

spec fn tries_under(key: (Text, Text), filed: [Attempt]) -> Int {
  filed.count(attempt => key_of(attempt) == key)
}

spec fn hints_under(key: (Text, Text), filed: [Attempt]) -> Int {
  filed.sum(attempt => if key_of(attempt) == key { Int(attempt.hints) } else { 0 })
}

fn rows_by_key(filed: [Attempt], book: Book) -> Map<(Text, Text), Row> {
  proved require every i in 0..filed.size, later in i + 1..filed.size {
    filed[i].at <= filed[later].at
  }

  claim every key, row in result { key == key_of(row.best) and filed.has(row.best) }
  claim every _, row in result { row.verdict == verdict_on(row.best, book) }
  claim every attempt in filed {
    result.get(key_of(attempt)) is some(row) and row.does_justice_to(attempt, book)
  }

  claim every key, row in result {
    row.tries == tries_under(key, filed) and row.hints == hints_under(key, filed)
  }

  var by_key = Map<(Text, Text), Row>()
  for done, attempt in filed {
    invariant every key, row in by_key { key == key_of(row.best) and filed[..done].has(row.best) }
    invariant every _, row in by_key { row.verdict == verdict_on(row.best, book) }
    invariant every i in 0..done {
      by_key.get(key_of(filed[i])) is some(row) and row.does_justice_to(filed[i], book)
    }

    invariant every key: (Text, Text) {
      (by_key.get(key)?.tries else 0) == tries_under(key, filed[..done])
    }

    invariant every key: (Text, Text) {
      (by_key.get(key)?.hints else 0) == hints_under(key, filed[..done])
    }

    verdict = verdict_on(attempt, book)
    edit row =
      by_key.get_or_insert(key_of(attempt), Row { best: attempt, verdict, tries: 0, hints: 0 })
    prove row.best.at <= attempt.at
    row.tries += 1
    row.hints += attempt.hints
    if verdict is :passed or row.verdict is not :passed {
      (row.best, row.verdict) = (attempt, verdict)
    }
  }

  by_key
}

fn key_of(attempt: Attempt) -> (Text, Text) {
  claim result.0 == names.title_key(attempt.story)
    and result.1 == names.student_key(attempt.student)

  (names.title_key(attempt.story), names.student_key(attempt.student))
}

fn Row.headline(self) -> Text { story.on_one_line(@best.headline) }

// Students wrote this text, so it mustn't reach a terminal with control characters in it.
fn shown(text: Str) -> Text { printf.replace_control_chars(text.replace("\n", " ")) }

pub fn as_text(all: [Row], book: Book) -> Text {
  if all.is_empty() { return "Nothing has been filed yet.\n" }
  var sections = List<Text>()
  for story_rows in all.chunks_by(row => names.title_key(row.best.story)) {
    var cells: List<List<Text>> = [["Student", "Result", "Tries", "Hints", "Headline"]]
    for row in story_rows {
      cells.push([
        shown(row.best.student),
        row.verdict.word,
        "{row.tries}",
        "{row.hints}",
        shown(row.headline()),
      ])
    }

    passes = story_rows.count(row => row.verdict is :passed)
    heading = "{shown(story_rows[0].best.story)}: {passes} of {story_rows.size} passed"
    var section = "{heading}\n{unicode.format_table(cells, [:left, :left, :right, :right, :left])}"
    for ruling in book.on(story_rows[0].best.story) {
      section.add("{shown(ruling.decision.described())}\n")
    }

    sections.push(section)
  }

  sections.join("\n")
}

pub fn as_csv(all: [Row], book: Book) -> Text {
  var writer = csv.Writer.for_people(',')
  writer.write_row([
    "Story", "Student", "Result", "Tries", "Hints", "Headline", "Remarks", "Filed", "Seen",
    "Reason",
  ])
  for row in all {
    writer.write_row([
      shown(row.best.story),
      shown(row.best.student),
      row.verdict.word,
      "{row.tries}",
      "{row.hints}",
      shown(row.headline()),
      shown(row.best.remarks.join(" ")),
      time.format(row.best.at),
      verdicts.seen(row.best).word,
      shown(rulings.spike_on(book.on(row.best.story), row.best.headline)?.reason else ""),
    ])
  }

  // Without this mark, Excel shows letters outside ASCII wrongly.
  "\u{feff}{writer.take_text()}"
}
