// Sums up the results for a teacher, with a row for each student on each story.
import csv
import printf
import time
import unicode
import ./results { Attempt }

// `best` is the last headline that passed, or else the last one.
pub data Row { best: Attempt, tries: Int, hints: Int }

pub fn rows(attempts: [Attempt]) -> List<Row> {
  var by_key = Map<(Text, Text), Row>()
  for attempt in filings(attempts) {
    edit row = by_key.get_or_insert(key_of(attempt), Row { best: attempt, tries: 0, hints: 0 })
    row.tries += 1
    row.hints += attempt.hints
    if attempt.passed or not row.best.passed { row.best = attempt }
  }

  by_key.values().sorted_by(row => key_of(row.best))
}

// Returns the attempts, oldest first. One that's in two of the collected files is there once.
fn filings(attempts: [Attempt]) -> List<Attempt> {
  Set.of(attempts).keys().sorted_by(attempt => attempt.at)
}

fn key_of(attempt: Attempt) -> (Text, Text) {
  (unicode.name_key(attempt.story), unicode.name_key(attempt.student))
}

fn Row.result(self) -> Text {
  if @best.passed { "passed" } else { "sent back" }
}

fn Row.headline(self) -> Text { @best.headline.replace("\n", " / ") }

// Students wrote this text, so it mustn't reach a terminal with control characters in it.
fn shown(text: Str) -> Text { printf.replace_control_chars(text.replace("\n", " ")) }

pub fn as_text(all: [Row]) -> Text {
  if all.is_empty() { return "Nothing has been filed yet.\n" }
  var sections = List<Text>()
  for story_rows in all.chunks_by(row => unicode.name_key(row.best.story)) {
    var cells: List<List<Text>> = [["Student", "Result", "Tries", "Hints", "Headline"]]
    for row in story_rows {
      cells.push([
        shown(row.best.student),
        row.result(),
        "{row.tries}",
        "{row.hints}",
        shown(row.headline()),
      ])
    }

    passes = story_rows.count(row => row.best.passed)
    heading = "{shown(story_rows[0].best.story)}: {passes} of {story_rows.size} passed"
    sections.push("{heading}\n{unicode.format_table(cells, [:left, :left, :right, :right, :left])}")
  }

  sections.join("\n")
}

pub fn as_csv(all: [Row]) -> Text {
  var writer = csv.Writer.for_people(',')
  writer.write_row(["Story", "Student", "Result", "Tries", "Hints", "Headline", "Remarks", "Filed"])
  for row in all {
    writer.write_row([
      shown(row.best.story),
      shown(row.best.student),
      row.result(),
      "{row.tries}",
      "{row.hints}",
      shown(row.headline()),
      shown(row.best.remarks.join(" ")),
      time.format(row.best.at),
    ])
  }

  // Without this mark, Excel shows letters outside ASCII wrongly.
  "\u{feff}{writer.take_text()}"
}
