// `report`, as a table and as a spreadsheet.
import csv
import json
import server/scenarios { run_command, start_command, write_file }
import ../helpers/classroom { in_classroom, on_cat, press, reported, sign_in, wording }
import ../helpers/samples { bare_filing }
import ../results { Attempt }

table Pupil | typed: Str | known_as: Str {
  ann       | "Ann"      | "ann"
  loud_ann  | "ANN"      | "ann"
  ann_lee   | "Ann Lee"  | "ann lee"
}

table Title | typed: Str | known_as: Str {
  cat       | "Cat"      | "cat"
  quiet_cat | "cat"      | "cat"
  goats     | "Goats"    | "goats"
}

type Handed = first_file | second_file | both_files
data Filing { pupil: Pupil, title: Title, passed: Bool, hints: u8, handed: Handed }
type Lesson = List<Filing> where it.size <= 12

// Each filing's headline is its position in the lesson. Returns the two results files.
fn files_from(lesson: Lesson) -> (Text, Text) {
  var first = "", second = ""
  for index, filing in lesson {
    line = json.encode(Attempt {
      ..bare_filing(filing.pupil.typed, filing.title.typed, "Try {index}", filing.passed),
      hints: filing.hints,
      at: Moment.epoch() + 1us * index,
    })

    if filing.handed is not :second_file { first.add("{line}\n") }
    if filing.handed is not :first_file { second.add("{line}\n") }
  }

  (first, second)
}

// Returns the cells of a story's rows in lower case, as a teacher would work them out by hand.
fn expected_rows(lesson: Lesson, title: Str) -> List<List<Text>> {
  var rows = List<List<Text>>()
  for pupil in ["ann", "ann lee"] {
    var tries = 0, hints = 0, has_passed = false, shown = 0
    for index, filing in lesson {
      if filing.pupil.known_as != pupil or filing.title.known_as != title { continue }
      (tries, hints) = (tries + 1, hints + filing.hints)
      has_passed = has_passed or filing.passed
      if filing.passed == has_passed { shown = index }
    }

    verdict = if has_passed { "passed" } else { "sent back" }
    if tries > 0 {
      rows.push([pupil, verdict, "{tries}", "{hints}", "try {shown}"])
    }
  }

  rows
}

test "a report names what's damaged or missing" with scenarios {
  in_classroom(() => {
    press(sign_in("Ann", on_cat), "\rCat saved\r", "Passed")
    write_file("torn.jsonl", `{"student":"Bo"`)
    ran = run_command("report torn.jsonl class.jsonl")
    expect ran.exit_code == 1 and ran.stdout.contains("1 of 1 passed")
    expect ran.stderr == "headline: torn.jsonl, line 1: left out, as it's damaged\n"
    expect run_command("report class.jsonl none.jsonl").exit_code == 1
    expect run_command("report").exit_code == 2
  })
}

test "names that differ in the form of an apostrophe have a row each" with scenarios {
  in_classroom(() => {
    names = ["Pat O'Brien", "Pat O’Brien"]
    for name in names { press(sign_in(name, on_cat), "\rCat saved\r", "Passed") }
    page = reported("class.jsonl")
    expect page.contains("2 of 2 passed") and names.all(name => page.contains("{name} passed 1"))
  })
}

test "a report ends quietly if its reader goes away" with scenarios {
  in_classroom(() => {
    write_file("empty.jsonl", "")
    process = start_command("report empty.jsonl")
    process.close_output()
    expect process.wait_for_exit(1m) == 141 and process.stderr().is_empty()
  })
}

test "both forms of the report agree with a plain model" (lesson: Lesson) with scenarios {
  var sheet = List<List<Text>>(), page = List<Text>()
  for title in ["cat", "goats"] {
    rows = expected_rows(lesson, title)
    if rows.is_empty() { continue }
    page.push("{title}: {rows.count(row => row[1] == "passed")} of {rows.size} passed")
    page.push("student result tries hints headline")
    for row in rows {
      page.push(row.join(" "))
      sheet.push([Text(title)] + row)
    }
  }

  if lesson.is_empty() { page.push("nothing has been filed yet.") }
  (first, second) = files_from(lesson)
  in_classroom(() => {
    write_file("a.jsonl", first)
    write_file("b.jsonl", second)
    printed = run_command("report a.jsonl b.jsonl").stdout.lower_ascii()
    expect wording(printed) == page.join(" ")
    exported = run_command("report --csv b.jsonl a.jsonl").stdout.lower_ascii()
    cells = csv.rows(exported, ',') catch e { panic("it isn't CSV: {e}") }
    expect cells[1..].map(row => copy row[..6]) == sheet
  })
}
