// These tests run the real main on a simulated machine, where several copies can run at once.
import csv
import json
import tasks
import server/scenarios {
  CommandResult, power_loss, read_file, read_file_bytes, run_command, start_command, wait,
  write_file,
}
import ./helpers/classroom {
  cat_story, expect_entries, file_all, in_classroom, on_cat, press, reported, screen, sheet_row,
  sign_in, start_marking, wording,
}
import ./helpers/keyboard { backspace, down, end, home, open }
import ./helpers/samples { bare_filing, goats }
import ./results { Attempt }
import ./rulings { Ruling }
import ./story { Story }
import ./story_file

test "a teacher's story is played, and its result goes where they said" with scenarios {
  in_classroom(() => {
    press(sign_in("Ann", on_cat), "\rCat saved\r", "Ann: 1 of 1 passed")
    expect read_file("class.jsonl") is some(saved) and saved.contains(`"headline":"Cat saved"`)
    expect read_file("results.jsonl") is none
  })
}

test "check lists the stories, or the first mistake" with scenarios {
  in_classroom(() => {
    expect run_command("check solved.txt")
      == CommandResult { stdout: "Cat up a pole: 1 line of 9, 2 facts. Its answer passes.\n" }
    expect run_command("check cat.txt").stdout.contains("may be impossible")
    expect run_command(each("check wrong.txt", "play --stories wrong.txt")) == CommandResult {
      exit_code: 1,
      stderr: "headline: wrong.txt, line 7: this counts 10½, and the width is 9\n",
    }
  })
}

test "files that can't be used are reported before any work is done" with scenarios {
  in_classroom(() => {
    expect run_command("play --stories none.txt").stderr.contains("can't read the stories")
    expect run_command("play --results no/where").stderr.contains("can't use the results file")
    expect run_command("play --stories cat.txt --results cat.txt") == CommandResult {
      exit_code: 1,
      stderr: "headline: the results can't go in the file of stories\n",
    }

    expect read_file("cat.txt") == cat_story
  })
}

test "the results can't go in another file of stories, or in the marks" with scenarios {
  in_classroom(() => {
    press(sign_in("Ann", on_cat), "\rCat saved\r", "Passed")
    write_file("marks.csv", run_command("report --csv class.jsonl").stdout)
    write_file("tue.txt", cat_story)
    name = each("tue.txt", "marks.csv")
    had = read_file(name)
    expect run_command("play --stories cat.txt --results {name}") == CommandResult {
      exit_code: 1,
      stderr: "headline: the results can't go in {name}, which holds something else\n",
    }

    expect read_file(name) == had
  })
}

test "a results file that holds only the start of a filing still opens" with scenarios {
  in_classroom(() => {
    write_file("results.jsonl", `{"student":"Bo","sto`)
    press(sign_in("Ann"), "\rGoats eat\rlibrary roses\r", "Passed")
    expect run_command("report results.jsonl") == CommandResult {
      exit_code: 1,
      stdout: """
        Goats at the library: 1 of 1 passed
        Student  Result  Tries  Hints  Headline
        Ann      passed      1      0  Goats eat / library roses

        """,
      stderr: "headline: results.jsonl, line 1: left out, as it's damaged\n",
    }
  })
}

test "a class that files at the same moment is all in the report" with scenarios {
  in_classroom(() => {
    class = ["Ann", "Bo", "Cy"].map(name => sign_in(name, on_cat))
    for student in class { press(student, "\r", "flagpole") }
    _ = simulate(only: [], () => tasks.map_index(3, index => {
      press(class[index], if index == 1 { "Cat rescued\r" } else { "Cat saved\r" }, "Filed")
    }))

    expect run_command("report class.jsonl") == CommandResult {
      stdout: """
        Cat up a pole: 2 of 3 passed
        Student  Result     Tries  Hints  Headline
        Ann      passed         1      0  Cat saved
        Bo       sent back      1      0  Cat rescued
        Cy       passed         1      0  Cat saved

        """,
    }
  })
}

test "whatever fails, a pass that was shown reaches the teacher" with scenarios {
  in_classroom(() => {
    ann = sign_in("Ann", on_cat)
    press(ann, "\rCat saved", "It fits")
    simulate(() => {
      ann.type_text("\r")
      wait(20s)
    })

    was_told = screen(ann).contains("Passed")
    power_loss()

    // Whatever that left in the file, the next student can file too.
    press(sign_in("Bo", on_cat), "\rCat saved\r", "Passed")
    collected = run_command("report --csv class.jsonl").stdout
    expect collected.contains("Bo,passed,1")
    expect collected.contains("Ann,passed,1") or not was_told
  })
}

test "a report names what's damaged or missing" with scenarios {
  in_classroom(() => {
    press(sign_in("Ann", on_cat), "\rCat saved\r", "Passed")
    write_file("torn.jsonl", `{"student":"Bo"`)
    ran = run_command("report torn.jsonl class.jsonl")
    expect ran.exit_code == 1 and ran.stdout.contains("1 of 1 passed")
    expect ran.stderr == "headline: torn.jsonl, line 1: left out, as it's damaged\n"
    expect run_command("report class.jsonl none.jsonl").exit_code == 1
    expect run_command("report").exit_code == 2
  })
}

test "a report ends quietly if its reader goes away" with scenarios {
  in_classroom(() => {
    write_file("empty.jsonl", "")
    process = start_command("report empty.jsonl")
    process.close_output()
    expect process.wait_for_exit(1m) == 141 and process.stderr().is_empty()
  })
}

table Pupil | typed: Str | known_as: Str {
  ann       | "Ann"      | "ann"
  loud_ann  | "ANN"      | "ann"
  ann_lee   | "Ann Lee"  | "ann lee"
}

table Title | typed: Str | known_as: Str {
  cat       | "Cat"      | "cat"
  quiet_cat | "cat"      | "cat"
  goats     | "Goats"    | "goats"
}

type Handed = first_file | second_file | both_files
data Filing { pupil: Pupil, title: Title, passed: Bool, hints: u8, handed: Handed }
type Lesson = List<Filing> where it.size <= 12

// Each filing's headline is its position in the lesson. Returns the two results files.
fn files_from(lesson: Lesson) -> (Text, Text) {
  var first = "", second = ""
  for index, filing in lesson {
    line = json.encode(Attempt {
      ..bare_filing(filing.pupil.typed, filing.title.typed, "Try {index}", filing.passed),
      hints: filing.hints,
      at: Moment.epoch() + 1us * index,
    })

    if filing.handed is not :second_file { first.add("{line}\n") }
    if filing.handed is not :first_file { second.add("{line}\n") }
  }

  (first, second)
}

// Returns the cells of a story's rows in lower case, as a teacher would work them out by hand.
fn expected_rows(lesson: Lesson, title: Str) -> List<List<Text>> {
  var rows = List<List<Text>>()
  for pupil in ["ann", "ann lee"] {
    var tries = 0, hints = 0, has_passed = false, shown = 0
    for index, filing in lesson {
      if filing.pupil.known_as != pupil or filing.title.known_as != title { continue }
      (tries, hints) = (tries + 1, hints + filing.hints)
      has_passed = has_passed or filing.passed
      if filing.passed == has_passed { shown = index }
    }

    verdict = if has_passed { "passed" } else { "sent back" }
    if tries > 0 {
      rows.push([pupil, verdict, "{tries}", "{hints}", "try {shown}"])
    }
  }

  rows
}

test "both forms of the report agree with a plain model" (lesson: Lesson) with scenarios {
  var sheet = List<List<Text>>(), page = List<Text>()
  for title in ["cat", "goats"] {
    rows = expected_rows(lesson, title)
    if rows.is_empty() { continue }
    page.push("{title}: {rows.count(row => row[1] == "passed")} of {rows.size} passed")
    page.push("student result tries hints headline")
    for row in rows {
      page.push(row.join(" "))
      sheet.push([Text(title)] + row)
    }
  }

  if lesson.is_empty() { page.push("nothing has been filed yet.") }
  (first, second) = files_from(lesson)
  in_classroom(() => {
    write_file("a.jsonl", first)
    write_file("b.jsonl", second)
    printed = run_command("report a.jsonl b.jsonl").stdout.lower_ascii()
    expect wording(printed) == page.join(" ")
    exported = run_command("report --csv b.jsonl a.jsonl").stdout.lower_ascii()
    cells = csv.rows(exported, ',') catch e { panic("it isn't CSV: {e}") }
    expect cells[1..].map(row => copy row[..6]) == sheet
  })
}

test "mark refuses a results file that's missing or holds something else, and makes none"
    with scenarios {
  in_classroom(() => {
    for command in ["mark --results nothing.jsonl", "mark"] {
      ran = run_command(command)
      expect ran.exit_code == 1 and ran.stderr.contains("no such file")
    }

    expect read_file("nothing.jsonl") is none and read_file("results.jsonl") is none
    for command in ["mark --results cat.txt", "mark --stories cat.txt --results cat.txt"] {
      ran = run_command(command)
      expect ran.exit_code == 1 and ran.stderr.contains("the results can't go in")
    }

    expect read_file("cat.txt") == cat_story
  })
}

test "mark shows what was filed for a teacher's story" with scenarios {
  in_classroom(() => {
    press(sign_in("Ann", on_cat), "\rCat freed\r", "Sent back")
    teacher = start_marking(on_cat)
    press(teacher, "\r", "Filed by Ann")
  })
}

test "a lesson is marked: a word is accepted, a pass is spiked, and the word is taken back"
    with scenarios {
  set_time_limit(120s)
  in_classroom(() => {
    for attempt in samples.class() {
      press(sign_in(attempt.student), "\r{attempt.headline.replace("\n", "\r")}\r", "Filed")
    }

    expect reported().contains("1 of 6 passed")
    filed = read_file("results.jsonl") else panic("they filed")
    hal = sign_in("Hal")
    teacher = start_marking()

    // The teacher accepts "gobble" on Ann's headline.
    press(teacher, "\r{down}a\r{down}\r\r", "2 more headlines would then pass")
    expect screen(teacher).contains("Filed by Eve, Fay")
      and screen(teacher).contains("Filed by Ann")
    press(teacher, "\r", "Saved")
    write_file("early.jsonl", read_file("results.jsonl") else "")
    page = reported()
    expect page.contains("4 of 6 passed") and page.ends_with("Accepted for What they did: gobble")
    expect page.contains("Cy sent back") and page.contains("Dee sent back")
    expect sheet_row("Ann") == ["passed", "1", "Missing: What they did.", "sent back", ""]
    _ = sign_in("Ann", expected: "1 of 8 passed")

    // Gus has the ruling, and Hal started before it.
    press(sign_in("Gus"), "\rGoats GOBBLE\rlibrary blooms\r", "Passed")
    press(hal, "\rGoats gobble\rlibrary roses\r", "Sent back")
    expect reported().contains("6 of 8 passed") and reported().contains("Hal passed")

    // The teacher spikes Bob's headline.
    press(teacher, "{end}s", "Roses eat / library goats")
    press(teacher, "The goats did the eating.\r", "✗ spiked")
    expect reported().contains("5 of 8 passed")
    expect sheet_row("Bob") == ["spiked", "1", "", "passed", "The goats did the eating."]
    bob = sign_in("Bob", expected: "0 of 8 passed")
    expect screen(bob).contains("spiked")
    press(bob, "\r", "Spiked: The goats did the eating.")
    press(bob, "\r", "Turned down")
    press(bob, "\r{backspace.repeat(30)}Goats eat\rlibrary roses\r", "Passed")
    expect sheet_row("Bob") == ["passed", "3", "", "passed", ""]

    press(teacher, "t\r", "Taken back")
    taken_back = reported()
    expect taken_back.contains("1 of 8 passed") and not taken_back.contains("Accepted")
    expect taken_back.ends_with("Spiked: Roses eat / library goats (The goats did the eating.)")
    expect reported("results.jsonl early.jsonl") == taken_back
    expect sheet_row("Gus") == ["sent back", "1", "", "passed", ""]
    _ = sign_in("Gus", expected: "0 of 8 passed")

    press(teacher, "{home}a\r{down}\r\r\r", "Saved")
    write_file("copy.jsonl", read_file("results.jsonl") else "")
    expect reported().contains("6 of 8 passed")
    expect reported("copy.jsonl results.jsonl early.jsonl") == reported()
    expect read_file("results.jsonl") is some(saved) and saved.starts_with(filed)
  })
}

test "a ruling that's saved as the class files applies to them all, in any file" with scenarios {
  in_classroom(() => {
    press(sign_in("Ann", on_cat), "\rCat freed\r", "Sent back")
    write_file("dee.jsonl", (read_file("class.jsonl") else "").replace("Ann", "Dee"))
    (class, teacher) = ([sign_in("Bo", on_cat), sign_in("Cy", on_cat)], start_marking(on_cat))
    for student in class { press(student, "\r", "flagpole") }
    press(teacher, "\ra\r{down}\r\r", "would then pass")
    _ = simulate(only: [], () => tasks.map_index(3, index => {
      if index == 2 { return press(teacher, "\r", "Saved") }
      press(class[index], "Freed cat\r", "Sent back")
    }))

    page = reported("dee.jsonl class.jsonl")
    expect page.contains("4 of 4 passed") and page.ends_with("Cat freed Accepted for What: freed")
    expect read_file("cat.txt") == cat_story
  })
}

test "whatever fails, a ruling that was called saved stands, and no filing is lost" with scenarios {
  in_classroom(() => {
    press(sign_in("Ann", on_cat), "\rCat saved\r", "Passed")
    filed = read_file("class.jsonl") else panic("she filed")
    teacher = start_marking(on_cat)
    press(teacher, "\rsDull.", "Dull.")
    simulate(() => {
      teacher.type_text("\r")
      wait(30s)
    })

    was_told = screen(teacher).contains("✓ Saved")
    power_loss()
    collected = run_command("report --csv class.jsonl").stdout
    expect collected.contains("Ann,spiked,1")
      or (not was_told and collected.contains("Ann,passed,1"))
    expect read_file_bytes("class.jsonl") is some(saved) and saved.starts_with(filed)
  })
}

// Writes a results file in which Bob got past a spike by a space, as he once could.
fn write_old_results(later: [Ruling], sneaked: Str = "Roses eat\nlibrary goats ") {
  backward = "Roses eat\nlibrary goats"
  lines = [
    json.encode(samples.filing(1, "Bob", goats(), backward)),
    json.encode(samples.spike(2, goats(), backward, "Backwards.")),
    json.encode(samples.filing(3, "Bob", goats(), sneaked)),
  ]

  write_file(
    "results.jsonl",
    "{(lines[..] + later.map(ruling => json.encode(ruling))).join("\n")}\n",
  )
}

test "an old spike catches a copy that had got past it" with scenarios {
  in_classroom(() => {
    gap = each(" ", "\u{2009}", " \u{200b} ")
    write_old_results([], "Roses{gap}eat\nlibrary goats ")
    expect sheet_row("Bob") == ["spiked", "2", "", "passed", "Backwards."]
    _ = sign_in("Bob", expected: "0 of 8 passed")
  })
}

test "old spikes on two copies are one ruling to take back" with scenarios {
  in_classroom(() => {
    spaced = "Roses eat\nlibrary goats "
    write_old_results([samples.spike(4, goats(), spaced, "Still backwards.")])
    listed = "Spiked: Roses eat / library goats (Still backwards.)"
    expect reported().ends_with(listed) and reported().count("Spiked:") == 1
    teacher = start_marking()
    press(teacher, "\rt", listed)
    expect screen(teacher).count("Spiked:") == 1
    press(teacher, "\r", "Taken back")
    expect reported().contains("Bob passed") and not reported().contains("Spiked:")
    _ = sign_in("Bob", expected: "1 of 8 passed")
  })
}

test "a spike turns down every copy and nothing else, until it's taken back" with scenarios {
  set_time_limit(120s)
  in_classroom(() => {
    reason = "The goats did the eating."
    file_all([("Bob", "Roses eat\nlibrary goats")], "Passed")
    teacher = start_marking()
    press(teacher, "\r", "Filed by")
    press(teacher, "s{reason}\r", "Saved")
    bob = sign_in("Bob")
    press(bob, "\r ", "11½ of 16")
    expect screen(bob).contains("Spiked: {reason}")
    press(bob, "\r", "Turned down")
    expect sheet_row("Bob") == ["spiked", "2", "Spiked: {reason}", "spiked", reason]
    expect run_command("report --csv results.jsonl").stdout.contains("Roses eat / library goats ")

    file_all(
      [("Ann", "Roses  eat\nlibrary goats"), ("Cy", "Roses\u{a0}eat\nlibrary goats")],
      "Turned down",
    )
    file_all(
      [
        ("Dee", "Roses\neat library goats"),
        ("Eve", "Roses eat\nlibrary goats!"),
        ("Fay", "roses eat\nlibrary goats"),
      ],
      "Passed",
    )
    expect reported().contains("3 of 6 passed")
    expect run_command("report results.jsonl").stdout.contains("Roses  eat / library goats")
    press(teacher, "t\r", "Taken back")
    expect reported().contains("6 of 6 passed")
    expect_entries(teacher, [
      "✓ passed “Roses eat / library goats” Filed by Bob, Ann, Cy",
      "✓ passed “Roses / eat library goats” Filed by Dee",
      "✓ passed “Roses eat / library goats!” Filed by Eve",
      "✓ passed “roses eat / library goats” Filed by Fay",
    ])
  })
}

test "copies with empty lines are one entry, and one spike covers them" with scenarios {
  set_time_limit(120s)
  in_classroom(() => {
    mammoth = open(:mammoth)
    typed: [(Str, Str); 5] = [
      ("Ann", "Mammoth skull\nhalts car wash"),
      ("Bob", "Mammoth skull\nstalls car wash\n"),
      ("Cy", "Mammoth skull\n\nstalls car wash"),
      ("Bob", "Mammoth  skull\nstalls car wash"),
      ("Dee", "Mammoth skull\nhalts carwash"),
    ]

    file_all(typed, "Passed", mammoth)
    teacher = start_marking()
    press(teacher, mammoth, "Filed by")
    expect_entries(teacher, [
      "✓ passed “Mammoth skull / stalls car wash” Filed by Bob, Cy",
      "✓ passed “Mammoth skull / halts car wash” Filed by Ann",
      "✓ passed “Mammoth skull / halts carwash” Filed by Dee",
    ])
    press(teacher, "sToo dull.\r", "Saved")
    page = run_command("report results.jsonl").stdout
    expect page.contains("2 of 4 passed")
    expect page.ends_with("\nSpiked: Mammoth skull / stalls car wash (Too dull.)\n")
  })
}

test "copies are one headline in the list of what a word would pass" with scenarios {
  in_classroom(() => {
    file_all(
      [("Ann", " Goats gobble\nlibrary roses"), ("Bob", "Goats gobble\nlibrary roses")],
      "Sent back",
    )
    teacher = start_marking()
    press(teacher, "\r", "Filed by")
    expect_entries(teacher, [
      "✗ sent back “Goats gobble / library roses” Missing: What they did Filed by Ann, Bob",
    ])
    press(teacher, "a\r{down}\r\r", "1 more headline would then pass")
    expect_entries(teacher, ["✓ passed “Goats gobble / library roses” Filed by Ann, Bob"])
    press(teacher, "\r", "Saved")
    expect reported().contains("2 of 2 passed")
  })
}

test "a soft return in a story file ends its line, and loses no fact" with scenarios {
  set_time_limit(120s)
  in_classroom(() => {
    (top, end_of_file) =
      ("story: Cat\nwidth: 12\nlines: 1", "fact: What = saved\nanswer: Cat saved\n")
    soft = each("\u{2028}", "\u{2029}", "\u{85}", "\x0b", "\x0c", "\r")
    file = "{top}\ntext: A cat was saved.{soft}fact: Who = cat\n{end_of_file}"
    write_file("cat.txt", each(file, file.replace("\n", "\r")))
    expect run_command("check cat.txt")
      == CommandResult { stdout: "Cat: 1 line of 12, 2 facts. Its answer passes.\n" }
    student = sign_in("Ann", "--stories cat.txt")
    press(student, "\rDog saved\r", "Sent back")
    expect screen(student).contains("Missing: Who.")

    write_file("cat.txt", "{top}\ntext: A cat{soft}was saved.\n{end_of_file}")
    ran = run_command("check cat.txt")
    expect ran.exit_code == 1 and ran.stderr.starts_with("headline: cat.txt, line 5: indent this")
  })
}

test "old work stays with a story whose title and label had an invisible character" with scenarios {
  in_classroom(() => {
    (title, label) = ("Cat ❤\u{fe0f}", "What‼\u{fe0f}")
    write_file("cat.txt", cat_story.replace("Cat up a pole", title).replace("What", label))
    var was = Story { ..story_file.parse(cat_story)[0], title }
    was.facts[1].label = label
    lines = [
      json.encode(samples.filing(1, "Ann", was, "Cat freed")),
      json.encode(samples.accept(2, was, label, "freed")),
      json.encode(samples.spike(3, was, "Saved cat", "No.")),
    ]

    write_file("class.jsonl", "{lines.join("\n")}\n")
    _ = sign_in("Ann", on_cat, "1 of 1 passed")
    press(sign_in("Bo", on_cat), "\rSaved cat\r", "Turned down")
    press(sign_in("Cy", on_cat), "\rCat freed\r", "Passed")
    expect reported("class.jsonl").contains("2 of 3 passed")
    press(start_marking(on_cat), "\r", "Filed by Ann, Cy")
  })
}

test "no kind of space gets a headline past its spike" with scenarios {
  set_time_limit(120s)
  in_classroom(() => {
    file_all([("Ann", "Roses eat\nlibrary goats")], "Passed")
    press(start_marking(), "\rsBackwards.\r", "Saved")
    file_all(
      [
        ("Bob", "Roses\u{2009}eat\nlibrary goats"),
        ("Cy", "Roses eat\nlibrary goats\u{2003}"),
        ("Dee", "Roses eat \u{200b}\nlibrary goats"),
      ],
      "Turned down",
    )
    for name in ["Bob", "Cy", "Dee"] {
      expect sheet_row(name) == ["spiked", "1", "Spiked: Backwards.", "spiked", "Backwards."]
    }

    teacher = start_marking()
    press(teacher, "\r", "Filed by")
    expect_entries(teacher, [
      "✗ spiked “Roses eat / library goats” Reason: Backwards. Filed by Ann, Bob, Cy, Dee",
    ])
    file_all([("Eve", "Roses eat\nlibrary goats!")], "Passed")
  })
}
