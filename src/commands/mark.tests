// `mark`: which files it opens, and that its rulings are saved and reach the class.
import tasks
import server/scenarios { power_loss, read_file, read_file_bytes, run_command, wait, write_file }
import ../helpers/classroom {
  cat_story, in_classroom, on_cat, press, reported, screen, sheet_row, sign_in, start_marking,
}
import ../helpers/keyboard { backspace, down, end, home }
import ../helpers/samples

test "mark refuses a results file that's missing or holds something else, and makes none"
    with scenarios {
  in_classroom(() => {
    for command in ["mark --results nothing.jsonl", "mark"] {
      ran = run_command(command)
      expect ran.exit_code == 1 and ran.stderr.contains("no such file")
    }

    expect read_file("nothing.jsonl") is none and read_file("results.jsonl") is none
    for command in ["mark --results cat.txt", "mark --stories cat.txt --results cat.txt"] {
      ran = run_command(command)
      expect ran.exit_code == 1 and ran.stderr.contains("the results can't go in")
    }

    expect read_file("cat.txt") == cat_story
  })
}

test "mark shows what was filed for a teacher's story" with scenarios {
  in_classroom(() => {
    press(sign_in("Ann", on_cat), "\rCat freed\r", "Sent back")
    teacher = start_marking(on_cat)
    press(teacher, "\r", "Filed by Ann")
  })
}

test "a lesson is marked: a word is accepted, a pass is spiked, and the word is taken back"
    with scenarios {
  set_time_limit(120s)
  in_classroom(() => {
    for attempt in samples.class() {
      press(sign_in(attempt.student), "\r{attempt.headline.replace("\n", "\r")}\r", "Filed")
    }

    expect reported().contains("1 of 6 passed")
    filed = read_file("results.jsonl") else panic("they filed")
    hal = sign_in("Hal")
    teacher = start_marking()

    // The teacher accepts "gobble" on Ann's headline.
    press(teacher, "\r{down}a\r{down}\r\r", "2 more headlines would then pass")
    expect screen(teacher).contains("Filed by Eve, Fay")
      and screen(teacher).contains("Filed by Ann")
    press(teacher, "\r", "Saved")
    write_file("early.jsonl", read_file("results.jsonl") else "")
    page = reported()
    expect page.contains("4 of 6 passed") and page.ends_with("Accepted for What they did: gobble")
    expect page.contains("Cy sent back") and page.contains("Dee sent back")
    expect sheet_row("Ann") == ["passed", "1", "Missing: What they did.", "sent back", ""]
    _ = sign_in("Ann", expected: "1 of 8 passed")

    // Gus has the ruling, and Hal started before it.
    press(sign_in("Gus"), "\rGoats GOBBLE\rlibrary blooms\r", "Passed")
    press(hal, "\rGoats gobble\rlibrary roses\r", "Sent back")
    expect reported().contains("6 of 8 passed") and reported().contains("Hal passed")

    // The teacher spikes Bob's headline.
    press(teacher, "{end}s", "Roses eat / library goats")
    press(teacher, "The goats did the eating.\r", "✗ spiked")
    expect reported().contains("5 of 8 passed")
    expect sheet_row("Bob") == ["spiked", "1", "", "passed", "The goats did the eating."]
    bob = sign_in("Bob", expected: "0 of 8 passed")
    expect screen(bob).contains("spiked")
    press(bob, "\r", "Spiked: The goats did the eating.")
    press(bob, "\r", "Turned down")
    press(bob, "\r{backspace.repeat(30)}Goats eat\rlibrary roses\r", "Passed")
    expect sheet_row("Bob") == ["passed", "3", "", "passed", ""]

    press(teacher, "t\r", "Taken back")
    taken_back = reported()
    expect taken_back.contains("1 of 8 passed") and not taken_back.contains("Accepted")
    expect taken_back.ends_with("Spiked: Roses eat / library goats (The goats did the eating.)")
    expect reported("results.jsonl early.jsonl") == taken_back
    expect sheet_row("Gus") == ["sent back", "1", "", "passed", ""]
    _ = sign_in("Gus", expected: "0 of 8 passed")

    press(teacher, "{home}a\r{down}\r\r\r", "Saved")
    write_file("copy.jsonl", read_file("results.jsonl") else "")
    expect reported().contains("6 of 8 passed")
    expect reported("copy.jsonl results.jsonl early.jsonl") == reported()
    expect read_file("results.jsonl") is some(saved) and saved.starts_with(filed)
  })
}

test "a ruling that's saved as the class files applies to them all, in any file" with scenarios {
  in_classroom(() => {
    press(sign_in("Ann", on_cat), "\rCat freed\r", "Sent back")
    write_file("dee.jsonl", (read_file("class.jsonl") else "").replace("Ann", "Dee"))
    (class, teacher) = ([sign_in("Bo", on_cat), sign_in("Cy", on_cat)], start_marking(on_cat))
    for student in class { press(student, "\r", "flagpole") }
    press(teacher, "\ra\r{down}\r\r", "would then pass")
    _ = simulate(only: [], () => tasks.map_index(3, index => {
      if index == 2 { return press(teacher, "\r", "Saved") }
      press(class[index], "Freed cat\r", "Sent back")
    }))

    page = reported("dee.jsonl class.jsonl")
    expect page.contains("4 of 4 passed") and page.ends_with("Cat freed Accepted for What: freed")
    expect read_file("cat.txt") == cat_story
  })
}

test "whatever fails, a ruling that was called saved stands, and no filing is lost" with scenarios {
  in_classroom(() => {
    press(sign_in("Ann", on_cat), "\rCat saved\r", "Passed")
    filed = read_file("class.jsonl") else panic("she filed")
    teacher = start_marking(on_cat)
    press(teacher, "\rsDull.", "Dull.")
    simulate(() => {
      teacher.type_text("\r")
      wait(30s)
    })

    was_told = screen(teacher).contains("✓ Saved")
    power_loss()
    collected = run_command("report --csv class.jsonl").stdout
    expect collected.contains("Ann,spiked,1")
      or (not was_told and collected.contains("Ann,passed,1"))
    expect read_file_bytes("class.jsonl") is some(saved) and saved.starts_with(filed)
  })
}

test "with a results file each, a spike counts only where its file is read" with scenarios {
  set_time_limit(120s)
  in_classroom(() => {
    for (name, file) in [("Ann", "a.jsonl"), ("Bob", "b.jsonl")] {
      press(sign_in(name, "--results {file}"), "\rRoses eat\rlibrary goats\r", "Passed")
    }

    press(start_marking("--results a.jsonl"), "\rsBackwards.\r", "Saved")
    both = reported("a.jsonl b.jsonl")
    expect ["0 of 2 passed", "Ann spiked", "Bob spiked"].all(text => both.contains(text))
    expect reported("b.jsonl").contains("1 of 1 passed")
    _ = sign_in("Bob", "--results b.jsonl", "1 of 8 passed")
  })
}
