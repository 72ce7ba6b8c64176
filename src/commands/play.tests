// `play`: which files it opens, and that what a class files is saved.
import tasks
import server/scenarios { CommandResult, power_loss, read_file, run_command, wait, write_file }
import ../helpers/classroom { cat_story, in_classroom, on_cat, press, screen, sign_in }

test "a teacher's story is played, and its result goes where they said" with scenarios {
  in_classroom(() => {
    press(sign_in("Ann", on_cat), "\rCat saved\r", "Ann: 1 of 1 passed")
    expect read_file("class.jsonl") is some(saved) and saved.contains(`"headline":"Cat saved"`)
    expect read_file("results.jsonl") is none
  })
}

test "files that can't be used are reported before any work is done" with scenarios {
  in_classroom(() => {
    expect run_command("play --stories none.txt").stderr.contains("can't read the stories")
    expect run_command("play --results no/where").stderr.contains("can't use the results file")
    expect run_command("play --stories cat.txt --results cat.txt") == CommandResult {
      exit_code: 1,
      stderr: "headline: the results can't go in the file of stories\n",
    }

    expect read_file("cat.txt") == cat_story
  })
}

test "the results can't go in another file of stories, or in the marks" with scenarios {
  in_classroom(() => {
    press(sign_in("Ann", on_cat), "\rCat saved\r", "Passed")
    write_file("marks.csv", run_command("report --csv class.jsonl").stdout)
    write_file("tue.txt", cat_story)
    name = each("tue.txt", "marks.csv")
    had = read_file(name)
    expect run_command("play --stories cat.txt --results {name}") == CommandResult {
      exit_code: 1,
      stderr: "headline: the results can't go in {name}, which holds something else\n",
    }

    expect read_file(name) == had
  })
}

test "a results file that holds only the start of a filing still opens" with scenarios {
  in_classroom(() => {
    write_file("results.jsonl", `{"student":"Bo","sto`)
    press(sign_in("Ann"), "\rGoats eat\rlibrary roses\r", "Passed")
    expect run_command("report results.jsonl") == CommandResult {
      exit_code: 1,
      stdout: """
        Goats at the library: 1 of 1 passed
        Student  Result  Tries  Hints  Headline
        Ann      passed      1      0  Goats eat / library roses

        """,
      stderr: "headline: results.jsonl, line 1: left out, as it's damaged\n",
    }
  })
}

test "a class that files at the same moment is all in the report" with scenarios {
  in_classroom(() => {
    class = ["Ann", "Bo", "Cy"].map(name => sign_in(name, on_cat))
    for student in class { press(student, "\r", "flagpole") }
    _ = simulate(only: [], () => tasks.map_index(3, index => {
      press(class[index], if index == 1 { "Cat rescued\r" } else { "Cat saved\r" }, "Filed")
    }))

    expect run_command("report class.jsonl") == CommandResult {
      stdout: """
        Cat up a pole: 2 of 3 passed
        Student  Result     Tries  Hints  Headline
        Ann      passed         1      0  Cat saved
        Bo       sent back      1      0  Cat rescued
        Cy       passed         1      0  Cat saved

        """,
    }
  })
}

test "whatever fails, a pass that was shown reaches the teacher" with scenarios {
  in_classroom(() => {
    ann = sign_in("Ann", on_cat)
    press(ann, "\rCat saved", "It fits")
    simulate(() => {
      ann.type_text("\r")
      wait(20s)
    })

    was_told = screen(ann).contains("Passed")
    power_loss()

    // Whatever that left in the file, the next student can file too.
    press(sign_in("Bo", on_cat), "\rCat saved\r", "Passed")
    collected = run_command("report --csv class.jsonl").stdout
    expect collected.contains("Bo,passed,1")
    expect collected.contains("Ann,passed,1") or not was_told
  })
}
