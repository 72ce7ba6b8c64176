// These tests run the real main on a simulated machine, where several copies can run at once.
import tasks
import extra/tui
import server/scenarios {
  CommandResult, HostProcess, becomes_true, read_file, run_command, start_command, power_loss, wait,
  write_file,
}
import ./main

const cat_story = """
  story: Cat up a pole
  width: 9
  lines: 1
  text: A cat was rescued from a flagpole.
  fact: Who = cat
  fact: What = rescued, saved

  """

fn in_classroom(scene: fn()) {
  files: [(Str, [u8])] = [
    ("cat.txt", cat_story),
    ("solved.txt", "{cat_story}answer: Cat saved"),
    ("wrong.txt", "{cat_story}answer: Cat rescued"),
  ]

  scenarios.run(main.main, autostart: false, files: files, scene)
}

fn screen(copy_running: HostProcess) -> Text {
  var pane = tui.Pane.new(80, 24, 0)
  _ = pane.push(copy_running.terminal_output().bytes)
  pane.frame(0).text()
}

// Types the keys, and waits for the screen to show the text.
fn press(student: HostProcess, keys: Str, expected: Str) {
  student.type_text(keys)
  expect becomes_true(10s, () => screen(student).contains(expected))
}

fn sit_down(name: Str) -> HostProcess {
  student = start_command("play --stories cat.txt --results class.jsonl", has_terminal: true)
  press(student, "", "Type your name")
  press(student, "{name}\r\r", "flagpole")
  student
}

test "a teacher's story is played, and its result goes where they said" with scenarios {
  in_classroom(() => {
    press(sit_down("Ann"), "Cat saved\r", "Ann: 1 of 1 passed")
    expect read_file("class.jsonl") is some(saved) and saved.contains(`"headline":"Cat saved"`)
    expect read_file("results.jsonl") is none
  })
}

test "check lists the stories, or the first mistake" with scenarios {
  in_classroom(() => {
    expect run_command("check solved.txt")
      == CommandResult { stdout: "Cat up a pole: 1 line of 9, 2 facts. Its answer passes.\n" }
    expect run_command("check cat.txt").stdout.contains("may be impossible")
    expect run_command(each("check wrong.txt", "play --stories wrong.txt")) == CommandResult {
      exit_code: 1,
      stderr: "headline: wrong.txt, line 7: this counts 10½, and the width is 9\n",
    }
  })
}

test "files that can't be used are reported before any work is done" with scenarios {
  in_classroom(() => {
    expect run_command("play --stories none.txt").stderr.contains("can't read the stories")
    expect run_command("play --results no/where").stderr.contains("can't use the results file")
    expect run_command("play --stories cat.txt --results cat.txt") == CommandResult {
      exit_code: 1,
      stderr: "headline: the results can't go in the file of stories\n",
    }

    expect read_file("cat.txt") == cat_story
  })
}

test "a class that files at the same moment is all in the report" with scenarios {
  in_classroom(() => {
    class = ["Ann", "Bo", "Cy"].map(name => sit_down(name))
    _ = simulate(only: [], () => tasks.map_index(3, index => {
      press(class[index], if index == 1 { "Cat rescued\r" } else { "Cat saved\r" }, "Filed")
    }))

    expect run_command("report class.jsonl") == CommandResult {
      stdout: """
        Cat up a pole: 2 of 3 passed
        Student  Result     Tries  Hints  Headline
        Ann      passed         1      0  Cat saved
        Bo       sent back      1      0  Cat rescued
        Cy       passed         1      0  Cat saved

        """,
    }
  })
}

test "whatever fails, a pass that was shown reaches the teacher" with scenarios {
  in_classroom(() => {
    ann = sit_down("Ann")
    press(ann, "Cat saved", "It fits")
    simulate(() => {
      ann.type_text("\r")
      wait(20s)
    })

    was_told = screen(ann).contains("Passed")
    power_loss()

    // Whatever that left in the file, the next student can file too.
    press(sit_down("Bo"), "Cat saved\r", "Passed")
    collected = run_command("report --csv class.jsonl").stdout
    expect collected.contains("Bo,passed,1")
    expect collected.contains("Ann,passed,1") or not was_told
  })
}

test "a report names what's damaged or missing" with scenarios {
  in_classroom(() => {
    press(sit_down("Ann"), "Cat saved\r", "Passed")
    write_file("torn.jsonl", `{"student":"Bo"`)
    ran = run_command("report torn.jsonl class.jsonl")
    expect ran.exit_code == 1 and ran.stdout.contains("1 of 1 passed")
    expect ran.stderr == "headline: torn.jsonl, line 1: left out, as it's damaged\n"
    expect run_command("report class.jsonl none.jsonl").exit_code == 1
    expect run_command("report").exit_code == 2
  })
}

test "a report ends quietly if its reader goes away" with scenarios {
  in_classroom(() => {
    write_file("empty.jsonl", "")
    process = start_command("report empty.jsonl")
    process.close_output()
    expect process.wait_for_exit(1m) == 141 and process.stderr().is_empty()
  })
}
