// `check`, and the story files that it and `play` read.
import server/scenarios { CommandResult, run_command, write_file }
import ../helpers/classroom { in_classroom, on_cat, press, screen, sign_in }

test "check lists the stories, or the first mistake" with scenarios {
  in_classroom(() => {
    expect run_command("check solved.txt")
      == CommandResult { stdout: "Cat up a pole: 1 line of 9, 2 facts. Its answer passes.\n" }
    expect run_command("check cat.txt").stdout.contains("may be impossible")
    expect run_command(each("check wrong.txt", "play --stories wrong.txt")) == CommandResult {
      exit_code: 1,
      stderr: "headline: wrong.txt, line 7: this counts 10½, and the width is 9\n",
    }
  })
}

test "a soft return in a story file ends its line, and loses no fact" with scenarios {
  set_time_limit(120s)
  in_classroom(() => {
    (top, end_of_file) =
      ("story: Cat\nwidth: 12\nlines: 1", "fact: What = saved\nanswer: Cat saved\n")
    soft = each("\u{2028}", "\u{2029}", "\u{85}", "\x0b", "\x0c", "\r")
    file = "{top}\ntext: A cat was saved.{soft}fact: Who = cat\n{end_of_file}"
    write_file("cat.txt", each(file, file.replace("\n", "\r")))
    expect run_command("check cat.txt")
      == CommandResult { stdout: "Cat: 1 line of 12, 2 facts. Its answer passes.\n" }
    student = sign_in("Ann", "--stories cat.txt")
    press(student, "\rDog saved\r", "Sent back")
    expect screen(student).contains("Missing: Who.")

    write_file("cat.txt", "{top}\ntext: A cat{soft}was saved.\n{end_of_file}")
    ran = run_command("check cat.txt")
    expect ran.exit_code == 1 and ran.stderr.starts_with("headline: cat.txt, line 5: indent this")
  })
}

test "a comment or a misspelled heading after a fact's words joins the last of them"
    with scenarios {
  in_classroom(() => {
    slip = each(" # or tabby", "\n  facts: What = saved")
    write_file(
      "cat.txt",
      "story: Cat\nwidth: 20\nlines: 1\ntext: B\nfact: Who = cat, kitten{slip}\n",
    )
    ran = run_command("check cat.txt")
    expect ran.exit_code == 0 and ran.stdout.starts_with("Cat: 1 line of 20, 1 fact.")
    press(sign_in("Ann", on_cat), "\rCat saved\r", "Passed")
    press(sign_in("Bo", on_cat), "\rKitten saved\r", "Sent back")
    press(sign_in("Cy", on_cat), "\rCat eaten\r", "Passed")
    expect run_command("report --csv class.jsonl").stdout.contains("Kitten saved,Missing: Who.,")
  })
}
