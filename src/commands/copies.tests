// Copies of a headline, from the desk through marking to the report.
import server/scenarios { run_command }
import ../helpers/classroom {
  expect_entries, file_all, in_classroom, press, reported, screen, sheet_row, sign_in,
  start_marking,
}
import ../helpers/keyboard { down, open }

test "a spike turns down every copy and nothing else, until it's taken back" with scenarios {
  set_time_limit(120s)
  in_classroom(() => {
    reason = "The goats did the eating."
    file_all([("Bob", "Roses eat\nlibrary goats")], "Passed")
    teacher = start_marking()
    press(teacher, "\r", "Filed by")
    press(teacher, "s{reason}\r", "Saved")
    bob = sign_in("Bob")
    press(bob, "\r ", "11½ of 16")
    expect screen(bob).contains("Spiked: {reason}")
    press(bob, "\r", "Turned down")
    expect sheet_row("Bob") == ["spiked", "2", "Spiked: {reason}", "spiked", reason]
    expect run_command("report --csv results.jsonl").stdout.contains("Roses eat / library goats ")

    file_all(
      [("Ann", "Roses  eat\nlibrary goats"), ("Cy", "Roses\u{a0}eat\nlibrary goats")],
      "Turned down",
    )
    file_all(
      [
        ("Dee", "Roses\neat library goats"),
        ("Eve", "Roses eat\nlibrary goats!"),
        ("Fay", "roses eat\nlibrary goats"),
      ],
      "Passed",
    )
    expect reported().contains("3 of 6 passed")
    expect run_command("report results.jsonl").stdout.contains("Roses  eat / library goats")
    press(teacher, "t\r", "Taken back")
    expect reported().contains("6 of 6 passed")
    expect_entries(teacher, [
      "✓ passed “Roses eat / library goats” Filed by Bob, Ann, Cy",
      "✓ passed “Roses / eat library goats” Filed by Dee",
      "✓ passed “Roses eat / library goats!” Filed by Eve",
      "✓ passed “roses eat / library goats” Filed by Fay",
    ])
  })
}

test "no kind of space gets a headline past its spike" with scenarios {
  set_time_limit(120s)
  in_classroom(() => {
    file_all([("Ann", "Roses eat\nlibrary goats")], "Passed")
    press(start_marking(), "\rsBackwards.\r", "Saved")
    file_all(
      [
        ("Bob", "Roses\u{2009}eat\nlibrary goats"),
        ("Cy", "Roses eat\nlibrary goats\u{2003}"),
        ("Dee", "Roses eat \u{200b}\nlibrary goats"),
      ],
      "Turned down",
    )
    for name in ["Bob", "Cy", "Dee"] {
      expect sheet_row(name) == ["spiked", "1", "Spiked: Backwards.", "spiked", "Backwards."]
    }

    teacher = start_marking()
    press(teacher, "\r", "Filed by")
    expect_entries(teacher, [
      "✗ spiked “Roses eat / library goats” Reason: Backwards. Filed by Ann, Bob, Cy, Dee",
    ])
    file_all([("Eve", "Roses eat\nlibrary goats!")], "Passed")
  })
}

test "copies with empty lines are one entry, and one spike covers them" with scenarios {
  set_time_limit(120s)
  in_classroom(() => {
    mammoth = open(:mammoth)
    typed: [(Str, Str); 5] = [
      ("Ann", "Mammoth skull\nhalts car wash"),
      ("Bob", "Mammoth skull\nstalls car wash\n"),
      ("Cy", "Mammoth skull\n\nstalls car wash"),
      ("Bob", "Mammoth  skull\nstalls car wash"),
      ("Dee", "Mammoth skull\nhalts carwash"),
    ]

    file_all(typed, "Passed", mammoth)
    teacher = start_marking()
    press(teacher, mammoth, "Filed by")
    expect_entries(teacher, [
      "✓ passed “Mammoth skull / stalls car wash” Filed by Bob, Cy",
      "✓ passed “Mammoth skull / halts car wash” Filed by Ann",
      "✓ passed “Mammoth skull / halts carwash” Filed by Dee",
    ])
    press(teacher, "sToo dull.\r", "Saved")
    page = run_command("report results.jsonl").stdout
    expect page.contains("2 of 4 passed")
    expect page.ends_with("\nSpiked: Mammoth skull / stalls car wash (Too dull.)\n")
  })
}

test "copies are one headline in the list of what a word would pass" with scenarios {
  in_classroom(() => {
    file_all(
      [("Ann", " Goats gobble\nlibrary roses"), ("Bob", "Goats gobble\nlibrary roses")],
      "Sent back",
    )
    teacher = start_marking()
    press(teacher, "\r", "Filed by")
    expect_entries(teacher, [
      "✗ sent back “Goats gobble / library roses” Missing: What they did Filed by Ann, Bob",
    ])
    press(teacher, "a\r{down}\r\r", "1 more headline would then pass")
    expect_entries(teacher, ["✓ passed “Goats gobble / library roses” Filed by Ann, Bob"])
    press(teacher, "\r", "Saved")
    expect reported().contains("2 of 2 passed")
  })
}
