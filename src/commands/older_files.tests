// Every command, on results files that an earlier program wrote.
import json
import server/scenarios { write_file }
import ../helpers/classroom {
  cat_story, in_classroom, on_cat, press, reported, screen, sheet_row, sign_in, start_marking,
}
import ../helpers/keyboard { down }
import ../helpers/samples { filed_with_specks, goats }
import ../rulings { Ruling }
import ../story { Story }
import ../story_file

// Writes a results file in which Bob got past a spike by a space, as he once could.
fn write_results_before_copies(later: [Ruling], sneaked: Str = "Roses eat\nlibrary goats ") {
  backward = "Roses eat\nlibrary goats"
  lines = [
    json.encode(samples.filing(1, "Bob", goats(), backward)),
    json.encode(samples.spike(2, goats(), backward, "Backwards.")),
    json.encode(samples.filing(3, "Bob", goats(), sneaked)),
  ]

  write_file(
    "results.jsonl",
    "{(lines[..] + later.map(ruling => json.encode(ruling))).join("\n")}\n",
  )
}

test "each kind of older line is read, as it was saved" with scenarios {
  in_classroom(() => {
    lines = [
      `{"student":"Ann","story":"Cat","headline":"Cat freed","passed":false,"remarks":["Missing: What."]`,
      `{"student":"Bo","story":"Cat","headline":"Big cat freed","passed":false,"remarks":["Line 1 is 1 over.","Missing: What."]`,
      `{"student":"Cy","story":"Cat\u200b","headline":"Saved cat","passed":true,"remarks":[]`,
    ].map(start => start + `,"hints":0`)
      + [
        `{"story":"Cat","decision":{"spike":{"headline":" Saved  cat","reason":"No."}},"is_taken_back":false`,
        `{"story":"Cat","decision":{"accept":{"label":"Wh\u00adat","term":{"text":"fr\u00adeed","keys":["fr\u00adeed"]},"facts":[]}},"is_taken_back":false`,
      ]

    write_file(
      "results.jsonl",
      lines.map(start => start + `,"at":"2026-09-01T09:00:00Z"}` + "\n").join(""),
    )
    expect ["Cat: 1 of 3 passed", "Ann passed", "Bo sent back", "Cy spiked"].all(
      text => reported().contains(text)
    )
  })
}

test "an old spike catches a copy that had got past it" with scenarios {
  in_classroom(() => {
    gap = each(" ", "\u{2009}", " \u{200b} ")
    write_results_before_copies([], "Roses{gap}eat\nlibrary goats ")
    expect sheet_row("Bob") == ["spiked", "2", "", "passed", "Backwards."]
    _ = sign_in("Bob", expected: "0 of 8 passed")
  })
}

test "old spikes on two copies are one ruling to take back" with scenarios {
  in_classroom(() => {
    spaced = "Roses eat\nlibrary goats "
    write_results_before_copies([samples.spike(4, goats(), spaced, "Still backwards.")])
    listed = "Spiked: Roses eat / library goats (Still backwards.)"
    expect reported().ends_with(listed) and reported().count("Spiked:") == 1
    teacher = start_marking()
    press(teacher, "\rt", listed)
    expect screen(teacher).count("Spiked:") == 1
    press(teacher, "\r", "Taken back")
    expect reported().contains("Bob passed") and not reported().contains("Spiked:")
    _ = sign_in("Bob", expected: "1 of 8 passed")
  })
}

test "old work stays with a story whose title and label had an invisible character" with scenarios {
  in_classroom(() => {
    (title, label) = ("Cat ❤\u{fe0f}", "What‼\u{fe0f}")
    write_file("cat.txt", cat_story.replace("Cat up a pole", title).replace("What", label))
    var was = Story { ..story_file.parse(cat_story)[0], title }
    was.facts[1].label = label
    lines = [
      json.encode(samples.filing(1, "Ann", was, "Cat freed")),
      json.encode(samples.accept(2, was, label, "freed")),
      json.encode(samples.spike(3, was, "Saved cat", "No.")),
    ]

    write_file("class.jsonl", "{lines.join("\n")}\n")
    _ = sign_in("Ann", on_cat, "1 of 1 passed")
    press(sign_in("Bo", on_cat), "\rSaved cat\r", "Turned down")
    press(sign_in("Cy", on_cat), "\rCat freed\r", "Passed")
    expect reported("class.jsonl").contains("2 of 3 passed")
    press(start_marking(on_cat), "\r", "Filed by Ann, Cy")
  })
}

test "a word that's accepted with an invisible character also passes a filing without it"
    with scenarios {
  in_classroom(() => {
    filed = [
      filed_with_specks("Ann", goats(), "Goats gob\u{ad}ble\nlibrary garden", ["What they did"]),
      samples.filing(1, "Bob", goats(), "Goats gobble\nlibrary roses"),
    ]

    write_file("results.jsonl", filed.map(attempt => "{json.encode(attempt)}\n").join(""))
    teacher = start_marking()
    press(teacher, "\ra\r{down}\r\r", "2 more headlines would then pass")
    press(teacher, "\r", "Saved")
    expect reported().contains("2 of 2 passed") and reported().ends_with("gob\u{ad}ble")
  })
}
