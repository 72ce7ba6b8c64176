// The example in README.md, run as it's shown there.
import server/scenarios { CommandResult, run_command, write_file }
import ../helpers/classroom { in_classroom, press, sign_in }
import ../helpers/keyboard { end }

const readme: [u8] = embed "../../README.md"

// Returns the indented lines that follow a piece of README.md, without their indent.
fn block_after(lead: Str) -> Text {
  page = readme.utf8() else panic("it's UTF-8")
  rest = page.cut_text(lead).1 else panic("README.md has {lead}")
  var block = ""
  for line in rest.lines() {
    shown = line.strip_prefix("    ") else break
    if shown.starts_with("$ ") { break }
    block.add("{shown}\n")
  }

  block
}

fn expect_as_shown(command: Str) {
  expect run_command(command) == CommandResult { stdout: block_after("$ out/headline {command}\n") }
}

test "the example goes from a story file through a filed headline to its report" with scenarios {
  in_classroom(() => {
    write_file("monday.txt", block_after("save this as `monday.txt`:\n\n"))
    expect_as_shown("check monday.txt")
    ann = sign_in("Ann", "--stories monday.txt --results class.jsonl")
    press(ann, "\rFirefighters save cat", "18 of 13½, 4½ over")
    press(ann, "\t", "Firefighters → Crews")
    press(ann, "\r{end}\rfrom pole\r", "Passed")
    ann.type_text("\rq")
    expect ann.wait_for_exit(1m) == 0
    expect_as_shown("report class.jsonl")
  })
}
