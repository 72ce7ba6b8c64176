// Runs the real main on a simulated machine, where several copies can run at once.
import csv
import extra/tui
import server/scenarios { HostProcess, becomes_true, run_command, start_command }
import ../main
import ./keyboard { backspace, file_it }

pub const cat_story = """
  story: Cat up a pole
  width: 9
  lines: 1
  text: A cat was rescued from a flagpole.
  fact: Who = cat
  fact: What = rescued, saved

  """

// The options for a lesson on that story. With none, it's on the built-in ones, in results.jsonl.
pub const on_cat = "--stories cat.txt --results class.jsonl"

pub fn in_classroom(scene: fn()) {
  files: [(Str, [u8])] = [
    ("cat.txt", cat_story),
    ("solved.txt", "{cat_story}answer: Cat saved"),
    ("wrong.txt", "{cat_story}answer: Cat rescued"),
  ]

  scenarios.run(main.main, autostart: false, files: files, scene)
}

pub fn screen(copy_running: HostProcess) -> Text {
  var pane = tui.Pane.new(80, 24, 0)
  _ = pane.push(copy_running.terminal_output().bytes)
  pane.frame(0).text()
}

// Returns the words of a screen or a report, without its borders and spacing.
pub fn wording(shown: Str) -> Text { shown.replace("│", " ").words().list().join(" ") }

// Types the keys, and waits for the screen to show the text.
pub fn press(user: HostProcess, keys: Str, expected: Str) {
  user.type_text(keys)
  expect becomes_true(10s, () => screen(user).contains(expected))
}

// Starts `play` and gives a name. It waits for the list of stories to show the expected text.
pub fn sign_in(name: Str, options: Str = "", expected: Str = "Choose a story") -> HostProcess {
  student = start_command("play {options}".trim(), has_terminal: true)
  press(student, "", "Type your name")
  press(student, "{name}\r", expected)
  student
}

// Files each headline in a new start of the program, which opens its story by these keys.
pub fn file_all(typed: [(Str, Str)], expected: Str, opening: Str = "\r") {
  for (name, headline) in typed {
    press(
      sign_in(name),
      "{opening}{backspace.repeat(40)}{headline.replace("\n", "\r")}{file_it}",
      expected,
    )
  }
}

// Starts `mark`, and waits for its list of stories.
pub fn start_marking(options: Str = "") -> HostProcess {
  teacher = start_command("mark {options}".trim(), has_terminal: true)
  press(teacher, "", "Choose a story to mark")
  teacher
}

// Checks that the screen lists just these entries, in this order.
pub fn expect_entries(teacher: HostProcess, entries: [Str]) {
  shown = wording(screen(teacher))
  expect shown.contains("{entries.join(" ")} ") and shown.count("Filed by") == entries.size
}

// Returns the report's words, with one space between them.
pub fn reported(files: Str = "results.jsonl") -> Text {
  ran = run_command("report {files}")
  expect ran.exit_code == 0
  wording(ran.stdout)
}

// Returns a student's Result, Tries, Remarks, Seen and Reason.
pub fn sheet_row(name: Str) -> List<Text> {
  sheet = run_command("report --csv results.jsonl").stdout
  cells = csv.rows(sheet, ',') catch e { panic("it isn't CSV: {e}") }
  row = cells.first_where(cell => cell[1] == name) else panic("they filed")
  [row[2], row[3], row[6], row[8], row[9]]
}
