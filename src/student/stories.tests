// Signing in, and moving between the stories.
import ../helpers/fake_file { FakeFile }
import ../helpers/keyboard { escape, file_it, open, up }
import ../helpers/session { Student, screen_after }
import ../results { Results }

with Results = FakeFile {}

test "a student has to give a name" {
  var student = Student(name: "  ")
  expect student.press("").contains("Type your name")
  expect student.press("Ann  Lee \r").contains("Ann Lee: 0 of 8 passed")
}

test "a story is chosen from the list, and shown with its box and facts" {
  expect screen_after("").contains("The cheese spill")
  screen = screen_after(open(:cheese_spill))
  expect screen.contains("18 tons") and screen.contains("Headline: 1 line of 24")
  expect screen.contains("[ ] What spilled")
}

test "a draft is kept while another story is open" {
  screen = screen_after("\rQuiet{escape}{open(:first_bell)}Board{escape}{up}\r")
  expect screen.contains("Quiet") and not screen.contains("Board")
}

test "a screen of any size can be drawn" (columns: u8, rows: u8) {
  var student = Student()
  student.session.resize((Int(columns), Int(rows)))
  _ = student.press("")
  for keys in ["\rGoats devour roses", "\t", "{escape}\x14", "{escape}{file_it}"] {
    _ = student.press(keys)
  }
}
