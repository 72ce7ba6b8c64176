import ./helpers/keyboard { backspace, down, left, undo, up }
import ./helpers/samples { goats }

fn after_typing(keys: Str) -> Desk {
  var desk = Desk.new(), parser = tui.InputParser.new(1 << 20)
  item = goats()
  parser.push(keys)
  while parser.next() is some(event) { _ = desk.handle(item, event) }
  desk
}

// Returns the headline with a bar at the cursor.
fn typed(keys: Str) -> Text {
  desk = after_typing(keys)
  "{desk.editor.before_cursor}|{desk.editor.after_cursor}"
}

test "Enter breaks a line at the cursor, and drops the spaces there" {
  expect typed("Goats \reat") == "Goats\neat|"
  expect typed("Goats eat{left.repeat(4)}\r") == "Goats\n|eat"
  expect typed("Goats eat{left.repeat(4)}\r{undo}") == "Goats| eat"
}

test "Enter drops a pasted no-break space too" {
  space = each("\u{a0}", "\u{202f}")
  expect typed("\x1b[200~Goats{space}eat\x1b[201~{left.repeat(each(3, 4))}\r") == "Goats\n|eat"
}

test "Backspace joins two lines" { expect typed("Goat\r{backspace}s") == "Goats|" }

test "Enter only moves down once the box's lines are all in use" {
  expect typed("a\rb\r") == "a\nb|"
  expect typed("a\rb{up}\r") == "a\nb|"
}

test "Up and Down keep the column, and stop at the ends" {
  expect typed("Peña\reat{up}") == "Peñ|a\neat"
  expect typed("Goats\reat{up}{up}") == "Goa|ts\neat"
  expect typed("Goats\reat{up}\x05{down}{down}") == "Goats\neat|"
  expect after_typing("Goats\reat{left}").cursor() == (1, "ea")
}

test "a paste stays within the box's lines, and has no control characters" {
  expect typed("\x1b[200~a\tb\r\nc\rd\n\x1b[201~") == "a b\nc d|"
}

test "a line break that was cut can't be put back into a full box" {
  // Ctrl-W cuts a word along with the break after it, and Ctrl-Y puts that back.
  expect typed("a\r\x17\x19\x19") == "a\n|"
}

test "no keys make more lines than the box has" (events: List<Event>) {
  var desk = after_typing("a\rb")
  item = goats()
  for event in events {
    _ = desk.handle(item, event)
    expect story.lines(desk.headline()).size <= 2
  }
}

test "a headline is put back just as it was typed" (events: List<Event>, text: Text) {
  var desk = after_typing("a\r")
  item = goats()
  for event in events + [:paste(text)] {
    expect Desk.holding(item, desk.headline()).headline() == desk.headline()
    _ = desk.handle(item, event)
  }

  expect Desk.holding(item, desk.headline()).headline() == desk.headline()
}

test "a headline is put back with an empty last line or an odd character, but within the box" {
  headline = each("a\n", "a\n\x00")
  expect Desk.holding(goats(), headline).headline() == headline
  expect Desk.holding(goats(), "a\nb\nc").headline() == "a\nb c"
}
