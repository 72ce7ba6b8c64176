// A Session runs the view with no terminal.

// Returns the text on the screen after these keys are typed.
fn screen_after(keys: Str) -> Text {
  var app = App.new(), session = ui.Session.new((40, 10))
  session.send_keys(keys)
  frame = session.render((edit provider) => with ui.View = edit provider { show(edit app) })
  frame.text()
}

test "the screen shows the count and the keys" {
  expect screen_after("").contains("Count: 0")
  expect screen_after("").contains("quit")
}

test "each key is counted" { expect screen_after("Wi").contains("Count: 2½") }
