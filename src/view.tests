// A Session runs the view with no terminal.

// Returns the text on the screen after these keys are typed.
fn screen_after(keys: Str) -> Text {
  var app = App.new(), session = ui.Session.new((40, 10))
  session.send_keys(keys)
  frame = session.render((edit provider) => with ui.View = edit provider { show(edit app) })
  frame.text()
}

test "Enter lays the held brick, if it fits" {
  expect screen_after("3\x1b[C\r").contains("Laid 1-4")
  expect not screen_after("3\r2\r").contains("0-3 0-2")
}
