// A Session runs the view with no terminal.

// Returns the text on the screen after these keys are typed.
fn screen_after(keys: Str) -> Text {
  var app = App.new(), session = ui.Session.new((80, 24))
  session.send_keys(keys)
  frame = session.render((edit provider) => with ui.View = edit provider { show(edit app) })
  frame.text()
}

test "each letter is shown with its turn" {
  expect screen_after("Worm").contains("> WORM") and screen_after("Worm").contains("↱↑↱↰")
}

test "keys that aren't letters type nothing" { expect screen_after("a1é-b") == screen_after("ab") }

test "Backspace erases a letter, and Esc the whole word" {
  expect screen_after("ab\x7f") == screen_after("a")
  expect screen_after("ab\x1b") == screen_after("")
}
