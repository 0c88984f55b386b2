// What the screen shows, and what each key does.
import extra/term_ui as ui
import extra/tui { Event }
import ./app { App }
import ./steering

// This runs again after every key or timer, so change the state only inside a handler.
pub fn show(edit app: App) {
  ui.intercept_keys(event => handle_key(edit app, event))
  ui.label("Words That Wriggle")
  ui.label("> {steering.capitals(app.draft)}")
  ui.label("  " + app.draft.map(letter => steering.turn_for(letter).arrow).join(""))
}

// Returns false for a key that the game has no use for, such as Ctrl-C.
fn handle_key(edit app: App, event: Event) -> Bool {
  match event {
    :key(:char('q'), :ctrl) => ui.quit()
    :key(:backspace, _) => app.erase()
    :key(:escape, _) => app.clear_draft()
    :key(:char(char), :plain | :shift) => {
      letter = steering.to_letter(char) else return false
      app.type_letter(letter)
    }
    else => return false
  }

  true
}
