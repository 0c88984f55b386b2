// Runs the keys and the timers, and has the screen drawn.
import extra/term_ui as ui
import ./app { App, keeps_gardens }
import ./controls { handle_key, receive_key }
import ./keyboard { Keyboard }
import ./layout
import ./page_run { page_beat }
import ./progress { Progress }

const flower_beat = 50ms

// With no key pressed, the save file is checked this often, and written if it is gone or behind.
const save_beat = 1s

// The game, and what the view knows of the world outside it.
pub type State {
  pub app: App,
  keyboard: Keyboard,
  // This is false while the save file doesn't hold the player's progress.
  is_saved: Bool,
}

pub fn State.new(take app: App) -> State { State { app, keyboard: Keyboard.new(), is_saved: true } }

// `save` returns whether it succeeded.
pub fn State.save_by(edit self, save: fn(take Progress) -> Bool) {
  @is_saved = save(@app.progress())
}

// This runs again after every key or timer, so change the state only inside a handler.
pub fn show(edit state: State, save: fn(take Progress) -> Bool) {
  // Neither drawing nor the passing of time changes a worm, a hint, a star or what's on offer.
  spec before = old state.app
  claim if handle_key never called {
    state.app.place() == before.place() and keeps_gardens(before, state.app)
  }

  claim if handle_key never called and before.run is none { state.app.visit == before.visit }
  claim if handle_key never called { state.app.cleared == before.cleared }

  // A key is saved before it's drawn, so a hint can't be seen and then forgotten.
  ui.intercept_keys(event => {
    is_handled = receive_key(edit state.app, edit state.keyboard, event)
    state.save_by(save)
    is_handled
  })

  if state.app.run is not none and ui.every("pages", page_beat) {
    if state.app.arrive_if_paused() { state.save_by(save) }
  }

  if ui.every("save", save_beat) { state.save_by(save) }
  if state.app.is_flowering() and ui.every("flowers", flower_beat) { state.app.add_flower() }
  ui.canvas((edit screen) => layout.draw(edit screen, state.app, state.is_saved))
}
