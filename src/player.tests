// Plays the real view with no terminal. Garden 1 is filled by WHEEL, CURLY and NEAT.
import extra/term_ui as ui
import ./app { App }
import ./page_run { beats_in_a_pause, page_beat }
import ./progress { Record }
import ./puzzle { Number }
import ./view

pub const offer = "Ctrl-U brings back the worm that you cleared"

// `places` are the gardens that the view has asked to save the player's place in.
pub data Player {
  state: view.State,
  session: ui.Session,
  can_save: Bool = true,
  places: Set<Number> = Set(),
}

pub fn Player.new(
  number: Number,
  size: (Int, Int) = (80, 24),
  records: Map<Number, Record> = Map(),
) -> Player {
  Player { state: view.State.new(App.new(number, records)), session: ui.Session.new(size) }
}

// Returns the text on the screen after these keys are typed.
pub fn Player.press(edit self, keys: Str) -> Text {
  @session.send_keys(keys, uses_alt: false)
  frame = @session.render((edit provider) => with ui.View = edit provider {
    view.show(edit @state, progress => {
      _ = @places.add(progress.garden)
      @can_save
    })
  })

  frame.text()
}

// Also waits for a run of page keys to be over.
pub fn Player.press_and_pause(edit self, keys: Str) -> Text {
  var shown = @press(keys)
  for _ in 0..beats_in_a_pause {
    @session.advance(page_beat)
    shown = @press("")
  }

  shown
}

pub fn screen_after(keys: Str, number: Number = 1) -> Text {
  var player = Player.new(number)
  player.press(keys)
}

// Returns the screen after these keys, which has to show the offer, with the offer taken out.
pub fn screen_behind_offer(keys: Str, number: Number = 1) -> Text {
  (before, some(after)) = screen_after(keys, number).cut_text(offer) else panic("there's no offer")
  "{before.trim_end()}{after}"
}
