// wriggle [GARDEN]
//
// Runs the puzzle on the terminal until the player quits.
import cli
import io
import screen_io { ScreenIo }
import terminal
import extra/term_ui as ui
import ./app { App }
import ./puzzle
import ./view

// Steer a worm around a garden by typing words.
data Options {
  garden: puzzle.Number = 1,  // the number of the garden to start in
}

Options is cli.Cli { garden as "GARDEN" }

// How long the program has to finish after a signal such as SIGTERM.
const time_to_stop = 5s

// A letter that is typed right after Esc is a letter, and not Alt with that letter.
const screen_options = ui.Options { uses_mouse: false, uses_alt: false }

// Takes over the terminal, runs the view until it ends, and then puts the terminal back.
fn run_on_screen(edit app: App) -> ui.Ending {
  (ending, received) = terminal.full_screen(time_to_stop, screen => with ScreenIo = screen.io() {
    ui.run(edit app, screen_options, (edit draft, edit provider) => with ui.View = edit provider {
      view.show(edit draft)
    })
  })

  // If a signal stopped the program, it exits by that signal once main has returned.
  if received is some(signal) { Signals.exit_with_signal(signal) }
  ending
}

fn main() -> u8 {
  options = cli.read<Options>("wriggle") catch e { return cli.report(e) }
  var app = App.new(options.garden)
  ending = run_on_screen(edit app) catch e {
    return io.report(1, "wriggle: can't use the terminal: {e}")
  }

  // Nothing is saved, so this is how the player picks up again.
  if app.number > 1 {
    Console.print("To come back to this garden, run: wriggle {app.number}")
  }

  match ending {
    :quit => 0
    :interrupted => 130  // as a shell reports Ctrl-C
  }
}
