// wriggle [GARDEN] [--save FILE]
//
// Runs the puzzle on the terminal until the player quits.
import cli
import io
import screen_io { ScreenIo }
import settings
import system
import tasks
import terminal
import extra/term_ui as ui
import server/mailbox
import ./app { App }
import ./progress { Progress }
import ./puzzle
import ./save_file { SaveFile }
import ./view

// Steer a worm around a garden by typing words.
data Options {
  garden: puzzle.Number?,  // the number of the garden to start in, if not where you left off
  save: cli.File?,         // where to keep your gardens, if not in .wriggle in your home folder
}

Options is cli.Cli { garden as "GARDEN", save as "--save FILE" }

// How long the program has to finish after a signal such as SIGTERM.
const time_to_stop = 5s

// A letter that is typed right after Esc is a letter, and not Alt with that letter.
const screen_options = ui.Options { uses_mouse: false, uses_alt: false }

// The view runs in a task of its own, so it asks the task that has the file to save.
shared port Saves = mailbox.Mailbox<Progress, Bool>

fn ask_to_save(take progress: Progress) -> Bool {
  mailbox.call(Saves, progress) catch _ { false }
}

fn run_view(edit state: view.State) -> ui.Ending {
  state.save_by(ask_to_save)
  ui.run(edit state, screen_options, (edit draft, edit provider) => with ui.View = edit provider {
    view.show(edit draft, ask_to_save)
  })
}

// Takes over the terminal, runs the view until it ends, and then puts the terminal back.
fn run_on_screen(edit state: view.State, edit file: SaveFile) -> ui.Ending {
  (ending, received) = terminal.full_screen(time_to_stop, screen => {
    with ScreenIo = screen.io(), Saves = mailbox.new() {
      tasks.cancel_when_with(
        edit file,
        () => run_view(edit state),
        lent => mailbox.serve(Saves, progress => lent.keep(progress)),
      )
    }
  })

  // If a signal stopped the program, it exits by that signal once main has returned.
  if received is some(signal) { Signals.exit_with_signal(signal) }
  ending
}

fn open_save(named: cli.File?) -> (SaveFile, Progress) {
  if named is some(file) { return save_file.open(file.path()) }
  in_home = settings.path("HOME/.wriggle") catch _ { none }
  if in_home is some(path) { save_file.open(path) } else { (SaveFile.nowhere(), Progress.new()) }
}

pub fn main() -> u8 {
  options = cli.read<Options>("wriggle") catch e { return cli.report(e) }
  var (file, progress) = open_save(options.save) catch e {
    return io.report(1, "wriggle: can't read {e.name} as a save: {system.unquoted_line(e.why)}")
  }

  var state = view.State.new(App.new(options.garden else progress.garden, progress.records))
  ending = run_on_screen(edit state, edit file) catch e {
    return io.report(1, "wriggle: can't use the terminal: {e}")
  }

  // A signal may have come in the middle of a run of page keys.
  edit app = state.app
  app.arrive()
  if file.keep_on_leaving(app.progress()) is :with_command_to_come_back {
    Console.print("To come back to this garden, run: wriggle {app.number}")
  }

  match ending {
    :quit => 0
    :interrupted => 130  // as a shell reports Ctrl-C
  }
}
