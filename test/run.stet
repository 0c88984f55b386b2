// Runs the built program, PROGRAM, on a terminal of its own, with 1,000 gardens saved. It plays the
// highest-numbered garden to a win, restarts it and undoes that. Then it holds the page keys down.
import exec
import io
import net
import settings
import tasks
import extra/tui
import ./keys { ctrl_g, ctrl_q, ctrl_r, ctrl_u, enter, page_down, page_up }

const full = "The garden is full!"

// Plays the program's output on `screen`, which is a terminal emulator, until its text is ready.
fn wait_until(terminal: net.Conn, edit screen: tui.Pane, is_ready: fn(Str) -> Bool) -> Text {
  loop {
    text = screen.frame(0).text()
    if is_ready(text) { return text }
    output = tasks.limit_waits(30s, () => terminal.next()) catch _ { none }
    _ = screen.push(output else panic("it got no further than {text}"))
  }
}

// Returns the word that the screen's hint suggests, once the whole hint is there.
fn hinted_word(text: Str) -> Str? {
  (_, some(rest)) = text.cut_text("Hint: try ") else return none
  (word, some(_)) = rest.cut('.') else return none
  word
}

// Asks for hints and types them until the garden is full.
fn follow_hints(terminal: net.Conn, edit screen: tui.Pane) {
  loop {
    terminal.add("?".bytes)
    hint = wait_until(terminal, edit screen, text => hinted_word(text) is not none)
    word = hinted_word(hint) else panic("it was just shown")
    terminal.add(word.bytes)
    _ = wait_until(terminal, edit screen, text => text.contains("That fits."))
    terminal.add(enter.bytes)
    shown = wait_until(terminal, edit screen, text => text.contains("> _") or text.contains(full))
    if shown.contains(full) { return }
  }
}

// The words are garden 22's, so any other that's entered has its worm cut.
fn save_many_gardens() {
  words = "POD LEAFY VINE COOP NOOK BEE ALOE ICE AVENUE LILAC YARD ICE".replace(" ", `","`)
  record = `{"words":["` + words + `"],"is_full":true,"had_hint":false,"best":2}`
  records = List.filled_by(1000, at => "[{at + 1},{record}]")
  io.save(".wriggle", `{"garden":1,"records":[` + records.join(",") + "]}")
}

fn start(garden: Int) -> exec.Child {
  program = settings.program("PROGRAM") else panic("PROGRAM isn't set")
  options = exec.Start {
    input: :terminal,
    output: :terminal,
    rows: 24,
    columns: 80,
    settings: [exec.EnvVar { name: "HOME", value: "." }],  // so that it saves in this folder
    input_permit: exec.any_input(),
  }

  :started(child) = exec.start("{program} {garden}", options) else panic("it didn't start")
  child
}

fn quit(child: exec.Child, terminal: net.Conn) {
  terminal.add(ctrl_q.bytes)

  // Read to the end, since it can't end while the terminal's buffer is full.
  while tasks.limit_waits(30s, () => terminal.next()) is not none {}
  if not exec.wait_for_end(child) is :exited(0) { panic("it didn't end cleanly") }
}

fn win_the_last_garden() {
  began = Clock.monotonic()
  child = start(Int.max_value())
  terminal = Exec.stream(child, :input) else panic("it has no terminal")
  var screen = tui.Pane.new(80, 24, 0)
  _ = wait_until(terminal, edit screen, text => text.contains("Word bank"))

  // This leaves room for a busy machine. Building every garden would take over a minute.
  if Clock.monotonic() - began > 10s { panic("it was slow to start") }
  follow_hints(terminal, edit screen)
  _ = wait_until(terminal, edit screen, text => text.contains("✿"))
  terminal.add(ctrl_r.bytes)
  _ = wait_until(terminal, edit screen, text => text.contains("Ctrl-U") and not text.contains(full))
  terminal.add(ctrl_u.bytes)
  _ = wait_until(terminal, edit screen, text => text.contains(full) and not text.contains("Ctrl-U"))
  terminal.add(ctrl_g.bytes)
  _ = wait_until(terminal, edit screen, text => text.contains("Total: 2,002 stars"))
  quit(child, terminal)
  if io.read_text(".wriggle").count("best") != 1001 { panic("a garden wasn't saved") }
}

// Presses the key 150 times, at 30 a second, and returns the time of the last.
fn hold(terminal: net.Conn, edit screen: tui.Pane, key: Str) -> MonotonicTime {
  for _ in 0..150 {
    next_press = Clock.monotonic() + 33ms
    while Clock.monotonic() < next_press {
      output = tasks.limit_waits(next_press - Clock.monotonic(), () => terminal.next()) catch _ {
        none
      }

      if output is some(bytes) { _ = screen.push(bytes) }
    }

    terminal.add(key.bytes)
  }

  Clock.monotonic()
}

// It should take a second at most, and the rest is room for a busy machine. Building each garden on
// the way would take about ten.
const time_to_catch_up = 3s

fn hold_the_page_keys() {
  child = start(18)
  terminal = Exec.stream(child, :input) else panic("it has no terminal")
  var screen = tui.Pane.new(80, 24, 0)
  _ = wait_until(terminal, edit screen, text => text.contains("Word bank"))

  down_ended = hold(terminal, edit screen, page_down)
  _ = wait_until(terminal, edit screen, text => text.contains("Garden 168   50 squares left"))
  if Clock.monotonic() - down_ended > time_to_catch_up { panic("it fell behind Page Down") }

  up_ended = hold(terminal, edit screen, page_up)
  quit(child, terminal)
  if Clock.monotonic() - up_ended > time_to_catch_up { panic("it fell behind Page Up") }
  if not io.read_text(".wriggle").starts_with(`{"garden":18,`) { panic("my place wasn't saved") }
}

fn main() {
  save_many_gardens()
  win_the_last_garden()
  hold_the_page_keys()
}
