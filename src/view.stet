// What the screen shows, and what each key does.
import extra/term_ui as ui
import extra/tui { Event, Frame, Run, Style }
import ./app { App, erases, keeps_gardens, keeps_worms, plays_draft, restarts, undoes_restart }
import ./bank_view
import ./board
import ./game { Refusal }
import ./hints { Hint }
import ./map_view
import ./progress { Progress }
import ./puzzle { Number }
import ./star_view
import ./status { Status, status_of }
import ./steering { Word, capitals }
import ./visit { Visit, earned }
import ./worm { Obstacle }

const page_columns = 76

// The title and the score are above the garden, and the draft, the status, the legend and the keys
// are below it.
const rows_around_garden = 7

// This shares the draft's row, since the largest gardens have no row to spare.
const undo_offer = "Ctrl-U brings back the worm that you cleared"

const flower_beat = 50ms

// With no key pressed, the save file is checked this often, and written if it is gone or behind.
const save_beat = 1s

// A run of page keys is over after a pause of a few beats. One timer wouldn't do, since it could
// run out during a slow save, with more page keys still waiting to be read.
pub const page_beat = 30ms
pub const beats_in_a_pause = 3

const plain = Style {}
const faint = Style { dim: true }
const strong = Style { bold: true }
const red = Style { color: :red }
const yellow = Style { color: :yellow }
const green = Style { color: :green, bold: true }

// This runs again after every key or timer, so change the state only inside a handler. `save`
// returns whether it succeeded.
pub fn show(edit app: App, save: fn(take Progress) -> Bool) {
  // Neither drawing nor the passing of time changes a worm, a hint, a star or what's on offer.
  claim if handle_key never called {
    app.place() == (old app).place() and keeps_gardens(old app, app)
  }

  claim if handle_key never called and old app.destination is none { app.visit == old app.visit }
  claim if handle_key never called { app.cleared == old app.cleared }

  // A key is saved before it's drawn, so a hint can't be seen and then forgotten.
  ui.intercept_keys(event => {
    is_handled = receive_key(edit app, event)
    app.is_saved = save(app.progress())
    is_handled
  })

  if app.destination is not none and ui.every("pages", page_beat) {
    app.add_quiet_beat()
    if app.quiet_beats >= beats_in_a_pause {
      app.arrive()
      app.is_saved = save(app.progress())
    }
  }

  if ui.every("save", save_beat) { app.is_saved = save(app.progress()) }
  if app.is_flowering() and ui.every("flowers", flower_beat) { app.add_flower() }
  ui.canvas((edit screen) => draw(edit screen, app))
}

fn receive_key(edit app: App, event: Event) -> Bool {
  // Every key acts exactly once, but for a line feed that directly follows a carriage return.
  spec is_ignored = old app.follows_return and event is :key(:char('j'), :ctrl)
  claim handle_key.calls.size == if is_ignored { 0 } else { 1 }
  claim if is_ignored {
    app.place() == (old app).place() and keeps_gardens(old app, app)
  }

  claim app.follows_return == (event is :key(:enter, _))

  // It acts in the garden that the page keys have led to, and getting there loses nothing.
  claim before handle_key(current, _) {
    current.place() == (old app).place()
      and current.cleared == old app.cleared
      and keeps_gardens(old app, current)
  }

  followed_return = replace(edit app.follows_return, event is :key(:enter, _))
  if followed_return and event is :key(:char('j'), :ctrl) { return true }

  if event is not :key(:page_up | :page_down, _) { app.arrive() }
  handle_key(edit app, event)
}

spec fn has_grown(before: App, after: App) -> Bool {
  after.number == before.number and after.visit.game.played.size > before.visit.game.played.size
}

// Returns false for a key that the game has no use for, such as Ctrl-C.
fn handle_key(edit app: App, event: Event) -> Bool {
  spec is_in_garden = old app.selected is none
  spec is_enter = event is :key(:enter, _) | :key(:char('j'), :ctrl)
  spec is_play_key = is_in_garden and (is_enter or event is :key(:char(' '), _))
  spec is_erase_key = is_in_garden and event is :key(:backspace, _) | :key(:char('h'), :ctrl)
  spec is_restart_key = is_in_garden and event is :key(:char('r'), :ctrl)
  spec is_ctrl_u = event is :key(:char('u'), :ctrl)
  spec is_undo_key = is_in_garden and is_ctrl_u and old app.cleared is not none
  spec is_move_key = event is :key(:page_up | :page_down, _) or (is_enter and not is_in_garden)
  spec is_hint_key =
    is_in_garden and event is :key(:char('?'), _) and not (old app.visit.game).is_won()
  proved require event is :key(:page_up | :page_down, _) or app.destination is none
  claim if is_play_key and not (old app.draft).is_empty() { plays_draft(old app, app) }
  claim if is_play_key
      and (old app.draft).is_empty()
      and not (is_enter and (old app.visit.game).is_won()) {
    identical(app, old app)
  }

  claim if is_erase_key { erases(old app, app) }
  claim if is_restart_key { restarts(old app, app) }
  claim if is_undo_key { undoes_restart(old app, app) }
  claim if is_ctrl_u and not is_undo_key { identical(app, old app) }
  claim if is_move_key or app.number != old app.number { keeps_worms(old app, app) }
  claim is_play_key
    or is_erase_key
    or is_restart_key
    or is_undo_key
    or is_move_key
    or app.visit.game == old app.visit.game

  claim if is_in_garden and event is :key(:char('g'), :ctrl) {
    app.selected == app.number and app.draft == old app.draft
  }

  // Each page key moves exactly one garden, if there's one to move to.
  claim if is_in_garden and event is :key(:page_down, _) {
    app.place() == min((old app).place() + 1, Int.max_value())
  }

  claim if is_in_garden and event is :key(:page_up, _) {
    app.place() == max((old app).place() - 1, 1)
  }

  // Enter does what the status line offers after a win.
  claim if is_in_garden and is_enter and status_of(old app) == :won {
    app.number == old app.number + 1
  }

  // On the map, Enter goes to the selected garden, and no other key touches the one that I'm in.
  claim if not is_in_garden and is_enter { app.number == old app.selected and app.selected is none }
  claim if not is_in_garden and not is_enter {
    app.number == old app.number and app.visit == old app.visit and app.draft == old app.draft
  }

  claim if event is :key(:escape, _) { app.selected is none }

  // The offer is of just what Ctrl-R cleared. It lasts until it's used, a word is accepted or I
  // leave the garden.
  claim if is_restart_key and not (old app.visit.game.played).is_empty() {
    app.cleared == old app.visit
  } else if is_undo_key or has_grown(old app, app) or app.number != old app.number {
    app.cleared is none
  } else {
    app.cleared == old app.cleared
  }

  // Ctrl-U never costs me a worm, and never makes one worth more stars than it was.
  claim if is_ctrl_u and not (old app.visit.game.played).is_empty() { app.visit == old app.visit }
  claim if is_undo_key and old app.cleared is some(cleared) {
    earned(app.visit.game, app.visit.had_hint) <= earned(cleared.game, cleared.had_hint)
  }

  // No star is ever lost.
  claim every number: Number { app.best_in(number) >= (old app).best_in(number) }

  // A best only changes when a word is played, to what that has earned if it's more.
  claim every number: Number {
    app.best_in(number)
      == if number == app.number and has_grown(old app, app) and not is_undo_key {
        max((old app).best_in(number), earned(app.visit.game, app.visit.had_hint))
      } else {
        (old app).best_in(number)
      }
  }

  // Only a hint that's given marks a try, or a worm that comes back from a try that had one. Only
  // Ctrl-R in that garden clears the mark.
  claim every number: Number {
    app.had_hint_in(number)
      == if number == old app.number and (is_restart_key or is_hint_key) {
        is_hint_key
      } else if number == old app.number and is_undo_key and old app.cleared is some(cleared) {
        (old app).had_hint_in(number) or cleared.had_hint
      } else {
        (old app).had_hint_in(number)
      }
  }

  // A key only changes the garden that I'm in, and not even that from the map or as I leave.
  claim if is_in_garden and app.number == old app.number {
    every number: Number {
      number == app.number or app.garden(number) == (old app).garden(number)
    }
  } else {
    keeps_gardens(old app, app)
  }

  if app.selected is none {
    handle_garden_key(edit app, event)
  } else {
    handle_map_key(edit app, event)
  }
}

fn handle_map_key(edit app: App, event: Event) -> Bool {
  match event {
    :key(:char('q'), :ctrl) => ui.quit()
    :key(:enter, _) | :key(:char('j'), :ctrl) => app.go_to_selected()
    :key(:escape, _) => app.close_map()
    :key(:up, _) => app.move_selection(:up)
    :key(:down, _) => app.move_selection(:down)
    :key(:left, _) => app.move_selection(:left)
    :key(:right, _) => app.move_selection(:right)
    :key(:page_up, _) => app.move_selection(:previous_page)
    :key(:page_down, _) => app.move_selection(:next_page)
    else => return false
  }

  true
}

fn handle_garden_key(edit app: App, event: Event) -> Bool {
  proved require event is :key(:page_up | :page_down, _) or app.destination is none

  // A terminal may send Enter as a line feed, which is Ctrl-J, and Backspace as Ctrl-H.
  match event {
    :key(:char('q'), :ctrl) => ui.quit()
    :key(:char('r'), :ctrl) => app.restart()
    :key(:char('u'), :ctrl) => app.undo_restart()
    :key(:char('g'), :ctrl) => app.open_map()
    :key(:enter, _) | :key(:char('j'), :ctrl) if app.visit.game.is_won() => app.move_by(1)
    :key(:page_down, _) => app.move_by(1)
    :key(:page_up, _) => app.move_by(-1)
    :key(:enter | :char(' '), _) | :key(:char('j'), :ctrl) => app.play_draft()
    :key(:down | :tab, :plain) => app.browse(:next)
    :key(:up, :plain) | :key(:tab, :shift) => app.browse(:previous)
    :key(:char('?'), _) => app.ask_for_hint()
    :key(:backspace, _) | :key(:char('h'), :ctrl) => app.erase()
    :key(:escape, _) => app.clear_draft()
    :key(:char(char), :plain | :shift) => {
      letter = steering.to_letter(char) else return false
      app.type_letter(letter)
    }
    else => return false
  }

  true
}

fn draw(edit screen: Frame, app: App) {
  if app.selected is some(selected) {
    put_centered(
      edit screen,
      "The map",
      map_view.draw(app.progress(), selected, page_columns),
      app.is_saved,
    )
  } else {
    put_centered(edit screen, "This garden", page(app), app.is_saved)
  }
}

fn put_centered(edit screen: Frame, name: Str, page: Frame, is_saved: Bool) {
  warning = if is_saved { "" } else { "Not saved" }
  if screen.columns < page.columns or screen.rows < page.rows {
    screen.put(0, 0, "{name} needs a bigger window:", plain)
    screen.put(0, 1, "{page.columns} columns by {page.rows} rows.", plain)
    screen.put(0, 2, warning, red)
    return
  }

  (left, top) = ((screen.columns - page.columns) / 2, (screen.rows - page.rows) / 2)
  screen.put_frame(left, top, page)
  screen.put(left + page.columns - warning.size, top, warning, red)
}

fn page(app: App) -> Frame {
  // The ghost that's drawn is the whole draft's, which is the one that Enter grows the worm into.
  claim before board.draw_ghost(_, _, ghost) { ghost == app.visit.game.worm.ghost(app.draft) }
  claim app.visit.game.is_won() or board.draw_ghost called

  var garden = board.draw(app.visit.game, app.draft)
  if app.visit.game.is_won() { board.draw_flowers(edit garden, app.visit.game, app.flowers) }

  var frame = Frame.new((page_columns, garden.rows + rows_around_garden))
  frame.put_row(1, 0, title(app))
  frame.put_row(1, 1, score(app.visit))
  frame.put_frame(0, 2, garden)

  bank_column = garden.columns + 2
  frame.put_frame(bank_column, 2, bank_view.draw(app, (page_columns - bank_column, garden.rows)))

  below = garden.rows + 2
  frame.put_row(1, below, prompt(app))
  if app.cleared is not none {
    frame.put(page_columns - undo_offer.size, below, undo_offer, yellow)
  }

  // On the way to another garden, what it says of this one wouldn't be true of the next key.
  if app.place() == app.number { frame.put_row(1, below + 1, [status_line(status_of(app))]) }
  frame.put_row(1, below + 2, bank_view.legend())
  frame.put(
    1,
    below + 3,
    "Enter play   Backspace erase or take back   Esc clear   ↑ ↓ try words",
    faint,
  )
  frame.put(
    1,
    below + 4,
    "? hint   PgUp PgDn garden   Ctrl-G map   Ctrl-R restart   Ctrl-Q quit",
    faint,
  )
  frame
}

fn title(app: App) -> List<Run> {
  left = app.visit.game.worm.squares_left()
  [
    Run { text: "Words That Wriggle", style: green },
    Run { text: "   Garden {app.number}", style: strong },
    Run { text: "   {left.with_noun("square", "squares")} left", style: faint },
  ]
}

fn score(visit: Visit) -> List<Run> {
  used = visit.game.played.size.with_noun("word", "words")
  [
    Run { text: "Best " },
    star_view.draw(visit.best),
    Run { text: "   {used} used, fewest {visit.fewest}   {hint_note(visit)}" },
  ]
}

fn hint_note(visit: Visit) -> Str {
  if visit.had_hint { return "This try has had a hint" }
  if visit.game.is_won() { "No hint" } else { "No hint yet (one costs a star)" }
}

// The stars that a win earned, and why any is missing.
fn reward(visit: Visit) -> List<Run> {
  var reasons = List<Text>()
  if visit.had_hint { reasons.push("this try had a hint") }
  if visit.has_spare_words() {
    reasons.push("{visit.fewest.with_noun("word", "words")} can do it")
  }

  stars = visit.stars()
  ending = if reasons.is_empty() { "!" } else { ": {reasons.join(", and ")}." }
  [
    star_view.draw(stars),
    Run { text: " You won {stars.with_noun("star", "stars")}{ending}", style: strong },
  ]
}

fn prompt(app: App) -> List<Run> {
  if app.place() != app.number {
    return [Run { text: "Going to garden {app.place()}…", style: strong }]
  }

  if app.visit.game.is_won() { return reward(app.visit) }
  [Run { text: "> {quote(app.draft)}", style: strong }, Run { text: "_", style: faint }]
}

// Shows just the end of a word that's too long to share a line.
fn quote(word: Word) -> Text {
  shown = word.last_items(20)
  if shown.size < word.size { "…{capitals(shown)}" } else { capitals(word) }
}

fn status_line(status: Status) -> Run {
  match status {
    :refused(word, refusal) => Run { text: "Refused: {quote(word)} {reason(refusal)}.", style: red }
    :hint(hint) => Run { text: "Hint: {hint_text(hint)}.", style: yellow }
    :won => Run { text: "The garden is full! Press Enter for the next one.", style: green }
    :won_the_last => Run { text: "The garden is full! That was the last one.", style: green }
    :blocked(obstacle) => Run { text: "That {collision(obstacle)}.", style: yellow }
    :fits => Run { text: "That fits. Press Enter to grow the worm." }
    :unknown_word => Run { text: "No word in the bank begins like that." }
    :stuck => Run { text: "No word fits here. Press Backspace to take the last one back." }
    :welcome => Run {
      text: "Type words from the bank to fill the garden. Each letter steers the worm.",
    }
    :welcome_to_fixed_letters => Run {
      text: "Fill the garden. A square like [E] has to be crossed by that very letter.",
    }
    :silent => Run { text: "" }
  }
}

fn hint_text(hint: Hint) -> Text {
  match hint {
    :play(word) => "try {capitals(word)}"
    :take_back(words) =>
      "it can't be filled from here. Take back {words.with_noun("word", "words")}"
  }
}

fn reason(refusal: Refusal) -> Text {
  match refusal {
    :not_in_bank => "isn't in the bank"
    :blocked(bump) => collision(bump.obstacle)
  }
}

fn collision(obstacle: Obstacle) -> Text {
  match obstacle {
    :fence => "runs into the fence"
    :stone => "runs into a stone"
    :itself => "makes the worm cross itself"
    :other_letter(letter) => "doesn't match the fixed letter {capitals([letter])}"
  }
}
