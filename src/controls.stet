// What each key does.
import extra/term_ui as ui
import extra/tui { Event, Key, Mods }
import ./app { App, erases, keeps_gardens, plays_draft, restarts, undoes_restart }
import ./keyboard { Keyboard, key_of }
import ./puzzle { Number }
import ./status { status_of }
import ./steering
import ./visit { earned }

// Every event from the terminal comes here first, since this deals with what earlier keys have left
// unfinished. It drops the second half of an Enter, and ends a run of page keys at any other key.
// It leaves what the key itself does to `handle_key`, and returns that one's answer.
pub fn receive_key(edit app: App, edit keyboard: Keyboard, event: Event) -> Bool {
  // Every key acts exactly once, but for a line feed that directly follows a carriage return.
  spec is_ignored = old keyboard.follows_return and event is :key(:char('j'), :ctrl)
  claim handle_key.calls.size == if is_ignored { 0 } else { 1 }
  claim if is_ignored { identical(app, old app) }
  claim keyboard.follows_return == (event is :key(:enter, _))

  // It acts in the garden that the page keys have led to, and getting there loses nothing.
  claim before handle_key(current, _) {
    current.place() == (old app).place()
      and current.cleared == old app.cleared
      and keeps_gardens(old app, current)
  }

  if not keyboard.accept(event) { return true }
  if event is not :key(:page_up | :page_down, _) { app.arrive() }
  handle_key(edit app, event)
}

spec fn has_grown(before: App, after: App) -> Bool {
  after.number == before.number and after.visit.game.played.size > before.visit.game.played.size
}

// Does what one press of a key does. Returns false for a key that the game has no use for, such as
// Ctrl-C. Only `receive_key` calls this, and it's public so that the view's claims can name it.
pub fn handle_key(edit app: App, event: Event) -> Bool {
  spec is_in_garden = old app.selected is none
  spec is_enter = event is :key(:enter, _) | :key(:char('j'), :ctrl)
  spec is_play_key = is_in_garden and (is_enter or event is :key(:char(' '), _))
  spec is_erase_key = is_in_garden and event is :key(:backspace, _) | :key(:char('h'), :ctrl)
  spec is_restart_key = is_in_garden and event is :key(:char('r'), :ctrl)
  spec is_ctrl_u = event is :key(:char('u'), :ctrl)
  spec is_undo_key = is_in_garden and is_ctrl_u and old app.cleared is not none
  spec is_move_key = event is :key(:page_up | :page_down, _) or (is_enter and not is_in_garden)
  spec is_hint_key =
    is_in_garden and event is :key(:char('?'), _) and not (old app.visit.game).is_won()
  proved require event is :key(:page_up | :page_down, _) or app.run is none
  claim if is_play_key and not (old app.draft).is_empty() { plays_draft(old app, app) }
  claim if is_play_key
      and (old app.draft).is_empty()
      and not (is_enter and (old app.visit.game).is_won()) {
    identical(app, old app)
  }

  claim if is_erase_key { erases(old app, app) }
  claim if is_restart_key { restarts(old app, app) }
  claim if is_undo_key { undoes_restart(old app, app) }
  claim if is_ctrl_u and not is_undo_key { identical(app, old app) }
  claim if is_move_key or app.number != old app.number { keeps_gardens(old app, app) }
  claim is_play_key
    or is_erase_key
    or is_restart_key
    or is_undo_key
    or is_move_key
    or app.visit.game == old app.visit.game

  claim if is_in_garden and event is :key(:char('g'), :ctrl) {
    app.selected == app.number and app.draft == old app.draft
  }

  // Each page key moves exactly one garden, if there's one to move to.
  claim if is_in_garden and event is :key(:page_down, _) {
    app.place() == min((old app).place() + 1, Int.max_value())
  }

  claim if is_in_garden and event is :key(:page_up, _) {
    app.place() == max((old app).place() - 1, 1)
  }

  // Enter does what the status line offers after a win.
  claim if is_in_garden and is_enter and status_of(old app) == :won {
    app.number == old app.number + 1
  }

  // On the map, Enter goes to the selected garden, and no other key touches the one that I'm in.
  claim if not is_in_garden and is_enter { app.number == old app.selected and app.selected is none }
  claim if not is_in_garden and not is_enter {
    app.number == old app.number and app.visit == old app.visit and app.draft == old app.draft
  }

  claim if event is :key(:escape, _) { app.selected is none }

  // The offer is of just what Ctrl-R cleared. It lasts until it's used, a word is accepted or I
  // leave the garden.
  claim if is_restart_key and not (old app.visit.game.played).is_empty() {
    app.cleared is some(cleared)
      and cleared.game == old app.visit.game
      and cleared.had_hint == old app.visit.had_hint
  } else if is_undo_key or has_grown(old app, app) or app.number != old app.number {
    app.cleared is none
  } else {
    app.cleared == old app.cleared
  }

  // Ctrl-U never costs me a worm, and never makes one worth more stars than it was.
  claim if is_ctrl_u and not (old app.visit.game.played).is_empty() { app.visit == old app.visit }
  claim if is_undo_key and old app.cleared is some(cleared) {
    earned(app.visit.game, app.visit.had_hint) <= earned(cleared.game, cleared.had_hint)
  }

  // No star is ever lost.
  claim every number: Number { app.best_in(number) >= (old app).best_in(number) }

  // A best only changes when a word is played, to what that has earned if it's more.
  claim every number: Number {
    app.best_in(number)
      == if number == app.number and has_grown(old app, app) and not is_undo_key {
        max((old app).best_in(number), earned(app.visit.game, app.visit.had_hint))
      } else {
        (old app).best_in(number)
      }
  }

  // Only a hint that's given marks a try, or a worm that comes back from a try that had one. Only
  // Ctrl-R in that garden clears the mark.
  claim every number: Number {
    app.had_hint_in(number)
      == if number == old app.number and (is_restart_key or is_hint_key) {
        is_hint_key
      } else if number == old app.number and is_undo_key and old app.cleared is some(cleared) {
        (old app).had_hint_in(number) or cleared.had_hint
      } else {
        (old app).had_hint_in(number)
      }
  }

  // A key only changes the garden that I'm in, and not even that from the map or as I leave.
  claim if is_in_garden and app.number == old app.number {
    every number: Number {
      number == app.number or app.state_of(number) == (old app).state_of(number)
    }
  } else {
    keeps_gardens(old app, app)
  }

  (key, mods) = key_of(event) else return false
  if app.selected is none {
    handle_garden_key(edit app, key, mods)
  } else {
    handle_map_key(edit app, key, mods)
  }
}

fn handle_garden_key(edit app: App, key: Key, mods: Mods) -> Bool {
  proved require key is :page_up | :page_down or app.run is none

  match (key, mods) {
    (:char('q'), :ctrl) => ui.quit()
    (:char('r'), :ctrl) => app.restart()
    (:char('u'), :ctrl) => app.undo_restart()
    (:char('g'), :ctrl) => app.open_map()
    (:enter, _) if app.visit.game.is_won() => app.move_by(1)
    (:page_down, _) => app.move_by(1)
    (:page_up, _) => app.move_by(-1)
    (:enter | :char(' '), _) => app.play_draft()
    (:down | :tab, :plain) => app.browse(:next)
    (:up, :plain) | (:tab, :shift) => app.browse(:previous)
    (:char('?'), _) => app.ask_for_hint()
    (:backspace, _) => app.erase()
    (:escape, _) => app.clear_draft()
    (:char(char), :plain | :shift) => {
      letter = steering.to_letter(char) else return false
      app.type_letter(letter)
    }
    else => return false
  }

  true
}

fn handle_map_key(edit app: App, key: Key, mods: Mods) -> Bool {
  match key {
    :char('q') if mods is :ctrl => ui.quit()
    :enter => app.go_to_selected()
    :escape => app.close_map()
    :up => app.move_selection(:up)
    :down => app.move_selection(:down)
    :left => app.move_selection(:left)
    :right => app.move_selection(:right)
    :page_up => app.move_selection(:previous_page)
    :page_down => app.move_selection(:next_page)
    else => return false
  }

  true
}
