// What each key does.
import extra/term_ui as ui
import extra/tui { Event, Key, Mods }
import ./app { App, keeps_gardens }
import ./key_rules as rules
import ./keyboard { Keyboard, key_of }
import ./steering

// Every event from the terminal comes here first, since this deals with what earlier keys have left
// unfinished. It drops the second half of an Enter, and ends a run of page keys at any other key.
// It leaves what the key itself does to `handle_key`, and returns that one's answer.
pub fn receive_key(edit app: App, edit keyboard: Keyboard, event: Event) -> Bool {
  // Every key acts exactly once, but for a line feed that directly follows a carriage return.
  spec is_ignored = old keyboard.follows_return and event is :key(:char('j'), :ctrl)
  claim handle_key.calls.size == if is_ignored { 0 } else { 1 }
  claim if is_ignored { identical(app, old app) }
  claim keyboard.follows_return == (event is :key(:enter, _))

  // It acts in the garden that the page keys have led to, and getting there loses nothing.
  claim before handle_key(current, _) {
    current.place() == (old app).place()
      and current.cleared == old app.cleared
      and keeps_gardens(old app, current)
  }

  if not keyboard.accept(event) { return true }
  if event is not :key(:page_up | :page_down, _) { app.arrive() }
  handle_key(edit app, event)
}

// Does what one press of a key does. Returns false for a key that the game has no use for, such as
// Ctrl-C. Only `receive_key` calls this, and it's public so that the view's claims can name it.
pub fn handle_key(edit app: App, event: Event) -> Bool {
  proved require event is :key(:page_up | :page_down, _) or app.run is none

  // The worm
  claim rules.enter_or_space_plays(old app, event, app)
  claim rules.backspace_erases(old app, event, app)
  claim rules.ctrl_r_restarts(old app, event, app)
  claim rules.no_other_key_changes_the_worm(old app, event, app)

  // Ctrl-U
  claim rules.ctrl_u_undoes_or_does_nothing(old app, event, app)
  claim rules.offer_is_what_was_cleared(old app, event, app)
  claim rules.ctrl_u_costs_no_worm(old app, event, app)
  claim rules.ctrl_u_gains_no_star(old app, event, app)

  // Going to other gardens
  claim rules.page_key_moves_one_garden(old app, event, app)
  claim rules.enter_goes_on_after_a_win(old app, event, app)
  claim rules.moving_changes_no_garden(old app, event, app)
  claim rules.staying_changes_no_other_garden(old app, app)

  // The map
  claim rules.ctrl_g_opens_the_map(old app, event, app)
  claim rules.only_enter_acts_from_the_map(old app, event, app)
  claim rules.escape_closes_the_map(event, app)

  // Stars and hints. The second claim follows from the first, so in this order it's quick to prove.
  claim rules.only_a_win_raises_a_best(old app, event, app)
  claim rules.no_star_is_lost(old app, app)
  claim rules.only_a_hint_marks_a_try(old app, event, app)

  (key, mods) = key_of(event) else return false
  if app.selected is none {
    handle_garden_key(edit app, key, mods)
  } else {
    handle_map_key(edit app, key, mods)
  }
}

fn handle_garden_key(edit app: App, key: Key, mods: Mods) -> Bool {
  proved require key is :page_up | :page_down or app.run is none

  match (key, mods) {
    (:char('q'), :ctrl) => ui.quit()
    (:char('r'), :ctrl) => app.restart()
    (:char('u'), :ctrl) => app.undo_restart()
    (:char('g'), :ctrl) => app.open_map()
    (:enter, _) if app.visit.game.is_won() => app.move_by(1)
    (:page_down, _) => app.move_by(1)
    (:page_up, _) => app.move_by(-1)
    (:enter | :char(' '), _) => app.play_draft()
    (:down | :tab, :plain) => app.browse(:next)
    (:up, :plain) | (:tab, :shift) => app.browse(:previous)
    (:char('?'), _) => app.ask_for_hint()
    (:backspace, _) => app.erase()
    (:escape, _) => app.clear_draft()
    (:char(char), :plain | :shift) => {
      letter = steering.to_letter(char) else return false
      app.type_letter(letter)
    }
    else => return false
  }

  true
}

fn handle_map_key(edit app: App, key: Key, mods: Mods) -> Bool {
  match key {
    :char('q') if mods is :ctrl => ui.quit()
    :enter => app.go_to_selected()
    :escape => app.close_map()
    :up => app.move_selection(:up)
    :down => app.move_selection(:down)
    :left => app.move_selection(:left)
    :right => app.move_selection(:right)
    :page_up => app.move_selection(:previous_page)
    :page_down => app.move_selection(:next_page)
    else => return false
  }

  true
}
