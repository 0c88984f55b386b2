// The rules that every press of a key is proved to keep. `controls.handle_key` claims each of them,
// and each compares the game before the press with the game after it.
//
// None of this runs. It tells the keys apart for itself, and not by src/keyboard.stet, so that a
// slip there can't be in here too.
import extra/tui { Event }
import ./app { App, erases, keeps_gardens, plays_draft, restarts, undoes_restart }
import ./puzzle { Number }
import ./status { status_of }
import ./visit { earned }

// Words used by the rules

spec fn is_enter(event: Event) -> Bool { event is :key(:enter, _) | :key(:char('j'), :ctrl) }

spec fn is_ctrl_u(event: Event) -> Bool { event is :key(:char('u'), :ctrl) }

spec fn is_in_garden(app: App) -> Bool { app.selected is none }

spec fn is_play_key(app: App, event: Event) -> Bool {
  is_in_garden(app) and (is_enter(event) or event is :key(:char(' '), _))
}

spec fn is_erase_key(app: App, event: Event) -> Bool {
  is_in_garden(app) and event is :key(:backspace, _) | :key(:char('h'), :ctrl)
}

spec fn is_restart_key(app: App, event: Event) -> Bool {
  is_in_garden(app) and event is :key(:char('r'), :ctrl)
}

spec fn is_undo_key(app: App, event: Event) -> Bool {
  is_in_garden(app) and is_ctrl_u(event) and app.cleared is not none
}

spec fn is_move_key(app: App, event: Event) -> Bool {
  event is :key(:page_up | :page_down, _) or (is_enter(event) and not is_in_garden(app))
}

spec fn is_hint_key(app: App, event: Event) -> Bool {
  is_in_garden(app) and event is :key(:char('?'), _) and not app.visit.game.is_won()
}

spec fn has_grown(before: App, after: App) -> Bool {
  after.number == before.number and after.visit.game.played.size > before.visit.game.played.size
}

// The worm

// With nothing typed, Enter and Space do nothing, unless Enter is leaving a full garden.
pub spec fn enter_or_space_plays(before: App, event: Event, after: App) -> Bool {
  if not is_play_key(before, event) { return true }
  if not before.draft.is_empty() { return plays_draft(before, after) }
  (is_enter(event) and before.visit.game.is_won()) or identical(after, before)
}

pub spec fn backspace_erases(before: App, event: Event, after: App) -> Bool {
  if is_erase_key(before, event) { erases(before, after) }
}

pub spec fn ctrl_r_restarts(before: App, event: Event, after: App) -> Bool {
  if is_restart_key(before, event) { restarts(before, after) }
}

pub spec fn no_other_key_changes_the_worm(before: App, event: Event, after: App) -> Bool {
  is_play_key(before, event)
    or is_erase_key(before, event)
    or is_restart_key(before, event)
    or is_undo_key(before, event)
    or is_move_key(before, event)
    or after.visit.game == before.visit.game
}

// Ctrl-U

pub spec fn ctrl_u_undoes_or_does_nothing(before: App, event: Event, after: App) -> Bool {
  if is_undo_key(before, event) { return undoes_restart(before, after) }
  if is_ctrl_u(event) { identical(after, before) }
}

// The offer is of just what Ctrl-R cleared. It lasts until it's used, a word is accepted or I leave
// the garden.
pub spec fn offer_is_what_was_cleared(before: App, event: Event, after: App) -> Bool {
  if is_restart_key(before, event) and not before.visit.game.played.is_empty() {
    after.cleared is some(cleared)
      and cleared.game == before.visit.game
      and cleared.had_hint == before.visit.had_hint
  } else if is_undo_key(before, event)
      or has_grown(before, after)
      or after.number != before.number {
    after.cleared is none
  } else {
    after.cleared == before.cleared
  }
}

pub spec fn ctrl_u_costs_no_worm(before: App, event: Event, after: App) -> Bool {
  if is_ctrl_u(event) and not before.visit.game.played.is_empty() { after.visit == before.visit }
}

// A worm that comes back is never worth more than it was.
pub spec fn ctrl_u_gains_no_star(before: App, event: Event, after: App) -> Bool {
  if is_undo_key(before, event) and before.cleared is some(cleared) {
    earned(after.visit.game, after.visit.had_hint) <= earned(cleared.game, cleared.had_hint)
  }
}

// Going to other gardens

// At the first garden or the last, a key that has nowhere to go stays there.
pub spec fn page_key_moves_one_garden(before: App, event: Event, after: App) -> Bool {
  if not is_in_garden(before) { return true }
  match event {
    :key(:page_down, _) => after.place() == min(before.place() + 1, Int.max_value())
    :key(:page_up, _) => after.place() == max(before.place() - 1, 1)
    else => true
  }
}

// Enter does what the status line offers after a win.
pub spec fn enter_goes_on_after_a_win(before: App, event: Event, after: App) -> Bool {
  if is_in_garden(before) and is_enter(event) and status_of(before) == :won {
    after.number == before.number + 1
  }
}

// A key that moves me, or that's pressed on the map, doesn't even change the garden that I'm in.
pub spec fn moving_changes_no_garden(before: App, event: Event, after: App) -> Bool {
  if is_move_key(before, event) or not is_in_garden(before) or after.number != before.number {
    keeps_gardens(before, after)
  }
}

pub spec fn staying_changes_no_other_garden(before: App, after: App) -> Bool {
  if is_in_garden(before) and after.number == before.number {
    every number: Number {
      number == after.number or after.state_of(number) == before.state_of(number)
    }
  }
}

// The map

pub spec fn ctrl_g_opens_the_map(before: App, event: Event, after: App) -> Bool {
  if is_in_garden(before) and event is :key(:char('g'), :ctrl) {
    after.selected == after.number and after.draft == before.draft
  }
}

// Enter goes to the selected garden, and no other key touches the one that I'm in.
pub spec fn only_enter_acts_from_the_map(before: App, event: Event, after: App) -> Bool {
  if is_in_garden(before) { return true }
  if is_enter(event) {
    return after.number == before.selected and after.selected is none
  }

  after.number == before.number and after.visit == before.visit and after.draft == before.draft
}

pub spec fn escape_closes_the_map(event: Event, after: App) -> Bool {
  if event is :key(:escape, _) { after.selected is none }
}

// Stars and hints

pub spec fn no_star_is_lost(before: App, after: App) -> Bool {
  every number: Number { after.best_in(number) >= before.best_in(number) }
}

// A best only changes when a word is played, to what that has earned if it's more.
pub spec fn only_a_win_raises_a_best(before: App, event: Event, after: App) -> Bool {
  every number: Number {
    after.best_in(number)
      == if number == after.number and has_grown(before, after) and not is_undo_key(before, event) {
        max(before.best_in(number), earned(after.visit.game, after.visit.had_hint))
      } else {
        before.best_in(number)
      }
  }
}

// Only a hint that's given marks a try, or a worm that comes back from a try that had one. Only
// Ctrl-R in that garden clears the mark.
pub spec fn only_a_hint_marks_a_try(before: App, event: Event, after: App) -> Bool {
  every number: Number {
    is_here = number == before.number
    after.had_hint_in(number)
      == if is_here and (is_restart_key(before, event) or is_hint_key(before, event)) {
        is_hint_key(before, event)
      } else if is_here and is_undo_key(before, event) and before.cleared is some(cleared) {
        before.had_hint_in(number) or cleared.had_hint
      } else {
        before.had_hint_in(number)
      }
  }
}
