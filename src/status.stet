// Decides what the status line says. The view puts it into words.
import ./app { App }
import ./game { Refusal, is_playable, is_reason }
import ./hints { Hint, leads_to_a_win }
import ./steering { Word }
import ./worm { Obstacle }

pub type Status =
  | refused(Word, Refusal)
  | hint(Hint)
  | won
  | won_the_last
  | blocked(Obstacle)
  | fits
  | unknown_word
  | stuck
  | welcome
  | welcome_to_fixed_letters
  | silent

spec fn is_stuck(app: App) -> Bool {
  not app.visit.game.is_won()
    and every word in app.visit.game.bank { not is_playable(app.visit.game, word) }
}

spec fn has_fixed_letters(app: App) -> Bool {
  any row in app.visit.game.worm.garden.rows {
    any ground in row { ground is :fixed(_) }
  }
}

pub fn status_of(app: App) -> Status {
  // Whatever it says is true.
  claim match result {
    :refused(word, refusal) => is_reason(refusal, app.visit.game, word)
    :hint(hint) => app.notice == :hint(hint) and leads_to_a_win(hint, app.visit.game)
    :won => app.visit.game.is_won() and app.number < Int.max_value()
    :won_the_last => app.visit.game.is_won() and app.number == Int.max_value()
    :blocked(obstacle) => app.visit.game.worm.ghost(app.draft).bump?.obstacle == obstacle
    :fits => is_playable(app.visit.game, app.draft)
    :unknown_word => every word in app.visit.game.bank { not app.draft.is_prefix_of(word) }
    :stuck => is_stuck(app)
    :welcome => app.visit.game.played.is_empty() and not has_fixed_letters(app)
    :welcome_to_fixed_letters => app.visit.game.played.is_empty() and has_fixed_letters(app)
    :silent => true
  }

  // It never keeps quiet about a win, a refusal, a hint, a draft that Enter would play, or a dead
  // end.
  claim if app.visit.game.is_won() { result is :won | :won_the_last }
  claim if app.notice is some(:refused(word, refusal)) { result == :refused(word, refusal) }
  claim if app.notice is some(:hint(hint)) { result == :hint(hint) }
  claim if app.notice is none
      and not app.visit.game.is_won()
      and is_playable(app.visit.game, app.draft) {
    result == :fits
  }

  claim if app.notice is none
      and app.draft.is_empty()
      and is_stuck(app)
      and not app.visit.game.bank.is_empty() {
    result == :stuck
  }

  game = app.visit.game
  if app.notice is some(:refused(word, refusal)) { return :refused(word, refusal) }
  if app.notice is some(:hint(hint)) { return :hint(hint) }
  if game.is_won() {
    return if app.number < Int.max_value() { :won } else { :won_the_last }
  }

  if game.worm.ghost(app.draft).bump is some(bump) { return :blocked(bump.obstacle) }
  if game.bank.has(app.draft) { return :fits }
  if not game.bank.any(word => word.starts_with(app.draft)) { return :unknown_word }
  if not app.draft.is_empty() { return :silent }
  if game.bank.all(word => game.worm.ghost(word).bump is not none) { return :stuck }
  if not game.played.is_empty() { return :silent }
  if game.worm.garden.rows.any(row => row.any(ground => ground is :fixed(_))) {
    return :welcome_to_fixed_letters
  }

  :welcome
}
