// Works out a hint from the worm as it is, which needn't be on the way to the known solution.
import ./game { Game, can_be_finished, is_playable }
import ./steering { Word }

pub type Hint = play(Word) | take_back(words: Int)

// The hint can be followed, and the garden can still be filled afterward.
pub spec fn leads_to_a_win(hint: Hint, game: Game) -> Bool {
  (garden, bank, played) = (game.worm.garden, game.bank, game.played)
  match hint {
    :play(word) => is_playable(game, word) and can_be_finished(garden, bank, played + [word])
    :take_back(words) =>
      1 <= words <= played.size and can_be_finished(garden, bank, played[..played.size - words])
  }
}

// Returns none if the garden is full already.
pub fn hint_for(game: Game) -> Hint? {
  claim (result is none) == game.is_won()
  claim if result is some(hint) { leads_to_a_win(hint, game) }

  if game.is_won() { return none }

  var trial = copy game
  if winning_word(edit trial) is some(word) { return :play(word) }
  while trial.take_back() is not none {
    invariant trial.played.is_prefix_of(game.played)

    if winning_word(edit trial) is not none {
      return :take_back(game.played.size - trial.played.size)
    }
  }

  panic("every garden can be filled from its burrow")
}

// Returns a word after which the garden can still be filled, and leaves the game as it was. It
// tries every sequence of words, but drops one as soon as it has walled a square off.
fn winning_word(edit game: Game) -> Word? {
  claim game == old game
  claim if result is some(word) { leads_to_a_win(:play(word), game) }

  if game.worm.has_walled_off_a_square() { return none }

  for word in copy game.bank {
    game.play(word) catch _ { continue }
    wins = game.is_won() or winning_word(edit game) is not none
    _ = game.take_back()
    if wins { return word }
  }

  none
}
