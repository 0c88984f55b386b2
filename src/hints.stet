// Works out a hint from the worm as it is, which needn't be on the way to the known solution.
import ./game { Game, is_playable }
import ./steering { Word }

pub type Hint = play(Word) | take_back(words: Int)

// Returns none if the garden is full already.
pub fn hint_for(game: Game) -> Hint? {
  claim (result is none) == game.is_won()

  // A hint can always be followed.
  claim if result is some(:play(word)) { is_playable(game, word) }
  claim if result is some(:take_back(words)) { 1 <= words <= game.played.size }

  if game.is_won() { return none }

  var trial = copy game
  if winning_word(edit trial) is some(word) { return :play(word) }
  while trial.take_back() is not none {
    if winning_word(edit trial) is not none {
      return :take_back(game.played.size - trial.played.size)
    }
  }

  panic("every garden can be filled from its burrow")
}

// Returns a word after which the garden can still be filled, and leaves the game as it was. It
// tries every sequence of words, but drops one as soon as it has walled a square off.
fn winning_word(edit game: Game) -> Word? {
  claim game == old game
  claim if result is some(word) { is_playable(game, word) }

  if game.worm.reach().size - 1 < game.worm.squares_left() { return none }

  for word in copy game.bank {
    game.play(word) catch _ { continue }
    wins = game.is_won() or winning_word(edit game) is not none
    _ = game.take_back()
    if wins { return word }
  }

  none
}
