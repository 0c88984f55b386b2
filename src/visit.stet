// How the player is doing in one garden.
import ./fewest { fewest_words }
import ./game { Game, can_be_filled }
import ./puzzle { Puzzle }
import ./steering { Word }

// `fewest` is how few words can fill the garden.
pub type Visit { pub readonly game: Game, pub readonly fewest: Size }
  // The player is never in a garden that its bank can't fill.
  claim can_be_filled(@game.worm.garden, @game.bank)

pub fn Visit.new(puzzle: Puzzle) -> Visit {
  proved require can_be_filled(puzzle.garden, puzzle.bank)

  Visit { game: puzzle.start(), fewest: fewest_words(puzzle) }
}

// Fails with a Refusal.
pub fn Visit.play(edit self, word: Word) { @game.play(word) }

pub fn Visit.take_back(edit self) -> Word? { @game.take_back() }

pub fn Visit.restart(edit self) { @game = Game.new(@game.worm.garden, @game.bank) }
