// Finds how few words can fill a garden. That may be fewer than its known solution has.
import ./game { Game }
import ./puzzle { Puzzle }

pub fn fewest_words(puzzle: Puzzle) -> Size {
  var game = puzzle.start()
  shortest_win(edit game, puzzle.solution.size)
}

// Returns the number of words in the shortest win that goes on from this game, or `to_beat` if
// there's none shorter than that. It leaves the game as it was.
fn shortest_win(edit game: Game, to_beat: Size) -> Size {
  if game.is_won() { return min(game.played.size, to_beat) }
  if game.played.size + 1 >= to_beat or game.worm.has_walled_off_a_square() { return to_beat }

  var shortest = to_beat
  for word in copy game.bank {
    game.play(word) catch _ { continue }
    shortest = shortest_win(edit game, shortest)
    _ = game.take_back()
  }

  shortest
}
