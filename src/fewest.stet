// Finds how few words can fill a garden. That may be fewer than its known solution has.
import ./game { Game, is_on_the_way, is_playable, is_solution, joined_is_short }
import ./garden { Garden }
import ./puzzle { Puzzle, has_valid_solution }
import ./steering { Segment, Word }
import ./worm

pub spec fn can_be_filled_in(garden: Garden, bank: [Word], count: Int) -> Bool {
  any words: List<Word> {
    any body: List<Segment> {
      words.size == count and is_solution(garden, bank, words, body)
    }
  }
}

// No solution that begins with `played` has fewer than `count` words.
pub spec fn takes_at_least(garden: Garden, bank: [Word], played: [Word], count: Int) -> Bool {
  every words: List<Word> {
    every body: List<Segment> {
      if played.is_prefix_of(words) and is_solution(garden, bank, words, body) {
        words.size >= count
      }
    }
  }
}

pub spec fn is_fewest(garden: Garden, bank: [Word], count: Int) -> Bool {
  can_be_filled_in(garden, bank, count) and takes_at_least(garden, bank, [], count)
}

pub fn fewest_words(puzzle: Puzzle) -> Size {
  proved require has_valid_solution(puzzle)
  claim is_fewest(puzzle.garden, puzzle.bank, result)

  var game = puzzle.start()
  shortest_win(edit game, puzzle.solution.size)
}

// Returns the number of words in the shortest win that goes on from this game, or `to_beat` if
// there's none shorter than that. It leaves the game as it was.
fn shortest_win(edit game: Game, to_beat: Size) -> Size {
  spec garden = old game.worm.garden
  spec bank = old game.bank
  spec played = old game.played
  claim game == old game and result <= to_beat
  claim result == to_beat or can_be_filled_in(garden, bank, result)
  claim takes_at_least(garden, bank, played, result)

  if game.is_won() { return min(game.played.size, to_beat) }

  prove every words: List<Word> {
    every body: List<Segment> {
      if played.is_prefix_of(words) and is_solution(garden, bank, words, body) {
        worm.is_filling(game.worm, body)
          and played.size < words.size
          and is_playable(game, words[played.size])
      }
    }
  } by {
    is_on_the_way(game, words, body)
  }

  if is_too_far_behind(game, to_beat) or game.worm.has_walled_off_a_square() { return to_beat }

  var shortest = to_beat
  for at, word in copy game.bank {
    invariant game == old game and shortest <= to_beat
    invariant every tried in bank[..at] {
      if is_playable(old game, tried) { takes_at_least(garden, bank, played + [tried], shortest) }
    }

    game.play(word) catch _ { continue }
    shortest = shortest_win(edit game, shortest)
    _ = game.take_back()
  }

  shortest
}

// Even the bank's longest word, over and over, wouldn't fill the garden in time.
fn is_too_far_behind(game: Game, to_beat: Size) -> Bool {
  claim if result {
    takes_at_least(game.worm.garden, game.bank, game.played, to_beat)
  }

  longest = game.bank.map(word => word.size).max() else panic("a bank holds its solution")
  length = game.worm.full_length()
  prove every words: List<Word> {
    every body: List<Segment> {
      if game.played.is_prefix_of(words) and is_solution(game.worm.garden, game.bank, words, body) {
        length <= game.worm.body.size + (words.size - game.played.size) * longest
      }
    }
  } by {
    is_on_the_way(game, words, body)
    joined_is_short(words, game.played.size, longest)
  }

  length > game.worm.body.size + (to_beat - 1 - game.played.size) * longest
}
