// Builds each numbered garden and its bank around a known solution.
import random { Rng }
import ./game { Game, can_be_filled, is_solution }
import ./garden { Garden, Ground, faces_inward, has_same_outline }
import ./plot { Plot, Route }
import ./steering { Segment, Word }
import ./worm { Worm, is_clear, is_full }

pub type Number = Int where it >= 1

pub data Puzzle { garden: Garden, bank: List<Word>, solution: List<Word> }

// The known solution fills the garden. This is what's proved of every puzzle, and it never runs.
pub spec fn has_valid_solution(puzzle: Puzzle) -> Bool {
  any body: List<Segment> {
    is_solution(puzzle.garden, puzzle.bank, puzzle.solution, body)
  }
}

// A stage lasts from its first garden until the next stage begins. The last one never ends.
table Stage | first: Number | columns: plot.Side | rows: plot.Side | stones: Size | max_words: Size
    | decoys: Size | fixed_letters: Size {
  pot     | 1  | 4 | 4 | 1 | 3  | 1  | 0
  planter | 2  | 5 | 4 | 1 | 4  | 3  | 0
  bed     | 4  | 6 | 5 | 2 | 5  | 5  | 0
  patch   | 7  | 7 | 5 | 3 | 6  | 7  | 2
  yard    | 10 | 7 | 6 | 3 | 7  | 9  | 3
  orchard | 14 | 8 | 6 | 4 | 9  | 11 | 4
  meadow  | 18 | 9 | 7 | 5 | 11 | 13 | 5
}

fn stage_for(number: Number) -> Stage {
  Stage.all.last_where(stage => stage.first <= number) else panic("the first stage begins at 1")
}

// The same number always gives the same puzzle.
pub fn Puzzle.numbered(number: Number) -> Puzzle {
  claim result.passes_play_through()
  claim has_valid_solution(result) and can_be_filled(result.garden, result.bank)
  claim faces_inward(result.garden)

  var rng = random.new(number)
  stage = stage_for(number)
  route = Plot {
    columns: stage.columns,
    rows: stage.rows,
    stones: stage.stones,
    max_words: stage.max_words,
  }.find_route(edit rng)

  garden = garden_around(route.worm, stage.fixed_letters, edit rng)
  bank = bank_for(garden, route.words, stage.decoys, edit rng)

  // This comes before the check below, so the proof doesn't rest on that.
  prove is_solution(garden, bank, route.words, route.worm.body)
  puzzle = Puzzle { garden, bank, solution: route.words }
  if not puzzle.passes_play_through() { panic("garden {number} was built wrongly") }
  puzzle
}

pub fn Puzzle.start(self) -> Game { Game.new(@garden, @bank) }

// Plays the known solution, and returns whether it wins. This check runs on each puzzle as it's
// built.
fn Puzzle.passes_play_through(self) -> Bool {
  var game = @start()
  for word in @solution {
    game.play(word) catch _ { return false }
  }

  game.is_won()
}

// Puts a stone on every square that the worm missed, and fixes some of its letters in the ground.
fn garden_around(worm: Worm, fixed_letters: Size, edit rng: Rng) -> Garden {
  claim has_same_outline(result, worm.garden)
  claim is_clear(result, worm.body) and is_full(result, worm.body)

  var rows = worm.garden.rows
  missed = plot.missed_spots(worm)
  for spot in missed { rows[spot.row][spot.column] = :stone }

  for segment in rng.sample(worm.body, fixed_letters) {
    invariant is_laid_under(rows, worm)

    rows[segment.pose.spot.row][segment.pose.spot.column] = :fixed(segment.letter)
  }

  Garden { rows, burrow: worm.garden.burrow }
}

// The rows are the shape of the worm's garden, and have nothing in the worm's way.
spec fn is_laid_under(rows: [List<Ground>], worm: Worm) -> Bool {
  rows.size == worm.garden.rows.size
    and (every row in 0..rows.size { rows[row].size == worm.garden.rows[row].size })
    and every segment in worm.body {
      ground = rows[segment.pose.spot.row][segment.pose.spot.column]
      ground == :soil or ground == :fixed(segment.letter)
    }
}

// Mixes the solution with decoys. Each decoy fits somewhere that the player can get to, along the
// solution or after other decoys, so that wrong turns look promising for a while.
fn bank_for(garden: Garden, solution: [Word], decoys: Size, edit rng: Rng) -> List<Word> {
  claim every word in solution { result.has(word) }

  var forks = List<Route>(), route = Route.new(garden)
  for word in solution {
    forks.push(route)
    route = route.extended(word)
  }

  var bank = copy solution
  while bank.size < solution.size + decoys and not forks.is_empty() {
    // The first decoy goes at the burrow, if any fits there, to make the opening move a choice.
    at = if bank.size == solution.size { 0 } else { rng.below(forks.size) }
    if plot.fitting_words(forks[at].worm, bank, 1, edit rng) is [decoy] {
      bank.push(decoy)
      forks.push(forks[at].extended(decoy))
    } else {
      forks.remove(at)
    }
  }

  // Alphabetical order gives nothing away, and makes a word easy to find.
  bank.sorted()
}
