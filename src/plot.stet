// Searches for words that wind a worm through most of an empty plot. What it misses becomes stones.
import random { Rng }
import ./game { joined }
import ./garden { Garden, Ground, faces_inward, is_inside }
import ./steering { Heading, Pose, Spot, Word }
import ./words
import ./worm { Worm }

// A plot needs an inside for its stones, and has to fit on the screen.
pub type Side = Int where 4 <= it <= 9

// `stones` are set down away from the fence before the search, so that the worm has something to go
// around.
pub data Plot { columns: Side, rows: Side, stones: Size, max_words: Size }

pub type Route { pub readonly worm: Worm, pub readonly words: List<Word> }
  claim @worm.body.map(segment => segment.letter) == joined(@words)

// This is a beam search. After each word it keeps this many routes, and tries as many words on
// each.
const beam_width = 12

// Returns a route that leaves at most a quarter of the plot as stones. A search that falls short
// starts again with another burrow and other stones.
pub fn Plot.find_route(self, edit rng: Rng) -> Route {
  claim faces_inward(result.worm.garden)

  loop {
    route = search(@lay_out(edit rng), @max_words, edit rng)
    if missed_spots(route.worm).size * 4 <= @columns * @rows { return route }
  }
}

fn Plot.lay_out(self, edit rng: Rng) -> Garden {
  claim faces_inward(result)

  var rows = List.filled(@rows, List.filled(@columns, Ground.soil))
  for _ in 0..@stones {
    row = rng.between(1, @rows - 2)
    column = rng.between(1, @columns - 2)
    rows[row][column] = :stone
  }

  // The burrow is by the fence, and faces away from it.
  heading = Heading.all[rng.below(4)]
  spot = match heading {
    :north => Spot { column: rng.below(@columns), row: @rows - 1 }
    :east => Spot { column: 0, row: rng.below(@rows) }
    :south => Spot { column: rng.below(@columns), row: 0 }
    :west => Spot { column: @columns - 1, row: rng.below(@rows) }
  }

  Garden { rows, burrow: Pose { spot, heading } }
}

fn search(take garden: Garden, max_words: Size, edit rng: Rng) -> Route {
  claim result.worm.garden == garden

  var best = Route.new(garden)
  var beam: List<Route> = [best]
  for _ in 0..max_words {
    invariant best.worm.garden == old garden
      and every route in beam { route.worm.garden == old garden }

    var longer = List<(Int, Route)>()
    for route in beam {
      invariant every ranked in longer { ranked.1.worm.garden == old garden }

      for word in fitting_words(route.worm, route.words, beam_width, edit rng) {
        next = route.extended(word)
        longer.push((-promise(next.worm), next))
      }
    }

    if longer.min_by(((_, route)) => clutter(route.worm)) is some((_, tidiest))
        and clutter(tidiest.worm) < clutter(best.worm) {
      best = tidiest
    }

    longer.sort_by(((rank, _)) => rank)
    beam = longer.first_items(beam_width).map(((_, route)) => route)
  }

  best
}

// Picks at random up to `count` words that the worm has room for, apart from those in `taken`.
pub fn fitting_words(worm: Worm, taken: [Word], count: Size, edit rng: Rng) -> List<Word> {
  fitting = words.all.filter(word => worm.ghost(word).bump is none and not taken.has(word))
  rng.sample(fitting, count)
}

pub fn Route.new(take garden: Garden) -> Route { Route { worm: Worm.new(garden), words: [] } }

// The word has to fit.
pub fn Route.extended(take self, word: Word) -> Route {
  claim result.worm.garden == old @worm.garden

  var next = self
  next.worm.grow(word) catch _ { panic("the word was chosen because it fits") }
  next.words.push(word)
  next
}

// Rates a route that isn't finished. Squares that the head can still reach count, but dead ends
// don't, since the worm can only fill one of them. Covered squares count for a little more.
fn promise(worm: Worm) -> Int {
  reached = worm.reach()
  dead_ends = reached.count(spot => worm.exits_from(spot).size <= 1)
  5 * worm.body.size + 4 * (reached.size - dead_ends)
}

// Rates a route as if it were finished. Fewer stones are better, and so are scattered ones.
fn clutter(worm: Worm) -> Int {
  stones = missed_spots(worm)
  stones.sum(stone => 2 + stone.neighbors().count(spot => stones.has(spot)))
}

pub fn missed_spots(worm: Worm) -> List<Spot> {
  claim every spot: Spot {
    result.has(spot) == (is_inside(worm.garden, spot.column, spot.row) and not worm.covers(spot))
  }

  var spots = List<Spot>()
  for row, grounds in worm.garden.rows {
    for column in 0..grounds.size {
      invariant every spot: Spot {
        spots.has(spot)
          == (is_inside(worm.garden, spot.column, spot.row)
            and (spot.row < row or (spot.row == row and spot.column < column)))
      }

      spots.push(Spot { column, row })
    }
  }

  spots.filter(spot => not worm.covers(spot))
}
