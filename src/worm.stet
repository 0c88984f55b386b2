// A worm in its garden, and the rules for where it may grow.
import ./garden { Garden }
import ./steering { Letter, Pose, Segment, Spot, is_steered, trail }

// `body` runs from the square after the burrow to the head.
pub type Worm { pub readonly garden: Garden, pub readonly body: List<Segment> }
  claim is_steered(@body, @garden.burrow)
  claim is_clear(@garden, @body)

// No segment is beyond the fence, on a stone, on a different letter or on the worm itself.
pub spec fn is_clear(garden: Garden, body: [Segment]) -> Bool {
  every i in 0..body.size {
    suits_ground(garden, body[i])
      and body[i].pose.spot != garden.burrow.spot
      and every j in 0..i { body[j].pose.spot != body[i].pose.spot }
  }
}

spec fn suits_ground(garden: Garden, segment: Segment) -> Bool {
  ground = garden.ground_at(segment.pose.spot)
  ground == :soil or ground == :fixed(segment.letter)
}

spec fn is_covered(garden: Garden, body: [Segment], spot: Spot) -> Bool {
  spot == garden.burrow.spot or any segment in body { segment.pose.spot == spot }
}

// The worm is on every square but the stones.
pub spec fn is_full(garden: Garden, body: [Segment]) -> Bool {
  every row in 0..garden.rows.size {
    every column in 0..garden.rows[row].size {
      garden.rows[row][column] is :stone or is_covered(garden, body, Spot { column, row })
    }
  }
}

pub type Obstacle = fence | stone | itself | other_letter(Letter)

// The segment that couldn't be grown, and why.
pub data Bump { segment: Segment, obstacle: Obstacle }

// The obstacle that the bump names really is on that square, and really does stop the segment.
spec fn is_in_the_way(garden: Garden, body: [Segment], bump: Bump) -> Bool {
  spot = bump.segment.pose.spot
  match bump.obstacle {
    :fence => garden.ground_at(spot) is none
    :stone => garden.ground_at(spot) == :stone
    :itself => is_covered(garden, body, spot)
    :other_letter(letter) => garden.ground_at(spot) == :fixed(letter)
      and letter != bump.segment.letter
      and not is_covered(garden, body, spot)
  }
}

// Where a word would take the worm. The path stops short of the first obstacle.
pub data Ghost { path: List<Segment>, bump: Bump? }

pub fn Worm.new(take garden: Garden) -> Worm { Worm { garden, body: [] } }

pub fn Worm.head(self) -> Pose {
  claim result == if @body.is_empty() { @garden.burrow } else { @body[@body.size - 1].pose }

  @body.last()?.pose else @garden.burrow
}

pub fn Worm.covers(self, spot: Spot) -> Bool {
  claim result == is_covered(@garden, @body, spot)

  spot == @garden.burrow.spot or @body.any(segment => segment.pose.spot == spot)
}

// `before` is the part of the word's path that comes before this segment.
fn Worm.obstacle_to(self, segment: Segment, before: [Segment]) -> Obstacle? {
  spot = segment.pose.spot
  ground = @garden.ground_at(spot) else return :fence
  if ground is :stone { return :stone }
  if @covers(spot) or before.any(earlier => earlier.pose.spot == spot) { return :itself }
  if ground is :fixed(letter) and letter != segment.letter { return :other_letter(letter) }
  none
}

pub fn Worm.ghost(self, word: [Letter]) -> Ghost {
  claim result.path.is_prefix_of(trail(@head(), word))
  claim is_clear(@garden, @body + result.path)
  claim (result.bump is none) == (result.path.size == word.size)
  claim (result.bump is none) == is_clear(@garden, @body + trail(@head(), word))

  // The ghost goes as far as it can, and blames what's on the very next square.
  claim if result.bump is some(bump) {
    bump.segment == trail(@head(), word)[result.path.size]
      and is_in_the_way(@garden, @body + result.path, bump)
  }

  path = trail(@head(), word)
  for at, segment in path {
    if @obstacle_to(segment, path[..at]) is some(obstacle) {
      return Ghost { path: path[..at], bump: Bump { segment, obstacle } }
    }
  }

  Ghost { path, bump: none }
}

// Fails with a Bump if anything is in the way.
pub fn Worm.grow(edit self, word: [Letter]) {
  claim succeeds == is_clear(@garden, old @body + trail((old self).head(), word))
  claim if succeeds { @body == old @body + (old self).ghost(word).path }
  claim if succeeds { @body == old @body + trail((old self).head(), word) }
  claim if fails { self == old self }
  claim if fails bump { (old self).ghost(word).bump == bump }
  claim @garden == old @garden

  ghost = @ghost(word)
  if ghost.bump is some(bump) { fail bump }
  @body.extend(ghost.path)
}

pub fn Worm.shrink(edit self, squares: Size) {
  require squares <= @body.size
  claim @body == (old @body)[..old @body.size - squares] and @garden == old @garden

  @body.truncate(@body.size - squares)
}

pub fn Worm.fills_garden(self) -> Bool {
  claim result == is_full(@garden, @body)

  for row, grounds in @garden.rows {
    for column, ground in grounds {
      if ground is not :stone and not @covers(Spot { column, row }) { return false }
    }
  }

  true
}

pub fn Worm.squares_left(self) -> Int {
  open_squares = @garden.rows.sum(row => row.count(ground => ground is not :stone))
  open_squares - @body.size - 1  // The tail covers the burrow.
}

// A longer worm that begins with this one, keeps every rule and fills the garden.
pub spec fn is_filling(worm: Worm, body: [Segment]) -> Bool {
  worm.body.is_prefix_of(body)
    and is_steered(body, worm.garden.burrow)
    and is_clear(worm.garden, body)
    and is_full(worm.garden, body)
}

spec fn is_free(worm: Worm, spot: Spot) -> Bool {
  worm.garden.ground_at(spot) is some(:soil | :fixed(_))
    and not is_covered(worm.garden, worm.body, spot)
}

fn Worm.free_spots(self) -> List<Spot> {
  claim result.all_distinct(spot => spot) and every spot in result { is_free(self, spot) }

  var spots = List<Spot>()
  for row, grounds in @garden.rows {
    invariant spots.all_distinct(spot => spot)
      and every spot in spots { is_free(self, spot) and spot.row < row }

    for column, ground in grounds {
      invariant spots.all_distinct(spot => spot) and every spot in spots {
        is_free(self, spot) and (spot.row < row or (spot.row == row and spot.column < column))
      }

      spot = Spot { column, row }
      if ground is not :stone and not @covers(spot) { spots.push(spot) }
    }
  }

  spots
}

pub fn Worm.has_walled_off_a_square(self) -> Bool {
  claim if result {
    every body: List<Segment> { not is_filling(self, body) }
  }

  reached = @reach()
  walled_off = @free_spots().first_where(spot => not reached.has(spot)) else return false
  prove every body: List<Segment> {
    if is_filling(self, body) { not is_covered(@garden, body, walled_off) }
  } by {
    stays_within(self, reached, body, body.size)
  }

  true
}

// Returns how long the body has to be to fill the garden.
pub fn Worm.full_length(self) -> Int {
  claim every body: List<Segment> {
    if is_filling(self, body) { body.size >= result }
  }

  free = @free_spots()
  prove every body: List<Segment> {
    if is_filling(self, body) { body.size - @body.size >= free.size }
  } by {
    pigeonhole(free, spot => spot, body[@body.size..].map(segment => segment.pose.spot))
  }

  @body.size + free.size
}

spec fn is_exit(worm: Worm, from: Spot, to: Spot) -> Bool {
  (to.column - from.column).abs() + (to.row - from.row).abs() == 1 and is_free(worm, to)
}

// No free square is next to these without being one of them.
spec fn is_enclosed(worm: Worm, spots: [Spot]) -> Bool {
  every from in spots {
    every to: Spot {
      if is_exit(worm, from, to) { spots.has(to) }
    }
  }
}

proof fn stays_within(worm: Worm, spots: [Spot], body: [Segment], count: Int) {
  require is_filling(worm, body), is_enclosed(worm, spots), spots.has(worm.head().spot)
  require worm.body.size <= count <= body.size
  claim every i in worm.body.size..count { spots.has(body[i].pose.spot) }

  if count > worm.body.size { stays_within(worm, spots, body, count - 1) }
}

// Returns the head's square, and every square left to fill that isn't walled off from it.
pub fn Worm.reach(self) -> List<Spot> {
  claim result.has(@head().spot) and is_enclosed(self, result)

  var reached: List<Spot> = [@head().spot], done = 0
  while done < reached.size {
    invariant reached.has(@head().spot) and 0 <= done <= reached.size
    invariant every i in 0..done {
      every to: Spot {
        if is_exit(self, reached[i], to) { reached.has(to) }
      }
    }

    spec before = reached
    exits = @exits_from(reached[done])
    for at, spot in exits {
      invariant before.is_prefix_of(reached) and every seen in exits[..at] { reached.has(seen) }

      reached.push_unique(spot)
    }

    done += 1
  }

  reached
}

pub fn Worm.exits_from(self, spot: Spot) -> List<Spot> {
  claim every to: Spot {
    if is_exit(self, spot, to) { result.has(to) }
  }

  spot.neighbors()
    .filter(next => @garden.ground_at(next) is some(:soil | :fixed(_)) and not @covers(next))
}
