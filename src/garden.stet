// The ground that a worm has to fill.
import ./steering { Letter, Pose, Spot }

pub type Ground = soil | stone | fixed(Letter)

// The worm begins as just its tail, which stays in the burrow.
pub data Garden { rows: List<List<Ground>>, burrow: Pose }
  where ground_in(rows, burrow.spot) == :soil

// Returns none beyond the fence.
pub fn Garden.ground_at(self, spot: Spot) -> Ground? {
  claim if is_inside(self, spot.column, spot.row) {
    result == @rows[spot.row][spot.column]
  } else {
    result is none
  }

  ground_in(@rows, spot)
}

// The fence is right behind the burrow, and the garden is ahead of it.
pub spec fn faces_inward(garden: Garden) -> Bool {
  (spot, heading) = (garden.burrow.spot, garden.burrow.heading)
  not is_inside(garden, spot.column - heading.across, spot.row - heading.down)
    and is_inside(garden, spot.column + heading.across, spot.row + heading.down)
}

pub spec fn is_inside(garden: Garden, column: Int, row: Int) -> Bool {
  0 <= row < garden.rows.size and 0 <= column < garden.rows[row].size
}

// They have the same fence and the same burrow, whatever is in the ground.
pub spec fn has_same_outline(a: Garden, b: Garden) -> Bool {
  a.burrow == b.burrow
    and a.rows.size == b.rows.size
    and every row in 0..a.rows.size { a.rows[row].size == b.rows[row].size }
}

fn ground_in(rows: [List<Ground>], spot: Spot) -> Ground? {
  row = try rows.get(spot.row)
  row.get(spot.column)
}
