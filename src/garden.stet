// The ground that a worm has to fill.
import ./steering { Letter, Pose, Spot }

pub type Ground = soil | stone | fixed(Letter)

// The worm begins as just its tail, which stays in the burrow.
pub data Garden { rows: List<List<Ground>>, burrow: Pose }
  where ground_in(rows, burrow.spot) == :soil

// Returns none beyond the fence.
pub fn Garden.ground_at(self, spot: Spot) -> Ground? {
  claim if 0 <= spot.row < @rows.size and 0 <= spot.column < @rows[spot.row].size {
    result == @rows[spot.row][spot.column]
  } else {
    result is none
  }

  ground_in(@rows, spot)
}

fn ground_in(rows: [List<Ground>], spot: Spot) -> Ground? {
  row = try rows.get(spot.row)
  row.get(spot.column)
}
