// A run of moves from garden to garden, as when Page Down is held.
//
// A garden can take longer to build than a key takes to repeat. So only the first move of a run
// enters its garden, and the rest just change the destination. That's entered when the run is over,
// which is at a pause, at any other key, or as the player leaves.
import ./puzzle { Number }

// A pause is a few beats with no move. One timer wouldn't do, since it could run out during a slow
// save, with more page keys still waiting to be read.
pub const page_beat = 30ms
pub const beats_in_a_pause = 3

// `quiet_beats` are those that have passed since the last move.
pub type PageRun { pub readonly destination: Number, quiet_beats: Size }

// Returns the run as it is just after a move.
pub fn PageRun.to(destination: Number) -> PageRun { PageRun { destination, quiet_beats: 0 } }

pub fn PageRun.add_quiet_beat(edit self) {
  claim identical(self, PageRun { ..old self, quiet_beats: old @quiet_beats + 1 })

  @quiet_beats += 1
}

pub fn PageRun.has_paused(self) -> Bool { @quiet_beats >= beats_in_a_pause }
