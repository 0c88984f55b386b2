// What's remembered from one run to the next. A garden itself isn't, since its number gives it.
import json { Json }
import ./puzzle { Number }

pub const max_stars = 3

pub type Stars = Int where 0 <= it <= max_stars

// `garden` is the one that the player is in. A garden with nothing to remember has no record.
pub data Progress { garden: Number, records: Map<Number, Record> }

pub Progress is Json { is_saved = true }

// `words` are the worm's, in capitals. `is_full` is only for the map, which can't take the time to
// build each garden and see.
pub data Record { words: List<Text>, is_full: Bool, had_hint: Bool, best: Stars }

pub fn Progress.new() -> Progress { Progress { garden: 1, records: Map() } }

pub fn Progress.total_stars(self) -> Int { @records.values().sum(record => record.best) }

pub fn Record.blank() -> Record {
  Record { words: [], is_full: false, had_hint: false, best: 0 }
}

pub fn Record.has_unfinished_worm(self) -> Bool { not @words.is_empty() and not @is_full }
