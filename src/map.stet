// Where the gardens are on the map, and how its selection moves. Numbers run down each column.
import ./puzzle { Number }

pub const rows = 10
pub const gardens_per_page = 2 * rows

pub table Move  | gardens: Int {
  up            | -1
  down          | 1
  left          | -rows
  right         | rows
  previous_page | -gardens_per_page
  next_page     | gardens_per_page
}

// A move that would pass either end stops there, so the last page can always be turned to.
pub fn moved(selected: Number, move: Move) -> Number {
  max(selected.checked_add(move.gardens) else Int.max_value(), 1)
}

// Returns the first and the last garden on the page that has this one.
pub fn page_of(selected: Number) -> (Number, Number) {
  first = selected - (selected - 1) % gardens_per_page
  (first, first.checked_add(gardens_per_page - 1) else Int.max_value())
}
