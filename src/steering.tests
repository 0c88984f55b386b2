expect to_letter('Q') == 'q' and to_letter('q') == 'q'
expect to_letter(each('1', ' ', '[', '`', 'é')) is none
expect capitals(word_of("Worm")) == "WORM"
expect turn_for('m') == :left and turn_for('n') == :right and turn_for('y') == :right

fn spots_from_origin(heading: Heading, text: Str) -> List<(Int, Int)> {
  start = Pose { spot: Spot { column: 0, row: 0 }, heading }
  trail(start, word_of(text)).map(segment => (segment.pose.spot.column, segment.pose.spot.row))
}

test "vowels go straight ahead" {
  expect spots_from_origin(:east, "aeiou") == [(1, 0), (2, 0), (3, 0), (4, 0), (5, 0)]
}

test "a letter turns the worm before it grows" {
  expect spots_from_origin(:north, "b") == [(-1, 0)]
  expect spots_from_origin(:north, "z") == [(1, 0)]
}

test "left and right are the worm's own" {
  expect spots_from_origin(:south, "worm") == [(-1, 0), (-2, 0), (-2, -1), (-3, -1)]
}

test "four turns the same way come back to the start" {
  expect spots_from_origin(each(Heading.all), each("bcdf", "npqr")).last() == (0, 0)
}
