import ./steering { Pose, Spot, trail }

test "no word is listed twice" { expect Set.of(all).size == all.size }

test "every word has three to seven letters" { expect all.all(word => 3 <= word.size <= 7) }

test "no word runs into itself, which would make it useless in any garden" {
  start = Pose { spot: Spot { column: 0, row: 0 }, heading: :east }
  for word in all {
    spots = [start.spot] + trail(start, word).map(segment => segment.pose.spot)
    expect Set.of(spots).size == word.size + 1
  }
}
