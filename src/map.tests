test "a move goes by its number of gardens, or as far as there are any" (
  selected: Number,
  move: Move,
) {
  expect i128(moved(selected, move))
    == min(max(i128(selected) + move.gardens, 1), i128(Int.max_value()))
}

test "a page has twenty gardens, but for the last" {
  expect page_of(each(1, 20)) == (1, 20) and page_of(21) == (21, 40)
  expect page_of(Int.max_value()) == (Int.max_value() - 6, Int.max_value())
}
