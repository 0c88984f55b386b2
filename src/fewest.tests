import ./pictures { garden_of, model_of }
import ./steering { word_of }

fn words_of(text: Str) -> List<steering.Word> { text.words().map(word => word_of(word)) }

test "the fewest may be less than the known solution, and a repeated word counts each time" {
  (bank, expected) = each(("a n", 4), ("a an n", 2), ("a an anan n", 1))
  garden = garden_of([">.", "#.", ".."])
  puzzle = Puzzle { garden, bank: words_of(bank), solution: words_of("a n a n") }
  expect fewest_words(puzzle) == expected
}

test "garden 1 takes 3 words, garden 22 takes 11, and garden 32 one less than its solution" {
  (number, expected, known) = each((1, 3, 3), (22, 11, 11), (32, 10, 11))
  puzzle = Puzzle.numbered(number)
  expect fewest_words(puzzle) == expected and puzzle.solution.size == known
}

test "the fewest agrees with a full search" {
  set_time_limit(120s)
  puzzle = Puzzle.numbered(each(1, 2, 3, 4, 5, 6, 7, 8, 9, 10, 14, 32))
  expect model_of(puzzle.garden, puzzle.bank).shortest_win() == fewest_words(puzzle)
}
