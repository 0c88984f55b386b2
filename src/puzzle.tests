import codec
import sha256
import ./pictures { game_of, model_of }
import ./steering { word_of }

fn check(number: Number) {
  puzzle = Puzzle.numbered(number)
  var game = puzzle.start()
  expect puzzle.bank.count(word => game.worm.ghost(word).bump is none) >= 2
  for word in puzzle.solution {
    expect not game.is_won()
    game.play(word)
  }

  expect game.is_won()
  expect puzzle.bank.is_sorted() and Set.of(puzzle.bank).size == puzzle.bank.size
  expect puzzle.bank.size == puzzle.solution.size + stage_for(number).decoys
  expect unplayable_words(puzzle.start()).is_empty()

  squares = puzzle.garden.rows.flat_map(row => row)
  expect 1 <= squares.count(ground => ground is :stone) <= squares.size / 4
}

// Returns the bank's words that can't be played after any sequence of its words.
fn unplayable_words(start: Game) -> List<Word> {
  var unplayed = copy start.bank, games: List<Game> = [start]
  while not unplayed.is_empty() and games.pop() is some(game) {
    for word in game.bank.filter(word => game.worm.ghost(word).bump is none) {
      var next = copy game
      next.play(word)
      unplayed.retain(other => other != word)
      games.push(next)
    }
  }

  unplayed
}

test "a word that fits nowhere is noticed" {
  expect unplayable_words(game_of([">..", "..."], "an aaa aa")) == [word_of("aaa")]
}

test "each garden offers a choice, has no useless word, and is filled by its solution" {
  set_time_limit(120s)
  check(each(1..=40))
}

test "the highest number is a garden too" { check(Int.max_value()) }

test "a number always gives the same garden, and the next gives another" {
  expect Puzzle.numbered(2) == Puzzle.numbered(2) and Puzzle.numbered(2) != Puzzle.numbered(3)
}

test "gardens grow" {
  expect [1, 2, 3, 4, 17, 18, 999].map(number => stage_for(number).columns) == [4, 5, 5, 6, 8, 9, 9]
}

fn fixed_letters_in(number: Number) -> Int {
  Puzzle.numbered(number).garden.rows.sum(row => row.count(ground => ground is :fixed(_)))
}

test "fixed letters begin in garden 7, and there are more in later ones" {
  expect [1, 6, 7, 10, 14, 18].map(number => fixed_letters_in(number)) == [0, 0, 2, 3, 4, 5]
}

// Saved worms are only words, so they rely on this.
test "each number gives the garden and the bank that it always has" {
  set_time_limit(120s)
  var described = ""
  for number in [1, 2, 4, 7, 10, 14, 18, 22, 633, Int.max_value()] {
    puzzle = Puzzle.numbered(number)
    model = model_of(puzzle.garden, puzzle.bank)
    described.add("{model.picture.join("/")} {model.bank.join(" ")}\n")
  }

  expect codec.hex(sha256.sha256(described.bytes))
    == "a9c11cd41fe0858ac2a8408c551039c28858c82a5510c51848047faf15d66310"
}
