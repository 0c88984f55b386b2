import ./pictures { game_of }
import ./steering { word_of }

test "a word that would fit is refused if it isn't in the bank" {
  var game = game_of([">..", "..."], "eat")
  expect game.play(word_of(each("", "ea", "oat", "eats"))) fails :not_in_bank
  expect game == game_of([">..", "..."], "eat")
}

test "a bank word that doesn't fit is refused" {
  var game = game_of([">..", "..#"], "eat")
  expect game.play(word_of("eat")) fails :blocked(Bump { obstacle: :stone, .. })
  expect game == game_of([">..", "..#"], "eat")
}

test "any words that fill the garden win, even one word twice" {
  var game = game_of([">.", "#.", ".."], "at an ant")
  game.play(word_of(each("at", "an")))
  expect not game.is_won()
  game.play(word_of("at"))
  expect game.is_won()
}

test "taking a word back undoes it" {
  var game = game_of([">.", "#.", ".."], "at an")
  expect game.take_back() is none
  game.play(word_of("an"))
  before = game
  game.play(word_of("at"))
  expect game.take_back() == word_of("at") and game == before
}

// The rules again, from the spec's words alone. Returns the picture with the letters laid on it, or
// none if they don't fit. The worm starts at column 1 of row 2, facing right.
fn model(picture: [Str], letters: Str) -> List<List<Char>>? {
  var squares = picture.map(line => line.char_list()), x = 1, y = 2, dx = 1, dy = 0
  for char in letters.chars {
    if not "aeiou".contains("{char}") {
      (dx, dy) = if char <= 'm' { (dy, -dx) } else { (-dy, dx) }
    }

    (x, y) = (x + dx, y + dy)
    square = try (try squares.get(y)).get(x)
    if square != '.' and square.lower_ascii() != char { return none }
    squares[y][x] = '*'
  }

  squares
}

type TestWord = a | o | b | n | t | ab | an | to | bob | ebb
type Move = play(TestWord) | take_back

test "a game agrees with the model" (moves: List<Move>) {
  picture = ["#...", "..T.", ".>..", "..O#"]
  var game = game_of(picture, "a o b n t ab an to bob"), words = List<Text>()
  for move in moves {
    match move {
      :take_back => expect game.take_back() == words.pop().map(text => word_of(text))
      :play(word) => {
        fits = word != :ebb and model(picture, words.join("") + word.name) is not none
        accepted = {
          game.play(word_of(word.name))
          true
        } catch _ {
          false
        }

        expect accepted == fits
        if fits { words.push(word.name) }
      }
    }

    squares = model(picture, words.join("")) else panic("these words fitted before")
    for row, line in squares {
      for column, square in line {
        expect game.worm.covers(steering.Spot { column, row }) == (square is '*' | '>')
      }
    }

    left = squares.sum(line => line.count(square => square is '.' | 'A'..='Z'))
    expect game.worm.squares_left() == left and game.is_won() == (left == 0)
  }
}
