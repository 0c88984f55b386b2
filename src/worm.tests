import ./pictures { garden_of }
import ./steering { word_of }

fn worm_in(picture: [Str]) -> Worm { Worm.new(garden_of(picture)) }

fn obstacle_for(picture: [Str], text: Str) -> Obstacle? {
  worm_in(picture).ghost(word_of(text)).bump?.obstacle
}

test "the fence stops the worm on every side" {
  expect obstacle_for([each("^", ">", "v", "<")], "a") == :fence
}

test "a stone stops the worm" { expect obstacle_for([">.#"], "aa") == :stone }

test "the worm can't return to its burrow" { expect obstacle_for([".>", ".."], "npqr") == :itself }

test "a word can't cross itself" { expect obstacle_for([">..", "..."], "aanpq") == :itself }

test "a word can't cross an earlier one" {
  var worm = worm_in([">..", "..."])
  worm.grow(word_of("aa"))
  expect worm.grow(word_of("npq")) fails Bump { obstacle: :itself, .. }
}

test "a fixed letter takes only itself, and not another that turns the same way" {
  expect obstacle_for([">E"], "e") is none
  expect obstacle_for([">E"], "a") == :other_letter('e')
}

test "a fixed letter that's covered already counts as the worm" {
  expect obstacle_for([">E.", "..."], "eanpq") == :itself
}

test "the ghost stops at the first obstacle" {
  ghost = worm_in([">.#.#"]).ghost(word_of("aeiou"))
  expect ghost.path.size == 1
  expect ghost.bump?.segment.pose.spot == Spot { column: 2, row: 0 }
}

test "a word that's blocked partway leaves nothing behind" {
  var worm = worm_in([">...#"])
  worm.grow(word_of("a"))
  before = worm
  expect worm.grow(word_of("eau")) fails Bump { obstacle: :stone, .. }
  expect worm == before
}

test "the garden is full once its soil and its fixed letters are covered" {
  var worm = worm_in([">.", "#T"])
  expect worm.squares_left() == 2 and not worm.fills_garden()
  worm.grow(word_of("at"))
  expect worm.squares_left() == 0 and worm.fills_garden()
  worm.shrink(1)
  expect worm.squares_left() == 1 and not worm.fills_garden()
}

test "the head can reach fixed letters, but not what the worm has walled off" {
  var worm = worm_in([">.T", "...", "#.#"])
  expect worm.reach().size == 7
  worm.grow(word_of("ana"))
  expect worm.reach() == [Spot { column: 1, row: 2 }]
}
