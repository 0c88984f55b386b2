import random
import ./pictures { game_of }
import ./puzzle { Puzzle }
import ./steering { word_of }

fn game_after(played: Str) -> Game {
  var game = game_of([">..", "..."], "a an r")
  for text in played.words() { game.play(word_of(text)) }
  game
}

test "a hint passes over words that fit but lead nowhere" {
  var game = game_of([">.", "#.", ".."], "a an")
  game.play(word_of("an"))
  expect hint_for(game) == :play(word_of("an"))
}

test "a hint takes back as few words as it can" {
  expect hint_for(game_after("an")) == :take_back(1)
  expect hint_for(game_after("a r r")) == :take_back(2)
}

test "a full garden needs no hint" { expect hint_for(game_after("a an r a")) is none }

test "following the hints wins, after any wrong turns" {
  set_time_limit(120s)
  number = each(1..=24)
  var game = Puzzle.numbered(number).start(), rng = random.new(number)
  for _ in 0..100 {
    game.play(game.bank[rng.below(game.bank.size)]) catch _ {}
  }

  if hint_for(game) is some(:take_back(words)) {
    for _ in 0..words { expect game.take_back() is not none }
  }

  while hint_for(game) is some(hint) {
    :play(word) = hint else panic("a hint led to a dead end")
    game.play(word)
  }

  expect game.is_won()
}
