import random
import ./model { Model }
import ./pictures { game_of, model_of }
import ./puzzle { Puzzle }
import ./steering { capitals, word_of }

fn game_after(played: Str) -> Game {
  var game = game_of([">..", "..."], "a an r")
  for text in played.words() { game.play(word_of(text)) }
  game
}

test "a hint passes over words that fit but lead nowhere" {
  var game = game_of([">.", "#.", ".."], "a an")
  game.play(word_of("an"))
  expect hint_for(game) == :play(word_of("an"))
}

test "a hint takes back as few words as it can" {
  expect hint_for(game_after("an")) == :take_back(1)
  expect hint_for(game_after("a r r")) == :take_back(2)
}

test "a full garden needs no hint" { expect hint_for(game_after("a an r a")) is none }

test "following the hints wins, after any wrong turns" {
  set_time_limit(120s)
  number = each(1..=24)
  var game = Puzzle.numbered(number).start(), rng = random.new(number)
  for _ in 0..100 {
    game.play(game.bank[rng.below(game.bank.size)]) catch _ {}
  }

  if hint_for(game) is some(:take_back(words)) {
    for _ in 0..words { expect game.take_back() is not none }
  }

  while hint_for(game) is some(hint) {
    :play(word) = hint else panic("a hint led to a dead end")
    game.play(word)
  }

  expect game.is_won()
}

fn after(model: Model, word: Str) -> Model { Model { ..model, played: model.played + [word] } }

// Tries every sequence of words, with none of the real search's shortcuts.
fn can_fill(model: Model) -> Bool {
  model.is_full() or model.fitting_words().any(word => can_fill(after(model, word)))
}

// Judges the hint here, and after every sequence of words from here. `wrong_turns` is how many
// words have been played since the garden could last be filled.
fn judge_hints(game: Game, model: Model, wrong_turns: Int) {
  match hint_for(game) {
    none => expect model.is_full()
    some(:take_back(words)) => expect words == wrong_turns
    some(:play(word)) =>
      expect model.fitting_words().has(capitals(word)) and can_fill(after(model, capitals(word)))
  }

  for word in model.fitting_words() {
    var next = copy game
    next.play(word_of(word))
    next_model = after(model, word)
    judge_hints(next, next_model, if can_fill(next_model) { 0 } else { wrong_turns + 1 })
  }
}

test "every hint is right, wherever the worm can get to" {
  set_time_limit(120s)
  puzzle = Puzzle.numbered(each(1..=10))
  judge_hints(puzzle.start(), model_of(puzzle.garden, puzzle.bank), 0)
}
