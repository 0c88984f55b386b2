// The state of play in a garden: the bank, the words played so far, and the worm that they made.
// It knows nothing of tries, hints or stars, which belong to src/visit.stet.
import ./garden { Garden }
import ./steering { Letter, Segment, Word, is_steered, letters_fix_the_line, trail }
import ./worm { Bump, Worm, is_clear, is_full }

pub type Game {
  pub readonly worm: Worm,
  pub readonly bank: List<Word>,
  pub readonly played: List<Word>,
}
  // The worm is made of bank words and nothing else.
  claim every word in @played { @bank.has(word) }
  claim @worm.body.map(segment => segment.letter) == joined(@played)

pub spec fn joined(words: [Word]) -> [Letter] {
  last = words.last() else return []
  joined(words[..words.size - 1]) + last
}

// The words are from the bank, and spell a worm that keeps every rule and fills the garden.
pub spec fn is_solution(garden: Garden, bank: [Word], words: [Word], body: [Segment]) -> Bool {
  (every word in words { bank.has(word) })
    and body.map(segment => segment.letter) == joined(words)
    and is_steered(body, garden.burrow)
    and is_clear(garden, body)
    and is_full(garden, body)
}

pub spec fn can_be_filled(garden: Garden, bank: [Word]) -> Bool {
  any words: List<Word> {
    any body: List<Segment> { is_solution(garden, bank, words, body) }
  }
}

// Some solution begins with the words that have been played.
pub spec fn can_be_finished(garden: Garden, bank: [Word], played: [Word]) -> Bool {
  any words: List<Word> {
    any body: List<Segment> {
      played.is_prefix_of(words) and is_solution(garden, bank, words, body)
    }
  }
}

pub type Refusal = not_in_bank | blocked(Bump)

// The word is in the bank, and nothing is in its way.
pub spec fn is_playable(game: Game, word: Word) -> Bool {
  game.bank.has(word) and is_clear(game.worm.garden, game.worm.body + trail(game.worm.head(), word))
}

// The refusal says what's really wrong with the word.
pub spec fn is_reason(refusal: Refusal, game: Game, word: Word) -> Bool {
  match refusal {
    :not_in_bank => not game.bank.has(word)
    :blocked(bump) => game.bank.has(word) and game.worm.ghost(word).bump == bump
  }
}

pub fn Game.new(take garden: Garden, take bank: List<Word>) -> Game {
  claim result.worm.garden == garden and result.bank == bank and result.played.is_empty()

  Game { worm: Worm.new(garden), bank, played: [] }
}

// Fails with a Refusal. A word stays in the bank, so it can be played again.
pub fn Game.play(edit self, word: Word) {
  spec before = old @worm
  claim succeeds == is_playable(old self, word)
  claim if succeeds { @worm.body == before.body + before.ghost(word).path }
  claim if succeeds { @played == old @played + [word] }
  claim if fails { self == old self }
  claim if fails refusal { is_reason(refusal, old self, word) }
  claim @bank == old @bank and @worm.garden == before.garden

  if not @bank.has(word) { fail Refusal.not_in_bank }
  @worm.grow(word) catch bump { fail Refusal.blocked(bump) }
  @played.push(word)
}

// Removes the last word from the worm, and returns it.
pub fn Game.take_back(edit self) -> Word? {
  claim result == (old @played).last()
  claim if result is some(word) { @played + [word] == old @played } else { self == old self }
  claim if result is some(word) {
    @worm.body == (old @worm.body)[..old @worm.body.size - word.size]
  }

  claim @bank == old @bank and @worm.garden == old @worm.garden

  word = try @played.pop()
  @worm.shrink(word.size)
  word
}

pub fn Game.is_won(self) -> Bool {
  claim result == is_full(@worm.garden, @worm.body)

  @worm.fills_garden()
}

proof fn joined_grows(words: [Word], count: Int) {
  require 0 <= count <= words.size
  claim joined(words[..count]).is_prefix_of(joined(words))

  if count < words.size { joined_grows(words[..words.size - 1], count) }
}

// Each word after the first `count` adds no more letters than the longest has.
pub proof fn joined_is_short(words: [Word], count: Int, longest: Int) {
  require 0 <= count <= words.size, every word in words { word.size <= longest }
  claim joined(words).size <= joined(words[..count]).size + (words.size - count) * longest

  if count < words.size { joined_is_short(words[..words.size - 1], count, longest) }
}

// The words are some that could be played in this game from its start, and they'd make this body.
pub spec fn is_play(game: Game, words: [Word], body: [Segment]) -> Bool {
  (every word in words { game.bank.has(word) })
    and body.map(segment => segment.letter) == joined(words)
    and is_steered(body, game.worm.garden.burrow)
    and is_clear(game.worm.garden, body)
}

// A game that has begun with some words is on its way to their worm, and can play the next one.
pub proof fn is_on_the_way(game: Game, words: [Word], body: [Segment]) {
  require is_play(game, words, body), game.played.is_prefix_of(words)
  claim game.worm.body.is_prefix_of(body)
  claim if game.played.size == words.size { game.worm.body == body }
  claim if game.played.size < words.size { is_playable(game, words[game.played.size]) }

  (count, burrow) = (game.played.size, game.worm.garden.burrow)
  letters_fix_the_line(game.worm.body, body, burrow, game.worm.body.size)
  if count < words.size {
    longer = game.worm.body + trail(game.worm.head(), words[count])
    joined_grows(words, count + 1)
    letters_fix_the_line(longer, body, burrow, longer.size)
  }
}
