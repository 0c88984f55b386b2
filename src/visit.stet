// How the player is doing in one garden.
import ./fewest { fewest_words, is_fewest, takes_at_least }
import ./game { Game, can_be_filled, is_on_the_way, is_playable }
import ./hints { Hint }
import ./progress { Record, Stars }
import ./puzzle { Puzzle, has_valid_solution }
import ./steering { Word, capitals, spells }
import ./worm { is_full }

pub type Visit {
  pub readonly game: Game,
  // How few words can fill the garden.
  pub readonly fewest: Size,
  // Whether this try has had a hint. Only `restart` begins another try.
  pub readonly had_hint: Bool,
  // The most stars from any one win.
  pub readonly best: Stars,
}
  // The player is never in a garden that its bank can't fill.
  claim can_be_filled(@game.worm.garden, @game.bank)
  claim is_fewest(@game.worm.garden, @game.bank, @fewest)

// The part of a visit that a restart throws away.
pub data Try { game: Game, had_hint: Bool }

// The stars as the player was promised them, with no reliance on `fewest`.
pub spec fn earned(game: Game, had_hint: Bool) -> Int {
  if not is_full(game.worm.garden, game.worm.body) { return 0 }
  is_shortest = takes_at_least(game.worm.garden, game.bank, [], game.played.size)
  1 + (if had_hint { 0 } else { 1 }) + (if is_shortest { 1 } else { 0 })
}

pub spec fn is_record_of(record: Record, visit: Visit) -> Bool {
  played = visit.game.played
  record.words.size == played.size
    and (every i in 0..played.size { spells(record.words[i], played[i]) })
    and record.is_full == is_full(visit.game.worm.garden, visit.game.worm.body)
    and record.had_hint == visit.had_hint
    and record.best == visit.best
}

// The worm has the recorded words, up to the first that can't be played. The hint and the stars
// stay.
pub spec fn is_grown_from(visit: Visit, record: Record) -> Bool {
  is_replay_of(visit.game, record.words)
    and visit.had_hint == record.had_hint
    and visit.best == record.best
}

spec fn is_replay_of(game: Game, texts: [Text]) -> Bool {
  count = game.played.size
  count <= texts.size
    and (every i in 0..count { spells(texts[i], game.played[i]) })
    and every word in game.bank {
      if count < texts.size and spells(texts[count], word) { not is_playable(game, word) }
    }
}

pub fn Visit.new(puzzle: Puzzle, record: Record) -> Visit {
  proved require has_valid_solution(puzzle)
  claim result.game.worm.garden == puzzle.garden and result.game.bank == puzzle.bank
  claim is_grown_from(result, record)

  Visit {
    game: replay(puzzle, record.words),
    fewest: fewest_words(puzzle),
    had_hint: record.had_hint,
    best: record.best,
  }
}

// Plays the words, up to the first that isn't in the bank or doesn't fit.
fn replay(puzzle: Puzzle, texts: [Text]) -> Game {
  claim result.worm.garden == puzzle.garden and result.bank == puzzle.bank
  claim is_replay_of(result, texts)

  var game = puzzle.start()
  for at, text in texts {
    invariant game.played.size == at and every i in 0..at { spells(texts[i], game.played[i]) }

    word = puzzle.bank.first_where(word => capitals(word) == text) else break
    game.play(word) catch _ { break }
  }

  game
}

// A visit comes back from its record just as it was left.
pub proof fn comes_back(left: Visit, record: Record, back: Visit) {
  require is_record_of(record, left), is_grown_from(back, record)
  require back.game.worm.garden == left.game.worm.garden, back.game.bank == left.game.bank
  claim back == left

  // Each word fitted before, so the replay can't have stopped early.
  is_on_the_way(back.game, left.game.played, left.game.worm.body)
}

pub fn Visit.record(self) -> Record {
  claim is_record_of(result, self)

  Record {
    words: @game.played.map(word => capitals(word)),
    is_full: @game.is_won(),
    had_hint: @had_hint,
    best: @best,
  }
}

pub fn Visit.has_spare_words(self) -> Bool { @game.played.size > @fewest }

// Returns what the worm has earned as it is now, which is nothing until it fills the garden.
pub fn Visit.stars(self) -> Stars {
  claim result == earned(@game, @had_hint)

  // A try that had a hint never gets all three.
  claim if @had_hint { result < 3 }

  if not @game.is_won() { return 0 }
  1 + (if @had_hint { 0 } else { 1 }) + (if @has_spare_words() { 0 } else { 1 })
}

// Fails with a Refusal.
pub fn Visit.play(edit self, word: Word) {
  claim @best == if succeeds { max(old @best, earned(@game, @had_hint)) } else { old @best }

  @game.play(word)
  @best = max(@best, @stars())
}

pub fn Visit.take_back(edit self) -> Word? { @game.take_back() }

// A full garden has no hint to give, so asking there costs nothing.
pub fn Visit.take_hint(edit self) -> Hint? {
  hint = try hints.hint_for(@game)
  @had_hint = true
  hint
}

pub fn Visit.current_try(self) -> Try { Try { game: @game, had_hint: @had_hint } }

pub fn Visit.restart(edit self) {
  @game = Game.new(@game.worm.garden, @game.bank)
  @had_hint = false
}

// The worm brings its try's hint back with it, or a restart and an undo would make a hint free.
pub fn Visit.bring_back(edit self, cleared: Try) {
  proved require cleared.game.worm.garden == @game.worm.garden, cleared.game.bank == @game.bank

  @game = cleared.game
  @had_hint = @had_hint or cleared.had_hint
}

// There's nothing to remember, since a first visit would be just the same.
pub fn Visit.is_blank(self) -> Bool {
  claim result == is_record_of(Record.blank(), self)

  @record() == Record.blank()
}
