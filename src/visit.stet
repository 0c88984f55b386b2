// How the player is doing in one garden.
import ./fewest { fewest_words, is_fewest }
import ./game { Game, can_be_filled }
import ./hints { Hint }
import ./progress { Record, Stars }
import ./puzzle { Puzzle, is_solved }
import ./steering { Word, capitals }

pub type Visit {
  pub readonly game: Game,
  // How few words can fill the garden.
  pub readonly fewest: Size,
  // Whether this try has had a hint. Only `restart` begins another try.
  pub readonly had_hint: Bool,
  // The most stars from any one win.
  pub readonly best: Stars,
}
  // The player is never in a garden that its bank can't fill.
  claim can_be_filled(@game.worm.garden, @game.bank)
  claim is_fewest(@game.worm.garden, @game.bank, @fewest)

// Grows the recorded worm again, up to its first word that isn't in the bank or doesn't fit.
pub fn Visit.new(puzzle: Puzzle, record: Record) -> Visit {
  proved require is_solved(puzzle)

  var visit = Visit {
    game: puzzle.start(),
    fewest: fewest_words(puzzle),
    had_hint: record.had_hint,
    best: record.best,
  }

  for text in record.words {
    word = puzzle.bank.first_where(word => capitals(word) == text) else break
    visit.play(word) catch _ { break }
  }

  visit
}

pub fn Visit.record(self) -> Record {
  Record {
    words: @game.played.map(word => capitals(word)),
    is_full: @game.is_won(),
    had_hint: @had_hint,
    best: @best,
  }
}

pub fn Visit.has_spare_words(self) -> Bool { @game.played.size > @fewest }

// Returns what the worm has earned as it is now, which is nothing until it fills the garden.
pub fn Visit.stars(self) -> Stars {
  if not @game.is_won() { return 0 }
  1 + (if @had_hint { 0 } else { 1 }) + (if @has_spare_words() { 0 } else { 1 })
}

// Fails with a Refusal.
pub fn Visit.play(edit self, word: Word) {
  @game.play(word)
  @best = max(@best, @stars())
}

pub fn Visit.take_back(edit self) -> Word? { @game.take_back() }

// A full garden has no hint to give, so asking there costs nothing.
pub fn Visit.take_hint(edit self) -> Hint? {
  hint = try hints.hint_for(@game)
  @had_hint = true
  hint
}

pub fn Visit.restart(edit self) {
  @game = Game.new(@game.worm.garden, @game.bank)
  @had_hint = false
}

// There's nothing to remember, since a first visit would be just the same.
pub fn Visit.is_blank(self) -> Bool { @game.played.is_empty() and not @had_hint and @best == 0 }
