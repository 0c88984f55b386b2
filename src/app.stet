// The state of the interface, and what the player can do to it.
import ./game { Game, Refusal, can_be_filled, is_playable, is_reason }
import ./hints { Hint, leads_to_a_win }
import ./puzzle { Number, Puzzle }
import ./steering { Letter, Word }

// Something to tell the player, until the next thing that they do.
pub type Notice = refused(Word, Refusal) | hint(Hint)

pub type Direction = next | previous

// `draft` is the word that's being typed.
pub type App {
  pub readonly number: Number,
  pub readonly game: Game,
  pub readonly draft: Word = [],
  pub readonly notice: Notice? = none,
  // How far the flowers have spread along a worm that fills its garden.
  pub readonly flowers: Size = 0,
  // The worms in other gardens, which wait there until the player comes back.
  put_aside: Map<Number, Game> = Map(),
}
  // The player is never in a garden that its bank can't fill.
  claim can_be_filled(@game.worm.garden, @game.bank)
  claim every _, game in @put_aside { can_be_filled(game.worm.garden, game.bank) }
  // A refusal never outlasts its reason.
  claim if @notice is some(:refused(word, refusal)) { is_reason(refusal, @game, word) }
  // Nor does a hint outlast the worm that it's for.
  claim if @notice is some(:hint(hint)) { leads_to_a_win(hint, @game) }
  // In a full garden Enter moves on, so there's no draft for it to drop, or notice to hide the win.
  claim if @game.is_won() { @draft.is_empty() and @notice is none }

pub fn App.new(number: Number) -> App { App { number, game: Puzzle.numbered(number).start() } }

fn App.set_draft(edit self, take word: Word) {
  proved require word.is_empty() or not @game.is_won()

  (@draft, @notice) = (word, none)
}

pub fn App.type_letter(edit self, letter: Letter) {
  claim @game == old @game
  claim @game.is_won() or @draft == old @draft + [letter]

  if not @game.is_won() { @set_draft(@draft + [letter]) }
}

// Makes the next or the previous word of the bank the draft, so that its ghost can be seen.
pub fn App.browse(edit self, direction: Direction) {
  claim @game == old @game
  claim @game.is_won() or @game.bank.has(@draft)

  if @game.is_won() { return }
  bank = @game.bank
  word = match direction {
    :next => bank.first_where(word => word > @draft) else bank.first()
    :previous => bank.last_where(word => word < @draft) else bank.last()
  }

  @set_draft(word else panic("a bank holds its solution"))
}

// The draft loses its last letter. If it has none, the worm's last word comes off and is the draft.
pub spec fn erases(before: App, after: App) -> Bool {
  if not before.draft.is_empty() {
    after.game == before.game and after.draft == before.draft[..before.draft.size - 1]
  } else if not before.game.played.is_empty() {
    after.game.played + [after.draft] == before.game.played
  } else {
    after.game == before.game and after.draft.is_empty()
  }
}

pub fn App.erase(edit self) {
  claim erases(old self, self)

  @notice = none
  if @draft.pop() is none and @game.take_back() is some(word) { @draft = word }
}

pub fn App.clear_draft(edit self) { @set_draft([]) }

// A draft that can be played grows the worm into its ghost. Any other is refused, and changes
// nothing. Either way it's cleared.
pub spec fn plays_draft(before: App, after: App) -> Bool {
  (game, word) = (before.game, before.draft)
  after.draft.is_empty()
    and if is_playable(game, word) {
      after.game.worm.body == game.worm.body + game.worm.ghost(word).path
        and after.game.played == game.played + [word]
        and after.game.worm.garden == game.worm.garden
        and after.game.bank == game.bank
        and after.notice is none
    } else {
      after.game == game and after.notice is some(:refused(refused, _)) and refused == word
    }
}

pub fn App.play_draft(edit self) {
  claim if (old @draft).is_empty() {
    identical(self, old self)
  } else {
    plays_draft(old self, self)
  }

  claim if @notice is some(:refused(_, _)) { @game == old @game }

  if @draft.is_empty() { return }
  word = @draft
  @clear_draft()
  @flowers = 0
  @game.play(word) catch refusal { @notice = :refused(word, refusal) }
}

pub fn App.ask_for_hint(edit self) {
  claim @game == old @game
  claim @game.is_won() or @notice is some(:hint(_))

  hint = hints.hint_for(@game) else return
  @clear_draft()
  @notice = :hint(hint)
}

pub fn App.is_flowering(self) -> Bool { @game.is_won() and @flowers < @game.worm.body.size }

pub fn App.add_flower(edit self) {
  claim identical(self, App { ..old self, flowers: old @flowers + 1 })

  @flowers += 1
}

// It's the same garden with the same bank, and nothing has been played or typed.
pub spec fn restarts(before: App, after: App) -> Bool {
  after.number == before.number
    and after.game.worm.garden == before.game.worm.garden
    and after.game.bank == before.game.bank
    and after.game.played.is_empty()
    and after.draft.is_empty()
}

pub fn App.restart(edit self) {
  claim restarts(old self, self)

  @clear_draft()
  @game = Game.new(@game.worm.garden, @game.bank)
}

spec fn App.game_in(self, number: Number) -> Game? {
  if number == @number { @game } else { @put_aside.get(number) }
}

// Every worm that had grown is still in its garden, as it was.
pub spec fn keeps_worms(before: App, after: App) -> Bool {
  every number: Number {
    if before.game_in(number) is some(game) and not game.played.is_empty() {
      after.game_in(number) == game
    }
  }
}

// Goes this many gardens on, or back if it's negative. There's no garden before the first.
pub fn App.move_by(edit self, gardens: Int) {
  spec wanted = old @number + gardens
  claim if 1 <= wanted <= Int.max_value() { @number == wanted } else { identical(self, old self) }
  claim keeps_worms(old self, self)

  number = @number.checked_add(gardens) else return
  if number < 1 { return }

  @clear_draft()
  if not @game.played.is_empty() { @put_aside[@number] = @game }
  @game = @put_aside.swap_remove(number) else Puzzle.numbered(number).start()
  @number = number
}
