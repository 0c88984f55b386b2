// The state of the interface, and what the player can do to it.
import ./game { Game, Refusal, is_playable, is_reason }
import ./hints { Hint, leads_to_a_win }
import ./map
import ./page_run { PageRun }
import ./progress { Progress, Record }
import ./puzzle { Number, Puzzle }
import ./steering { Letter, Word }
import ./visit { Try, Visit, is_grown_from, is_record_of }

// Something to tell the player, until the next thing that they do.
pub type Notice = refused(Word, Refusal) | hint(Hint)

pub type Direction = next | previous

// What the player has done in one garden.
//
// Building a garden is slow, so one from an earlier run stays a record until the player goes there.
pub type GardenState = visited(Visit) | recorded(Record)

spec fn is_remembered(state: GardenState, record: Record) -> Bool {
  match state {
    :visited(visit) => is_record_of(record, visit)
    :recorded(recorded) => record == recorded
  }
}

// The visit is what the player should find in a garden, given what was waiting there.
spec fn is_found(state: GardenState, visit: Visit) -> Bool {
  match state {
    :visited(left) => visit == left
    :recorded(record) => is_grown_from(visit, record)
  }
}

fn GardenState.record(self) -> Record {
  claim is_remembered(self, result)

  match self {
    :visited(visit) => visit.record()
    :recorded(record) => record
  }
}

// `draft` is the word that's being typed.
pub type App {
  pub readonly number: Number,
  pub readonly visit: Visit,
  pub readonly draft: Word = [],
  pub readonly notice: Notice? = none,
  // The try whose worm a restart cleared, while that can still be undone.
  pub readonly cleared: Try? = none,
  // How far the flowers have spread along a worm that fills its garden.
  pub readonly flowers: Size = 0,
  // The garden that's selected on the map, while that's open.
  pub readonly selected: Number? = none,
  // The run of moves that's under way, if there is one.
  pub readonly run: PageRun? = none,
  // The worms and stars in other gardens, which wait there until the player comes back.
  put_aside: Map<Number, GardenState>,
}
  claim not @put_aside.has(@number)
  // A hint is never shown for free.
  claim if @notice is some(:hint(_)) { @visit.had_hint }
  // A refusal never outlasts its reason.
  claim if @notice is some(:refused(word, refusal)) { is_reason(refusal, @visit.game, word) }
  // Nor does a hint outlast the worm that it's for.
  claim if @notice is some(:hint(hint)) { leads_to_a_win(hint, @visit.game) }
  // In a full garden Enter moves on, so there's no draft for it to drop, or notice to hide the win.
  claim if @visit.game.is_won() { @draft.is_empty() and @notice is none }
  // The worm on offer is this garden's, and there's no other here for it to replace.
  claim if @cleared is some(cleared) {
    cleared.game.worm.garden == @visit.game.worm.garden
      and cleared.game.bank == @visit.game.bank
      and not cleared.game.played.is_empty()
      and @visit.game.played.is_empty()
  }
  // A run of moves begins by leaving a garden, which ends the offer.
  claim if @run is not none { @cleared is none }

// Returns the garden that the player's keys have led to, whether or not it has been entered.
pub fn App.place(self) -> Number { @run?.destination else @number }

// Returns whether the garden on the screen isn't the one that the next key would act in. That only
// happens in a run of moves, but not all through it: its first move enters its garden at once, and
// a later one may lead back there.
pub fn App.is_between_gardens(self) -> Bool { @place() != @number }

pub spec fn App.state_of(self, number: Number) -> GardenState {
  if number == @number {
    :visited(@visit)
  } else {
    @put_aside.get(number) else :recorded(Record.blank())
  }
}

pub spec fn App.best_in(self, number: Number) -> Int {
  match @state_of(number) {
    :visited(visit) => visit.best
    :recorded(record) => record.best
  }
}

pub spec fn App.had_hint_in(self, number: Number) -> Bool {
  match @state_of(number) {
    :visited(visit) => visit.had_hint
    :recorded(record) => record.had_hint
  }
}

// Starts in garden `number`, with everything in `records` remembered.
pub fn App.new(number: Number, records: Map<Number, Record> = Map()) -> App {
  claim result.number == number
    and is_grown_from(result.visit, records.get(number) else Record.blank())
  claim every other: Number {
    other == number or result.state_of(other) == :recorded(records.get(other) else Record.blank())
  }

  claim result.cleared is none

  var put_aside = Map<Number, GardenState>()
  for other, record in records {
    invariant every key: Number {
      if records.get(key) is some(done) and not _rest.has(key) {
        put_aside.get(key) == :recorded(done)
      } else {
        not put_aside.has(key)
      }
    }

    put_aside[other] = :recorded(record)
  }

  visit = take_visit(edit put_aside, number)
  App { number, visit, put_aside }
}

fn take_visit(edit put_aside: Map<Number, GardenState>, number: Number) -> Visit {
  match put_aside.swap_remove(number) else :recorded(Record.blank()) {
    :visited(visit) => visit
    :recorded(record) => Visit.new(Puzzle.numbered(number), record)
  }
}

pub fn App.progress(self) -> Progress {
  claim result.garden == @number
  claim every number: Number {
    is_remembered(@state_of(number), result.records.get(number) else Record.blank())
  }

  var records = Map<Number, Record>()
  for number, state in @put_aside {
    invariant every key: Number {
      if @put_aside.get(key) is some(done) and not _rest.has(key) {
        records.get(key) is some(record) and is_remembered(done, record)
      } else {
        not records.has(key)
      }
    }

    records[number] = state.record()
  }

  if not @visit.is_blank() { records[@number] = @visit.record() }
  Progress { garden: @number, records }
}

fn App.set_draft(edit self, take word: Word) {
  proved require word.is_empty() or not @visit.game.is_won()

  (@draft, @notice) = (word, none)
}

pub fn App.type_letter(edit self, letter: Letter) {
  claim @visit.game == old @visit.game
  claim @visit.game.is_won() or @draft == old @draft + [letter]

  if not @visit.game.is_won() { @set_draft(@draft + [letter]) }
}

// Makes the next or the previous word of the bank the draft, so that its ghost can be seen.
pub fn App.browse(edit self, direction: Direction) {
  claim @visit.game == old @visit.game
  claim @visit.game.is_won() or @visit.game.bank.has(@draft)

  if @visit.game.is_won() { return }
  bank = @visit.game.bank
  word = match direction {
    :next => bank.first_where(word => word > @draft) else bank.first()
    :previous => bank.last_where(word => word < @draft) else bank.last()
  }

  @set_draft(word else panic("a bank holds its solution"))
}

// The draft loses its last letter. If it has none, the worm's last word comes off and is the draft.
pub spec fn erases(before: App, after: App) -> Bool {
  if not before.draft.is_empty() {
    after.visit.game == before.visit.game and after.draft == before.draft[..before.draft.size - 1]
  } else if not before.visit.game.played.is_empty() {
    after.visit.game.played + [after.draft] == before.visit.game.played
  } else {
    after.visit.game == before.visit.game and after.draft.is_empty()
  }
}

pub fn App.erase(edit self) {
  claim erases(old self, self)

  @notice = none
  if @draft.pop() is none and @visit.take_back() is some(word) { @draft = word }
}

pub fn App.clear_draft(edit self) { @set_draft([]) }

// A draft that can be played grows the worm into its ghost. Any other is refused, and changes
// nothing. Either way it's cleared.
pub spec fn plays_draft(before: App, after: App) -> Bool {
  (game, word) = (before.visit.game, before.draft)
  after.draft.is_empty()
    and if is_playable(game, word) {
      after.visit.game.worm.body == game.worm.body + game.worm.ghost(word).path
        and after.visit.game.played == game.played + [word]
        and after.visit.game.worm.garden == game.worm.garden
        and after.visit.game.bank == game.bank
        and after.notice is none
    } else {
      after.visit.game == game and after.notice is some(:refused(refused, _)) and refused == word
    }
}

pub fn App.play_draft(edit self) {
  claim if (old @draft).is_empty() {
    identical(self, old self)
  } else {
    plays_draft(old self, self)
  }

  claim if @notice is some(:refused(_, _)) { @visit.game == old @visit.game }

  if @draft.is_empty() { return }
  word = @draft
  @clear_draft()
  @flowers = 0
  @visit.play(word) catch refusal {
    @notice = :refused(word, refusal)
    return
  }

  @cleared = none
}

pub fn App.ask_for_hint(edit self) {
  claim @visit.game == old @visit.game
  claim @visit.game.is_won() or @notice is some(:hint(_))

  hint = @visit.take_hint() else return
  @clear_draft()
  @notice = :hint(hint)
}

pub fn App.is_flowering(self) -> Bool {
  @visit.game.is_won() and @flowers < @visit.game.worm.body.size
}

pub fn App.add_flower(edit self) {
  claim identical(self, App { ..old self, flowers: old @flowers + 1 })

  @flowers += 1
}

// It's the same garden with the same bank, and nothing has been played or typed.
pub spec fn restarts(before: App, after: App) -> Bool {
  after.number == before.number
    and after.visit.game.worm.garden == before.visit.game.worm.garden
    and after.visit.game.bank == before.visit.game.bank
    and after.visit.game.played.is_empty()
    and after.draft.is_empty()
}

pub fn App.restart(edit self) {
  proved require @run is none
  claim restarts(old self, self)

  @clear_draft()

  // A slip is often a double press, so an empty garden doesn't replace the worm that's on offer.
  if not @visit.game.played.is_empty() { @cleared = @visit.current_try() }
  @visit.restart()
}

// The worm that was on offer is back in the same garden, and nothing is typed or being said.
pub spec fn undoes_restart(before: App, after: App) -> Bool {
  before.cleared is some(cleared)
    and after.number == before.number
    and after.visit.game == cleared.game
    and after.draft.is_empty()
    and after.notice is none
}

pub fn App.undo_restart(edit self) {
  claim if old @cleared is none {
    identical(self, old self)
  } else {
    undoes_restart(old self, self)
  }

  cleared = @cleared.take() else return
  @clear_draft()
  @visit.bring_back(cleared)
}

// The player finds what was waiting in the garden that they're now in. Every other is as it was, or
// had nothing to remember.
pub spec fn keeps_gardens(before: App, after: App) -> Bool {
  is_found(before.state_of(after.number), after.visit) and every number: Number {
    number == after.number
      or after.state_of(number) == before.state_of(number)
      or (is_remembered(before.state_of(number), Record.blank())
        and after.state_of(number) == :recorded(Record.blank()))
  }
}

// Goes this many gardens on, or back if it's negative. There's no garden before the first.
// It begins a run of moves, or adds to the one that's under way.
pub fn App.move_by(edit self, gardens: Int) {
  spec wanted = (old self).place() + gardens
  proved require gardens != 0
  claim if 1 <= wanted <= Int.max_value() { @place() == wanted } else { identical(self, old self) }
  claim @number == if old @run is none { @place() } else { old @number }
  claim if @number == old @number { @cleared == old @cleared } else { @cleared is none }
  claim keeps_gardens(old self, self)

  number = @place().checked_add(gardens) else return
  if number < 1 { return }
  if @run is none { @go_to(number) }
  @run = PageRun.to(number)
}

// Call this at each `page_beat` of a run of moves. Returns whether that has ended the run.
pub fn App.arrive_if_paused(edit self) -> Bool {
  claim @place() == (old self).place()
  claim if not result { identical(self, App { ..old self, run: @run }) }

  edit run = @run else return false
  run.add_quiet_beat()
  if not run.has_paused() { return false }
  @arrive()
  true
}

// Ends a run of moves, in the garden that it has led to.
pub fn App.arrive(edit self) {
  claim @number == (old self).place() and @run is none
  claim keeps_gardens(old self, self)
  claim @cleared == old @cleared
  claim if old @run is none { identical(self, old self) }

  if @run.take() is some(run) { @go_to(run.destination) }
}

fn App.go_to(edit self, number: Number) {
  claim @number == number and keeps_gardens(old self, self)

  if number == @number { return }

  @clear_draft()
  @cleared = none
  if not @visit.is_blank() { @put_aside[@number] = :visited(@visit) }
  @visit = take_visit(edit @put_aside, number)
  @number = number
}

pub fn App.open_map(edit self) { @selected = @number }

pub fn App.close_map(edit self) { @selected = none }

pub fn App.move_selection(edit self, move: map.Move) {
  if @selected is some(number) { @selected = map.moved(number, move) }
}

pub fn App.go_to_selected(edit self) {
  if @selected.take() is some(number) { @go_to(number) }
}
