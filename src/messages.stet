// The wording of what's said above and below the garden. src/layout.stet places it.
import extra/tui { Run }
import ./app { App }
import ./game { Refusal }
import ./hints { Hint }
import ./star_view
import ./status { Status }
import ./steering { Word, capitals }
import ./styles { faint, green, red, strong, yellow }
import ./visit { Visit }
import ./worm { Obstacle }

pub const not_saved = "Not saved"
pub const undo_offer = "Ctrl-U brings back the worm that you cleared"
pub const typing_keys = "Enter play   Backspace erase or take back   Esc clear   ↑ ↓ try words"
pub const other_keys = "? hint   PgUp PgDn garden   Ctrl-G map   Ctrl-R restart   Ctrl-Q quit"

// Returns the two lines that stand in for the garden or the map, in a window that's too small.
pub fn window_needed(is_map: Bool, columns: Int, rows: Int) -> (Text, Text) {
  name = if is_map { "The map" } else { "This garden" }
  ("{name} needs a bigger window:", "{columns} columns by {rows} rows.")
}

pub fn title(app: App) -> List<Run> {
  left = app.visit.game.worm.squares_left()
  [
    Run { text: "Words That Wriggle", style: green },
    Run { text: "   Garden {app.number}", style: strong },
    Run { text: "   {left.with_noun("square", "squares")} left", style: faint },
  ]
}

pub fn score(visit: Visit) -> List<Run> {
  used = visit.game.played.size.with_noun("word", "words")
  [
    Run { text: "Best " },
    star_view.draw(visit.best),
    Run { text: "   {used} used, fewest {visit.fewest}   {hint_note(visit)}" },
  ]
}

fn hint_note(visit: Visit) -> Str {
  if visit.had_hint { return "This try has had a hint" }
  if visit.game.is_won() { "No hint" } else { "No hint yet (one costs a star)" }
}

// The stars that a win earned, and why any is missing.
fn reward(visit: Visit) -> List<Run> {
  var reasons = List<Text>()
  if visit.had_hint { reasons.push("this try had a hint") }
  if visit.has_spare_words() {
    reasons.push("{visit.fewest.with_noun("word", "words")} can do it")
  }

  stars = visit.stars()
  ending = if reasons.is_empty() { "!" } else { ": {reasons.join(", and ")}." }
  [
    star_view.draw(stars),
    Run { text: " You won {stars.with_noun("star", "stars")}{ending}", style: strong },
  ]
}

pub fn prompt(app: App) -> List<Run> {
  if app.is_between_gardens() {
    return [Run { text: "Going to garden {app.place()}…", style: strong }]
  }

  if app.visit.game.is_won() { return reward(app.visit) }
  [Run { text: "> {quote(app.draft)}", style: strong }, Run { text: "_", style: faint }]
}

// Shows just the end of a word that's too long to share a line.
fn quote(word: Word) -> Text {
  shown = word.last_items(20)
  if shown.size < word.size { "…{capitals(shown)}" } else { capitals(word) }
}

pub fn status_line(status: Status) -> Run {
  match status {
    :refused(word, refusal) => Run { text: "Refused: {quote(word)} {reason(refusal)}.", style: red }
    :hint(hint) => Run { text: "Hint: {hint_text(hint)}.", style: yellow }
    :won => Run { text: "The garden is full! Press Enter for the next one.", style: green }
    :won_the_last => Run { text: "The garden is full! That was the last one.", style: green }
    :blocked(obstacle) => Run { text: "That {collision(obstacle)}.", style: yellow }
    :fits => Run { text: "That fits. Press Enter to grow the worm." }
    :unknown_word => Run { text: "No word in the bank begins like that." }
    :stuck => Run { text: "No word fits here. Press Backspace to take the last one back." }
    :welcome => Run {
      text: "Type words from the bank to fill the garden. Each letter steers the worm.",
    }
    :welcome_to_fixed_letters => Run {
      text: "Fill the garden. A square like [E] has to be crossed by that very letter.",
    }
    :silent => Run { text: "" }
  }
}

fn hint_text(hint: Hint) -> Text {
  match hint {
    :play(word) => "try {capitals(word)}"
    :take_back(words) =>
      "it can't be filled from here. Take back {words.with_noun("word", "words")}"
  }
}

fn reason(refusal: Refusal) -> Text {
  match refusal {
    :not_in_bank => "isn't in the bank"
    :blocked(bump) => collision(bump.obstacle)
  }
}

fn collision(obstacle: Obstacle) -> Text {
  match obstacle {
    :fence => "runs into the fence"
    :stone => "runs into a stone"
    :itself => "makes the worm cross itself"
    :other_letter(letter) => "doesn't match the fixed letter {capitals([letter])}"
  }
}
