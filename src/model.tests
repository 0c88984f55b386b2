// One garden of the game again, written from SPEC.md, NOTES.md and README.md. It calls none of the
// program's code, so that a slip there can't be in here too.

// `picture` is as in pictures.tests, and words are in capitals. `notice` is a refusal or a hint.
// `fewest` is from `with_fewest`.
pub data Model {
  picture: List<Text>,
  bank: List<Text>,
  played: List<Text> = [],
  draft: Text = "",
  notice: Text? = none,
  fewest: Int? = none,
  had_hint: Bool = false,
  wins: List<Int> = [],      // the stars of each win so far
  offered: List<Text> = [],  // the words that Ctrl-U would bring back
  offered_had_hint: Bool = false,
}

// A square, the direction that the worm came into it by, and its letter.
data Step { x: Int, y: Int, dx: Int, dy: Int, letter: Char }

// `steps` begins with the burrow. `stop` is the step that couldn't be taken, and why.
data Walk { steps: List<Step>, stop: (Step, Text)? }

fn Model.burrow(self) -> Step {
  for y, line in @picture {
    for (mark, dx, dy) in [("^", 0, -1), (">", 1, 0), ("v", 0, 1), ("<", -1, 0)] {
      if line.find_bytes(mark) is some(x) { return Step { x, y, dx, dy, letter: '●' } }
    }
  }

  panic("the picture has no burrow")
}

// Walks from the burrow through the words that were played, and then this one.
fn Model.walk(self, word: Str) -> Walk {
  var steps: List<Step> = [@burrow()]
  for letter in (@played.join("") + word).chars {
    last = steps[steps.size - 1]
    (dx, dy) = match letter {
      'A' | 'E' | 'I' | 'O' | 'U' => (last.dx, last.dy)
      'B'..='M' => (last.dy, -last.dx)
      else => (-last.dy, last.dx)
    }

    step = Step { x: last.x + dx, y: last.y + dy, dx, dy, letter }
    if @problem_with(step, steps) is some(why) { return Walk { steps, stop: (step, why) } }
    steps.push(step)
  }

  Walk { steps, stop: none }
}

fn Model.problem_with(self, step: Step, earlier: [Step]) -> Text? {
  if earlier.any(other => other.x == step.x and other.y == step.y) {
    return "makes the worm cross itself"
  }

  line = @picture.get(step.y) else return "runs into the fence"
  square = Char(line.get(step.x) else return "runs into the fence")
  if square == '#' { return "runs into a stone" }
  if square != '.' and square != step.letter { return "doesn't match the fixed letter {square}" }
  none
}

pub fn Model.fitting_words(self) -> List<Text> { @bank.filter(word => @walk(word).stop is none) }

pub fn Model.squares_left(self) -> Int {
  @picture.join("").bytes.count(square => square is '.' | 'A'..='Z') - @played.join("").size
}

pub fn Model.is_full(self) -> Bool { @squares_left() == 0 }

// Tries every sequence of words from here, with none of the real search's shortcuts.
pub fn Model.shortest_win(self) -> Int? {
  if @is_full() { return @played.size }
  @fitting_words()
    .filter_map(word => Model { ..self, played: @played + [word] }.shortest_win())
    .min()
}

pub fn Model.with_fewest(self) -> Model { Model { ..self, fewest: @shortest_win() } }

pub fn Model.set_draft(edit self, take draft: Text) {
  if not @is_full() { (@draft, @notice) = (draft, none) }
}

pub fn Model.enter(edit self) {
  if @draft.is_empty() { return }
  word = replace(edit @draft, "")
  if not @bank.has(word) {
    @notice = "Refused: {shortened(word)} isn't in the bank."
  } else if @walk(word).stop is some((_, why)) {
    @notice = "Refused: {word} {why}."
  } else {
    @played.push(word)
    @offered = []
    if @is_full() { @wins.push(@stars()) }
  }
}

fn Model.stars(self) -> Int {
  [true, not @had_hint, @fewest == @played.size].count(star => star)
}

pub fn Model.best(self) -> Int { @wins.max() else 0 }

pub fn star_marks(stars: Int) -> Str { ["☆☆☆", "★☆☆", "★★☆", "★★★"][stars] }

pub fn Model.restart(edit self) {
  if not @played.is_empty() { (@offered, @offered_had_hint) = (@played, @had_hint) }
  (@played, @draft, @notice, @had_hint) = ([], "", none, false)
}

pub fn Model.undo_restart(edit self) {
  if @offered.is_empty() { return }
  (@played, @offered, @draft, @notice) = (@offered, [], "", none)
  if @offered_had_hint { @had_hint = true }
}

// The player goes to another garden, or quits.
pub fn Model.leave(edit self) { (@offered, @draft, @notice) = ([], "", none) }

pub fn Model.backspace(edit self) {
  @notice = none
  if @draft.pop() is none { @draft = @played.pop() else "" }
}

fn shortened(word: Str) -> Text {
  if word.size > 20 { "…{word.last_bytes(20)}" } else { word }
}

fn Model.fewest_words(self) -> Int { @fewest else panic("it hasn't been worked out") }

pub fn Model.score(self) -> Text {
  hint = match (@had_hint, @is_full()) {
    (true, _) => "This try has had a hint"
    (false, true) => "No hint"
    (false, false) => "No hint yet (one costs a star)"
  }

  used = @played.size.with_noun("word", "words")
  "Best {star_marks(@best())}   {used} used, fewest {@fewest_words()}   {hint}"
}

// Returns the row below the garden.
pub fn Model.prompt(self) -> Text {
  typed = "> {shortened(@draft)}_"
  if not @offered.is_empty() {
    return "{typed.pad_end(30)} Ctrl-U brings back the worm that you cleared"
  }

  if not @is_full() { return typed }
  match @stars() {
    3 => "★★★ You won 3 stars!"
    2 if @had_hint => "★★☆ You won 2 stars: this try had a hint."
    2 => "★★☆ You won 2 stars: {@fewest_words()} words can do it."
    else => "★☆☆ You won 1 star: this try had a hint, and {@fewest_words()} words can do it."
  }
}

pub fn Model.status(self) -> Text {
  if @is_full() { return "The garden is full! Press Enter for the next one." }
  if @notice is some(notice) { return notice }
  if @walk(@draft).stop is some((_, why)) { return "That {why}." }
  if @bank.has(@draft) { return "That fits. Press Enter to grow the worm." }
  if not @bank.any(word => word.starts_with(@draft)) {
    return "No word in the bank begins like that."
  }

  if @draft.is_empty() and @fitting_words().is_empty() {
    return "No word fits here. Press Backspace to take the last one back."
  }

  if not @draft.is_empty() or not @played.is_empty() { return "" }
  if @picture.join("").bytes.any(square => square is 'A'..='Z') {
    return "Fill the garden. A square like [E] has to be crossed by that very letter."
  }

  "Type words from the bank to fill the garden. Each letter steers the worm."
}

// Returns the rows of the screen that are inside the fence.
pub fn Model.board(self) -> List<Text> {
  blank_row: List<Text> = List.filled(5 * @picture[0].size + 2, " ")
  var cells = List.filled(2 * @picture.size + 1, blank_row)
  for y, line in @picture {
    for x, square in line.char_list() {
      write(edit cells, 5 * x + 2, 2 * y + 1, match square {
        '#' => "▟█▙"
        'A'..='Z' => "[{square}]"
        else => " · "
      })
    }
  }

  walk = @walk(@draft)
  worm_size = 1 + @played.join("").size
  for at, step in walk.steps {
    (x, y) = (5 * step.x + 2, 2 * step.y + 1)
    (joint, side) = if at < worm_size { ("█", " ") } else { ("░", "░") }
    write(edit cells, x, y, "{side}{step.letter}{side}")
    if at == 0 { continue }
    if step.dx == 0 {
      write(edit cells, x, y - step.dy, joint.repeat(3))
    } else {
      write(edit cells, if step.dx > 0 { x - 2 } else { x + 3 }, y, joint.repeat(2))
    }
  }

  if not @is_full() {
    tip = walk.steps[walk.steps.size - 1]
    (next, mark) = if walk.stop is some((step, _)) { (step, "✗") } else { (tip, arrow(tip)) }
    write(edit cells, 5 * tip.x + 3 + 2 * next.dx, 2 * tip.y + 1 + next.dy, mark)
  }

  cells.map(row => row.join(""))
}

fn arrow(step: Step) -> Str {
  if step.dx > 0 { "→" } else if step.dx < 0 { "←" } else if step.dy > 0 { "↓" } else { "↑" }
}

fn write(edit cells: List<List<Text>>, x: Int, y: Int, text: Str) {
  for at, char in text.char_list() { cells[y][x + at] = "{char}" }
}
