// Draws words with the turns that their letters make: the bank, and the key to the alphabet.
import extra/tui { Color, Frame, Run, Style }
import ./app { App }
import ./steering { Letter, Turn, Word, capitals, turn_for }

table color_of(turn: Turn) -> Color {
  :left  => :cyan
  :ahead => :usual
  :right => :magenta
}

const gap = 2

// Lists the bank in as many columns as it needs. Each word's arrows are left out if the frame is
// too narrow for them.
pub fn draw(app: App, size: (Int, Int)) -> Frame {
  var frame = Frame.new(size)
  frame.put(0, 0, "Word bank", Style { bold: true, underline: true })

  bank = app.visit.game.bank
  columns = bank.size.ceil_div(frame.rows - 2)
  rows = bank.size.ceil_div(columns)
  longest = bank.map(word => word.size).max() else panic("a bank holds its solution")
  has_arrows = columns * (2 * longest + 1 + gap) - gap <= frame.columns
  pitch = gap + if has_arrows { 2 * longest + 1 } else { longest }
  for index, word in bank {
    (column, row) = (index / rows * pitch, 2 + index % rows)
    frame.put_row(column, row, letters(word, app.draft))
    if has_arrows {
      frame.put_row(column + longest + 1, row, arrows(word, app.draft))
    }
  }

  frame
}

// A word that doesn't begin with the draft fades, and in one that does, the draft is marked.
fn letters(word: Word, draft: [Letter]) -> List<Run> {
  var runs = List<Run>()
  for at, letter in word {
    is_typed = word.starts_with(draft) and at < draft.size
    style = Style { ..style_of(letter, word, draft), reverse: is_typed }
    runs.push(Run { text: capitals([letter]), style })
  }

  runs
}

fn arrows(word: Word, draft: [Letter]) -> List<Run> {
  word.map(letter => Run { text: turn_for(letter).arrow, style: style_of(letter, word, draft) })
}

fn style_of(letter: Letter, word: Word, draft: [Letter]) -> Style {
  Style { color: color_of(turn_for(letter)), dim: not word.starts_with(draft) }
}

pub fn legend() -> List<Run> {
  alphabet = steering.word_of("abcdefghijklmnopqrstuvwxyz")
  Turn.all.map(turn => Run {
    text: "{turn.arrow} {turn.name} {capitals(alphabet.filter(letter => turn_for(letter) == turn))}   ",
    style: Style { color: color_of(turn) },
  })
}
