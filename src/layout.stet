// Where each thing goes on the screen.
import extra/tui { Frame }
import ./app { App }
import ./bank_view
import ./board
import ./map_view
import ./messages
import ./status { status_of }
import ./styles { faint, plain, red, yellow }

const page_columns = 76

// The title and the score are above the garden, and the draft, the status, the legend and the keys
// are below it.
const rows_around_garden = 7

// Draws the map or the garden in the middle of the screen, if there's room for it.
pub fn draw(edit screen: Frame, app: App, is_saved: Bool) {
  page = match app.selected {
    some(selected) => map_view.draw(app.progress(), selected, page_columns)
    none => garden_page(app)
  }

  warning = if is_saved { "" } else { messages.not_saved }
  if screen.columns < page.columns or screen.rows < page.rows {
    (need, size) = messages.window_needed(app.selected is not none, page.columns, page.rows)
    screen.put(0, 0, need, plain)
    screen.put(0, 1, size, plain)
    screen.put(0, 2, warning, red)
    return
  }

  (left, top) = ((screen.columns - page.columns) / 2, (screen.rows - page.rows) / 2)
  screen.put_frame(left, top, page)
  screen.put(left + page.columns - warning.size, top, warning, red)
}

fn garden_page(app: App) -> Frame {
  // The ghost that's drawn is the whole draft's, which is the one that Enter grows the worm into.
  claim before board.draw_ghost(_, _, ghost) { ghost == app.visit.game.worm.ghost(app.draft) }
  claim app.visit.game.is_won() or board.draw_ghost called

  var garden = board.draw(app.visit.game, app.draft)
  if app.visit.game.is_won() { board.draw_flowers(edit garden, app.visit.game, app.flowers) }

  var frame = Frame.new((page_columns, garden.rows + rows_around_garden))
  frame.put_row(1, 0, messages.title(app))
  frame.put_row(1, 1, messages.score(app.visit))
  frame.put_frame(0, 2, garden)

  bank_column = garden.columns + 2
  frame.put_frame(bank_column, 2, bank_view.draw(app, (page_columns - bank_column, garden.rows)))

  below = garden.rows + 2
  frame.put_row(1, below, messages.prompt(app))

  // The offer shares the draft's row, since the largest gardens have no row to spare.
  if app.cleared is not none {
    frame.put(page_columns - messages.undo_offer.size, below, messages.undo_offer, yellow)
  }

  // On the way to another garden, what it says of this one wouldn't be true of the next key.
  if not app.is_between_gardens() {
    frame.put_row(1, below + 1, [messages.status_line(status_of(app))])
  }

  frame.put_row(1, below + 2, bank_view.legend())
  frame.put(1, below + 3, messages.typing_keys, faint)
  frame.put(1, below + 4, messages.other_keys, faint)
  frame
}
