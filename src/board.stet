// Draws the garden, the worm and its ghost.
import extra/tui { Color, Frame, Style }
import ./garden { Garden, Ground }
import ./game { Game }
import ./steering { Heading, Letter, Pose, Segment, Spot, capitals }
import ./worm { Ghost }

// A square is three cells wide and one high. The gaps between squares hold the worm's joints.
const column_pitch = 5
const row_pitch = 2

const soil = Color.numbered(234)
const gold = Color.numbered(220)
const white = Color.numbered(231)
const faded_pink = Color.numbered(132)

// Words take these in turn, so that each can be picked out along the worm.
const pinks = [Color.numbered(217), Color.numbered(211)]

const petals = [gold, Color.numbered(117), white, Color.numbered(177)]
const corners = [(-2, -1), (2, -1), (-2, 1), (2, 1)]

fn on_soil(color: Color) -> Style { Style { color, background: soil } }

fn bold(color: Color) -> Style { Style { ..on_soil(color), bold: true } }

// Returns the columns and rows that the garden takes on the screen, with its fence.
fn size_of(garden: Garden) -> (Int, Int) {
  (garden.rows[0].size * column_pitch + 4, garden.rows.size * row_pitch + 3)
}

pub fn draw(game: Game, draft: [Letter]) -> Frame {
  garden = game.worm.garden
  var frame = Frame.new(size_of(garden))
  draw_fence(edit frame)
  for row, grounds in garden.rows {
    for column, ground in grounds { draw_ground(edit frame, Spot { column, row }, ground) }
  }

  draw_worm(edit frame, game)
  if not game.is_won() { draw_ghost(edit frame, game, game.worm.ghost(draft)) }
  frame
}

// When the garden is full, flowers come up along the worm from its tail, one segment at each beat.
pub fn draw_flowers(edit frame: Frame, game: Game, beats: Size) {
  for at, segment in game.worm.body.first_items(beats) {
    // Nothing else is drawn at the corners of a square.
    (column, row) = center_of(segment.pose.spot)
    (across, down) = corners[Int(segment.letter) % corners.size]
    frame.put(column + across, row + down, "✿", on_soil(petals[at % petals.size]))
  }
}

fn draw_fence(edit frame: Frame) {
  style = on_soil(:numbered(71))
  inside = frame.columns - 2
  frame.put(0, 0, "╭{"─".repeat(inside)}╮", style)
  for row in 1..frame.rows - 1 { frame.put(0, row, "│{" ".repeat(inside)}│", style) }
  frame.put(0, frame.rows - 1, "╰{"─".repeat(inside)}╯", style)
}

fn draw_ground(edit frame: Frame, spot: Spot, ground: Ground) {
  match ground {
    :soil => put_square(edit frame, spot, " · ", on_soil(:numbered(137)))
    :stone => put_square(edit frame, spot, "▟█▙", on_soil(:numbered(245)))
    :fixed(letter) => put_square(edit frame, spot, "[{capitals([letter])}]", on_soil(gold))
  }
}

fn draw_worm(edit frame: Frame, game: Game) {
  put_square(edit frame, game.worm.garden.burrow.spot, " ● ", solid(pinks[0]))
  var at = 0
  for index, word in game.played {
    pink = pinks[index % pinks.size]
    for segment in game.worm.body[at..at + word.size] {
      style = solid(if is_on_fixed_letter(game, segment) { gold } else { pink })
      put_joint(edit frame, segment.pose, "█", on_soil(pink))
      put_square(edit frame, segment.pose.spot, " {capitals([segment.letter])} ", style)
    }

    at += word.size
  }
}

// Reverse video keeps the worm solid on a terminal that has no colors.
fn solid(color: Color) -> Style { Style { ..on_soil(color), reverse: true } }

fn draw_ghost(edit frame: Frame, game: Game, ghost: Ghost) {
  // It shades every square of the ghost's path, and no other.
  claim before put_square(_, spot, _, _) {
    any segment in ghost.path { segment.pose.spot == spot }
  }

  claim every segment in ghost.path { put_square(spot: segment.pose.spot) called }

  for segment in ghost.path {
    put_joint(edit frame, segment.pose, "░", on_soil(faded_pink))
    put_square(edit frame, segment.pose.spot, "░░░", on_soil(faded_pink))
    (column, row) = center_of(segment.pose.spot)
    color = if is_on_fixed_letter(game, segment) { gold } else { white }
    frame.put(column, row, capitals([segment.letter]), bold(color))
  }

  tip = ghost.path.last()?.pose else game.worm.head()
  if ghost.bump is some(bump) {
    (column, row) = gap_beside(tip.spot, bump.segment.pose.heading)
    frame.put(column, row, "✗", bold(:numbered(203)))
  } else {
    (column, row) = gap_beside(tip.spot, tip.heading)
    frame.put(column, row, tip.heading.arrow, bold(white))
  }
}

fn is_on_fixed_letter(game: Game, segment: Segment) -> Bool {
  game.worm.garden.ground_at(segment.pose.spot) is some(:fixed(_))
}

fn center_of(spot: Spot) -> (Int, Int) {
  (4 + spot.column * column_pitch, 2 + spot.row * row_pitch)
}

fn gap_beside(spot: Spot, heading: Heading) -> (Int, Int) {
  (column, row) = center_of(spot)
  (column + 2 * heading.across, row + heading.down)
}

fn put_square(edit frame: Frame, spot: Spot, text: Str, style: Style) {
  (column, row) = center_of(spot)
  frame.put(column - 1, row, text, style)
}

// Fills the gap that the worm crossed to reach this pose.
fn put_joint(edit frame: Frame, pose: Pose, fill: Str, style: Style) {
  (column, row) = center_of(pose.spot)
  match pose.heading {
    :north | :south => frame.put(column - 1, row - pose.heading.down, fill.repeat(3), style)
    :east => frame.put(column - 3, row, fill.repeat(2), style)
    :west => frame.put(column + 2, row, fill.repeat(2), style)
  }
}
