// Draws the map: a page of gardens, with their stars and the worms that wait in them.
import extra/tui { Frame, Run, Style }
import ./map
import ./progress { Progress, Record }
import ./puzzle { Number }
import ./star_view

// The title and a gap are above the gardens, and a gap and the keys are below them.
const rows_around_gardens = 4

pub fn draw(progress: Progress, selected: Number, columns: Size) -> Frame {
  var frame = Frame.new((columns, map.rows + rows_around_gardens))
  frame.put_row(1, 0, [
    Run { text: "Map of the gardens", style: Style { color: :green, bold: true } },
    Run {
      text: "   Total: {progress.total_stars().with_noun("star", "stars")}",
      style: Style { bold: true },
    },
  ])

  (first, last) = map.page_of(selected)
  for at in 0..=last - first {
    number = first + at
    label = "{number}".pad_start("{last}".size)
    record = progress.records.get(number) else Record.blank()
    frame.put_row(
      1 + at / map.rows * (columns / 2),
      2 + at % map.rows,
      entry(label, record, number == selected),
    )
  }

  frame.put(
    1,
    frame.rows - 1,
    "Arrows select   PgUp PgDn turn pages   Enter go   Esc back   Ctrl-Q quit",
    Style { dim: true },
  )
  frame
}

fn entry(label: Str, record: Record, is_selected: Bool) -> List<Run> {
  [
    Run { text: if is_selected { "> " } else { "  " } },
    Run { text: label, style: Style { reverse: is_selected } },
    Run { text: " " },
    star_view.draw(record.best),
    Run {
      text: if record.has_unfinished_worm() { " worm waits" } else { "" },
      style: Style { color: :magenta },
    },
  ]
}
