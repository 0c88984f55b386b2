// What the map shows, and what its keys do.
import ./player { Player, screen_after }
import /test/keys {
  backspace, ctrl_g, ctrl_h, ctrl_q, ctrl_r, down, enter, escape, left, line_feed, page_down,
  page_up, right, tab, up,
}

test "the map shows stars and waiting worms, and only Enter and Esc leave it" {
  var player = Player.new(1)
  garden = player.press("wheel curly neat {enter}beet quail ic")
  expect garden.contains(each("8 squares left", "> IC_"))

  shown = player.press(ctrl_g)
  expect shown.contains(">  2 ☆☆☆ worm waits") and shown.contains("   1 ★★★  ")
  expect shown.contains("Total: 3 stars") and shown.count("worm waits") == 1
  for number in 3..=20 { expect shown.contains(" {number} ☆☆☆") }
  expect player.press("{backspace}{ctrl_h}{ctrl_r}abc? {tab}{ctrl_g}") == shown
  expect player.press(each(escape, enter, "{page_down}{down}{escape}")) == garden
  expect player.press("{ctrl_g}{up}{enter}").contains("Garden 1   0 squares left")
  expect player.press(ctrl_g).contains("   2 ☆☆☆ worm waits")
}

test "the map's keys select a garden, and none before the first" {
  (keys, selected) = each(
    (down, 6),
    (up, 4),
    (right, 15),
    (right + left, 5),
    (right + right, 25),
    (page_down, 25),
    (page_down + page_up, 5),
    (left, 1),
    (page_up, 1),
    (up.repeat(9), 1),
  )

  expect screen_after(ctrl_g + keys, 5).contains("> {"{selected}".pad_start(2)} ☆☆☆")
  expect screen_after("{ctrl_g}{keys}{each(enter, line_feed)}", 5) == screen_after("", selected)
}

test "the highest gardens fit the map, and no key selects one after the last" {
  last = Int.max_value()
  waiting = Record { words: ["POD"], is_full: false, had_hint: false, best: 3 }
  var records = Map<Number, Record>()
  for back in [0, 7, 17] { records[last - back] = waiting }
  var player = Player.new(1, records: records)
  player.state.app.move_by(last - 1)

  shown = player.press(ctrl_g)
  expect shown.contains("> {last} ★★★") and shown.count(" ☆☆☆") == 6
  expect player.press(down + right + page_down) == shown
  before = player.press(page_up)
  expect before.contains("{last - 7} ★★★ worm waits")
    and before.contains("{last - 17} ★★★ worm waits")
  expect player.press(right + page_down) == shown
}

test "the map says Not saved too" {
  var player = Player.new(1)
  player.can_save = false
  expect player.press(ctrl_g).contains(each("Map of the gardens", "Not saved"))
}

test "Ctrl-Q quits from the map" {
  var player = Player.new(1)
  _ = player.press("{ctrl_g}{ctrl_q}")
  expect player.session.has_quit()
}
