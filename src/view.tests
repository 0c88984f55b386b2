// How the screen is laid out, and what its timers do.
import ./player { Player, screen_after }
import ./puzzle { Puzzle }
import /test/keys { backspace, ctrl_g, enter }

test "the first screen has the bank, each word's turns and the key to them" {
  expect screen_after("")
    .contains(each("Garden 1   14 squares left", "WHEEL ↱↰↑↑↰", "↑ ahead AEIOU"))
}

test "the key lists every letter under its turn" {
  expect screen_after("").contains("↰ left BCDFGHJKLM   ↑ ahead AEIOU   ↱ right NPQRSTVWXYZ")
}

test "each word of a bank in two columns has its own turns beside it" {
  shown = screen_after("", 7).words().list().join(" ")
  expect shown.contains(each("ALOE ↑↰↑↑ OAR ↑↑↱", "CARAWAY ↰↑↱↑↱↑↱ PEACE ↱↑↑↰↑", "MOSS ↰↑↱↱"))
}

test "each garden shows its whole bank in 80 by 24, and can be won by typing" {
  set_time_limit(120s)
  number = each(1..=20)
  puzzle = Puzzle.numbered(number)
  var player = Player.new(number)
  shown = player.press("").words().list()
  for word in puzzle.bank { expect shown.has(capitals(word)) }
  keys = puzzle.solution.map(word => "{capitals(word)}{enter}").join("")
  expect player.press(keys).contains("The garden is full!")
}

test "a window that's too small says what it needs" {
  var player = Player.new(1, each((75, 24), (80, 17)))
  expect player.press("").contains("76 columns by 18 rows")
}

test "the map needs fewer rows than a garden" {
  var player = Player.new(1, (80, 14))
  expect player.press("").contains("This garden needs a bigger window:\n76 columns by 18 rows.")
  expect player.press(ctrl_g).contains("Map of the gardens")
  player.session.resize((80, 13))
  expect player.press("").contains("The map needs a bigger window:\n76 columns by 14 rows.")
}

test "the keys still work in a window that's too small" {
  var player = Player.new(1, (20, 5))
  _ = player.press("wheel{enter}cu")
  player.session.resize((80, 24))
  expect player.press("") == screen_after("wheel{enter}cu")
}

test "Not saved is shown beside the longest title and in a small window, until a save works" {
  var player = Player.new(Int.max_value(), each((80, 24), (40, 5)))
  expect not player.press("").contains("Not saved")
  player.can_save = false
  shown = player.press("a")
  expect shown.contains("squares left Not saved") or shown.contains("rows.\nNot saved")

  player.can_save = true
  player.session.advance(save_beat)
  expect not player.press("").contains("Not saved")
}

test "flowers come up after a win, and go when a word is taken back" {
  var player = Player.new(1)
  expect not player.press("wheel curly neat ").contains("✿")
  for _ in 0..20 {
    player.session.advance(flower_beat)
    expect player.press("").contains("✿")
  }

  expect player.session.next_timeout() == save_beat
  expect player.press(backspace) == screen_after("wheel curly neat").replace("☆☆☆", "★★★")
}
