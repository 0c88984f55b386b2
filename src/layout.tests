// What's on the screen, in windows of each size.
import ./player { Player, screen_after }
import ./puzzle { Puzzle }
import ./steering { capitals }
import /test/keys { ctrl_g, enter }

test "the first screen has the bank, each word's turns and the key to them" {
  expect screen_after("")
    .contains(each("Garden 1   14 squares left", "WHEEL ↱↰↑↑↰", "↑ ahead AEIOU"))
}

test "the key lists every letter under its turn" {
  expect screen_after("").contains("↰ left BCDFGHJKLM   ↑ ahead AEIOU   ↱ right NPQRSTVWXYZ")
}

test "each word of a bank in two columns has its own turns beside it" {
  shown = screen_after("", 7).words().list().join(" ")
  expect shown.contains(each("ALOE ↑↰↑↑ OAR ↑↑↱", "CARAWAY ↰↑↱↑↱↑↱ PEACE ↱↑↑↰↑", "MOSS ↰↑↱↱"))
}

test "each garden shows its whole bank in 80 by 24, and can be won by typing" {
  set_time_limit(120s)
  number = each(1..=20)
  puzzle = Puzzle.numbered(number)
  var player = Player.new(number)
  shown = player.press("").words().list()
  for word in puzzle.bank { expect shown.has(capitals(word)) }
  keys = puzzle.solution.map(word => "{capitals(word)}{enter}").join("")
  expect player.press(keys).contains("The garden is full!")
}

test "a window that's too small says what it needs" {
  var player = Player.new(1, each((75, 24), (80, 17)))
  expect player.press("").contains("76 columns by 18 rows")
}

test "the map needs fewer rows than a garden" {
  var player = Player.new(1, (80, 14))
  expect player.press("").contains("This garden needs a bigger window:\n76 columns by 18 rows.")
  expect player.press(ctrl_g).contains("Map of the gardens")
  player.session.resize((80, 13))
  expect player.press("").contains("The map needs a bigger window:\n76 columns by 14 rows.")
}

test "the keys still work in a window that's too small" {
  var player = Player.new(1, (20, 5))
  _ = player.press("wheel{enter}cu")
  player.session.resize((80, 24))
  expect player.press("") == screen_after("wheel{enter}cu")
}
