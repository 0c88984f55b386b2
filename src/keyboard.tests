// Terminals differ in what they send for Enter and Backspace.
import ./player { Player, screen_after }
import ./progress { Record }
import ./puzzle { Number, Puzzle }
import ./steering { capitals }
import /test/keys { ctrl_g, ctrl_h, enter, keypad_enter, line_feed, up }

test "Enter may arrive as a line feed" {
  expect screen_after("wheel{line_feed}curly{line_feed}")
    == screen_after("wheel{enter}curly{enter}")
}

test "Backspace may arrive as Ctrl-H" {
  expect screen_after("wheel{enter}{ctrl_h}{ctrl_h}") == screen_after("whee")
}

test "Enter acts once, whether it's a carriage return, a line feed or both" {
  ending = each(enter + line_feed, line_feed, enter)
  var player = Player.new(1)
  expect player.press("wheel{ending}curly{ending}neat{ending}").contains("You won 3 stars!")
  expect player.press(ending).contains("Garden 2")
  expect player.press("{ctrl_g}{up}{ending}").contains("Garden 1   0 squares left")
}

test "the keypad's Enter and one line feed are one Enter, and a second line feed is another" {
  var player = Player.new(1)
  won = player.press("wheel curly neat{keypad_enter}{line_feed}")
  expect won.contains("Garden 1 ") and won.contains("You won 3 stars!")
  expect player.press(line_feed).contains("Garden 2 ")
}

// The gardens here are full, so each Enter shows as a move to the next. A digit does nothing.
test "each line ending is one Enter, however they're mixed and however slowly they come" {
  set_time_limit(120s)
  var records = Map<Number, Record>()
  for number in 1..=3 {
    words = Puzzle.numbered(number).solution.map(word => capitals(word))
    records[number] = Record { words, is_full: true, had_hint: false, best: 1 }
  }

  var player = Player.new(1, records: records)
  var sent = ""
  gap = each(0s, 1s)
  for _ in 0..3 {
    byte = each(enter, line_feed, "0")
    _ = player.press(byte)
    player.session.advance(gap)
    sent.add(byte)
  }

  enters = sent.count(enter) + sent.count(line_feed) - sent.count(enter + line_feed)
  expect player.press("").contains("Garden {1 + enters} ")
}
