// What the view's timers do.
import ./player { Player, screen_after }
import /test/keys { backspace }

test "Not saved is shown beside the longest title and in a small window, until a save works" {
  var player = Player.new(Int.max_value(), each((80, 24), (40, 5)))
  expect not player.press("").contains("Not saved")
  player.can_save = false
  shown = player.press("a")
  expect shown.contains("squares left Not saved") or shown.contains("rows.\nNot saved")

  player.can_save = true
  player.session.advance(save_beat)
  expect not player.press("").contains("Not saved")
}

test "flowers come up after a win, and go when a word is taken back" {
  var player = Player.new(1)
  expect not player.press("wheel curly neat ").contains("✿")
  for _ in 0..20 {
    player.session.advance(flower_beat)
    expect player.press("").contains("✿")
  }

  expect player.session.next_timeout() == save_beat
  expect player.press(backspace) == screen_after("wheel curly neat").replace("☆☆☆", "★★★")
}
