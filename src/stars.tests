// Hints, spare words, and the stars that they cost.
import ./player { Player, screen_after }
import /test/keys { backspace, ctrl_r, enter, escape, page_down, page_up }

const twelve_words = "pod leafy vine coop nook bee aloe ice avenue lilac yard ice "
const eleven_words = "pod leafy vine coop nook bee aloe ice avenue lilac pergola "

test "? gives a hint, until the next key" {
  expect screen_after("ne?").contains("Hint: try WHEEL.")
  expect screen_after("jar{enter}?").contains("Take back 1 word.")
  expect screen_after("?w")
    == screen_after("w").replace("No hint yet (one costs a star)", "This try has had a hint")
  expect screen_after("wheel curly neat ?") == screen_after("wheel curly neat ")
}

test "the screen says beforehand that a hint costs a star" {
  expect screen_after("")
    .contains("Best ☆☆☆   0 words used, fewest 3   No hint yet (one costs a star)")
  expect screen_after(each("?", "jar ?")).contains("This try has had a hint")
}

test "a hint costs a star until Ctrl-R, and the best never falls" {
  var player = Player.new(1)
  _ = player.press("?wheel {backspace}{escape}")
  hinted = player.press("{page_down}{page_up}wheel curly neat ")
  expect hinted.contains("★★☆ You won 2 stars: this try had a hint.")
    and hinted.contains("Best ★★☆")
  expect player.press("{ctrl_r}wheel curly neat ").contains("★★★ You won 3 stars!")
  again = player.press("{ctrl_r}?wheel curly neat ")
  expect again.contains("You won 2 stars") and again.contains("Best ★★★")
  expect player.press_and_pause("{ctrl_r}{page_down}{page_up}").contains("Best ★★★")
}

test "a hint belongs to its own garden" {
  expect screen_after("?{page_up}wheel curly neat ", 2).contains("You won 3 stars!")
}

test "the words in the worm are counted against the fewest, a repeated one each time" {
  expect screen_after("").contains("0 words used, fewest 3")
  expect screen_after("wheel curly {backspace}").contains("1 word used, fewest 3")
  expect screen_after("ice ridge ice ", 2).contains("3 words used, fewest 4")
}

test "a spare word costs a star, but ? in a full garden and words taken back don't" {
  var player = Player.new(22)
  expect player.press(twelve_words).contains("★★☆ You won 2 stars: 11 words can do it.")
  expect player.press("?{backspace.repeat(9)}pergola ").contains("You won 3 stars!")
}

test "stars from different wins don't add up" {
  var player = Player.new(22)
  expect player.press(twelve_words).contains("You won 2 stars")
  hinted = player.press("{ctrl_r}?{eleven_words}")
  expect hinted.contains("You won 2 stars: this try had a hint.") and hinted.contains("Best ★★☆")
  both = player.press("{ctrl_r}?{twelve_words}")
  expect both.contains("★☆☆ You won 1 star: this try had a hint, and 11 words can do it.")
  expect both.contains("Best ★★☆")
}
