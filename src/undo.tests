// Bringing back, by Ctrl-U, the worm that Ctrl-R cleared.
import ./player { Player, screen_after, screen_behind_offer, offer }
import ./puzzle { Puzzle }
import ./steering { capitals }
import /test/keys { backspace, ctrl_g, ctrl_r, ctrl_u, down, enter, escape, page_down, page_up }

test "Ctrl-U brings back the worm that Ctrl-R cleared, and it can still win three stars" {
  var player = Player.new(1)
  expect player.press("wheel curly {ctrl_r}").contains(each("14 squares left", offer))
  back = player.press(ctrl_u)
  expect back.contains(each("   4 squares left", "2 words used"))
  expect back == screen_after("wheel curly ") and not back.contains("Ctrl-U")
  expect player.press("neat ").contains("You won 3 stars!")
}

test "Ctrl-U undoes a double press, clears what's typed, and works just once" {
  var player = Player.new(2)
  back = player.press("beet quail ic{ctrl_r}{ctrl_r}gra{ctrl_u}")
  expect back.contains("   8 squares left") and back.contains("> _")
  shorter = player.press(backspace)
  expect shorter.contains("13 squares left") and shorter.contains("> QUAIL_")
  expect player.press(ctrl_u) == shorter
}

test "a worm that filled its garden comes back full" {
  var player = Player.new(1)
  back = player.press("wheel curly neat {ctrl_r}{ctrl_u}")
  expect back.contains("The garden is full!") and back == screen_after("wheel curly neat ")
  expect player.press(ctrl_g).contains("Total: 3 stars")
  expect player.press("{escape}{enter}").contains("Garden 2")
}

test "with nothing on offer, Ctrl-U leaves the letters, a refusal or a hint alone" {
  keys = each("", "wheel cu", "zzz ", "?", "wh{ctrl_r}cu", "wheel {backspace}{ctrl_r}")
  expect screen_after(keys + ctrl_u) == screen_after(keys)
}

test "the offer outlasts a refusal and the map, where Ctrl-U does nothing" {
  var player = Player.new(1)
  refused = player.press("wheel {ctrl_r}zzz ")
  expect refused.contains("14 squares left") and refused.contains("Refused")
  expect player.press("{ctrl_g}{ctrl_u}{each(escape, enter)}") == refused
  back = player.press(ctrl_u)
  expect back.contains("9 squares left") and not back.contains("Refused")
}

test "an accepted word ends the offer, and the next Ctrl-R offers the new worm" {
  var player = Player.new(1)
  shown = player.press("wheel curly {ctrl_r}wheel ")
  expect shown.contains("9 squares left") and player.press(ctrl_u) == shown
  expect player.press(ctrl_r + ctrl_u) == shown
  expect player.press("{backspace}{ctrl_r}{ctrl_u}") == screen_after("")
}

test "going to another garden ends the offer" {
  var player = Player.new(1)
  away = each(page_down, "{ctrl_g}{down}{enter}")
  expect player.press("wheel {ctrl_r}{away}{ctrl_u}").contains("Garden 2   17 squares left")
  expect player.press(page_up + ctrl_u).contains("Garden 1   14 squares left")
}

test "a page key with no garden to go to keeps the offer" {
  (number, key) = each((1, page_up), (Int.max_value(), page_down))
  word = capitals(Puzzle.numbered(number).solution[0])
  expect screen_after("{word} {ctrl_r}{key}{ctrl_u}", number).contains("1 word used")
}

test "the offer hides nothing, even in the largest garden with the longest draft" {
  keys = each("", "a".repeat(30), "zzz ")
  shown = screen_behind_offer("pod leafy vine {ctrl_r}{keys}", 22)
  expect shown == screen_after(keys, 22) and shown.contains(each("Word bank", "Ctrl-Q quit"))
}

test "the map doesn't name Ctrl-U" {
  expect screen_after("wheel {ctrl_r}{ctrl_g}") == screen_after(ctrl_g)
}

test "undoing a restart doesn't make a hint free, whether it came before or after" {
  keys = each(
    "?wheel curly {ctrl_r}",
    "?wheel curly {ctrl_r}{ctrl_r}",
    "?wheel curly {ctrl_r}{ctrl_u}{ctrl_r}",
    "wheel curly {ctrl_r}?",
  )

  won = screen_after("{keys}{ctrl_u}neat ")
  expect won.contains("You won 2 stars: this try had a hint.") and won.contains("Best ★★☆")
}

test "a worm that comes back isn't charged for the hint of some other try" {
  keys = each("?{ctrl_r}wheel curly {ctrl_r}", "wheel curly {ctrl_r}?{ctrl_r}")
  expect screen_after("{keys}{ctrl_u}neat ").contains("You won 3 stars!")
}

test "a full worm that comes back neither gains nor loses the garden a star" {
  expect screen_after("?wheel curly neat {ctrl_r}{ctrl_u}") == screen_after("?wheel curly neat ")
  expect screen_after("wheel curly neat {ctrl_r}?{ctrl_u}").contains("Best ★★★")
}
