// Going from garden to garden by Page Up and Page Down.
import ./player { Player, screen_after }
import ./puzzle { Number }
import /test/keys { ctrl_r, ctrl_u, enter, page_down, page_up }

type SmallGarden = Int where 1 <= it <= 3
type PageKeys = List<Bool> where it.size <= 8  // True is Page Down.

test "Page Up and Page Down change the garden, and stop at each end" {
  expect screen_after(page_down) == screen_after("", 2)
  expect screen_after(page_up, each(1, 2)) == screen_after("")
  expect screen_after(page_down, Int.max_value()) == screen_after("", Int.max_value())
}

test "a worm waits in its garden, as it was last left" {
  away_and_back = page_down + page_up
  var player = Player.new(1)
  expect player.press_and_pause("wheel{enter}{away_and_back}") == screen_after("wheel{enter}")
  expect player.press_and_pause("{ctrl_r}{away_and_back}") == screen_after("")
}

test "the screen says where page keys are leading, until they pause" {
  var player = Player.new(1)
  expect player.press(page_down.repeat(3)).contains(each("Garden 2", "Going to garden 4…"))
  expect player.press_and_pause("") == screen_after("", 4)
}

test "a full garden that page keys are passing doesn't offer Enter" {
  shown = screen_after("wheel curly neat {enter}a{page_up}{page_down}")
  expect shown.contains(each("Garden 1   0 squares left", "Going to garden 2…"))
  expect not shown.contains("Press Enter")
}

test "going away and straight back clears what's typed, and ends the offer of Ctrl-U" {
  keys = page_up.repeat(each(0, 1)) + page_down + page_up
  expect screen_after("wheel {ctrl_r}cu{keys}{ctrl_u}") == screen_after("")
}

test "a word that's typed straight after page keys goes to the garden where they end" {
  shown = screen_after("pod leafy vine {page_up.repeat(4)}{page_down.repeat(4)}coop ", 22)
  expect shown.contains(each("Garden 22   32 squares left", "4 words used"))
}

test "a hint that's asked for straight after page keys counts in the garden where they end" {
  var player = Player.new(1)
  hinted = player.press("{page_down}{page_down}?")
  expect hinted.contains("Garden 3 ") and hinted.contains("Hint: try")
  expect hinted.contains("This try has had a hint")
  passed = player.press(page_up)
  expect passed.contains("Garden 2   17 squares left") and passed.contains("No hint yet")
}

test "a page key with no garden to go to isn't counted against the next" {
  shown = screen_after("{page_up.repeat(3)}{page_down}beet ", 2)
  expect shown.contains("Garden 2   13 squares left")
}

// Entering a garden means building it and saving, and either can take longer than a key repeats in.
test "each of a run of page keys moves one garden, but at most two gardens are entered" (
  start: SmallGarden,
  keys: PageKeys,
  is_held: Bool,
  types_next: Bool,
) {
  set_time_limit(120s)
  var player = Player.new(start), number: Number = start
  for is_down in keys {
    _ = player.press(if is_down { page_down } else { page_up })
    number = if is_down { number + 1 } else { max(number - 1, 1) }
    if is_held { player.session.advance(33ms) }
  }

  next = if types_next { "a" } else { "" }
  shown = if types_next { player.press(next) } else { player.press_and_pause("") }
  expect shown == screen_after(next, number)
  expect player.places.count(place => place != start) <= 2
  expect player.places.has(number) or number == start
}
