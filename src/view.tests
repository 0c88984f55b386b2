import ./player { Player, screen_after }
import ./puzzle { Number, Puzzle }
import /test/keys {
  backspace, ctrl_g, ctrl_h, ctrl_q, ctrl_r, ctrl_u, down, enter, escape, left, line_feed,
  page_down, page_up, right, shift_tab, tab, up,
}

test "the first screen has the bank, each word's turns and the key to them" {
  expect screen_after("")
    .contains(each("Garden 1   14 squares left", "WHEEL ↱↰↑↑↰", "↑ ahead AEIOU"))
}

test "the key lists every letter under its turn" {
  expect screen_after("").contains("↰ left BCDFGHJKLM   ↑ ahead AEIOU   ↱ right NPQRSTVWXYZ")
}

test "each word of a bank in two columns has its own turns beside it" {
  shown = screen_after("", 7).words().list().join(" ")
  expect shown.contains(each("ALOE ↑↰↑↑ OAR ↑↑↱", "CARAWAY ↰↑↱↑↱↑↱ PEACE ↱↑↑↰↑", "MOSS ↰↑↱↱"))
}

test "a ghost follows the typing, and Enter or Space makes it the worm" {
  typed = screen_after("Wheel")
  expect typed.contains("> WHEEL_") and typed.contains("░W░") and typed.contains("14 squares left")
  played = screen_after(each("wheel{enter}", "wheel "))
  expect played.contains("> _") and not played.contains("░") and played.contains("9 squares left")
}

test "Enter may arrive as a line feed" {
  expect screen_after("wheel{line_feed}curly{line_feed}")
    == screen_after("wheel{enter}curly{enter}")
}

test "Backspace may arrive as Ctrl-H" {
  expect screen_after("wheel{enter}{ctrl_h}{ctrl_h}") == screen_after("whee")
}

test "keys that aren't letters type nothing" { expect screen_after("a1é-b") == screen_after("ab") }

const offer = "Ctrl-U brings back the worm that you cleared"

// Returns the screen after these keys, which has to show the offer, with the offer taken out.
fn screen_behind_offer(keys: Str, number: Number = 1) -> Text {
  (before, some(after)) = screen_after(keys, number).cut_text(offer) else panic("there's no offer")
  "{before.trim_end()}{after}"
}

test "Backspace erases a letter, Esc the whole word, and Ctrl-R the whole worm" {
  expect screen_after("ab{backspace}") == screen_after("a")
  expect screen_after(each("ab{escape}", "ne{ctrl_r}", backspace, enter)) == screen_after("")
  expect screen_behind_offer("wheel{enter}curly{enter}ne{ctrl_r}") == screen_after("")
}

test "Ctrl-R stays in the same garden" {
  expect screen_behind_offer("ice{enter}ri{ctrl_r}", 2) == screen_after("", 2)
}

test "Backspace takes the last word back to be edited" {
  expect screen_after("wheel{enter}curly{enter}{backspace}") == screen_after("wheel{enter}curly")
}

test "a refusal says why, and changes nothing else" {
  (word, why) = each(("whee", "WHEE isn't in the bank"), ("neat", "NEAT runs into the fence"))
  expect screen_after("{word}{enter}").contains("Refused: {why}.")
  expect screen_after("{word}{enter}{escape}") == screen_after("")
}

test "the status line names what's in the ghost's way" {
  expect screen_after("bb").contains("That runs into the fence.")
  expect screen_after("a", 7).contains("That runs into a stone.")
  expect screen_after("abbb").contains("That makes the worm cross itself.")
  expect screen_after("se", 7).contains("That doesn't match the fixed letter O.")
}

test "the status line says that no word fits, but not while even one does" {
  expect not screen_after("jar{enter}").contains("No word fits")
  expect screen_after("jar{enter}neat{enter}").contains("No word fits here.")
}

test "a word that's in the worm already can be played again" {
  var player = Player.new(2)
  expect not player.press("ice{enter}ridge{enter}ice{enter}").contains("Refused")
  expect player.app.visit.game.played.map(word => capitals(word)) == ["ICE", "RIDGE", "ICE"]
}

test "the words in the worm are counted against the fewest, a repeated one each time" {
  expect screen_after("").contains("0 words used, fewest 3")
  expect screen_after("wheel curly {backspace}").contains("1 word used, fewest 3")
  expect screen_after("ice ridge ice ", 2).contains("3 words used, fewest 4")
}

test "a very long draft shows its end" {
  expect screen_after("a".repeat(500) + "z{enter}").contains("AAZ isn't in the bank.")
}

test "a full garden takes no more letters, and Enter goes on to the next" {
  expect screen_after("wheel curly neat ").contains("The garden is full!")
  expect screen_after("wheel curly neat abc") == screen_after("wheel curly neat ")
  expect screen_after("wheel curly neat {enter}") == screen_after("", 2)
}

test "the last garden doesn't offer a next one" {
  keys = Puzzle.numbered(Int.max_value()).solution.map(word => "{capitals(word)}{enter}").join("")
  shown = screen_after(keys + each("", enter), Int.max_value())
  expect shown.contains("The garden is full!") and not shown.contains("Press Enter")
}

test "each garden shows its whole bank in 80 by 24, and can be won by typing" {
  set_time_limit(120s)
  number = each(1..=20)
  puzzle = Puzzle.numbered(number)
  var player = Player.new(number)
  shown = player.press("").words().list()
  for word in puzzle.bank { expect shown.has(capitals(word)) }
  keys = puzzle.solution.map(word => "{capitals(word)}{enter}").join("")
  expect player.press(keys).contains("The garden is full!")
}

test "a window that's too small says what it needs" {
  var player = Player.new(1, each((75, 24), (80, 17)))
  expect player.press("").contains("76 columns by 18 rows")
}

test "the keys still work in a window that's too small" {
  var player = Player.new(1, (20, 5))
  _ = player.press("wheel{enter}cu")
  player.session.resize((80, 24))
  expect player.press("") == screen_after("wheel{enter}cu")
}

test "Page Up and Page Down change the garden, and stop at each end" {
  expect screen_after(page_down) == screen_after("", 2)
  expect screen_after(page_up, each(1, 2)) == screen_after("")
  expect screen_after(page_down, Int.max_value()) == screen_after("", Int.max_value())
}

test "a worm waits in its garden, as it was last left" {
  away_and_back = page_down + page_up
  var player = Player.new(1)
  expect player.press_and_pause("wheel{enter}{away_and_back}") == screen_after("wheel{enter}")
  expect player.press_and_pause("{ctrl_r}{away_and_back}") == screen_after("")
}

test "the screen says where page keys are leading, until they pause" {
  var player = Player.new(1)
  expect player.press(page_down.repeat(3)).contains(each("Garden 2", "Going to garden 4…"))
  expect player.press_and_pause("") == screen_after("", 4)
}

test "a full garden that page keys are passing doesn't offer Enter" {
  shown = screen_after("wheel curly neat {enter}a{page_up}{page_down}")
  expect shown.contains(each("Garden 1   0 squares left", "Going to garden 2…"))
  expect not shown.contains("Press Enter")
}

test "going away and straight back clears what's typed, and ends the offer of Ctrl-U" {
  keys = page_up.repeat(each(0, 1)) + page_down + page_up
  expect screen_after("wheel {ctrl_r}cu{keys}{ctrl_u}") == screen_after("")
}

test "a word that's typed straight after page keys goes to the garden where they end" {
  shown = screen_after("pod leafy vine {page_up.repeat(4)}{page_down.repeat(4)}coop ", 22)
  expect shown.contains(each("Garden 22   32 squares left", "4 words used"))
}

type SmallGarden = Int where 1 <= it <= 3
type PageKeys = List<Bool> where it.size <= 8  // True is Page Down.

// Entering a garden means building it and saving, and either can take longer than a key repeats in.
test "each of a run of page keys moves one garden, but at most two gardens are entered" (
  start: SmallGarden,
  keys: PageKeys,
  is_held: Bool,
  types_next: Bool,
) {
  set_time_limit(120s)
  var player = Player.new(start), number: Number = start
  for is_down in keys {
    _ = player.press(if is_down { page_down } else { page_up })
    number = if is_down { number + 1 } else { max(number - 1, 1) }
    if is_held { player.session.advance(33ms) }
  }

  next = if types_next { "a" } else { "" }
  shown = if types_next { player.press(next) } else { player.press_and_pause("") }
  expect shown == screen_after(next, number)
  expect player.places.count(place => place != start) <= 2
  expect player.places.has(number) or number == start
}

test "the arrows go around the bank, from whatever has been typed" {
  expect screen_after(each(down, down.repeat(5), up.repeat(4))) == screen_after("curly")
  expect screen_after(each(up, "w{tab}", "curly{shift_tab}")) == screen_after("wheel")
  expect screen_after("wheel curly neat {down}{backspace}")
    == screen_after("wheel curly neat").replace("☆☆☆", "★★★")
}

test "? gives a hint, until the next key" {
  expect screen_after("ne?").contains("Hint: try WHEEL.")
  expect screen_after("jar{enter}?").contains("Take back 1 word.")
  expect screen_after("?w")
    == screen_after("w").replace("No hint yet (one costs a star)", "This try has had a hint")
  expect screen_after("wheel curly neat ?") == screen_after("wheel curly neat ")
}

test "the screen says beforehand that a hint costs a star" {
  expect screen_after("")
    .contains("Best ☆☆☆   0 words used, fewest 3   No hint yet (one costs a star)")
  expect screen_after(each("?", "jar ?")).contains("This try has had a hint")
}

test "a hint costs a star until Ctrl-R, and the best never falls" {
  var player = Player.new(1)
  _ = player.press("?wheel {backspace}{escape}")
  hinted = player.press("{page_down}{page_up}wheel curly neat ")
  expect hinted.contains("★★☆ You won 2 stars: this try had a hint.")
    and hinted.contains("Best ★★☆")
  expect player.press("{ctrl_r}wheel curly neat ").contains("★★★ You won 3 stars!")
  again = player.press("{ctrl_r}?wheel curly neat ")
  expect again.contains("You won 2 stars") and again.contains("Best ★★★")
  expect player.press_and_pause("{ctrl_r}{page_down}{page_up}").contains("Best ★★★")
}

test "a hint belongs to its own garden" {
  expect screen_after("?{page_up}wheel curly neat ", 2).contains("You won 3 stars!")
}

const twelve_words = "pod leafy vine coop nook bee aloe ice avenue lilac yard ice "
const eleven_words = "pod leafy vine coop nook bee aloe ice avenue lilac pergola "

test "a spare word costs a star, but ? in a full garden and words taken back don't" {
  var player = Player.new(22)
  expect player.press(twelve_words).contains("★★☆ You won 2 stars: 11 words can do it.")
  expect player.press("?{backspace.repeat(9)}pergola ").contains("You won 3 stars!")
}

test "stars from different wins don't add up" {
  var player = Player.new(22)
  expect player.press(twelve_words).contains("You won 2 stars")
  hinted = player.press("{ctrl_r}?{eleven_words}")
  expect hinted.contains("You won 2 stars: this try had a hint.") and hinted.contains("Best ★★☆")
  both = player.press("{ctrl_r}?{twelve_words}")
  expect both.contains("★☆☆ You won 1 star: this try had a hint, and 11 words can do it.")
  expect both.contains("Best ★★☆")
}

test "Not saved is shown beside the longest title and in a small window, until a save works" {
  var player = Player.new(Int.max_value(), each((80, 24), (40, 5)))
  expect not player.press("").contains("Not saved")
  player.can_save = false
  shown = player.press("a")
  expect shown.contains("squares left Not saved") or shown.contains("rows.\nNot saved")

  player.can_save = true
  player.session.advance(save_beat)
  expect not player.press("").contains("Not saved")
}

test "flowers come up after a win, and go when a word is taken back" {
  var player = Player.new(1)
  expect not player.press("wheel curly neat ").contains("✿")
  for _ in 0..20 {
    player.session.advance(flower_beat)
    expect player.press("").contains("✿")
  }

  expect player.session.next_timeout() == save_beat
  expect player.press(backspace) == screen_after("wheel curly neat").replace("☆☆☆", "★★★")
}

test "the map shows stars and waiting worms, and only Enter and Esc leave it" {
  var player = Player.new(1)
  garden = player.press("wheel curly neat {enter}beet quail ic")
  expect garden.contains(each("8 squares left", "> IC_"))

  shown = player.press(ctrl_g)
  expect shown.contains(">  2 ☆☆☆ worm waits") and shown.contains("   1 ★★★  ")
  expect shown.contains("Total: 3 stars") and shown.count("worm waits") == 1
  for number in 3..=20 { expect shown.contains(" {number} ☆☆☆") }
  expect player.press("{backspace}{ctrl_h}{ctrl_r}abc? {tab}{ctrl_g}") == shown
  expect player.press(each(escape, enter, "{page_down}{down}{escape}")) == garden
  expect player.press("{ctrl_g}{up}{enter}").contains("Garden 1   0 squares left")
  expect player.press(ctrl_g).contains("   2 ☆☆☆ worm waits")
}

test "the map's keys select a garden, and none before the first" {
  (keys, selected) = each(
    (down, 6),
    (up, 4),
    (right, 15),
    (right + left, 5),
    (right + right, 25),
    (page_down, 25),
    (page_down + page_up, 5),
    (left, 1),
    (page_up, 1),
    (up.repeat(9), 1),
  )

  expect screen_after(ctrl_g + keys, 5).contains("> {"{selected}".pad_start(2)} ☆☆☆")
  expect screen_after("{ctrl_g}{keys}{each(enter, line_feed)}", 5) == screen_after("", selected)
}

test "the highest gardens fit the map, and no key selects one after the last" {
  last = Int.max_value()
  waiting = progress.Record { words: ["POD"], is_full: false, had_hint: false, best: 3 }
  var records = Map<Number, progress.Record>()
  for back in [0, 7, 17] { records[last - back] = waiting }
  var player = Player.new(1, records: records)
  player.app.move_by(last - 1)

  shown = player.press(ctrl_g)
  expect shown.contains("> {last} ★★★") and shown.count(" ☆☆☆") == 6
  expect player.press(down + right + page_down) == shown
  before = player.press(page_up)
  expect before.contains("{last - 7} ★★★ worm waits")
    and before.contains("{last - 17} ★★★ worm waits")
  expect player.press(right + page_down) == shown
}

test "the map says Not saved too" {
  var player = Player.new(1)
  player.can_save = false
  expect player.press(ctrl_g).contains(each("Map of the gardens", "Not saved"))
}

test "Ctrl-Q quits from the map" {
  var player = Player.new(1)
  _ = player.press("{ctrl_g}{ctrl_q}")
  expect player.session.has_quit()
}

test "Enter acts once, whether it's a carriage return, a line feed or both" {
  ending = each(enter + line_feed, line_feed, enter)
  var player = Player.new(1)
  expect player.press("wheel{ending}curly{ending}neat{ending}").contains("You won 3 stars!")
  expect player.press(ending).contains("Garden 2")
  expect player.press("{ctrl_g}{up}{ending}").contains("Garden 1   0 squares left")
}

// The gardens here are full, so each Enter shows as a move to the next. A digit does nothing.
test "each line ending is one Enter, however they're mixed and however slowly they come" {
  set_time_limit(120s)
  var records = Map<Number, progress.Record>()
  for number in 1..=3 {
    words = Puzzle.numbered(number).solution.map(word => capitals(word))
    records[number] = progress.Record { words, is_full: true, had_hint: false, best: 1 }
  }

  var player = Player.new(1, records: records)
  var sent = ""
  gap = each(0s, 1s)
  for _ in 0..3 {
    byte = each(enter, line_feed, "0")
    _ = player.press(byte)
    player.session.advance(gap)
    sent.add(byte)
  }

  enters = sent.count(enter) + sent.count(line_feed) - sent.count(enter + line_feed)
  expect player.press("").contains("Garden {1 + enters} ")
}

test "Ctrl-U brings back the worm that Ctrl-R cleared, and it can still win three stars" {
  var player = Player.new(1)
  expect player.press("wheel curly {ctrl_r}").contains(each("14 squares left", offer))
  back = player.press(ctrl_u)
  expect back.contains(each("   4 squares left", "2 words used"))
  expect back == screen_after("wheel curly ") and not back.contains("Ctrl-U")
  expect player.press("neat ").contains("You won 3 stars!")
}

test "Ctrl-U undoes a double press, clears what's typed, and works just once" {
  var player = Player.new(2)
  back = player.press("beet quail ic{ctrl_r}{ctrl_r}gra{ctrl_u}")
  expect back.contains("   8 squares left") and back.contains("> _")
  shorter = player.press(backspace)
  expect shorter.contains("13 squares left") and shorter.contains("> QUAIL_")
  expect player.press(ctrl_u) == shorter
}

test "the offer outlasts a refusal and the map, where Ctrl-U does nothing" {
  var player = Player.new(1)
  refused = player.press("wheel {ctrl_r}zzz ")
  expect refused.contains("14 squares left") and refused.contains("Refused")
  expect player.press("{ctrl_g}{ctrl_u}{each(escape, enter)}") == refused
  back = player.press(ctrl_u)
  expect back.contains("9 squares left") and not back.contains("Refused")
}

test "an accepted word ends the offer, and the next Ctrl-R offers the new worm" {
  var player = Player.new(1)
  shown = player.press("wheel curly {ctrl_r}wheel ")
  expect shown.contains("9 squares left") and player.press(ctrl_u) == shown
  expect player.press(ctrl_r + ctrl_u) == shown
  expect player.press("{backspace}{ctrl_r}{ctrl_u}") == screen_after("")
}

test "going to another garden ends the offer" {
  var player = Player.new(1)
  away = each(page_down, "{ctrl_g}{down}{enter}")
  expect player.press("wheel {ctrl_r}{away}{ctrl_u}").contains("Garden 2   17 squares left")
  expect player.press(page_up + ctrl_u).contains("Garden 1   14 squares left")
}

test "a page key with no garden to go to keeps the offer" {
  (number, key) = each((1, page_up), (Int.max_value(), page_down))
  word = capitals(Puzzle.numbered(number).solution[0])
  expect screen_after("{word} {ctrl_r}{key}{ctrl_u}", number).contains("1 word used")
}

test "a worm that filled its garden comes back full" {
  var player = Player.new(1)
  back = player.press("wheel curly neat {ctrl_r}{ctrl_u}")
  expect back.contains("The garden is full!") and back == screen_after("wheel curly neat ")
  expect player.press(ctrl_g).contains("Total: 3 stars")
  expect player.press("{escape}{enter}").contains("Garden 2")
}

test "with nothing on offer, Ctrl-U leaves the letters, a refusal or a hint alone" {
  keys = each("", "wheel cu", "zzz ", "?", "wh{ctrl_r}cu", "wheel {backspace}{ctrl_r}")
  expect screen_after(keys + ctrl_u) == screen_after(keys)
}

test "the offer hides nothing, even in the largest garden with the longest draft" {
  keys = each("", "a".repeat(30), "zzz ")
  shown = screen_behind_offer("pod leafy vine {ctrl_r}{keys}", 22)
  expect shown == screen_after(keys, 22) and shown.contains(each("Word bank", "Ctrl-Q quit"))
}

test "the map doesn't name Ctrl-U" {
  expect screen_after("wheel {ctrl_r}{ctrl_g}") == screen_after(ctrl_g)
}

test "undoing a restart doesn't make a hint free, whether it came before or after" {
  keys = each(
    "?wheel curly {ctrl_r}",
    "?wheel curly {ctrl_r}{ctrl_r}",
    "?wheel curly {ctrl_r}{ctrl_u}{ctrl_r}",
    "wheel curly {ctrl_r}?",
  )

  won = screen_after("{keys}{ctrl_u}neat ")
  expect won.contains("You won 2 stars: this try had a hint.") and won.contains("Best ★★☆")
}

test "a worm that comes back isn't charged for the hint of some other try" {
  keys = each("?{ctrl_r}wheel curly {ctrl_r}", "wheel curly {ctrl_r}?{ctrl_r}")
  expect screen_after("{keys}{ctrl_u}neat ").contains("You won 3 stars!")
}

test "a full worm that comes back neither gains nor loses the garden a star" {
  expect screen_after("?wheel curly neat {ctrl_r}{ctrl_u}") == screen_after("?wheel curly neat ")
  expect screen_after("wheel curly neat {ctrl_r}?{ctrl_u}").contains("Best ★★★")
}

table Press | keys: Str {
  next_word | down
  last_word | up
  enter     | enter
  backspace | backspace
  escape    | escape
  letter    | "e"
  hint      | "?"
  restart   | ctrl_r
  win       | "{ctrl_r}wheel curly neat "
}

test "whatever is pressed, the worm only grows into the ghost that was shown" (
  presses: List<Press>,
) {
  var player = Player.new(1)
  for press in presses {
    before = player.app
    shown = player.press(press.keys)
    expect shown.contains("Words That Wriggle")

    after = player.app
    if after.number != 1 { return }
    match press {
      :enter if after.visit.game != before.visit.game => {
        ghost = before.visit.game.worm.ghost(before.draft)
        expect ghost.bump is none
          and after.visit.game.worm.body == before.visit.game.worm.body + ghost.path
      }
      :backspace | :restart | :win => {}
      else => expect after.visit.game == before.visit.game
    }
  }
}
