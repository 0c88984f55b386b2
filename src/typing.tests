// Typing words, playing them and taking them back.
import ./player { Player, screen_after, screen_behind_offer }
import ./steering { capitals }
import /test/keys { backspace, ctrl_r, down, enter, escape, shift_tab, tab, up }

table Press | keys: Str {
  next_word | down
  last_word | up
  enter     | enter
  backspace | backspace
  escape    | escape
  letter    | "e"
  hint      | "?"
  restart   | ctrl_r
  win       | "{ctrl_r}wheel curly neat "
}

test "a ghost follows the typing, and Enter or Space makes it the worm" {
  typed = screen_after("Wheel")
  expect typed.contains("> WHEEL_") and typed.contains("░W░") and typed.contains("14 squares left")
  played = screen_after(each("wheel{enter}", "wheel "))
  expect played.contains("> _") and not played.contains("░") and played.contains("9 squares left")
}

test "keys that aren't letters type nothing" { expect screen_after("a1é-b") == screen_after("ab") }

test "the arrows go around the bank, from whatever has been typed" {
  expect screen_after(each(down, down.repeat(5), up.repeat(4))) == screen_after("curly")
  expect screen_after(each(up, "w{tab}", "curly{shift_tab}")) == screen_after("wheel")
  expect screen_after("wheel curly neat {down}{backspace}")
    == screen_after("wheel curly neat").replace("☆☆☆", "★★★")
}

test "a word that's in the worm already can be played again" {
  var player = Player.new(2)
  expect not player.press("ice{enter}ridge{enter}ice{enter}").contains("Refused")
  expect player.state.app.visit.game.played.map(word => capitals(word)) == ["ICE", "RIDGE", "ICE"]
}

test "Backspace erases a letter, Esc the whole word, and Ctrl-R the whole worm" {
  expect screen_after("ab{backspace}") == screen_after("a")
  expect screen_after(each("ab{escape}", "ne{ctrl_r}", backspace, enter)) == screen_after("")
  expect screen_behind_offer("wheel{enter}curly{enter}ne{ctrl_r}") == screen_after("")
}

test "Backspace takes the last word back to be edited" {
  expect screen_after("wheel{enter}curly{enter}{backspace}") == screen_after("wheel{enter}curly")
}

test "Ctrl-R stays in the same garden" {
  expect screen_behind_offer("ice{enter}ri{ctrl_r}", 2) == screen_after("", 2)
}

test "a full garden takes no more letters, and Enter goes on to the next" {
  expect screen_after("wheel curly neat ").contains("The garden is full!")
  expect screen_after("wheel curly neat abc") == screen_after("wheel curly neat ")
  expect screen_after("wheel curly neat {enter}") == screen_after("", 2)
}

test "whatever is pressed, the worm only grows into the ghost that was shown" (
  presses: List<Press>,
) {
  var player = Player.new(1)
  for press in presses {
    before = player.state.app
    shown = player.press(press.keys)
    expect shown.contains("Words That Wriggle")

    after = player.state.app
    if after.number != 1 { return }
    match press {
      :enter if after.visit.game != before.visit.game => {
        ghost = before.visit.game.worm.ghost(before.draft)
        expect ghost.bump is none
          and after.visit.game.worm.body == before.visit.game.worm.body + ghost.path
      }
      :backspace | :restart | :win => {}
      else => expect after.visit.game == before.visit.game
    }
  }
}
