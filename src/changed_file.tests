// Something else deletes, overwrites or replaces the save during play.
import server/scenarios { HostProcess, becomes_true, read_file, remove_file, write_file }
import ./machine {
  Meddling, at_home, kind_of_save, make_pipe, press, quit, replace_save, save, saved_text, screen,
  start,
}
import /test/keys { backspace, ctrl_g, ctrl_r, enter, page_down }

table Move | keys: Str {
  rest     | ""
  letter   | "a{backspace}"
  word     | "wheel "
  restart  | ctrl_r
  hint     | "?"
  next     | page_down
}

type Rounds = List<(Meddling, Move)> where it.size <= 6

// `change` is what something else has left in the file, if that differs from the game's last save.
data Meddled { change: Text? = none }

// A twin of the game gets the same keys, and nothing meddles with its file, so that one always has
// what should be saved.
fn twin_save() -> Text { read_file("twin") else panic("nothing deletes it") }

fn Meddled.meddle(edit self, meddling: Meddling) {
  meddling.apply()
  match meddling {
    :delete => @change = none
    :overwrite => @change = "hello"
    :nothing | :replace_with_copy => {}
  }
}

fn Meddled.expect_truth(self, says_not_saved: Bool) {
  expect says_not_saved == (@change is not none)
  expect read_file(save) == (@change else twin_save())
}

fn start_with_stars_and_a_worm() -> HostProcess {
  game = start()
  _ = press(game, "wheel curly neat {enter}beet quail ", "Garden 2   8 squares left")
  game
}

test "a deleted file is written again, with no key or as I quit" with scenarios {
  at_home(() => {
    game = start_with_stars_and_a_worm()
    before = read_file(save)
    remove_file(save)
    expect becomes_true(2s, () => read_file(save) == before)
    remove_file(save)
    expect not quit(game)

    next = start()
    expect screen(next).contains("Garden 2   8 squares left")
    _ = press(next, ctrl_g, "Total: 3 stars")
  })
}

test "a file that someone else writes meanwhile is left alone" with scenarios {
  at_home(() => {
    game = start()
    write_file(save, "hello")
    _ = press(game, "wheel ", "Not saved")
    expect quit(game) and read_file(save) == "hello"
  })
}

test "I'm told of an overwritten file, with no key or as I quit" with scenarios {
  at_home(() => {
    game = start_with_stars_and_a_worm()
    write_file(save, "hello")
    if each(true, false) {
      expect becomes_true(2s, () => screen(game).contains("Not saved"))
    }

    expect quit(game) and game.terminal_output().contains("run: wriggle 2")
    expect read_file(save) == "hello"
  })
}

test "a backup that's put back is left alone, though it's just one save old" with scenarios {
  at_home(() => {
    game = start()
    _ = press(game, "wheel curly ", "   4 squares left")
    backup = saved_text()
    _ = press(game, ctrl_r, "14 squares left")
    replace_save(backup)
    scenarios.wait(each(0s, 2s))
    expect press(game, page_down, "Garden 2").contains("Not saved")
    expect quit(game) and read_file(save) == backup
    expect screen(start()).contains("Garden 1   4 squares left")
  })
}

test "saving goes on with no key, once a changed file is changed back or deleted" with scenarios {
  at_home(() => {
    game = start()
    _ = press(game, "wheel ", "9 squares left")
    backup = saved_text()
    write_file(save, "hello")
    expect press(game, "curly ", "   4 squares left").contains("Not saved")

    if each(true, false) { write_file(save, backup) } else { remove_file(save) }
    expect becomes_true(2s, () => not screen(game).contains("Not saved"))
    expect not quit(game)
    expect screen(start()).contains("   4 squares left")
  })
}

test "a named pipe in the save's place is left alone, and play goes on" with scenarios {
  at_home(() => {
    game = start()
    _ = press(game, "wheel ", "9 squares left")
    remove_file(save)
    make_pipe(save)
    expect press(game, "curly ", "   4 squares left").contains("Not saved")
    expect quit(game) and game.terminal_output().contains("run: wriggle 1")
    expect kind_of_save() == :pipe
  })
}

test "whatever happens to the file, either it has my progress, or it's left alone and I'm told" (
  rounds: Rounds,
  before_quitting: Meddling,
) with scenarios {
  set_time_limit(120s)
  at_home(() => {
    (game, twin) = (start(), start("--save twin"))
    var play = Meddled {}
    for (meddling, move) in rounds {
      play.meddle(meddling)
      game.type_text(move.keys)
      twin.type_text(move.keys)
      scenarios.wait(2s)
      play.expect_truth(screen(game).contains("Not saved"))
    }

    play.meddle(before_quitting)
    play.expect_truth(quit(game))
  })
}
