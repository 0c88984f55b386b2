// These tests run copies of the real main on a simulated machine, which has a disk.
import unix
import extra/tui
import server/scenarios {
  HostProcess, becomes_true, main_host, read_file, remove_file, run_command, start_command,
  write_file,
}
import ./main
import /test/keys {
  backspace, ctrl_c, ctrl_g, ctrl_q, ctrl_r, ctrl_u, enter, page_down, page_up, up,
}

const home = "/home/me"
const save = "/home/me/.wriggle"

fn at_home(scene: fn()) {
  scenarios.run(
    main.main,
    autostart: false,
    settings: ["HOME={home}"],
    files: [("/home/me/notes", "")],
    scene,
  )
}

fn screen(game: HostProcess) -> Text {
  var pane = tui.Pane.new(80, 24, 0)
  _ = pane.push(game.terminal_output().bytes)
  pane.frame(0).text()
}

// Types the keys, and returns the screen once it has the expected text.
fn press(game: HostProcess, keys: Str, expected: Str) -> Text {
  game.type_text(keys)
  _ = becomes_true(3s, () => screen(game).contains(expected))
  expect screen(game).contains(expected)
  screen(game)
}

fn start(arguments: Str = "") -> HostProcess {
  game = start_command(arguments, has_terminal: true)
  _ = press(game, "", "Word bank")
  game
}

// Returns whether it printed the command to come back.
fn quit(game: HostProcess) -> Bool {
  game.type_text(ctrl_q)
  expect game.wait_for_exit(3s) == 0
  game.terminal_output().contains("To come back")
}

test "a worm comes back after quitting, and what was typed doesn't" with scenarios {
  at_home(() => {
    first = start()
    expect not press(first, "wheel cu", "> CU_").contains("Not saved")
    expect not quit(first) and read_file(save) is not none

    second = start()
    expect screen(second)
      .contains(each("Garden 1   9 squares left", "1 word used, fewest 3", "> _"))
    _ = press(second, "curly neat ", "You won 3 stars!")
  })
}

test "a hint is remembered with no worm, however the program ends" with scenarios {
  at_home(() => {
    first = start()
    _ = press(first, "?wheel {backspace}{page_down}", "Garden 2")
    _ = press(first, page_up, "Garden 1")
    if each(none, unix.SignalKind.kill, :hup) is some(signal) {
      first.signal(signal)
    } else {
      _ = quit(first)
    }

    expect first.wait_for_exit(3s) is not none
    _ = press(start(), "wheel curly neat ", "You won 2 stars: this try had a hint.")
  })
}

test "a number starts in that garden, which is then where I left off" with scenarios {
  at_home(() => {
    first = start()
    _ = press(first, "wheel ", "9 squares left")
    expect not quit(first) and not quit(start("2"))

    last = start()
    expect screen(last).contains("Garden 2")
    _ = press(last, page_up, "Garden 1   9 squares left")
  })
}

test "a kill after a trip through the map loses no worm" with scenarios {
  at_home(() => {
    first = start()
    _ = press(first, "wheel curly neat {enter}beet quail ic{ctrl_g}", "worm waits")
    _ = press(first, "{up}{enter}", "Garden 1   0 squares left")
    first.signal(:kill)
    expect screen(start(each("2", "2 --save {save}"))).contains("Garden 2   8 squares left")
  })
}

test "the offer to undo a restart isn't saved" with scenarios {
  at_home(() => {
    first = start()
    _ = press(first, "wheel ", "9 squares left")
    _ = press(first, ctrl_r, "14 squares left")
    expect not quit(first)
    shown = press(start(), "{ctrl_u}a", "> A_")
    expect shown.contains("14 squares left") and not shown.contains("Ctrl-U")
  })
}

test "a worm that Ctrl-U brings back is saved at once, with its hint" with scenarios {
  at_home(() => {
    (hint, note) = each(("", "No hint yet"), ("?", "This try has had a hint"))
    first = start("22")
    _ = press(first, "{hint}pod leafy vine ", "3 words used")
    expect press(first, ctrl_r, "Ctrl-U").contains("0 words used")
    _ = press(first, ctrl_u, "3 words used")
    first.signal(:kill)

    shown = screen(start())
    expect shown.contains("Garden 22   36 squares left")
    expect shown.contains("3 words used") and shown.contains(note)
  })
}

test "a page key that's held is kept up with on a slow disk, however the program then ends"
    with scenarios {
  at_home(() => {
    game = start()
    scenarios.set_disk_fault(:slow(300ms))
    for _ in 0..30 {
      scenarios.wait(33ms)
      game.type_text(page_down)
    }

    scenarios.wait(5ms)  // Or a signal could overtake the last key.
    match each(0..4) {
      0 => game.type_text(ctrl_q)
      1 => game.type_text(ctrl_c)
      2 => game.signal(:hup)
      else => {
        scenarios.wait(1s)
        expect screen(game).contains("Garden 31")
        game.signal(:kill)
      }
    }

    expect game.wait_for_exit(1s) is not none
    expect saved_text() == `{"garden":31,"records":[]}`
  })
}

test "--save keeps its own file" with scenarios {
  at_home(() => {
    expect not quit(start("2 --save other"))
    expect read_file(save) is none
    expect screen(start("--save other")).contains("Garden 2")
  })
}

test "a file that isn't a save is named, and left as it was" with scenarios {
  at_home(() => {
    contents = each(
      "hello",
      "",
      `{}`,
      `{"garden":1,"records":[[1,{"words":["WHE`,
      `{"garden":0,"records":[]}`,
      `{"garden":1,"records":[[1,{"words":[],"is_full":false,"had_hint":false,"best":4}]]}`,
      `{"garden":1,"records":[],"from\na later version":1}`,
    )

    write_file(save, contents)
    ended = run_command("", has_terminal: true)
    expect ended.exit_code == 1 and read_file(save) == contents
    expect ended.stderr.lines().size == 1 and ended.stderr.contains(save)
  })
}

test "a folder isn't a save" with scenarios {
  at_home(() => {
    ended = run_command("--save {home}", has_terminal: true)
    expect ended.exit_code == 1 and ended.stderr.contains(home)
  })
}

test "play goes on if the file can't be written" with scenarios {
  at_home(() => {
    main_host().edit_disk(disk => disk.denied = ["/home/me"])
    game = start("--save {each("/home/me/save", "/nowhere/save")}")
    expect screen(game).contains("Not saved")
    expect press(game, "wheel curly neat ", "You won 3 stars!").contains("Not saved")
    _ = press(game, enter, "Garden 2")
    expect quit(game) and game.terminal_output().contains("run: wriggle 2")
  })
}

test "saving starts again by itself once the disk has room" with scenarios {
  at_home(() => {
    game = start()
    main_host().edit_disk(disk => disk.free_bytes = 0)
    _ = press(game, "wheel ", "Not saved")
    main_host().edit_disk(disk => disk.free_bytes = 1_000_000)
    expect becomes_true(3s, () => not screen(game).contains("Not saved"))
    game.signal(:kill)
    expect screen(start()).contains("9 squares left")
  })
}

test "leaving garden 1 unsaved says how to come back, if the file has another place"
    with scenarios {
  at_home(() => {
    game = start("2")
    main_host().edit_disk(disk => disk.free_bytes = 0)
    _ = press(game, page_up, "Not saved")
    expect quit(game) and game.terminal_output().contains("run: wriggle 1")
  })
}

test "a file that someone else writes meanwhile is left alone" with scenarios {
  at_home(() => {
    game = start()
    write_file(save, "hello")
    _ = press(game, "wheel ", "Not saved")
    expect quit(game) and read_file(save) == "hello"
  })
}

fn start_with_stars_and_a_worm() -> HostProcess {
  game = start()
  _ = press(game, "wheel curly neat {enter}beet quail ", "Garden 2   8 squares left")
  game
}

test "a deleted file is written again, with no key or as I quit" with scenarios {
  at_home(() => {
    game = start_with_stars_and_a_worm()
    before = read_file(save)
    remove_file(save)
    expect becomes_true(2s, () => read_file(save) == before)
    remove_file(save)
    expect not quit(game)

    next = start()
    expect screen(next).contains("Garden 2   8 squares left")
    _ = press(next, ctrl_g, "Total: 3 stars")
  })
}

test "I'm told of an overwritten file, with no key or as I quit" with scenarios {
  at_home(() => {
    game = start_with_stars_and_a_worm()
    write_file(save, "hello")
    if each(true, false) {
      expect becomes_true(2s, () => screen(game).contains("Not saved"))
    }

    expect quit(game) and game.terminal_output().contains("run: wriggle 2")
    expect read_file(save) == "hello"
  })
}

test "leaving garden 1 says how to come back, if the file is gone and can't be written again"
    with scenarios {
  at_home(() => {
    game = start()
    _ = press(game, "wheel curly neat ", "You won 3 stars!")
    remove_file(save)
    main_host().edit_disk(disk => disk.free_bytes = 0)
    expect quit(game) and game.terminal_output().contains("run: wriggle 1")
  })
}

fn saved_text() -> Text { read_file(save) else panic("there's no save") }

// Another file takes the save's name, as it does after `mv`.
fn replace_save(contents: Str) {
  remove_file(save)
  write_file(save, contents)
}

test "a backup that's put back is left alone, though it's just one save old" with scenarios {
  at_home(() => {
    game = start()
    _ = press(game, "wheel curly ", "   4 squares left")
    backup = saved_text()
    _ = press(game, ctrl_r, "14 squares left")
    replace_save(backup)
    scenarios.wait(each(0s, 2s))
    expect press(game, page_down, "Garden 2").contains("Not saved")
    expect quit(game) and read_file(save) == backup
    expect screen(start()).contains("Garden 1   4 squares left")
  })
}

// What another program may do to the file during play.
type Meddling = nothing | delete | overwrite | replace_with_copy

table Move | keys: Str {
  rest     | ""
  letter   | "a{backspace}"
  word     | "wheel "
  restart  | ctrl_r
  hint     | "?"
  next     | page_down
}

// `change` is what something else has left in the file, if that differs from the game's last save.
data Meddled { change: Text? = none }

// A twin of the game gets the same keys, and nothing meddles with its file, so that one always has
// what should be saved.
fn twin_save() -> Text { read_file("twin") else panic("nothing deletes it") }

fn Meddled.meddle(edit self, meddling: Meddling) {
  match meddling {
    :nothing => {}
    :delete => {
      remove_file(save)
      @change = none
    }
    :overwrite => {
      write_file(save, "hello")
      @change = "hello"
    }
    :replace_with_copy => replace_save(saved_text())
  }
}

fn Meddled.expect_truth(self, says_not_saved: Bool) {
  expect says_not_saved == (@change is not none)
  expect read_file(save) == (@change else twin_save())
}

type Rounds = List<(Meddling, Move)> where it.size <= 6

test "whatever happens to the file, either it has my progress, or it's left alone and I'm told" (
  rounds: Rounds,
  before_quitting: Meddling,
) with scenarios {
  set_time_limit(120s)
  at_home(() => {
    (game, twin) = (start(), start("--save twin"))
    var play = Meddled {}
    for (meddling, move) in rounds {
      play.meddle(meddling)
      game.type_text(move.keys)
      twin.type_text(move.keys)
      scenarios.wait(2s)
      play.expect_truth(screen(game).contains("Not saved"))
    }

    play.meddle(before_quitting)
    play.expect_truth(quit(game))
  })
}

test "a second copy reads the file, and never saves" with scenarios {
  at_home(() => {
    first = start()
    _ = press(first, "wheel curly neat ", "You won 3 stars!")

    second = start(each("2", "2 --save /home/me/../me/.wriggle"))
    expect screen(second).contains("Not saved")
    expect press(second, ctrl_g, "1 ★★★").contains("Not saved")
    _ = press(second, "{enter}beet {page_up}", "Best ★★★")
    expect not press(first, backspace, "> NEAT_").contains("Not saved")
    expect not quit(first)
    scenarios.wait(5s)
    expect press(second, page_down, "Garden 2").contains("Not saved") and quit(second)

    last = start()
    expect screen(last).contains("Best ★★★   2 words used")
    expect not press(last, page_down, "0 words used").contains("Not saved")
  })
}

test "a second copy doesn't save even if the first has done nothing, and has quit" with scenarios {
  at_home(() => {
    (first, second) = (start(), start())
    expect not quit(first)
    before = read_file(save)
    _ = press(second, "wheel ", "9 squares left")
    expect quit(second) and read_file(save) == before
  })
}

test "a copy that starts while the first is busy saving is still the second" with scenarios {
  set_time_limit(120s)
  at_home(() => {
    first = start()
    scenarios.set_disk_fault(:slow(10ms))
    first.type_text("wheel {ctrl_r}".repeat(10) + "jar ")
    scenarios.wait(Duration.from_ms(each(0..30) * 3))
    expect screen(start()).contains("Not saved")
    expect not press(first, "neat ", "No word fits").contains("Not saved")
  })
}

test "of two copies that start together, just one saves" with scenarios {
  at_home(() => {
    if each(true, false) { _ = quit(start()) }
    copies = ["1", each("1", "2")].map(number => start_command(number, has_terminal: true))
    for game in copies { _ = press(game, "?", "Hint: try") }
    scenarios.wait(3s)
    expect copies.count(game => screen(game).contains("Not saved")) == 1
  })
}

test "a kill or a power cut in the middle of play loses no more than the last key" with scenarios {
  at_home(() => {
    game = start()
    _ = press(game, "wheel curly neat", "That fits.")
    scenarios.set_disk_fault(:slow(10ms), optional: true)
    game.type_text(" ")
    scenarios.wait(Duration.from_ms(each(0..12) * 5))
    was_shown = screen(game).contains("You won")
    if each(true, false) { game.signal(:kill) } else { scenarios.power_loss() }

    shown = screen(start())
    expect shown.contains("Best ★★★   3 words")
      or (not was_shown and shown.contains("Best ☆☆☆   2 words"))
    expect not shown.contains("Not saved")
  })
}

test "a second copy doesn't take over from a first whose file was replaced by an identical one"
    with scenarios {
  at_home(() => {
    first = start()
    _ = press(first, "wheel curly ", "   4 squares left")
    replace_save(saved_text())
    scenarios.wait(2s)

    second = start("2")
    expect screen(second).contains("Not saved") and not screen(first).contains("Not saved")
    expect quit(second)
    _ = press(first, "neat ", "You won 3 stars!")
    expect not quit(first)
    expect screen(start()).contains(each("Garden 1   0 squares left", "Best ★★★"))
  })
}

test "a second copy doesn't take over from a first that's saving to a slow disk" with scenarios {
  at_home(() => {
    first = start()
    _ = press(first, "wheel curly neat", "That fits.")
    scenarios.set_disk_fault(:slow(300ms))
    first.type_text(" ")
    scenarios.wait(360ms)

    second = start()
    expect screen(second).contains("Not saved")
    _ = press(first, "{enter}beet ", "13 squares left")
    _ = press(second, "{ctrl_r}wheel ", "9 squares left")
    expect not quit(first) and quit(second)

    last = start()
    expect screen(last).contains("Garden 2   13 squares left")
    expect press(last, page_up, "Garden 1   0 squares left").contains("Best ★★★")
  })
}

// Plays in both copies, quits them, and looks at what was saved.
fn expect_only_the_first_saves(first: HostProcess, second: HostProcess) {
  _ = press(first, "{ctrl_r}wheel ", "9 squares left")
  _ = press(second, "?", "Hint: ")
  expect screen(second).contains("Not saved") and not screen(first).contains("Not saved")
  expect not quit(first) and quit(second)
  expect saved_text().contains(`"words":["WHEEL"],"is_full":false,"had_hint":false`)
}

test "the first copy keeps saving, at whatever moment of a slow save the second starts"
    with scenarios {
  set_time_limit(120s)
  at_home(() => {
    is_first_save = each(true, false)
    first = start_command("", has_terminal: true)
    if not is_first_save { _ = press(first, "", "Word bank") }
    scenarios.set_disk_fault(:slow(300ms))
    if not is_first_save { first.type_text("jar ") }
    scenarios.wait(30ms + 110ms * each(0..6))
    expect_only_the_first_saves(first, start())
  })
}

test "the first copy keeps saving, whatever took the file's place two seconds before the second"
    with scenarios {
  at_home(() => {
    first = start()
    _ = press(first, "jar ", "1 word used")
    latest = saved_text()
    match each(none, latest, `{"garden":2,"records":[]}`) {
      none => remove_file(save)
      some(contents) => replace_save(contents)
    }

    scenarios.wait(2s)
    second = start()
    write_file(save, latest)
    expect_only_the_first_saves(first, second)
  })
}

test "where there's no telling which copy was first, neither overwrites the other" with scenarios {
  set_time_limit(120s)
  at_home(() => {
    meddling = each(Meddling.nothing, :delete, :replace_with_copy)
    main_host().edit_disk(disk => disk.has_flock = meddling is not :nothing)
    first = start()
    _ = press(first, "wheel ", "9 squares left")
    var play = Meddled {}
    play.meddle(meddling)
    second = start()

    // They play at the same moment, and just one of them has its words saved.
    scenarios.set_disk_fault(:slow(300ms))
    first.type_text("curly ")
    second.type_text("{ctrl_r}jar ")
    scenarios.wait(5s)
    is_saved = [first, second].map(game => not screen(game).contains("Not saved"))
    expect is_saved == ["CURLY", "JAR"].map(word => saved_text().contains(word))
    expect is_saved.count(is_true => is_true) == 1
    expect [first, second].map(game => not quit(game)) == is_saved
  })
}
