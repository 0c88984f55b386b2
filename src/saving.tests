// What's saved, and what comes back, however the program ends.
import unix
import server/scenarios { read_file }
import ./machine { at_home, press, quit, save, saved_text, screen, start }
import /test/keys {
  backspace, ctrl_c, ctrl_g, ctrl_q, ctrl_r, ctrl_u, enter, escape, page_down, page_up, up,
}

test "a worm comes back after quitting, and what was typed doesn't" with scenarios {
  at_home(() => {
    first = start()
    expect not press(first, "wheel cu", "> CU_").contains("Not saved")
    expect not quit(first) and read_file(save) is not none

    second = start()
    expect screen(second)
      .contains(each("Garden 1   9 squares left", "1 word used, fewest 3", "> _"))
    _ = press(second, "curly neat ", "You won 3 stars!")
  })
}

test "a hint is remembered with no worm, however the program ends" with scenarios {
  at_home(() => {
    first = start()
    _ = press(first, "?wheel {backspace}{page_down}", "Garden 2")
    _ = press(first, page_up, "Garden 1")
    if each(none, unix.SignalKind.kill, :hup) is some(signal) {
      first.signal(signal)
    } else {
      _ = quit(first)
    }

    expect first.wait_for_exit(3s) is not none
    _ = press(start(), "wheel curly neat ", "You won 2 stars: this try had a hint.")
  })
}

test "a number starts in that garden, which is then where I left off" with scenarios {
  at_home(() => {
    first = start()
    _ = press(first, "wheel ", "9 squares left")
    expect not quit(first) and not quit(start("2"))

    last = start()
    expect screen(last).contains("Garden 2")
    _ = press(last, page_up, "Garden 1   9 squares left")
  })
}

test "a kill after a trip through the map loses no worm" with scenarios {
  at_home(() => {
    first = start()
    _ = press(first, "wheel curly neat {enter}beet quail ic{ctrl_g}", "worm waits")
    _ = press(first, "{up}{enter}", "Garden 1   0 squares left")
    first.signal(:kill)
    expect screen(start(each("2", "2 --save {save}"))).contains("Garden 2   8 squares left")
  })
}

test "the map opens where page keys have led, and that's where I left off" with scenarios {
  at_home(() => {
    game = start()
    _ = press(game, "{page_down.repeat(3)}{ctrl_g}", ">  4 ")
    _ = press(game, page_down, "> 24 ")
    _ = press(game, escape, "Garden 4 ")
    expect not quit(game)
    expect screen(start()).contains("Garden 4 ")
  })
}

test "the offer to undo a restart isn't saved" with scenarios {
  at_home(() => {
    first = start()
    _ = press(first, "wheel ", "9 squares left")
    _ = press(first, ctrl_r, "14 squares left")
    expect not quit(first)
    shown = press(start(), "{ctrl_u}a", "> A_")
    expect shown.contains("14 squares left") and not shown.contains("Ctrl-U")
  })
}

test "a worm that Ctrl-U brings back is saved at once, with its hint" with scenarios {
  at_home(() => {
    (hint, note) = each(("", "No hint yet"), ("?", "This try has had a hint"))
    first = start("22")
    _ = press(first, "{hint}pod leafy vine ", "3 words used")
    expect press(first, ctrl_r, "Ctrl-U").contains("0 words used")
    _ = press(first, ctrl_u, "3 words used")
    first.signal(:kill)

    shown = screen(start())
    expect shown.contains("Garden 22   36 squares left")
    expect shown.contains("3 words used") and shown.contains(note)
  })
}

test "a page key that's held is kept up with on a slow disk, however the program then ends"
    with scenarios {
  at_home(() => {
    game = start()
    scenarios.set_disk_fault(:slow(300ms))
    for _ in 0..30 {
      scenarios.wait(33ms)
      game.type_text(page_down)
    }

    scenarios.wait(5ms)  // Or a signal could overtake the last key.
    match each(0..4) {
      0 => game.type_text(ctrl_q)
      1 => game.type_text(ctrl_c)
      2 => game.signal(:hup)
      else => {
        scenarios.wait(1s)
        expect screen(game).contains("Garden 31")
        game.signal(:kill)
      }
    }

    expect game.wait_for_exit(1s) is not none
    expect saved_text() == `{"garden":31,"records":[]}`
  })
}

test "--save keeps its own file" with scenarios {
  at_home(() => {
    expect not quit(start("2 --save other"))
    expect read_file(save) is none
    expect screen(start("--save other")).contains("Garden 2")
  })
}

test "a kill or a power cut in the middle of play loses no more than the last key" with scenarios {
  at_home(() => {
    game = start()
    _ = press(game, "wheel curly neat", "That fits.")
    scenarios.set_disk_fault(:slow(10ms), optional: true)
    game.type_text(" ")
    scenarios.wait(Duration.from_ms(each(0..12) * 5))
    was_shown = screen(game).contains("You won")
    if each(true, false) { game.signal(:kill) } else { scenarios.power_loss() }

    shown = screen(start())
    expect shown.contains("Best ★★★   3 words")
      or (not was_shown and shown.contains("Best ☆☆☆   2 words"))
    expect not shown.contains("Not saved")
  })
}
