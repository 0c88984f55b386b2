// Two copies of the program have the same save file.
import server/scenarios {
  HostProcess, main_host, read_file, remove_file, start_command, write_file,
}
import ./machine {
  Meddling, at_home, home, kind_of_save, make_link, press, quit, replace_save, save, saved_text,
  screen, start,
}
import /test/keys { backspace, ctrl_g, ctrl_r, enter, page_down, page_up }

// Plays in both copies, quits them, and looks at what was saved.
fn expect_only_the_first_saves(first: HostProcess, second: HostProcess) {
  _ = press(first, "{ctrl_r}wheel ", "9 squares left")
  _ = press(second, "?", "Hint: ")
  expect screen(second).contains("Not saved") and not screen(first).contains("Not saved")
  expect not quit(first) and quit(second)
  expect saved_text().contains(`"words":["WHEEL"],"is_full":false,"had_hint":false`)
}

test "a second copy reads the file, and never saves" with scenarios {
  at_home(() => {
    first = start()
    _ = press(first, "wheel curly neat ", "You won 3 stars!")

    second = start(each("2", "2 --save /home/me/../me/.wriggle"))
    expect screen(second).contains("Not saved")
    expect press(second, ctrl_g, "1 ★★★").contains("Not saved")
    _ = press(second, "{enter}beet {page_up}", "Best ★★★")
    expect not press(first, backspace, "> NEAT_").contains("Not saved")
    expect not quit(first)
    scenarios.wait(5s)
    expect press(second, page_down, "Garden 2").contains("Not saved") and quit(second)

    last = start()
    expect screen(last).contains("Best ★★★   2 words used")
    expect not press(last, page_down, "0 words used").contains("Not saved")
  })
}

test "a second copy doesn't save even if the first has done nothing, and has quit" with scenarios {
  at_home(() => {
    (first, second) = (start(), start())
    expect not quit(first)
    before = read_file(save)
    _ = press(second, "wheel ", "9 squares left")
    expect quit(second) and read_file(save) == before
  })
}

test "a save that's reached by a link is written through it, and locked under both names"
    with scenarios {
  at_home(() => {
    earlier = start("--save {home}/real")
    _ = press(earlier, "wheel ", "9 squares left")
    expect not quit(earlier)
    make_link("real", save)

    first = start()
    _ = press(first, "curly ", "   4 squares left")
    second = start("--save {home}/real")
    expect screen(second).contains("   4 squares left") and screen(second).contains("Not saved")
    expect not quit(first) and quit(second)
    expect kind_of_save() == :link
    expect read_file("{home}/real") is some(text) and text.contains(`["WHEEL","CURLY"]`)
  })
}

test "of two copies that start together, just one saves" with scenarios {
  at_home(() => {
    if each(true, false) { _ = quit(start()) }
    copies = ["1", each("1", "2")].map(number => start_command(number, has_terminal: true))
    for game in copies { _ = press(game, "?", "Hint: try") }
    scenarios.wait(3s)
    expect copies.count(game => screen(game).contains("Not saved")) == 1
  })
}

test "a copy that starts while the first is busy saving is still the second" with scenarios {
  set_time_limit(120s)
  at_home(() => {
    first = start()
    scenarios.set_disk_fault(:slow(10ms))
    first.type_text("wheel {ctrl_r}".repeat(10) + "jar ")
    scenarios.wait(Duration.from_ms(each(0..30) * 3))
    expect screen(start()).contains("Not saved")
    expect not press(first, "neat ", "No word fits").contains("Not saved")
  })
}

test "a second copy doesn't take over from a first that's saving to a slow disk" with scenarios {
  at_home(() => {
    first = start()
    _ = press(first, "wheel curly neat", "That fits.")
    scenarios.set_disk_fault(:slow(300ms))
    first.type_text(" ")
    scenarios.wait(360ms)

    second = start()
    expect screen(second).contains("Not saved")
    _ = press(first, "{enter}beet ", "13 squares left")
    _ = press(second, "{ctrl_r}wheel ", "9 squares left")
    expect not quit(first) and quit(second)

    last = start()
    expect screen(last).contains("Garden 2   13 squares left")
    expect press(last, page_up, "Garden 1   0 squares left").contains("Best ★★★")
  })
}

test "the first copy keeps saving, at whatever moment of a slow save the second starts"
    with scenarios {
  set_time_limit(120s)
  at_home(() => {
    is_first_save = each(true, false)
    first = start_command("", has_terminal: true)
    if not is_first_save { _ = press(first, "", "Word bank") }
    scenarios.set_disk_fault(:slow(300ms))
    if not is_first_save { first.type_text("jar ") }
    scenarios.wait(30ms + 110ms * each(0..6))
    expect_only_the_first_saves(first, start())
  })
}

test "a second copy doesn't take over from a first whose file was replaced by an identical one"
    with scenarios {
  at_home(() => {
    first = start()
    _ = press(first, "wheel curly ", "   4 squares left")
    replace_save(saved_text())
    scenarios.wait(2s)

    second = start("2")
    expect screen(second).contains("Not saved") and not screen(first).contains("Not saved")
    expect quit(second)
    _ = press(first, "neat ", "You won 3 stars!")
    expect not quit(first)
    expect screen(start()).contains(each("Garden 1   0 squares left", "Best ★★★"))
  })
}

test "the first copy keeps saving, whatever took the file's place two seconds before the second"
    with scenarios {
  at_home(() => {
    first = start()
    _ = press(first, "jar ", "1 word used")
    latest = saved_text()
    match each(none, latest, `{"garden":2,"records":[]}`) {
      none => remove_file(save)
      some(contents) => replace_save(contents)
    }

    scenarios.wait(2s)
    second = start()
    write_file(save, latest)
    expect_only_the_first_saves(first, second)
  })
}

test "where there's no telling which copy was first, neither overwrites the other" with scenarios {
  set_time_limit(120s)
  at_home(() => {
    meddling = each(Meddling.nothing, :delete, :replace_with_copy)
    main_host().edit_disk(disk => disk.has_flock = meddling is not :nothing)
    first = start()
    _ = press(first, "wheel ", "9 squares left")
    meddling.apply()
    second = start()

    // They play at the same moment, and just one of them has its words saved.
    scenarios.set_disk_fault(:slow(300ms))
    first.type_text("curly ")
    second.type_text("{ctrl_r}jar ")
    scenarios.wait(5s)
    is_saved = [first, second].map(game => not screen(game).contains("Not saved"))
    expect is_saved == ["CURLY", "JAR"].map(word => saved_text().contains(word))
    expect is_saved.count(is_true => is_true) == 1
    expect [first, second].map(game => not quit(game)) == is_saved
  })
}
