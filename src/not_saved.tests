// A file that can't be read or written, and the command to come back.
import server/scenarios { becomes_true, main_host, read_file, remove_file, run_command, write_file }
import ./machine { at_home, home, press, quit, save, screen, start }
import /test/keys { enter, page_up }

test "a file that isn't a save is named, and left as it was" with scenarios {
  at_home(() => {
    contents = each(
      "hello",
      "",
      `{}`,
      `{"garden":1,"records":[[1,{"words":["WHE`,
      `{"garden":0,"records":[]}`,
      `{"garden":1,"records":[[1,{"words":[],"is_full":false,"had_hint":false,"best":4}]]}`,
      `{"garden":1,"records":[],"from\na later version":1}`,
    )

    write_file(save, contents)
    ended = run_command("", has_terminal: true)
    expect ended.exit_code == 1 and read_file(save) == contents
    expect ended.stderr.lines().size == 1 and ended.stderr.contains(save)
  })
}

test "a folder isn't a save" with scenarios {
  at_home(() => {
    ended = run_command("--save {home}", has_terminal: true)
    expect ended.exit_code == 1 and ended.stderr.contains(home)
  })
}

test "play goes on if the file can't be written" with scenarios {
  at_home(() => {
    main_host().edit_disk(disk => disk.denied = ["/home/me"])
    game = start("--save {each("/home/me/save", "/nowhere/save")}")
    expect screen(game).contains("Not saved")
    expect press(game, "wheel curly neat ", "You won 3 stars!").contains("Not saved")
    _ = press(game, enter, "Garden 2")
    expect quit(game) and game.terminal_output().contains("run: wriggle 2")
  })
}

test "saving starts again by itself once the disk has room" with scenarios {
  at_home(() => {
    game = start()
    main_host().edit_disk(disk => disk.free_bytes = 0)
    _ = press(game, "wheel ", "Not saved")
    main_host().edit_disk(disk => disk.free_bytes = 1_000_000)
    expect becomes_true(3s, () => not screen(game).contains("Not saved"))
    game.signal(:kill)
    expect screen(start()).contains("9 squares left")
  })
}

test "leaving garden 1 unsaved says how to come back, if the file has another place"
    with scenarios {
  at_home(() => {
    game = start("2")
    main_host().edit_disk(disk => disk.free_bytes = 0)
    _ = press(game, page_up, "Not saved")
    expect quit(game) and game.terminal_output().contains("run: wriggle 1")
  })
}

test "leaving garden 1 says how to come back, if the file is gone and can't be written again"
    with scenarios {
  at_home(() => {
    game = start()
    _ = press(game, "wheel curly neat ", "You won 3 stars!")
    remove_file(save)
    main_host().edit_disk(disk => disk.free_bytes = 0)
    expect quit(game) and game.terminal_output().contains("run: wriggle 1")
  })
}
