// Runs copies of the real main on a simulated machine, which has a disk.
import file_details
import system
import extra/tui
import server/scenarios {
  HostProcess, becomes_true, main_host, read_file, remove_file, start_command, write_file,
}
import ./main
import /test/keys { ctrl_q }

pub const home = "/home/me"
pub const save = "/home/me/.wriggle"

// What another program may do to the file during play.
pub type Meddling = nothing | delete | overwrite | replace_with_copy

pub fn at_home(scene: fn()) {
  scenarios.run(
    main.main,
    autostart: false,
    settings: ["HOME={home}"],
    files: [("/home/me/notes", "")],
    scene,
  )
}

pub fn screen(game: HostProcess) -> Text {
  var pane = tui.Pane.new(80, 24, 0)
  _ = pane.push(game.terminal_output().bytes)
  pane.frame(0).text()
}

// Types the keys, and returns the screen once it has the expected text.
pub fn press(game: HostProcess, keys: Str, expected: Str) -> Text {
  game.type_text(keys)
  _ = becomes_true(3s, () => screen(game).contains(expected))
  expect screen(game).contains(expected)
  screen(game)
}

pub fn start(arguments: Str = "") -> HostProcess {
  game = start_command(arguments, has_terminal: true)
  _ = press(game, "", "Word bank")
  game
}

// Returns whether it printed the command to come back.
pub fn quit(game: HostProcess) -> Bool {
  game.type_text(ctrl_q)
  expect game.wait_for_exit(3s) == 0
  game.terminal_output().contains("To come back")
}

pub fn saved_text() -> Text { read_file(save) else panic("there's no save") }

// Another file takes the save's name, as it does after `mv`.
pub fn replace_save(contents: Str) {
  remove_file(save)
  write_file(save, contents)
}

pub fn Meddling.apply(self) {
  match self {
    :nothing => {}
    :delete => remove_file(save)
    :overwrite => write_file(save, "hello")
    :replace_with_copy => replace_save(saved_text())
  }
}

pub fn make_pipe(path: Path) {
  main_host().edit_disk(disk => with Fs, Disk, FileInfo, FileControl = edit disk {
    file_details.make_pipe(path, 0o600)
  })
}

pub fn make_link(target: Path, at: Path) {
  main_host().edit_disk(disk => with Fs, Disk, FileInfo, FileControl = edit disk {
    file_details.make_symlink(target, at)
  })
}

pub fn kind_of_save() -> system.FileKind? {
  main_host().edit_disk(disk => with Fs, Disk, FileInfo, FileControl = edit disk {
    file_details.metadata(save, follow: false)?.kind
  })
}
