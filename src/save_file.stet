// Reads the player's progress from its file, and keeps the file up to date.
//
// The copy of the program that saves holds a lock on the file itself, so it doesn't matter what
// name another copy knows it by. Each save puts a new file in its place, which is then locked in
// turn.
import file_changes
import io
import json
import tasks
import ./progress { Progress }

// A copy that's starting leaves the lock alone for this long, since one that has just saved may be
// about to take it. Should it still win that race, the two only swap roles.
const time_to_lock_again = 100ms

pub type SaveFile {
  // This is none if there's nowhere to save.
  path: Path? = none,
  // Another copy had the file, so this one never saves.
  is_second: Bool = false,
  locked: io.File? = none,
  // What we last wrote, or else read at the start. Anything else in the file is someone else's.
  ours: List<u8>? = none,
  // A write that fails may yet have gone through. This has its contents until we've seen which.
  attempted: List<u8>? = none,
  // What the last write saved, unless it failed.
  saved: Progress? = none,
  // Some write has worked in this run.
  pub readonly has_saved: Bool = false,
}

// The file is there, but it can't be read as a save.
pub data Unreadable { name: Text, why: Text }

// Returns the file and what it holds, and changes nothing. Fails with Unreadable.
pub fn open(path: Path) -> (SaveFile, Progress) {
  // If its folder can't be searched then it can't be written either, and play goes on.
  stat = io.stat(path) catch _ { none }
  if stat is none { return (SaveFile { path }, Progress.new()) }

  name = path.display()
  if stat?.kind != :file { fail Unreadable { name, why: "it isn't a file" } }

  contents = io.read(path) catch e { fail Unreadable { name, why: "{e.reason}" } }
  progress = json.decode_saved<Progress>(contents) catch e { fail Unreadable { name, why: "{e}" } }

  var save_file = SaveFile { path, ours: contents }
  save_file.lock_at_start(path) catch _ {}  // Each save tries again, and fails if it can't.
  (save_file, progress)
}

fn open_to_lock(path: Path) -> io.File { io.open_to_write(path, create: false, durable: false) }

fn SaveFile.lock_at_start(edit self, path: Path) {
  file = open_to_lock(path)
  _ = tasks.sleep(time_to_lock_again)
  if is_at(file, path) { @lock(file) } else { @is_second = true }
}

fn is_at(file: io.File, path: Path) -> Bool {
  io.stat(path) is some(stat) and stat.is_same_file(file.stat())
}

// A disk that has no locks is still saved to, with just the check in `replace` to keep copies
// apart.
fn SaveFile.lock(edit self, take file: io.File) {
  file.lock(0s) catch e {
    match e.reason {
      :busy => @is_second = true
      :unsupported => {}
      else => fail e
    }

    return
  }

  @locked = file
}

fn SaveFile.lock_latest(edit self, path: Path) {
  if @locked is some(file) and is_at(file, path) { return }
  @lock(open_to_lock(path))
}

pub fn SaveFile.nowhere() -> SaveFile { SaveFile {} }

// Returns whether the file holds the progress, having written it if need be. It looks at the file
// every time, since anything may have happened to it.
pub fn SaveFile.keep(edit self, take progress: Progress) -> Bool {
  path = @path else return false
  if @is_second { return false }
  found = @look(path) catch _ { return false }
  if found.bytes is not none and @saved == progress { return true }

  @saved = none
  @replace(path, found, json.encode(progress).into_bytes()) catch _ { return false }
  @saved = progress
  true
}

// Fails for a file that someone else has written, since it may have stars that we don't.
fn SaveFile.look(edit self, path: Path) -> file_changes.Snapshot {
  // Reading a named pipe would never end.
  if io.stat(path) is some(stat) and stat.kind != :file { fail io.error(path, :not_file) }

  found = file_changes.snapshot(path)
  if @attempted.take() is some(contents) and found.bytes == contents { @ours = contents }
  if found.bytes is not none and found.bytes != @ours { fail io.error(path, :changed) }
  found
}

fn SaveFile.replace(edit self, path: Path, found: file_changes.Snapshot, contents: [u8]) {
  if found.bytes is not none {
    @lock_latest(path)
    if @is_second { fail io.error(path, :busy) }
  }

  found.replace_if_unchanged(path, contents) catch e {
    // Look at once, or a backup that's put back before the next try would pass for our own.
    @attempted = contents
    _ = @look(path)
    fail e
  }

  (@ours, @has_saved) = (contents, true)
  @lock_latest(path)
}

pub fn SaveFile.exists(self) -> Bool {
  path = @path else return false
  io.exists(path) catch _ { false }
}
