// Reads the player's progress from its file, and keeps the file up to date.
//
// The copy of the program that saves holds a lock on the file itself, so it doesn't matter what
// name another copy knows it by. A save puts a new file in its place, and so may another program,
// so the lock has to follow the name.
import file_changes
import io
import json
import tasks
import ./progress { Progress }

// A copy that's saving looks this often for its new file, so as to lock it. The save itself may go
// on for much longer, since the folder is synced after the file has its name.
const lock_beat = 10ms

// A file that we didn't write is left alone for this long, so that a copy that did can lock it.
const time_to_lock_again = 100ms

type Lock {
  // On a disk that has no locks this is only open, and `look` alone keeps copies apart.
  file: io.File? = none,
  // Another copy had the file, so this one never saves.
  is_second: Bool = false,
}

// Moves the lock to the file that now has this name, after a delay. Fails with :busy if another
// copy has it, and with :changed if it's replaced meanwhile.
fn Lock.follow(edit self, path: Path, delay: Duration) {
  if @file is some(file) and is_at(file, path) { return }

  latest = io.open_to_write(path, create: false, durable: false)
  _ = tasks.sleep(delay)
  if not is_at(latest, path) { fail io.error(path, :changed) }
  latest.lock(0s) catch e {
    if e.reason is :busy { @is_second = true }
    if e.reason is not :unsupported { fail e }
  }

  @file = latest
}

fn is_at(file: io.File, path: Path) -> Bool {
  io.stat(path) is some(stat) and stat.is_same_file(file.stat())
}

pub type SaveFile {
  // This is none if there's nowhere to save.
  path: Path? = none,
  lock: Lock = Lock {},
  // What we last wrote, or else read at the start. Anything else in the file is someone else's.
  ours: List<u8>? = none,
  // A write that fails may yet have gone through. This has its contents until we've seen which.
  attempted: List<u8>? = none,
  // What the last write saved, unless it failed.
  saved: Progress? = none,
  // Some write has worked in this run.
  pub readonly has_saved: Bool = false,
}

// The file is there, but it can't be read as a save.
pub data Unreadable { name: Text, why: Text }

// Returns the file and what it holds, and changes nothing. Fails with Unreadable.
pub fn open(path: Path) -> (SaveFile, Progress) {
  // If its folder can't be searched then it can't be written either, and play goes on.
  stat = io.stat(path) catch _ { none }
  if stat is none { return (SaveFile { path }, Progress.new()) }

  name = path.display()
  if stat?.kind != :file { fail Unreadable { name, why: "it isn't a file" } }

  contents = io.read(path) catch e { fail Unreadable { name, why: "{e.reason}" } }
  progress = json.decode_saved<Progress>(contents) catch e { fail Unreadable { name, why: "{e}" } }

  // If it's replaced as we wait, another copy is saving. `keep` tries again after other failures.
  var lock = Lock {}
  lock.follow(path, time_to_lock_again) catch e {
    if e.reason is :changed { lock.is_second = true }
  }

  (SaveFile { path, lock, ours: contents }, progress)
}

pub fn SaveFile.nowhere() -> SaveFile { SaveFile {} }

// Returns whether the file holds the progress, having written it if need be. It looks at the file
// every time, since anything may have happened to it.
pub fn SaveFile.keep(edit self, take progress: Progress) -> Bool {
  path = @path else return false
  if @lock.is_second { return false }

  // Even a file that has changed is locked, since it may be changed back.
  var is_locked = true
  @lock.follow(path, time_to_lock_again) catch _ { is_locked = false }
  if @lock.is_second { return false }

  found = @look(path) catch _ { return false }
  if found is not none and @saved == progress { return true }
  if found is not none and not is_locked { return false }

  @saved = none
  @replace(path, found, json.encode(progress).into_bytes()) catch _ { return false }
  (@saved, @has_saved) = (progress, true)
  true
}

// Returns what the file holds, or none if it's missing. Fails for one that someone else has
// written, since it may have stars that we don't.
fn SaveFile.look(edit self, path: Path) -> List<u8>? {
  // Reading a named pipe would never end.
  if io.stat(path) is some(stat) and stat.kind != :file { fail io.error(path, :not_file) }

  found = file_changes.snapshot(path).bytes
  if @attempted.take() is some(contents) and found == contents { @ours = contents }
  if found is not none and found != @ours { fail io.error(path, :changed) }
  found
}

fn SaveFile.replace(edit self, path: Path, found: List<u8>?, contents: [u8]) {
  write(edit @lock, path, found, contents) catch e {
    // Look at once, or a backup that's put back before the next try would pass for our own.
    @attempted = contents
    if @look(path) == contents { @lock.follow(path, 0s) }
    fail e
  }

  @ours = contents
  @lock.follow(path, 0s)
}

// Fails if the file has come to hold something other than what was found. It doesn't wait for
// another copy's write to end, or it might lock that copy's file.
fn write(edit lock: Lock, path: Path, found: List<u8>?, contents: [u8]) {
  tasks.cancel_when_with(
    edit lock,
    () => io.update(path, wait: 0s, latest => {
      if latest is some(bytes) and found != bytes { fail io.error(path, :changed) }
      contents
    }),
    lent => while tasks.sleep(lock_beat) is :woke {
      lent.follow(path, 0s) catch _ {}
    },
  )
}

pub fn SaveFile.exists(self) -> Bool {
  path = @path else return false
  io.exists(path) catch _ { false }
}
