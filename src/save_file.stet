// Reads the player's progress from its file, and keeps the file up to date.
//
// The copy of the program that saves holds a lock on the file itself, so it doesn't matter what
// name another copy knows it by. A save puts a new file in its place, and so may another program,
// so the lock has to follow the name.
import file_changes
import io
import json
import tasks
import ./progress { Progress }

// A copy that's saving looks this often for its new file, so as to lock it. The save itself may go
// on for much longer, since the folder is synced after the file has its name.
const lock_beat = 10ms

// A file that we didn't write is left alone for this long, so that a copy that did can lock it.
const time_to_lock_again = 100ms

// Another copy of the program has had the file, so this one never saves.
type SecondCopy {}

type Lock {
  // On a disk that has no locks this is only open, and only the file's contents keep copies apart.
  file: io.File? = none,
  is_second: Bool = false,
}

// Moves the lock to the file that now has this name, after a delay. Fails with SecondCopy if
// another copy has it, and with :changed if it's replaced meanwhile.
fn Lock.follow(edit self, path: Path, delay: Duration) {
  if @file is some(file) and is_at(file, path) { return }

  latest = io.open_to_write(path, create: false, durable: false)
  _ = tasks.sleep(delay)
  if not is_at(latest, path) { fail io.error(path, :changed) }
  latest.lock(0s) catch e {
    if e.reason is :busy {
      @is_second = true
      fail SecondCopy {}
    }

    if e.reason is not :unsupported { fail e }
  }

  @file = latest
}

// Returns whether we now have the lock. We can't if the file is missing or can't be opened. Fails
// with SecondCopy.
fn Lock.renew(edit self, path: Path) -> Bool {
  if @is_second { fail SecondCopy {} }
  @follow(path, time_to_lock_again) catch io.Error(_) { return false }
  true
}

fn is_at(file: io.File, path: Path) -> Bool {
  io.stat(path) is some(stat) and stat.is_same_file(file.stat())
}

// What we know of our own contents, which are the only ones that we may write over. Anything else
// in the file is someone else's, and may have stars that we don't.
type Known =
  // What we last wrote, or else read at the start. It's none if we've done neither.
  | ours(List<u8>?)
  // The last save worked, so these contents are ours and hold that progress.
  | saved(List<u8>, Progress)
  // A write failed, and we haven't yet seen whether it went through all the same.
  | in_doubt(earlier: List<u8>?, attempted: List<u8>)

fn Known.into_our_contents(take self) -> List<u8>? {
  match take self {
    :ours(contents) | :in_doubt(contents, _) => contents
    :saved(contents, _) => contents
  }
}

// The first contents that are read after a failed write tell us whether it went through.
fn Known.settle_doubt(edit self, found: List<u8>?) {
  if self is :in_doubt(earlier, attempted) {
    self = :ours(if found == attempted { found } else { earlier })
  }
}

// How the file stands to the progress that it should hold.
type Standing = missing | someone_elses | behind | up_to_date

fn Known.standing(self, found: List<u8>?, progress: Progress) -> Standing {
  contents = found else return :missing
  match self {
    :saved(ours, saved) if ours == contents => if saved == progress { :up_to_date } else { :behind }
    :ours(ours) | :in_doubt(ours, _) if ours == contents => :behind
    else => :someone_elses
  }
}

pub type SaveFile {
  // This is none if there's nowhere to save.
  path: Path? = none,
  lock: Lock = Lock {},
  known: Known = :ours(none),
  // Some save has worked in this run, so the screen hasn't said "Not saved" all along.
  has_ever_saved: Bool = false,
}

// The file is there, but it can't be read as a save.
pub data Unreadable { name: Text, why: Text }

// Returns the file and what it holds, and changes nothing. Fails with Unreadable.
pub fn open(path: Path) -> (SaveFile, Progress) {
  // If its folder can't be searched then it can't be written either, and play goes on.
  stat = io.stat(path) catch _ { none }
  if stat is none { return (SaveFile { path }, Progress.new()) }

  name = path.display()
  if stat?.kind != :file { fail Unreadable { name, why: "it isn't a file" } }

  contents = io.read(path) catch e { fail Unreadable { name, why: "{e.reason}" } }
  progress = json.decode_saved<Progress>(contents) catch e { fail Unreadable { name, why: "{e}" } }

  // If it's replaced as we wait, another copy is saving. `keep` tries again after other failures.
  var lock = Lock {}
  lock.follow(path, time_to_lock_again) catch e {
    if e is io.Error { reason: :changed, .. } { lock.is_second = true }
  }

  (SaveFile { path, lock, known: :ours(contents) }, progress)
}

pub fn SaveFile.nowhere() -> SaveFile { SaveFile {} }

// Returns whether the file holds the progress, having written it if need be. It reads the file
// every time, since anything may have happened to it.
pub fn SaveFile.keep(edit self, take progress: Progress) -> Bool {
  path = @path else return false
  @bring_up_to_date(path, progress) catch _ { return false }
  true
}

// Fails unless the file ends up holding the progress.
fn SaveFile.bring_up_to_date(edit self, path: Path, take progress: Progress) {
  // Even a file that has changed is locked, since it may be changed back.
  is_locked = @lock.renew(path)
  found = read_contents(path)
  @known.settle_doubt(found)
  match @known.standing(found, progress) {
    :up_to_date => {}
    :someone_elses => fail io.error(path, :changed)
    :behind if not is_locked => fail io.error(path, :busy)
    :behind | :missing => @save(path, found, progress)
  }
}

// Returns none if the file is missing.
fn read_contents(path: Path) -> List<u8>? {
  // Reading a named pipe would never end.
  if io.stat(path) is some(stat) and stat.kind != :file { fail io.error(path, :not_file) }

  file_changes.snapshot(path).bytes
}

// Puts the progress in place of what was found, and notes how far that got.
fn SaveFile.save(edit self, path: Path, found: List<u8>?, take progress: Progress) {
  // A save can be large, so the last one's progress is dropped first. Each way out sets `known`.
  earlier = replace(edit @known, :ours(none)).into_our_contents()
  contents = json.encode(progress).into_bytes()
  write_if_unchanged(edit @lock, path, found, contents) catch e {
    @known = :in_doubt(earlier, contents)

    // Read it at once, or a backup that's put back before the next try would pass for our own.
    left = read_contents(path)
    @known.settle_doubt(left)
    if left == contents { @lock.follow(path, 0s) }
    fail e
  }

  // The new file is ours, but it doesn't count as saved until we have its lock.
  @lock.follow(path, 0s) catch e {
    @known = :ours(contents)
    fail e
  }

  (@known, @has_ever_saved) = (:saved(contents, progress), true)
}

// Fails if the file has come to hold something other than what was found. It doesn't wait for
// another copy's write to end, or it might lock that copy's file.
fn write_if_unchanged(edit lock: Lock, path: Path, found: List<u8>?, contents: [u8]) {
  tasks.cancel_when_with(
    edit lock,
    () => io.update(path, wait: 0s, latest => {
      if latest is some(bytes) and found != bytes { fail io.error(path, :changed) }
      contents
    }),
    lent => while tasks.sleep(lock_beat) is :woke {
      lent.follow(path, 0s) catch _ {}
    },
  )
}

pub type Parting = quiet | with_command_to_come_back

// Saves for the last time, and decides whether the player needs the command to come back.
pub fn SaveFile.keep_on_leaving(edit self, take progress: Progress) -> Parting {
  garden = progress.garden
  if @keep(progress) { return :quiet }

  // With no file, garden 1 is where the player would start anyway. But unless the screen has said
  // "Not saved" all along, the command may be the only warning that they get.
  if garden > 1 or @exists() or @has_ever_saved { :with_command_to_come_back } else { :quiet }
}

fn SaveFile.exists(self) -> Bool {
  path = @path else return false
  io.exists(path) catch _ { false }
}
