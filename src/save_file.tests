// These tests use the file with no game, which is quick enough to try many orders of events.
import system { FakeDisk, FakeLog }

with Fs, Disk, FileInfo, FileControl = FakeDisk.new(), Log = FakeLog.new()

// There are few, so that a file often has contents that it has had before.
type Place = Int where 1 <= it <= 3

type Step =
  | keep(Place)
  | keep_until_sync_fails(Place, is_second_sync: Bool)
  | delete
  | put_there(Place)

fn progress_at(place: Place) -> Progress { Progress { ..Progress.new(), garden: place } }

fn contents_at(place: Place) -> List<u8> { json.encode(progress_at(place)).into_bytes() }

fn on_disk() -> List<u8>? { file_changes.snapshot("save").bytes }

test "only what the game last wrote is ever written over" (steps: List<Step>) {
  var (file, _) = open("save")
  var last_written: List<u8>? = none
  for step in steps {
    match step {
      :delete => io.remove("save")
      :put_there(place) => io.save("save", contents_at(place))
      :keep(place) | :keep_until_sync_fails(place, _) => {
        before = on_disk()
        if step is :keep_until_sync_fails(_, is_second_sync) {
          Disk.syncs_before_failure = if is_second_sync { 1 } else { 0 }
        }

        is_saved = file.keep(progress_at(place))
        Disk.syncs_before_failure = none

        if before is not none and before != last_written {
          expect not is_saved and on_disk() == before
          continue
        }

        expect is_saved or step is :keep_until_sync_fails(_, _)
        expect on_disk() == contents_at(place) or (not is_saved and on_disk() == before)
        last_written = on_disk() else last_written
      }
    }
  }
}
