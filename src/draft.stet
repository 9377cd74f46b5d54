// Saves a file all or nothing, by the same steps as `io.save_with`. The difference is that the disk
// works while the file is still being written, and so the last sync has little left to do.
import io
import system { FileId }
import tasks

const time_between_syncs = 20ms

pub data NotSaved {}

// The last part of a path, or none if it has a backslash, which is a separator on Windows.
pub fn last_name(path: [u8]) -> List<u8>? {
  name = path.cut_last('/').1 else path
  if name.has('\\') { none } else { copy name }
}

// `fill` writes the new contents. `name` is the path's `last_name`.
pub fn save<R: Owned, E>(path: Path, name: [u8], fill: fn(FileId) -> R fails E) -> R {
  // Rule 13. A failure is taken to mean that the old file is still there.
  claim if fails { publish never returned _ }

  check_path(path)
  :ok(folder) = Disk.open_to_change(:path(path)) else fail NotSaved {}
  :ok(draft) = Disk.draft(folder, name, :writable, none) else fail NotSaved {}
  result = fill_and_sync(draft.id(), fill) catch e {
    _ = Disk.unlink(draft)
    fail e
  }

  publish(draft)
  sync_whole(folder.id())
  result
}

// Starts a save and gives it up, so that a path which `io` refuses is refused here too.
fn check_path(path: Path) {
  io.save_with(path, _ => fail NotSaved {}) catch NotSaved(_) {}
}

fn publish(draft: system.OpenFile) {
  if Disk.publish(draft, false, false) is not :done {
    _ = Disk.unlink(draft)
    fail NotSaved {}
  }
}

fn fill_and_sync<R: Owned, E>(draft: FileId, fill: fn(FileId) -> R fails E) -> R {
  (result, _) = tasks.all(
    () => {
      filled = fill(draft)
      tasks.cancel_siblings()
      filled
    },
    // A sync is never abandoned, so that its failure can't be missed.
    () => while tasks.sleep(time_between_syncs) is :woke {
      if tasks.uncanceled(forever, () => Disk.sync_yielding(draft, false)) is not :done {
        fail NotSaved {}
      }
    },
  )

  sync_whole(draft)
  result
}

fn sync_whole(file: FileId) {
  if Disk.sync(file, true) is not :done { fail NotSaved {} }
}
