// Saves a file all or nothing, by the same steps as `io.save_with`. But the disk works while the
// file is still being written, so the last sync has little left to do. And a failure always means
// that the old file is still there.
import file_details
import io
import system { FileId, FsError, OpenFile }
import tasks
import unix { FileInfo }
import ./dead_drafts

const time_between_syncs = 20ms

// Trouble that came too late to be sure of keeping the old file.
pub type Doubt = maybe_not_durable(FsError) | maybe_replaced(FsError)

pub data Saved<R> { result: R, doubt: Doubt? }

// A file's new contents, as far as they've been written.
pub type Draft { file: FileId, size: Size = 0 }

// This is also where the syncs get their turn, and where a save that has been canceled stops.
pub fn Draft.add(edit self, bytes: [u8]) {
  if not tasks.yield_now() { fail FsError.canceled }
  @file.write_at(@size, bytes)
  @size += bytes.size
}

// `fill` writes the new contents. `path` must be a regular file or a free name, and not a link.
pub fn save<R: Owned, E>(path: Path, fill: fn(take Draft) -> R fails E) -> Saved<R> {
  // Rule 10. A failure is taken to mean that the old file is still there.
  claim if fails { publish never returned _ }

  check_path(path)
  name = path.name() else fail FsError.invalid
  folder = match Disk.open_to_change(:path(path)) {
    :ok(opened) => opened
    :failed(reason) => fail reason
  }

  draft = match Disk.draft(folder, name.bytes, :writable, none) {
    :ok(opened) => opened
    :failed(reason) => fail reason
  }

  dead_drafts.remove(path, folder, draft)
  result = fill_and_sync(draft.id(), fill) catch e {
    discard(draft)
    fail e
  }

  Saved { result, doubt: publish(draft, path) }
}

data GivenUp {}

// Starts a save and gives it up, so that a path which `io` refuses is refused here too.
fn check_path(path: Path) {
  io.save_with(path, _ => fail GivenUp {}) catch GivenUp(_) {}
}

fn discard(draft: OpenFile) {
  _ = Disk.unlink(draft)
  _ = Disk.close(draft)
}

// Gives the draft the file's name, and makes that durable.
fn publish(draft: OpenFile, path: Path) -> Doubt? {
  claim if fails { Disk.publish never returned :done }
  claim if succeeds and result is none { Disk.publish returned :done and io.sync_parent returned _ }

  drafted = file_details.metadata_of(draft) catch e {
    discard(draft)
    fail e.reason
  }

  reason: FsError = match Disk.publish(draft, false, false) {
    :done => {
      tasks.uncanceled(forever, () => io.sync_parent(path)) catch e {
        return :maybe_not_durable(e.reason)
      }

      return none
    }
    :failed(reason) => reason
    else => :canceled
  }

  // A rename that seems to have failed may have been made, so look at what has the name.
  discard(draft)
  match FileInfo.stat(:path(path), false) {
    :ok(named) if named.is_same_file(drafted) => :maybe_not_durable(reason)
    :ok(_) | :failed(:missing) => fail reason
    :failed(_) => :maybe_replaced(reason)
  }
}

fn fill_and_sync<R: Owned, E>(draft: FileId, fill: fn(take Draft) -> R fails E) -> R {
  (result, _) = tasks.all(
    () => {
      filled = fill(Draft { file: draft })
      tasks.cancel_siblings()
      filled
    },
    // A sync is never abandoned, so that its failure can't be missed.
    () => while tasks.sleep(time_between_syncs) is :woke {
      tasks.uncanceled(forever, () => sync(draft, false))
    },
  )

  sync(draft, true)

  // A signal that came as the sync ended only cancels this task at its next wait.
  if tasks.sleep(0s) is not :woke { fail FsError.canceled }
  result
}

fn sync(draft: FileId, whole: Bool) {
  match Disk.sync_yielding(draft, whole) {
    :done => {}
    :failed(reason) => fail reason
    else => fail FsError.canceled
  }
}
