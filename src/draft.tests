import sim
import system { FakeDisk }

with Fs, Disk, FileInfo, FileControl = FakeDisk.new()

// It's slow enough to be synced several times on the way.
fn save_slowly() -> Doubt? {
  save(
    "bills.csv",
    (take draft) => for byte in "new".bytes {
      draft.add([byte])
      _ = tasks.sleep(time_between_syncs * 2)
    },
  ).doubt
}

test "whatever fails, the file is the old one or the new, and is the new if the save succeeded" {
  io.save("bills.csv", "old")
  var is_saved = false
  simulate(() => {
    doubt = save_slowly() catch _ { return }
    is_saved = doubt is none
  })

  Disk.restart(Sim.below(9))  // The power fails.
  expect Fs.files["bills.csv"] == "new".bytes
    or (not is_saved and Fs.files["bills.csv"] == "old".bytes)
}

test "a sync that fails on the way fails the save, and leaves no draft" {
  io.save("bills.csv", "old")
  Disk.sync_yielding.answer_next(:failed(:other))
  expect save_slowly() fails _
  expect io.read_text("bills.csv") == "old"
  expect io.list_names(".") == ["bills.csv"]
}

test "the draft is synced while it's written" {
  expect save_slowly() is none
  expect io.read_text("bills.csv") == "new"
  expect Disk.sync_yielding.calls.size > 3
}
