import io
import system { FakeDisk }
import ./draft
import ./itemize { Biller }
import ./reports { Shelf, Spares }
import ./samples

with Spares = Shelf {}, Fs, Disk, FileInfo, FileControl = FakeDisk.new()

// Returns the usage in many pieces, and leaves old bills on the disk.
fn usage_ending_with(last_row: Str) -> Pieces {
  rows = List.filled_by(40, i => "c{i},p,0,30")
  io.save("usage.csv", samples.usage_file(rows + [Text(last_row)]))
  io.save("bills.csv", "old")
  pieces.open("usage.csv", 30, 50) else panic("it's a file")
}

fn save_bills(file: Pieces) -> Tally {
  report = Report.bills(Biller(Map.of_pairs([("p", samples.three_tiers(:volume))]), 30))
  draft.save("bills.csv", "bills.csv", out => write(report, file, out))
}

test "the pieces are saved in order, however the cores take turns" {
  file = usage_ending_with("c40,p,0,30")
  var is_saved = false
  new = itemize.header + List.filled_by(41, i => "c{i},p,total,0,,0.00\n").join("")
  simulate(() => {
    _ = save_bills(file) catch _ { return }
    is_saved = true
  })

  expect Fs.files["bills.csv"] == new.bytes
    or (not is_saved and Fs.files["bills.csv"] == "old".bytes)
}

test "good usage is saved" {
  _ = save_bills(usage_ending_with("z,p,1,30"))
  expect io.read_text("bills.csv").lines()[40..]
    == ["c39,p,total,0,,0.00", "z,p,allowance,1,0.00,0.00", "z,p,total,1,,0.00"]
}

test "a mistake in the last piece saves nothing" {
  file = usage_ending_with(each("c0,p,1,1", "z,gold,1,1", "z,p,1,31"))
  expect save_bills(file) fails _
  expect io.read_text("bills.csv") == "old"
  expect io.list_names(".") == ["bills.csv", "usage.csv"]
}

test "usage that changes meanwhile saves nothing" {
  file = usage_ending_with("z,p,1,1")
  io.open_to_write("usage.csv").add("late,p,1,1\n")
  expect save_bills(file) fails io.Error { reason: :changed, .. }
  expect io.read_text("bills.csv") == "old"
}
