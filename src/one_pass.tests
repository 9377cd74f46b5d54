import io
import sim
import sockets
import system { FakeDisk }
import ./compare { Proposal }
import ./held
import ./itemize { Biller }
import ./mistakes { BadLine }
import ./output
import ./prices { PriceList }
import ./reports { Shelf, Spares }
import ./samples

with Signals = sockets.FakeSignals.new()
with Spares = Shelf {}, Fs, Disk, FileInfo, FileControl = FakeDisk.new()

// Returns the usage in many pieces, and leaves old bills on the disk.
fn in_pieces(rows: [Text], piece_bytes: Int = 50) -> Pieces {
  io.save("usage.csv", samples.usage_file(rows))
  io.save("bills.csv", "old")
  pieces.open("usage.csv", 30, piece_bytes) else panic("it's a file")
}

fn good_rows(count: Int) -> List<Text> { List.filled_by(count, i => "c{i},p,0,30") }

fn usage_ending_with(last_row: Str) -> Pieces { in_pieces(good_rows(40) + [Text(last_row)]) }

fn save_bills(file: Pieces) -> draft.Saved<Tally> {
  report = Report.bills(Biller(samples.price_list([("p", samples.three_tiers(:volume))]), 30))
  draft.save("bills.csv", out => write(report, file, out))
}

fn expect_nothing_saved() {
  expect io.read_text("bills.csv") == "old"
  expect io.list_names(".") == ["bills.csv", "usage.csv"]
}

test "the pieces are saved in order, however the cores take turns" {
  file = usage_ending_with("c40,p,0,30")
  var is_saved = false
  new = itemize.header + List.filled_by(41, i => "c{i},p,total,0,,0.00\n").join("")
  simulate(() => {
    saved = save_bills(file) catch _ { return }
    is_saved = saved.doubt is none
  })

  expect Fs.files["bills.csv"] == new.bytes
    or (not is_saved and Fs.files["bills.csv"] == "old".bytes)
}

test "good usage is saved" {
  _ = save_bills(usage_ending_with("z,p,1,30"))
  expect io.read_text("bills.csv").lines()[40..]
    == ["c39,p,total,0,,0.00", "z,p,allowance,1,0.00,0.00", "z,p,total,1,,0.00"]
}

test "a mistake in the last piece saves nothing" {
  file = usage_ending_with(each("c0,p,1,1", "z,gold,1,1", "z,p,1,31"))
  expect save_bills(file) fails _
  expect_nothing_saved()
}

test "usage that changes meanwhile saves nothing" {
  file = usage_ending_with("z,p,1,1")
  io.open_to_write("usage.csv").add("late,p,1,1\n")
  expect save_bills(file) fails io.Error { reason: :changed, .. }
  expect_nothing_saved()
}

test "a mistake on any line saves nothing" {
  var rows = good_rows(12)
  rows[each(0..12)] = each("z,gold,1,1", "z,p,1,31", "z,p,1", "\"z,p,1,1", "z\",p,1,1")
  expect save_bills(in_pieces(rows)) fails _
  expect_nothing_saved()
}

test "a customer on any two lines saves nothing, even if one has quotes" {
  var rows = good_rows(10)
  later = each(1..10)
  earlier = each(0..later)
  rows[later] = each("c{earlier},p,1,1", "\"c{earlier}\",p,1,1")
  if earlier + 1 < later {
    expect save_bills(in_pieces(rows)) fails repeats.RepeatedCustomer { .. }
  } else {
    expect save_bills(in_pieces(rows)) fails BadLine { mistake: :plan_twice(_), .. }
  }

  expect_nothing_saved()
}

test "one pass saves what holding the usage would, wherever it's cut" (size: u8) {
  rows = List.filled_by(Sim.below(30), i => {
    plan = samples.plan_names[Sim.below(3)]
    "c{i},{plan},{samples.any_number(1_000_000_000)},{1 + Sim.below(30)}"
  })

  (current, proposed) = (samples.any_price_list(), samples.any_price_list())
  trace((rows, current, proposed))
  expect_same_as_held(in_pieces(rows, 1 + Int(size)), current, proposed)
}

fn expect_same_as_held(file: Pieces, current: PriceList, proposed: PriceList) {
  for report in [Report.bills(Biller(current, 30)), :comparison(Proposal(current, proposed, 30))] {
    saved = draft.save("bills.csv", out => write(report, file, out))
    batches = held.read_usage("usage.csv", pieces.open("usage.csv", 30), 30)
    expect saved == draft.Saved { result: output.write(report, batches, "held.csv"), doubt: none }
    expect io.read_text("bills.csv") == io.read_text("held.csv")
  }
}

test "one pass saves what holding the usage would, for customers who change plans" (size: u8) {
  rows = samples.any_parts(Sim.below(60))
  (current, proposed) = (samples.any_price_list(), samples.any_price_list())
  trace((rows, current, proposed))
  expect_same_as_held(in_pieces(rows, 700 + Int(size)), current, proposed)
}

test "a customer who's in two pieces isn't billed twice" {
  report = Report.bills(
    Biller(
      samples.price_list(["p", "q"].map(name => (Text(name), samples.three_tiers(:volume)))),
      30,
    )
  )
  file = in_pieces(["a,p,1,1", "\n".repeat(100), "a,q,1,1"])
  expect draft.save("bills.csv", out => write(report, file, out)) fails repeats.RepeatedCustomer {
    ..,
  }

  expect_nothing_saved()
}
