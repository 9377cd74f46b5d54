import sim
import ./cells
import ./samples { describe, read_rows }

// Makes a customer of each row, even if its name is the last one's.
pub fn unjoined(take rows: Rows) -> Batch {
  Batch { customers: rows.list, text: rows.text, plans: rows.plans, marks: rows.marks }
}

// Every name has the same hash here, so only their bytes can tell them apart.
fn joined_batch(rows: [Text]) -> Batch {
  var batch = Batch()
  _ = batch.join_parts_by(read_rows(samples.usage_file(rows), 30, 100_000)[0], 30, _ => 0)
  batch
}

test "a customer's parts become one row, and keep their lines when it's packed" {
  batch = joined_batch([
    "a,p,1,10",
    "\"a\",q,2,20",
    "b,p,3,30",
    "c,q,999999999999,1\n",
    "c,r,0,2",
    "c,p,1,3",
    "d,p,4,1",
    "d,q,5,1",
    "e,p,6,30",
  ])

  expect describe([batch]) == [
    "2: a|q|3|30 (2: p|1|10) (3: q|2|20)",
    "4: b|p|3|30",
    "5: c|p|1000000000000|6 (5: q|999999999999|1) (7: r|0|2) (8: p|1|3)",
    "9: d|q|9|2 (9: p|4|1) (10: q|5|1)",
    "11: e|p|6|30",
  ]

  expect describe([batch.pack().unpacked()]) == describe([batch])
}

test "rows are joined only if every byte of their names is the same" {
  for size in 1..70 {
    name = "n".repeat(size)
    expect joined_batch(["{name},p,1,1", "{name},q,1,1"]).customers.size == 1
    for other in List.filled_by(size + 1, at => "{name[..at]}x{name[min(at + 1, size)..]}") {
      expect joined_batch(["{name},p,1,1", "{other},q,1,1", "{name},r,1,1"]).customers.size == 3
    }
  }
}

test "the first part that makes a mistake is reported" {
  (row, mistake) = each(
    ("a,p,1,1", mistakes.Mistake.plan_twice(4)),
    ("a,q,1000000000000,30", :plan_twice(5)),
    ("a,r,1,11", :too_many_days(30)),
    ("a,r,1000000000000,11", :too_many_days(30)),
    ("a,r,999999999999,10", :too_many_units),
  )

  rows: List<Text> = ["z,p,1,1", "z,q,1,1", "a,p,1,10", "a,q,1,10", row, "a,p,1,30"]
  expect joined_batch(rows) fails BadLine { line: 6, mistake }
}

test "a customer may be on a different plan every day, wherever the file is cut" {
  rows = ["a", "b", "c"].flat_map(name => List.filled_by(31, plan => "{name},{plan},1,1"))
  var batch = Batch(), days = List<u8>()
  for stretch in read_rows(samples.usage_file(rows), 31, each(1, 20, 300)) {
    _ = batch.join_parts_by(stretch, 31, _ => 0)
    days.extend(batch.customers.map(customer => customer.days))
  }

  expect days == [31, 31, 31]
}

fn expect_unpacked_as_packed(file: Str, batch_bytes: Int) {
  var unpacked = Batch()
  for batch in read_rows(file, 30, batch_bytes).map(rows => unjoined(rows)) {
    unpacked.unpack(batch.pack())
    expect describe([unpacked]) == describe([batch])
  }
}

test "packing loses nothing" (batch_bytes: u8) {
  file = samples.any_usage_file(Sim.below(30))
  trace(file)
  expect_unpacked_as_packed(file, 1 + 4 * Int(batch_bytes))
}

test "packing keeps names that are a shared start or very long, and many plans" {
  names = each(["cus", "cus_1"], ["12345678", "123456789"], ["a,p", "a"], ["a", "n".repeat(70_000)])
  expect_unpacked_as_packed(
    samples.usage_file(names.map(name => "{cells.text_cell(name)},p,0,1")),
    100_000,
  )
  rows = List.filled_by(300, i => "c,{i},{prices.max_units - i},30")
  expect_unpacked_as_packed(samples.usage_file(rows), 100_000)
}
