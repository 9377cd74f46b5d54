import sim
import system { FakeDisk }
import ./mistakes { Mistake }
import ./reports { Shelf, Spares }
import ./samples { describe }

with Spares = Shelf {}, Fs, Disk, FileInfo, FileControl = FakeDisk.new()

fn open_in_pieces(file: Str, piece_bytes: Int) -> Pieces {
  Fs.files["usage.csv"] = copy file.bytes
  pieces.open("usage.csv", 30, piece_bytes) else panic("it's a file")
}

fn rows_of(batches: [PackedBatch]) -> List<Text> { describe(batches.map(one => one.unpacked())) }

test "pieces give the whole file's rows, unless one is cut inside quotes" (size: u8) {
  long_rows = List.filled_by(Sim.below(5), i => "{i}{"n".repeat(Sim.below(1500))},p,{i},1")
  file = sim.one_of([samples.any_usage_file(Sim.below(20)), samples.usage_file(long_rows)])
  trace(file)
  expected = describe(samples.read_batches(file, 30))
  in_pieces = read_pieces(open_in_pieces(file, 1 + Int(size))) catch _ {
    expect expected.any(row => row.has('\n'))
    return
  }

  expect rows_of(in_pieces.batches) == expected
}

test "any cut gives the same rows and lines" {
  file = "\u{feff}customer,plan,units,days\r\na,p,1,2\n\n\n\"b,\",q,3,4\r\n\u{feff}é,p,5,6\n"
  expect rows_of(read_pieces(open_in_pieces(file, each(1..70))).batches)
    == ["2: a|p|1|2", "5: \"b,\"|q|3|4", "6: \u{feff}é|p|5|6"]
}

test "usage that's cut off is refused, wherever its pieces end" {
  file = open_in_pieces("customer,plan,units,days\na,p,1,2\n\n\"b,\",q,3,4\r\nc,p,5,3", each(1..60))
  expect read_pieces(file) fails BadLine { mistake: :cut_off, .. }
  expect read_usage("usage.csv", file, 30) fails BadLine { line: 5, mistake: :cut_off }
}

test "a generated file that's cut anywhere but after a line break is refused" (size: u8) {
  whole = samples.any_usage_file(Sim.below(20))
  file = whole.first_bytes(1 + Sim.below(whole.size)).trim_chars("\n")
  trace(file)
  opened = open_in_pieces(file, 1 + Int(size))
  expect read_usage("usage.csv", opened, 30) fails BadLine { mistake: :cut_off, .. }
}

test "a name that looks like rows is read whole if a piece ends inside it" {
  name = "\"{"x,p,1,1\n".repeat(20_000)}\""
  file = samples.usage_file(["{name},p,2,2", "z,p,3,3"])
  opened = open_in_pieces(file, 128 * 1024)
  expect read_pieces(opened) fails BadLine { .. }
  expect rows_of(read_usage("usage.csv", opened, 30)) == ["2: {name}|p|2|2", "20003: z|p|3|3"]
}

test "pieces of a file that has changed aren't used" {
  file = open_in_pieces(samples.usage_file(["a,p,1,1"]), 10)
  io.open_to_write("usage.csv").resize(each(30, 40))
  expect read_pieces(file) fails io.Error { reason: :changed, .. }
}

test "a file that was empty when it was opened isn't used once it has rows" {
  opened = open_in_pieces("", 10)
  io.open_to_write("usage.csv").add(samples.usage_file(["a,p,1,1"]))
  expect read_usage("usage.csv", opened, 30) fails io.Error { reason: :changed, .. }
}

test "with any byte damaged and any cut, pieces never accept what reading it whole wouldn't" {
  good = samples.usage_file(["a,p,1,2", "\"b\nx,p,1,1\n\",p,3,4", "c,q,5,6"])
  damage = each("", "\"", "\n", "\r", ",")
  for at in 0..good.size {
    file = "{good[..at]}{damage}{good[at + 1..]}"
    whole = some(describe(samples.read_batches(file, 30))) catch _ { none }
    for piece_bytes in [1, 7, 25, 34, 40, 50] {
      in_pieces = read_pieces(open_in_pieces(file, piece_bytes)) catch _ { continue }
      expect whole == rows_of(in_pieces.batches)
    }
  }
}

test "pieces keep each customer whole, if they're large enough to hold one" (size: u8) {
  file = samples.usage_file(samples.any_parts(Sim.below(60)))
  trace(file)
  batches = read_pieces(open_in_pieces(file, 700 + Int(size))).batches
  expect rows_of(batches) == describe(samples.joined_batches(file))
  expect samples.keeps_customers_whole(batches.map(one => one.unpacked()))
}

test "pieces aren't used if one customer is in two, even with empty ones between" {
  file = samples.usage_file(["a,p,1,1", "\n".repeat(100), "a,q,1,1"])
  expect read_pieces(open_in_pieces(file, each(1..50))) fails SplitCustomer {}
}

test "parts are joined however small the pieces are" (size: u8) {
  file = samples.usage_file(samples.any_parts(Sim.below(12)))
  trace(file)
  expect rows_of(read_usage("usage.csv", open_in_pieces(file, 1 + Int(size)), 30))
    == describe(samples.joined_batches(file))
}

// Goes down the rows, as a person would. Each is (customer, plan, units, days).
fn first_mistake(rows: [(Int, Int, Int, Int)]) -> Text? {
  for at, (customer, plan, _, _) in rows {
    first = rows.find_where(row => row.0 == customer) else panic("this row is theirs")
    if first < at and rows[at - 1].0 != customer { return "{at + 2}: back from {first + 2}" }
    theirs = rows[first..at + 1]
    earlier = first + (theirs.find_where(row => row.1 == plan) else panic("this row has it"))
    if earlier < at { return "{at + 2}: {Mistake.plan_twice(earlier + 2)}" }
    if theirs.sum(row => row.3) > 30 { return "{at + 2}: {Mistake.too_many_days(30)}" }
    if theirs.sum(row => row.2) > 1_000_000_000_000 { return "{at + 2}: {Mistake.too_many_units}" }
  }

  none
}

fn reported_mistake(take file: Pieces) -> Text? {
  _ = read_usage("usage.csv", file, 30) catch e {
    return match e {
      BadLine(bad) => "{bad.line}: {bad.mistake}"
      repeats.RepeatedCustomer(repeat) => "{repeat.line}: back from {repeat.first_line}"
      io.Error(_) => panic("it can be read")
    }
  }

  none
}

test "of the mistakes in customers' parts, the earliest is reported" (size: u8) {
  var customer = 0
  rows = List.filled_by(Sim.below(14), _ => {
    customer += sim.one_of([0, 0, 0, 1, 1, 1, 1, -2])
    (customer, Sim.below(6), sim.one_of([0, 1, 500_000_000_000]), sim.one_of([1, 1, 14, 15]))
  })

  // The long names spread the rows over several batches, even when the file is read whole.
  filler = "n".repeat(sim.one_of([1, 1, 1, 20_000]))
  trace(rows)
  file = samples.usage_file(rows.map(row => "{filler}{row.0},{row.1},{row.2},{row.3}"))
  expect reported_mistake(open_in_pieces(file, filler.size + Int(size))) == first_mistake(rows)
}
