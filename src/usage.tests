import sim
import ./mistakes { Mistake }
import ./plan_check { check_plans }
import ./samples { describe, read_batches }

const header = "customer,plan,units,days\n"

test "rows keep their order, and share their plans" {
  batches = read_batches(header + "a,pro,5,30\nb,free,0,1\nc,pro,1000000000000,9\n", 30)
  expect describe(batches) == ["2: a|pro|5|30", "3: b|free|0|1", "4: c|pro|1000000000000|9"]
  expect batches[0].customers.map(row => row.plan) == [0, 1, 0]
}

test "a month may have no customers" {
  expect describe(read_batches(header + each("", "\n"), 30)) == []
}

test "any CSV reads the same, wherever it's cut into batches" {
  file =
    "\u{feff}customer,\"plan\",units,days\r\n\"a\",pro,1,2\r\n\n\"b,\n\"\"c\",\"p,q\",\"3\",4\n"
      + "\u{feff}é,pro,05,6\n"

  expect describe(read_batches(file, 30, each(1..100)))
    == ["2: a|pro|1|2", "4: \"b,\n\"\"c\"|p,q|3|4", "6: \u{feff}é|pro|5|6"]
}

test "the header must be the first line" {
  file = each("", "\n", "a,pro,1,1\n", "customer,plan,days,units\n", "\ncustomer,plan,units,days\n")
  expect read_batches(file, 30) fails BadLine { line: 1, mistake: :wrong_header }
}

test "the first mistake is reported with its line, whichever batch it's in" {
  (row, mistake) = each(
    ("c,pro,1", Mistake.wrong_cell_count),
    ("c,pro,1,1,", :wrong_cell_count),
    (",pro,1,1", :no_customer),
    (" ,pro,1,1", :padded_customer),
    ("\u{0},pro,1,1", :zero_in_customer),
    (" \u{0},1", :zero_in_customer),
    ("c,pro,,1", :bad_units),
    ("c,pro,-1,1", :bad_units),
    ("c,pro,1.5,1", :bad_units),
    ("c,pro,1000000000001,1", :bad_units),
    ("c,pro,99999999999999999999,1", :bad_units),
    ("c,pro,1,0", :bad_days(28)),
    ("c,pro,1,29", :bad_days(28)),
    ("c\"d,pro,1,1", :not_csv(:bare_quote)),
    ("c\rd,pro,1,1", :not_csv(:bare_cr)),
    ("\"c,pro,1,1", :not_csv(:unclosed_quote)),
  )

  file = "{header}a,pro,1,1\nb,pro,1,1\n{row}\nd,pro,x,1\n"
  expect read_batches(file, 28, each(1, 40, 1000)) fails BadLine { line: 4, mistake }
}

test "a file that's cut inside any line is refused as cut off, with the line that its row starts on" {
  rows = [
    (1, "\u{feff}customer,\"plan\",units,days\r\n"),
    (2, "ada,pro,12500,30\n"),
    (3, "\r\n"),
    (4, "é€,pro,1,\"30\"\r\n"),
    (5, "\"b\nx,p,1,1\n\"\"c\",\"p\nq\",3,4\n"),
    (9, "z,pro,1,1\n"),
  ]

  batch_bytes = each(1, 40, 1000)
  var file = List<u8>()
  for (line, row) in rows {
    for byte in row.bytes {
      file.push(byte)
      if byte == '\n' { continue }
      expect read_batches(file, 30, batch_bytes) fails BadLine { line, mistake: :cut_off }
    }

    expect read_batches(file, 30, batch_bytes) succeeds
  }
}

test "a cut just after a line break inside quotes leaves a quote that isn't closed" {
  expect read_batches("{header}\"a\n", 30) fails BadLine {
    line: 2,
    mistake: :not_csv(:unclosed_quote),
  }
}

test "a mistake before the cut is reported first" {
  (row, mistake) = each(("c,pro,x,1", Mistake.bad_units), ("c\"d,pro,1,1", :not_csv(:bare_quote)))
  expect read_batches("{header}{row}\na,pro,1,1\nb,pro,1,3", 30, each(1, 1000)) fails BadLine {
    line: 2,
    mistake,
  }
}

test "a name can't start or end with a space or a tab, whichever reader gets it" {
  name = each("", "a", "n".repeat(54), "n".repeat(80))
  (pad, quote) = (each(" ", "\t"), each("", "\""))
  for padded in ["{pad}{name}", "{name}{pad}"] {
    file = "{header}x,pro,1,1\n{quote}{padded}{quote},pro,1,1\n"
    expect read_batches(file, 30) fails BadLine { line: 3, mistake: :padded_customer }
  }
}

test "a run of zero bytes never leaves usage that could be billed" (batch_bytes: u8) {
  var file = samples.any_usage_file(1 + Sim.below(10)).into_bytes()
  start = Sim.below(file.size)
  for at in start..=start + samples.any_number(file.size - 1 - start) { file[at] = 0 }
  trace(file.utf8_lossy())

  // Zeros within a plan's cell leave rows that can be read, and a plan that isn't listed.
  batches = read_batches(file, 30, 1 + 4 * Int(batch_bytes)) catch BadLine(_) { return }
  expect check_plans(batches.map(one => one.pack()), [samples.any_price_list()]) fails _
}

test "other spaces in a name are kept, and so are a plan's" {
  name = each("a b", "a\tb", "\u{a0}a\u{a0}", "\u{b}a\u{c}", "\"\n a \n\"", `""" a """`)
  expect describe(read_batches("{header}{name}, p ,1,1\n", 30)) == ["2: {name}| p |1|1"]
}

test "bytes that aren't UTF-8 are reported with their line" {
  file = concat([header, "a,pro,1,1\n", [0xff], ",pro,1,1\n"])
  expect read_batches(file, 30, each(1, 1000)) fails BadLine { line: 3, mistake: :not_utf8 }
}

// The plain version gives the whole file to the CSV reader, and describes its rows.
fn plain_read(file: Str, month_days: MonthDays) -> List<Text> {
  var reader = csv.reader(file, ','), rows = List<Text>()
  while (reader.next() catch e { fail BadLine { line: e.line, mistake: :not_csv(e.kind) } }) {
    line = reader.line
    if line == 1 { continue }
    if reader.row[0].contains("\u{0}") { fail BadLine { line, mistake: :zero_in_customer } }
    [customer, plan, units_cell, days_cell] = reader.row
      else fail BadLine { line, mistake: :wrong_cell_count }

    if customer.is_empty() { fail BadLine { line, mistake: :no_customer } }
    if customer.trim_chars(ascii_set(" \t")) != customer {
      fail BadLine { line, mistake: :padded_customer }
    }

    units = units_cell.parse_digits(10) else -1
    days = days_cell.parse_digits(10) else -1
    if not (0 <= units <= 1_000_000_000_000) { fail BadLine { line, mistake: :bad_units } }
    if not (1 <= days <= month_days) { fail BadLine { line, mistake: :bad_days(month_days) } }
    rows.push("{line}: {cells.text_cell(customer)}|{plan}|{units}|{days}")
  }

  rows
}

fn expect_plain_rows(file: Str, batch_bytes: Size) {
  expected = plain_read(file, 30) catch mistake {
    expect read_batches(file, 30, batch_bytes) fails mistake
    return
  }

  expect describe(read_batches(file, 30, batch_bytes)) == expected
}

test "generated files are read as the plain version reads them" (batch_bytes: u8) {
  file = samples.any_usage_file(Sim.below(30))
  trace(file)
  expect_plain_rows(file, 1 + 4 * Int(batch_bytes))
}

test "a row with any one byte changed, added or dropped is read as the plain version reads it" {
  row = each("ab,pro,12345678,30\n", "a,,0,7\r\n")
  for at in 0..row.size {
    for text in ["", ",", "\"", "\r", "\n", "/", ":", "0", "9", " ", "\t", "é", "\u{0}"] {
      for rest in [row[at..], row[at + 1..]] {
        expect_plain_rows("{header}x,pro,1,1\n{row[..at]}{text}{rest}y,pro,2,2\n", 1000)
      }
    }
  }
}

test "a row may be as long as a vector, or a little more or less" {
  ending = each("\n", "\r\n")
  for size in 48..60 {
    file = "{header}{"n".repeat(size)},pro,10,2"
    expect_plain_rows(file + ending, 1000)
    expect read_batches(file, 30) fails BadLine { line: 2, mistake: :cut_off }
  }
}

test "plans that differ in just one byte are told apart" {
  size = each(1, 7, 8, 9, 16, 17, 30)
  plans = List.filled_by(size, at => "{"p".repeat(at)}\u{0}{"p".repeat(size - at - 1)}")
  rows = (plans + ["p".repeat(size), "p".repeat(size - 1)]).map(plan => "c,{plan},1,1\n").join("")
  expect_plain_rows(header + rows + rows, 10_000)
}

test "a batch may have more plans than the quick reader has guesses" {
  rows = List.filled_by(5000, i => "c,{i},1,1\n").join("")
  expect_plain_rows(header + rows + rows, 200_000)
}

// A quick reader that gave up on every row would meet its claims.
test "ordinary rows take the quick path" {
  rows = "a,pro,0,1\nb,free,123456789012,30\r\nc,pro,5,07\nd e\tf,pro,1,1\n"
  var reader = SimpleReader {}, plans = Set<Text>(), found = List<Row>()
  expect reader.read(concat([rows, [u8(0); padding]]), 0, rows.size, 30, edit plans, edit found)
    == rows.size
}

test "no customer is in two batches" (batch_bytes: u8) {
  file = samples.usage_file(samples.any_parts(Sim.below(20)))
  trace(file)
  expect_plain_rows(file, 1 + Int(batch_bytes))
  expect samples.keeps_customers_whole(read_batches(file, 30, 1 + Int(batch_bytes)))
}
