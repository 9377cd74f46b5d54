const header = "customer,plan,units,days\n"

// Each row as "line: customer|plan|units|days".
fn describe(batches: [Batch]) -> List<Text> {
  batches.flat_map(batch => batch.rows.map(row => {
    usage = batch.usage(row)
    customer = batch.customer(row).utf8_lossy()
    "{row.line}: {customer}|{batch.plans.key_at(row.group)}|{usage.units}|{usage.days}"
  }))
}

test "rows keep their order, and their usage is grouped by plan" {
  batches = read(header + "a,pro,5,30\nb,free,0,1\nc,pro,1000000000000,9", 30)
  expect describe(batches) == ["2: a|pro|5|30", "3: b|free|0|1", "4: c|pro|1000000000000|9"]
  expect batches[0].groups.map(group => group.size) == [2, 1]
}

test "a month may have no customers" { expect describe(read(header, 30)) == [] }

test "any CSV reads the same, wherever it's cut into batches" {
  file =
    "\u{feff}customer,\"plan\",units,days\r\n\"a\",pro,1,2\r\n\n\"b,\n\"\"c\",\"p,q\",\"3\",4\n"
      + "\u{feff}é,pro,05,6\n"

  expect describe(read(file, 30, each(1..100)))
    == ["2: a|pro|1|2", "4: \"b,\n\"\"c\"|p,q|3|4", "6: \u{feff}é|pro|5|6"]
}

test "the header must be the first line" {
  file = each("", "\n", "a,pro,1,1\n", "customer,plan,days,units\n", "\ncustomer,plan,units,days\n")
  expect read(file, 30) fails BadLine { line: 1, mistake: :wrong_header }
}

test "the first mistake is reported with its line, whichever batch it's in" {
  (row, mistake) = each(
    ("c,pro,1", Mistake.wrong_cell_count),
    ("c,pro,1,1,", :wrong_cell_count),
    (",pro,1,1", :no_customer),
    ("c,pro,,1", :bad_units),
    ("c,pro,-1,1", :bad_units),
    ("c,pro,1.5,1", :bad_units),
    ("c,pro,1000000000001,1", :bad_units),
    ("c,pro,99999999999999999999,1", :bad_units),
    ("c,pro,1,0", :bad_days(28)),
    ("c,pro,1,29", :bad_days(28)),
    ("c\"d,pro,1,1", :not_csv(:bare_quote)),
    ("c\rd,pro,1,1", :not_csv(:bare_cr)),
    ("\"c,pro,1,1", :not_csv(:unclosed_quote)),
  )

  file = "{header}a,pro,1,1\nb,pro,1,1\n{row}\nd,pro,x,1\n"
  expect read(file, 28, each(1, 40, 1000)) fails BadLine { line: 4, mistake }
}

test "bytes that aren't UTF-8 are reported with their line" {
  file = concat([header, "a,pro,1,1\n", [0xff], ",pro,1,1\n"])
  expect read(file, 30, each(1, 1000)) fails BadLine { line: 3, mistake: :not_utf8 }
}
