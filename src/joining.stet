// Joins the rows of a customer who changed plans, so that a batch has one row for each bill.
part of usage

// A joined row has the customer's last plan and all of their units and days. Their parts go in the
// batch's changes. Call this once, on a batch that has just been read.
//
// If it fails, the batch ends with the first row of the customer at fault.
pub fn Batch.join_parts(edit self, month_days: MonthDays) {
  var next = end_of_singles(@text, @rows, 0), kept = next
  while next < @rows.size {
    var end = next + 2
    while end < @rows.size and @customer(@rows[end]) == @customer(@rows[next]) { end += 1 }
    row = joined(@rows[next..end], month_days, part => line_at(@marks, next + part)) catch e {
      @rows[kept] = @rows[next]
      @rows.truncate(kept + 1)
      fail e
    }

    parts = @rows[next..end].map(one => Part {
      plan: one.plan,
      usage: Usage { units: one.units, days: one.days },
    })

    @changes.push(Change { row: kept, rows_joined: end - kept - 1, parts, active_days: row.days })
    @rows[kept] = row
    kept += 1
    next = end_of_singles(@text, @rows, end)
    for index in end..next { @rows[kept + index - end] = @rows[index] }
    kept += next - end
  }

  @rows.truncate(kept)
}

const compared_at_once = 32

// Returns the first row from `first` on whose customer also has the next, or else the rows' end.
simd fn end_of_singles(text: [u8], rows: [Row], first: Size) -> Size {
  for index in first + 1..rows.size {
    (before, row) = (rows[index - 1], rows[index])
    a = text[before.name_start..before.name_start + compared_at_once]
    b = text[row.name_start..row.name_start + compared_at_once]
    alike = masks.bitmask_x32(k => a[k] != b[k]).trailing_zeros()
    if alike < min(row.name_size, compared_at_once) { continue }
    if text[before.name_start..before.name_start + before.name_size]
        == text[row.name_start..row.name_start + row.name_size] {
      return index - 1
    }
  }

  rows.size
}

// Fails at the first part that makes a mistake. `line_of` gives the line of the part at a position.
fn joined(parts: [Row], month_days: MonthDays, line_of: fn(Size) -> Int) -> Row {
  var units = 0, days = 0
  for index, part in parts {
    if parts[..index].find_where(other => other.plan == part.plan) is some(earlier) {
      fail BadLine { line: line_of(index), mistake: :plan_twice(line_of(earlier)) }
    }

    days += part.days
    units += part.units
    if days > month_days {
      fail BadLine { line: line_of(index), mistake: :too_many_days(month_days) }
    }

    if units > prices.max_units {
      fail BadLine { line: line_of(index), mistake: :too_many_units }
    }
  }

  Row { ..parts[parts.size - 1], units, days: u8(days) }
}
