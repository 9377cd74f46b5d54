// Joins the rows of a customer who changed plans, so that a batch has one row for each bill.
part of usage

// A joined row has the customer's last plan and all of their units and days. Their parts go in the
// batch's changes. Call this once, on a batch that has just been read.
//
// Returns the hash of each customer's name. The search for repeats needs those anyway, so looking
// for parts costs next to nothing. If it fails, the batch ends with the first row of the customer
// at fault.
pub fn Batch.join_parts(edit self, month_days: MonthDays) -> List<u64> {
  @join_parts_by(month_days, hash_name)
}

inline fn Batch.join_parts_by(
  edit self,
  month_days: MonthDays,
  hash: fn([u8]) -> u64,
) -> List<u64> {
  var hashes = @rows.map(row => hash(@customer(row)))
  var next = end_of_singles(hashes, 0), kept = next
  while next < @rows.size {
    var end = next + 1
    while end < @rows.size and @customer(@rows[end]) == @customer(@rows[next]) { end += 1 }
    (@rows[kept], hashes[kept]) = (@rows[next], hashes[next])
    if end > next + 1 {
      @join(kept, next, end, month_days) catch e {
        @rows.truncate(kept + 1)
        fail e
      }
    }

    kept += 1
    next = end_of_singles(hashes, end)
    for index in end..next {
      (@rows[kept], hashes[kept]) = (@rows[index], hashes[index])
      kept += 1
    }
  }

  @rows.truncate(kept)
  hashes.truncate(kept)
  hashes
}

// Returns the first position from `first` on whose hash is also the next one's, or else their end.
simd fn end_of_singles(hashes: [u64], first: Size) -> Size {
  for index in first + 1..hashes.size {
    if hashes[index] == hashes[index - 1] { return index - 1 }
  }

  hashes.size
}

// Joins the file's rows from `first` up to `end`, and puts the result at `row`.
fn Batch.join(edit self, row: Size, first: Size, end: Size, month_days: MonthDays) {
  whole = joined(@rows[first..end], month_days, part => line_at(@marks, first + part))
  parts = @rows[first..end].map(one => Part {
    plan: one.plan,
    usage: Usage { units: one.units, days: one.days },
  })

  @changes.push(Change(row, rows_joined: end - row - 1, parts: parts))
  @rows[row] = whole
}

// Fails at the first part that makes a mistake. `line_of` gives the line of the part at a position.
fn joined(parts: [Row], month_days: MonthDays, line_of: fn(Size) -> Int) -> Row {
  claim succeeds
    == (has_no_plan_twice(parts)
      and parts.sum(part => Int(part.days)) <= month_days
      and parts.sum(part => part.units) <= 1_000_000_000_000)

  claim if succeeds {
    result.plan == parts[parts.size - 1].plan
      and result.units == parts.sum(part => part.units)
      and result.days == parts.sum(part => Int(part.days))
  }

  var units = 0, days = 0
  for index, part in parts {
    if parts[..index].find_where(other => other.plan == part.plan) is some(earlier) {
      fail BadLine { line: line_of(index), mistake: :plan_twice(line_of(earlier)) }
    }

    days += part.days
    units += part.units
    if days > month_days {
      fail BadLine { line: line_of(index), mistake: :too_many_days(month_days) }
    }

    if units > prices.max_units {
      fail BadLine { line: line_of(index), mistake: :too_many_units }
    }
  }

  Row { ..parts[parts.size - 1], units, days: u8(days) }
}

spec fn has_no_plan_twice(parts: [Row]) -> Bool {
  every j in 0..parts.size {
    every i in 0..j { parts[i].plan != parts[j].plan }
  }
}
