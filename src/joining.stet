// Makes a batch's customers from the file's rows, by joining those of anyone who changed plans.
part of batch

// Replaces this batch with the customers of these rows.
//
// Returns the hash of each customer's name. The search for repeats needs those anyway, so looking
// for parts costs next to nothing. If it fails, the batch ends with the customer at fault, as if
// they had only their first row.
pub fn Batch.join_parts(edit self, take rows: Rows, month_days: MonthDays) -> List<u64> {
  @join_parts_by(rows, month_days, hash_name)
}

inline fn Batch.join_parts_by(
  edit self,
  take rows: Rows,
  month_days: MonthDays,
  hash: fn([u8]) -> u64,
) -> List<u64> {
  // Each row starts out as a customer of its own.
  Rows { text, list, plans, marks, lines } = take rows
  (@customers, @text, @plans, @marks, @lines) = (list, text, plans, marks, lines)
  @changes.clear()
  var hashes = @customers.map(customer => hash(@name(customer)))
  var next = end_of_singles(hashes, 0), kept = next
  while next < @customers.size {
    var end = next + 1
    while end < @customers.size and @name(@customers[end]) == @name(@customers[next]) { end += 1 }
    (@customers[kept], hashes[kept]) = (@customers[next], hashes[next])
    if end > next + 1 {
      @join(kept, next, end, month_days) catch e {
        @customers.truncate(kept + 1)
        fail e
      }
    }

    kept += 1
    next = end_of_singles(hashes, end)
    for index in end..next {
      (@customers[kept], hashes[kept]) = (@customers[index], hashes[index])
      kept += 1
    }
  }

  @customers.truncate(kept)
  hashes.truncate(kept)
  hashes
}

// Returns the first position from `first` on whose hash is also the next one's, or else their end.
simd fn end_of_singles(hashes: [u64], first: Size) -> Size {
  for index in first + 1..hashes.size {
    if hashes[index] == hashes[index - 1] { return index - 1 }
  }

  hashes.size
}

// Joins the rows from `first` up to `end`, which haven't been moved yet, into the customer at `at`.
fn Batch.join(edit self, at: Size, first: Size, end: Size, month_days: MonthDays) {
  rows: [Row] = @customers[first..end]
  whole = joined(rows, month_days, part => @marks.line_of(first + part))
  parts =
    rows.map(row => Part { plan: row.plan, usage: Usage { units: row.units, days: row.days } })
  @changes.push(Change(at, extra_rows: end - at - 1, parts: parts))
  @customers[at] = whole
}

// Fails at the first part that makes a mistake. `line_of` gives the line of the part at a position.
fn joined(parts: [Row], month_days: MonthDays, line_of: fn(Size) -> Int) -> Customer {
  claim succeeds
    == (has_no_plan_twice(parts)
      and parts.sum(part => Int(part.days)) <= month_days
      and parts.sum(part => part.units) <= 1_000_000_000_000)

  claim if succeeds {
    result.plan == parts[parts.size - 1].plan
      and result.units == parts.sum(part => part.units)
      and result.days == parts.sum(part => Int(part.days))
  }

  var units = 0, days = 0
  for index, part in parts {
    if parts[..index].find_where(other => other.plan == part.plan) is some(earlier) {
      fail BadLine { line: line_of(index), mistake: :plan_twice(line_of(earlier)) }
    }

    days += part.days
    units += part.units
    if days > month_days {
      fail BadLine { line: line_of(index), mistake: :too_many_days(month_days) }
    }

    if units > prices.max_units {
      fail BadLine { line: line_of(index), mistake: :too_many_units }
    }
  }

  Customer { ..parts[parts.size - 1], units, days: u8(days) }
}

spec fn has_no_plan_twice(parts: [Row]) -> Bool {
  every j in 0..parts.size {
    every i in 0..j { parts[i].plan != parts[j].plan }
  }
}
