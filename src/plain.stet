// The plain version: one bill at a time, worked out as a person would. The command never runs it.
// The SIMD code is proved and tested against it, so it must share none of that code's arithmetic.
import ./bill { Bill, Line, MonthDays, Portion, Usage }
import ./prices { Cents, Plan, Price, Tier, Total, Units, max_units, millionths_per_cent }
import ./rules

pub fn bill_for(plan: Plan, month_days: MonthDays, usage: Usage) -> Bill {
  require usage.days <= month_days

  claim result.lines == rules.lines(plan, month_days, usage)
  claim result.total == rules.total(plan, month_days, usage)

  claim result.lines.sum(line => line.cents) == result.total
  claim result.lines.sum(line => line.units) == usage.units
  claim result.total >= plan.minimum
  claim if plan.cap is some(cap) { result.total <= cap }

  // Someone who stays within their share of the allowance pays only the minimum.
  claim if usage.units * month_days <= plan.allowance * usage.days { result.total == plan.minimum }

  // Only usage that's strictly past a boundary puts the tier above it on the bill.
  claim every line in result.lines {
    if line.item is :tier(index) {
      index < plan.tiers.size
        and usage.units > plan.allowance * usage.days / month_days + plan.tiers[index].above
    }
  }

  free = min(usage.units, plan.allowance * usage.days / month_days)
  var lines = List<Line>()
  if free > 0 { lines.push(Line { item: :allowance, units: free, cents: 0 }) }
  lines.append(tier_lines(plan, usage.units - free))

  var total = lines.sum(line => line.cents)
  if total < plan.minimum {
    lines.push(Line { item: :minimum, units: 0, cents: plan.minimum - total })
    total = plan.minimum
  }

  if plan.cap is some(cap) and total > cap {
    lines.push(Line { item: :cap, units: 0, cents: cap - total })
    total = cap
  }

  Bill { lines, total }
}

// The plan that one part of a customer's month is charged on.
pub fn part_plan(plan: Plan, portion: Portion) -> Plan {
  claim result == rules.part_plan(plan, portion)

  Plan {
    ..plan,
    minimum: shrink(plan.minimum, portion),
    cap: if plan.cap is some(cap) { shrink(cap, portion) } else { none },
    tiers: plan.tiers.map(tier => Tier {
      above: shrink_boundary(tier.above, portion),
      up_to: shrink_boundary(tier.up_to, portion),
      price: tier.price,
    }),
  }
}

// What's written off a whole bill. There's a minimum for each plan or part that's on it.
pub fn waived(charged: Total, minimums: [Cents], waive_under: Cents) -> Total {
  claim result == rules.waived(charged, minimums.sum(), waive_under)

  if charged >= waive_under or minimums.any(minimum => minimum > 0) { return 0 }
  charged
}

fn shrink_boundary(boundary: Units, portion: Portion) -> Units {
  if boundary < max_units { shrink(boundary, portion) } else { max_units }
}

fn shrink(whole: Cents, portion: Portion) -> Cents {
  Int(i128(whole) * portion.days / portion.active_days)
}

fn tier_lines(plan: Plan, billable: Units) -> List<Line> {
  claim result == rules.tier_lines(plan, billable, plan.tiers.size)
  claim result.sum(line => line.units) == billable
  claim if billable == 0 { result.is_empty() }
  claim every line in result {
    line.item is :tier(index) and index < plan.tiers.size and billable > plan.tiers[index].above
  }

  var lines = List<Line>()
  for index, tier in plan.tiers {
    invariant if index < plan.tiers.size {
      lines.sum(line => line.units) == units_before(plan, billable, plan.tiers[index].above)
    } else {
      lines.sum(line => line.units) == billable
    }

    if billable <= tier.above {
      proof rules.no_lines_from(plan, billable, index)
      break
    }

    units = match plan.pricing {
      :graduated => min(billable, tier.up_to) - tier.above
      :volume => if billable <= tier.up_to { billable } else { continue }
    }

    if units > 0 {
      lines.push(Line { item: :tier(index), units, cents: cents_for(units, tier.price) })
    }
  }

  lines
}

// How many of the billable units belong to the tiers that end at or before this boundary.
spec fn units_before(plan: Plan, billable: Int, boundary: Int) -> Int {
  if billable <= boundary { billable } else if plan.pricing is :graduated { boundary } else { 0 }
}

fn cents_for(units: Units, price: Price) -> Int {
  // It's the nearest cent, and a half goes up.
  claim -5000 < result * 10_000 - units * price <= 5000

  units.mul_div(price, millionths_per_cent, :half_up) else panic("the limits make it fit")
}
