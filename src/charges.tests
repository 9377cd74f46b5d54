import sim
import ./plain
import ./prices { Pricing, Tier, max_price, max_units }
import ./promises { bills_for }
import ./samples { any_number, any_plan, three_tiers }

fn expect_plain_bills(plan: Plan, month_days: MonthDays, usage: [Usage]) {
  for some_usage in usage.chunks(lanes) {
    var vector = Lanes {}
    for k, one in some_usage { (vector.units[k], vector.days[k]) = (one.units, one.days) }
    bills = bills_for(plan, month_days, vector)
    for k, one in some_usage { expect bills[k] == plain.bill_for(plan, month_days, one) }
  }
}

// Usage on, just under and just over the end of the allowance and each boundary.
fn around_boundaries(plan: Plan, month_days: MonthDays, days: Int) -> List<Usage> {
  var usage = List<Usage>()
  for tier in plan.tiers {
    boundary = plan.allowance * days / month_days + tier.above
    for units in max(boundary - 1, 0)..=min(boundary + 1, max_units) {
      usage.push(Usage { units, days })
    }
  }

  usage
}

test "generated plans match the plain version" (month_days: MonthDays) {
  plan = any_plan()
  trace(plan)
  anywhere = List.filled_by(Sim.below(20), _ => {
    Usage { units: any_number(max_units), days: 1 + Sim.below(month_days) }
  })

  on_edges = around_boundaries(plan, month_days, 1 + Sim.below(month_days))
  expect_plain_bills(plan, month_days, anywhere + on_edges)
}

test "every boundary matches the plain version, on every day of every month" {
  plan = Plan { ..three_tiers(each(Pricing.all)), minimum: 10, cap: 30_000 }
  for month_days in 28..=31 {
    for days in 1..=month_days {
      expect_plain_bills(plan, month_days, around_boundaries(plan, month_days, days))
    }
  }
}

test "customers who don't fill a vector are charged too" {
  usage = List.filled_by(each(0..=17), i => Usage { units: i * 400, days: 30 - i })
  expect_plain_bills(three_tiers(:graduated), 30, usage)
}

test "the largest numbers fit" {
  price = each(max_price, max_price - 1, 9999)
  plan = Plan {
    allowance: each(0, max_units),
    minimum: each(0, max_cents),
    cap: none,
    pricing: each(Pricing.all),
    tiers: [
      Tier { above: 0, up_to: max_units - 1, price },
      Tier { above: max_units - 1, up_to: max_units, price },
    ],
  }

  expect_plain_bills(plan, 31, List.filled_by(9, i => Usage { units: max_units - i, days: 31 - i }))
}

// Tries each of the part's boundaries, as well as these units.
fn expect_plain_parts(plan: Plan, month_days: MonthDays, portion: Portion, units: Units) {
  tariff = Tariff(plan, month_days, waive_under: 0)
  part_plan = plain.part_plan(plan, portion)
  var bill = Bill { lines: [], total: 0 }
  on_edges = around_boundaries(part_plan, month_days, portion.days)
  for usage in on_edges + [Usage { units, days: portion.days }] {
    tariff.charge_part(usage, portion, edit bill)
    expect bill == plain.bill_for(part_plan, month_days, usage)
  }
}

test "parts of generated plans match the plain version" (month_days: MonthDays) {
  plan = any_plan()
  active_days = 1 + Sim.below(month_days)
  portion = Portion { days: 1 + Sim.below(active_days), active_days }
  trace((plan, portion))
  expect_plain_parts(plan, month_days, portion, any_number(max_units))
}

test "every portion matches the plain version, with empty tiers and the largest numbers" {
  // There are more tiers than lanes.
  ends = [0, 1, 2, 3, 30, 35, 1 << 21, 1 << 32, max_units - 2, max_units - 1, max_units]
  tiers = List.filled_by(ends.size - 1, i => {
    Tier { above: ends[i], up_to: ends[i + 1], price: max_price - i }
  })

  plan = Plan {
    allowance: 100,
    minimum: max_cents / 1000,
    cap: max_cents - 1,
    pricing: each(Pricing.all),
    tiers,
  }

  for active_days in 1..=31 {
    for days in 1..=active_days {
      expect_plain_parts(plan, 31, Portion { days, active_days }, max_units)
    }
  }
}
