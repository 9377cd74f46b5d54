// Exactly what a bill's lines and total have to be, with or without a change of plan. None of this
// is run. The plain version and the SIMD code are each proved to give them, and promises.stet
// says what follows from that.
part proofs/rules

import ./batch { Batch }
import ./bill { Line, MonthDays, Portion, Usage }
import ./changes { Change }
import ./prices { Cents, Plan, Price, PriceList, Pricing, Tier, Units, max_units }

// The allowance, shrunk to the days that the customer was active and rounded down.
pub spec fn share(plan: Plan, month_days: MonthDays, usage: Usage) -> Int {
  claim 0 <= result * month_days <= plan.allowance * usage.days < (result + 1) * month_days

  plan.allowance * usage.days / month_days
}

pub spec fn free_units(plan: Plan, month_days: MonthDays, usage: Usage) -> Units {
  min(usage.units, share(plan, month_days, usage))
}

pub spec fn billable_units(plan: Plan, month_days: MonthDays, usage: Usage) -> Units {
  usage.units - free_units(plan, month_days, usage)
}

pub spec fn units_in(tier: Tier, pricing: Pricing, billable: Units) -> Units {
  match pricing {
    :graduated => max(min(billable, tier.up_to) - tier.above, 0)
    :volume => if tier.above < billable <= tier.up_to { billable } else { 0 }
  }
}

pub spec fn cents_for(units: Units, price: Price) -> Int {
  // It's the nearest cent, and a half goes up.
  claim -5000 < result * 10_000 - units * price <= 5000

  (units * price + 5000) / 10_000
}

// A tier that holds no units has no line.
pub spec fn tier_line(plan: Plan, billable: Units, index: Size) -> List<Line> {
  require index < plan.tiers.size

  tier = plan.tiers[index]
  units = units_in(tier, plan.pricing, billable)
  if units > 0 {
    [Line { item: :tier(index), units, cents: cents_for(units, tier.price) }]
  } else {
    []
  }
}

// The lines for the plan's first `count` tiers.
pub spec fn tier_lines(plan: Plan, billable: Units, count: Size) -> List<Line> {
  require count <= plan.tiers.size

  if count == 0 { return [] }
  tier_lines(plan, billable, count - 1) + tier_line(plan, billable, count - 1)
}

// What the tiers charge, before the minimum and the cap.
pub spec fn subtotal(plan: Plan, billable: Units) -> Int {
  claim 0 <= result <= billable * 1_000_000 by { tiers_add_up(plan, billable, plan.tiers.size) }

  tier_lines(plan, billable, plan.tiers.size).sum(line => line.cents)
}

// What the plan charges, before any waiving.
pub spec fn total(plan: Plan, month_days: MonthDays, usage: Usage) -> Int {
  owed = max(subtotal(plan, billable_units(plan, month_days, usage)), plan.minimum)
  if plan.cap is some(cap) { min(owed, cap) } else { owed }
}

pub spec fn allowance_line(free: Units) -> List<Line> {
  if free > 0 { [Line { item: :allowance, units: free, cents: 0 }] } else { [] }
}

pub spec fn adjustment_line(cents: Int) -> List<Line> {
  require Int.min_value() <= cents <= Int.max_value()

  if cents == 0 { return [] }
  [Line { item: if cents > 0 { :minimum } else { :cap }, units: 0, cents }]
}

pub spec fn lines(plan: Plan, month_days: MonthDays, usage: Usage) -> List<Line> {
  billable = billable_units(plan, month_days, usage)
  allowance_line(free_units(plan, month_days, usage))
    + tier_lines(plan, billable, plan.tiers.size)
    + adjustment_line(total(plan, month_days, usage) - subtotal(plan, billable))
}

// A part's portion of an amount or a boundary, rounded down.
pub spec fn portion_of(whole: Cents, portion: Portion) -> Cents {
  claim result <= whole
  claim result * portion.active_days <= whole * portion.days < (result + 1) * portion.active_days

  whole * portion.days / portion.active_days
}

// The last tier ends at `max_units`, which stands for no boundary at all.
pub spec fn part_boundary(boundary: Units, portion: Portion) -> Units {
  if boundary == max_units { boundary } else { portion_of(boundary, portion) }
}

pub spec fn part_tier(tier: Tier, portion: Portion) -> Tier {
  Tier {
    above: part_boundary(tier.above, portion),
    up_to: part_boundary(tier.up_to, portion),
    price: tier.price,
  }
}

// A part is charged as anyone else is, on this version of its plan. So the promises about a plan
// hold for it too.
pub spec fn part_plan(plan: Plan, portion: Portion) -> Plan {
  Plan {
    ..plan,
    minimum: portion_of(plan.minimum, portion),
    cap: if plan.cap is some(cap) { portion_of(cap, portion) } else { none },
    tiers: plan.tiers.map(tier => part_tier(tier, portion)),
  }
}

// What's written off a whole bill that comes to `charged`. Nobody may pay less than their minimum
// (rule 5), so nothing is if they have one. With parts, `minimum` is the sum of the parts' own.
pub spec fn waived(charged: Int, minimum: Int, waive_under: Cents) -> Int {
  if 0 < charged < waive_under and minimum == 0 { charged } else { 0 }
}

// What a customer who was on one plan has to pay, after waiving.
pub spec fn due(plan: Plan, month_days: MonthDays, usage: Usage, waive_under: Cents) -> Int {
  charged = total(plan, month_days, usage)
  charged - waived(charged, plan.minimum, waive_under)
}

// What a customer is charged for their first `count` parts, before any waiving.
pub spec fn parts_total(
  batch: Batch,
  change: Change,
  count: Size,
  price_list: PriceList,
  month_days: MonthDays,
) -> Int {
  require count <= change.parts.size

  if count == 0 { return 0 }
  (part, portion) = (change.parts[count - 1], change.portion(count - 1))
  plan = price_list.plans.get(batch.plan_name(part.plan)) else return 0
  parts_total(batch, change, count - 1, price_list, month_days)
    + total(part_plan(plan, portion), month_days, part.usage)
}

// The sum of the minimums of a customer's first `count` parts.
pub spec fn parts_minimum(batch: Batch, change: Change, count: Size, price_list: PriceList) -> Int {
  require count <= change.parts.size

  if count == 0 { return 0 }
  plan = price_list.plans.get(batch.plan_name(change.parts[count - 1].plan)) else return 0
  parts_minimum(batch, change, count - 1, price_list)
    + part_plan(plan, change.portion(count - 1)).minimum
}

// It's the whole bill that's waived, and never one part.
pub spec fn parts_waived(
  batch: Batch,
  change: Change,
  price_list: PriceList,
  month_days: MonthDays,
) -> Int {
  waived(
    parts_total(batch, change, change.parts.size, price_list, month_days),
    parts_minimum(batch, change, change.parts.size, price_list),
    price_list.waive_under,
  )
}

// What a customer who changed plans has to pay, after waiving.
pub spec fn parts_due(
  batch: Batch,
  change: Change,
  price_list: PriceList,
  month_days: MonthDays,
) -> Int {
  parts_total(batch, change, change.parts.size, price_list, month_days)
    - parts_waived(batch, change, price_list, month_days)
}

// What the customer at this position has to pay, whether or not they changed plans.
pub spec fn total_for(
  batch: Batch,
  index: Size,
  price_list: PriceList,
  month_days: MonthDays,
) -> Int {
  opaque
  customer = batch.customers.get(index) else return 0
  if batch.changes.at(index) is some(change) {
    return parts_due(batch, change, price_list, month_days)
  }

  plan = price_list.plans.get(batch.plan_of(customer)) else return 0
  due(plan, month_days, customer.usage(), price_list.waive_under)
}
