// Exactly what a bill has to say, and the promises that follow from that. None of this is run. The
// plain version and the SIMD code are each proved to give these lines and this total.
import ./batch { Batch }
import ./bill { Line, MonthDays, Portion, Usage }
import ./changes { Change }
import ./prices { Cents, Plan, Price, PriceList, Pricing, Tier, Units, max_units }

// The allowance, shrunk to the days that the customer was active and rounded down.
pub spec fn share(plan: Plan, month_days: MonthDays, usage: Usage) -> Int {
  claim 0 <= result * month_days <= plan.allowance * usage.days < (result + 1) * month_days

  plan.allowance * usage.days / month_days
}

pub spec fn free_units(plan: Plan, month_days: MonthDays, usage: Usage) -> Units {
  min(usage.units, share(plan, month_days, usage))
}

pub spec fn billable_units(plan: Plan, month_days: MonthDays, usage: Usage) -> Units {
  usage.units - free_units(plan, month_days, usage)
}

pub spec fn units_in(tier: Tier, pricing: Pricing, billable: Units) -> Units {
  match pricing {
    :graduated => max(min(billable, tier.up_to) - tier.above, 0)
    :volume => if tier.above < billable <= tier.up_to { billable } else { 0 }
  }
}

pub spec fn cents_for(units: Units, price: Price) -> Int {
  // It's the nearest cent, and a half goes up.
  claim -5000 < result * 10_000 - units * price <= 5000

  (units * price + 5000) / 10_000
}

// A tier that holds no units has no line.
pub spec fn tier_line(plan: Plan, billable: Units, index: Size) -> List<Line> {
  require index < plan.tiers.size

  tier = plan.tiers[index]
  units = units_in(tier, plan.pricing, billable)
  if units > 0 {
    [Line { item: :tier(index), units, cents: cents_for(units, tier.price) }]
  } else {
    []
  }
}

// The lines for the plan's first `count` tiers.
pub spec fn tier_lines(plan: Plan, billable: Units, count: Size) -> List<Line> {
  require count <= plan.tiers.size

  if count == 0 { return [] }
  tier_lines(plan, billable, count - 1) + tier_line(plan, billable, count - 1)
}

// What the tiers charge, before the minimum and the cap.
pub spec fn subtotal(plan: Plan, billable: Units) -> Int {
  claim 0 <= result <= billable * 1_000_000 by { tiers_add_up(plan, billable, plan.tiers.size) }

  tier_lines(plan, billable, plan.tiers.size).sum(line => line.cents)
}

// What the plan charges, before any waiving.
pub spec fn total(plan: Plan, month_days: MonthDays, usage: Usage) -> Int {
  owed = max(subtotal(plan, billable_units(plan, month_days, usage)), plan.minimum)
  if plan.cap is some(cap) { min(owed, cap) } else { owed }
}

pub spec fn allowance_line(free: Units) -> List<Line> {
  if free > 0 { [Line { item: :allowance, units: free, cents: 0 }] } else { [] }
}

pub spec fn adjustment_line(cents: Int) -> List<Line> {
  require Int.min_value() <= cents <= Int.max_value()

  if cents == 0 { return [] }
  [Line { item: if cents > 0 { :minimum } else { :cap }, units: 0, cents }]
}

pub spec fn lines(plan: Plan, month_days: MonthDays, usage: Usage) -> List<Line> {
  billable = billable_units(plan, month_days, usage)
  allowance_line(free_units(plan, month_days, usage))
    + tier_lines(plan, billable, plan.tiers.size)
    + adjustment_line(total(plan, month_days, usage) - subtotal(plan, billable))
}

// A part's portion of an amount or a boundary, rounded down.
pub spec fn portion_of(whole: Cents, portion: Portion) -> Cents {
  claim result <= whole
  claim result * portion.active_days <= whole * portion.days < (result + 1) * portion.active_days

  whole * portion.days / portion.active_days
}

// The last tier ends at `max_units`, which stands for no boundary at all.
pub spec fn part_boundary(boundary: Units, portion: Portion) -> Units {
  if boundary == max_units { boundary } else { portion_of(boundary, portion) }
}

pub spec fn part_tier(tier: Tier, portion: Portion) -> Tier {
  Tier {
    above: part_boundary(tier.above, portion),
    up_to: part_boundary(tier.up_to, portion),
    price: tier.price,
  }
}

// A part is charged as anyone else is, on this version of its plan. So the promises below hold for
// it too.
pub spec fn part_plan(plan: Plan, portion: Portion) -> Plan {
  Plan {
    ..plan,
    minimum: portion_of(plan.minimum, portion),
    cap: if plan.cap is some(cap) { portion_of(cap, portion) } else { none },
    tiers: plan.tiers.map(tier => part_tier(tier, portion)),
  }
}

// What's written off a whole bill that comes to `charged`. Nobody may pay less than their minimum
// (rule 5), so nothing is if they have one. With parts, `minimum` is the sum of the parts' own.
pub spec fn waived(charged: Int, minimum: Int, waive_under: Cents) -> Int {
  if 0 < charged < waive_under and minimum == 0 { charged } else { 0 }
}

// What a customer who was on one plan has to pay, after waiving.
pub spec fn due(plan: Plan, month_days: MonthDays, usage: Usage, waive_under: Cents) -> Int {
  charged = total(plan, month_days, usage)
  charged - waived(charged, plan.minimum, waive_under)
}

// What a customer is charged for their first `count` parts, before any waiving.
pub spec fn parts_total(
  batch: Batch,
  change: Change,
  count: Size,
  price_list: PriceList,
  month_days: MonthDays,
) -> Int {
  require count <= change.parts.size

  if count == 0 { return 0 }
  (part, portion) = (change.parts[count - 1], change.portion(count - 1))
  plan = price_list.plans.get(batch.plan_name(part.plan)) else return 0
  parts_total(batch, change, count - 1, price_list, month_days)
    + total(part_plan(plan, portion), month_days, part.usage)
}

// The sum of the minimums of a customer's first `count` parts.
pub spec fn parts_minimum(batch: Batch, change: Change, count: Size, price_list: PriceList) -> Int {
  require count <= change.parts.size

  if count == 0 { return 0 }
  plan = price_list.plans.get(batch.plan_name(change.parts[count - 1].plan)) else return 0
  parts_minimum(batch, change, count - 1, price_list)
    + part_plan(plan, change.portion(count - 1)).minimum
}

// It's the whole bill that's waived, and never one part.
pub spec fn parts_waived(
  batch: Batch,
  change: Change,
  price_list: PriceList,
  month_days: MonthDays,
) -> Int {
  waived(
    parts_total(batch, change, change.parts.size, price_list, month_days),
    parts_minimum(batch, change, change.parts.size, price_list),
    price_list.waive_under,
  )
}

// What a customer who changed plans has to pay, after waiving.
pub spec fn parts_due(
  batch: Batch,
  change: Change,
  price_list: PriceList,
  month_days: MonthDays,
) -> Int {
  parts_total(batch, change, change.parts.size, price_list, month_days)
    - parts_waived(batch, change, price_list, month_days)
}

// What the customer at this position has to pay, whether or not they changed plans.
pub spec fn total_for(
  batch: Batch,
  index: Size,
  price_list: PriceList,
  month_days: MonthDays,
) -> Int {
  opaque
  customer = batch.customers.get(index) else return 0
  if batch.changes.at(index) is some(change) {
    return parts_due(batch, change, price_list, month_days)
  }

  plan = price_list.plans.get(batch.plan_of(customer)) else return 0
  due(plan, month_days, customer.usage(), price_list.waive_under)
}

// Rule 1.
pub proof fn lines_add_up(plan: Plan, month_days: MonthDays, usage: Usage) {
  claim lines(plan, month_days, usage).sum(line => line.cents) == total(plan, month_days, usage)
}

// Rule 2.
pub proof fn units_are_counted_once(plan: Plan, month_days: MonthDays, usage: Usage) {
  claim lines(plan, month_days, usage).sum(line => line.units) == usage.units

  tiers_add_up(plan, billable_units(plan, month_days, usage), plan.tiers.size)
}

// Rule 3. From one unit past a tier's lower boundary to exactly on its upper one, that tier is on
// the bill, and no higher one is.
pub proof fn boundary_belongs_to_lower_tier(
  plan: Plan,
  month_days: MonthDays,
  usage: Usage,
  index: Size,
) {
  require index < plan.tiers.size
  require plan.tiers[index].above
    < usage.units - share(plan, month_days, usage)
    <= plan.tiers[index].up_to

  claim any line in lines(plan, month_days, usage) { line.item == :tier(index) }
  claim every line in lines(plan, month_days, usage) {
    if line.item is :tier(other) { other <= index }
  }

  tiers_rise(plan)
  tiers_with_lines(plan, billable_units(plan, month_days, usage), plan.tiers.size, index)
}

// Rule 5.
pub proof fn total_is_within_limits(plan: Plan, month_days: MonthDays, usage: Usage) {
  claim total(plan, month_days, usage) >= plan.minimum
  claim if plan.cap is some(cap) { total(plan, month_days, usage) <= cap }
  claim if usage.units * month_days <= plan.allowance * usage.days {
    total(plan, month_days, usage) == plan.minimum
  }
}

// Rule 5 still holds after waiving, and only a minimum can leave a bill too small to collect.
pub proof fn due_is_within_limits(
  plan: Plan,
  month_days: MonthDays,
  usage: Usage,
  waive_under: Cents,
) {
  spec owed = due(plan, month_days, usage, waive_under)
  claim plan.minimum <= owed <= total(plan, month_days, usage)
  claim if 0 < owed < waive_under { plan.minimum > 0 }
}

pub proof fn tiers_rise(plan: Plan) {
  claim every j in 0..plan.tiers.size {
    every i in 0..j { plan.tiers[i].up_to <= plan.tiers[j].above }
  }
}

pub proof fn no_lines_from(plan: Plan, billable: Units, index: Size) {
  require index == plan.tiers.size
    or (index < plan.tiers.size and billable <= plan.tiers[index].above)
  decreases plan.tiers.size - index

  claim tier_lines(plan, billable, plan.tiers.size) == tier_lines(plan, billable, index)

  if index < plan.tiers.size { no_lines_from(plan, billable, index + 1) }
}

// The first `count` tiers hold the units up to their end, and charge at most the top price for
// them.
proof fn tiers_add_up(plan: Plan, billable: Units, count: Size) {
  require count <= plan.tiers.size

  spec end = if count == 0 { 0 } else { plan.tiers[count - 1].up_to }
  spec units = if billable <= end { billable } else if plan.pricing is :graduated { end } else { 0 }
  claim tier_lines(plan, billable, count).sum(line => line.units) == units
  claim 0 <= tier_lines(plan, billable, count).sum(line => line.cents) <= units * 1_000_000

  if count > 0 {
    tiers_add_up(plan, billable, count - 1)
    tier = plan.tiers[count - 1]
    cents_are_bounded(units_in(tier, plan.pricing, billable), tier.price)
  }
}

proof fn cents_are_bounded(units: Units, price: Price) {
  claim 0 <= cents_for(units, price) <= units * 1_000_000
}

proof fn tiers_with_lines(plan: Plan, billable: Units, count: Size, index: Size) {
  require count <= plan.tiers.size

  claim if index < count and units_in(plan.tiers[index], plan.pricing, billable) > 0 {
    any line in tier_lines(plan, billable, count) { line.item == :tier(index) }
  }

  claim every line in tier_lines(plan, billable, count) {
    line.item is :tier(other) and other < count and billable > plan.tiers[other].above
  }

  if count > 0 { tiers_with_lines(plan, billable, count - 1, index) }
}
