// Charges one part of the month of a customer who changed plans.
//
// A part has boundaries of its own, so it can't share a vector with the plan's other customers.
// Here each lane holds one of its tiers.
part of charges

// The lines of eight consecutive tiers. A tier with no units has none.
data TierLines { units: [Units; lanes], cents: [Uncapped; lanes] }

// Replaces the bill with the part's, and keeps its memory.
pub simd fn Tariff.charge_part(self, usage: Usage, portion: Portion, edit bill: Bill) {
  spec plan = rules.part_plan(@plan, portion)
  claim bill.lines == rules.lines(plan, @month_days, usage)
  claim bill.total == rules.total(plan, @month_days, usage)

  free = min(usage.units, @allowance.for_days(usage.days))
  billable = usage.units - free
  prove free == rules.free_units(plan, @month_days, usage)
  bill.lines.clear()
  if free > 0 {
    bill.lines.push(Line { item: :allowance, units: free, cents: 0 })
  }

  var subtotal = 0, first: Size = 0
  while first < @steps.size {
    invariant first <= @steps.size
    invariant bill.lines == rules.allowance_line(free) + rules.tier_lines(plan, billable, first)
    invariant subtotal == rules.tier_lines(plan, billable, first).sum(line => line.cents)

    count = min(lanes, @steps.size - first)
    tiers = @charge_tiers(first, billable, portion)
    for k in 0..count {
      invariant bill.lines
        == rules.allowance_line(free) + rules.tier_lines(plan, billable, first + k)
      invariant subtotal == rules.tier_lines(plan, billable, first + k).sum(line => line.cents)

      (units, cents) = (tiers.units[k], tiers.cents[k])
      if units > 0 {
        bill.lines.push(Line { item: :tier(first + k), units, cents })
      }

      subtotal += cents
    }

    first += count
  }

  prove subtotal == rules.subtotal(plan, billable)
  bill.total = max(subtotal, @part_minimum(portion))
  if @plan.cap is some(cap) { bill.total = min(bill.total, shrink_amount(cap, portion)) }
  prove bill.total == rules.total(plan, @month_days, usage)
  adjustment = bill.total - subtotal
  if adjustment != 0 {
    item: Item = if adjustment > 0 { :minimum } else { :cap }
    bill.lines.push(Line { item, units: 0, cents: adjustment })
  }
}

pub fn Tariff.part_minimum(self, portion: Portion) -> Cents {
  claim result == rules.part_plan(@plan, portion).minimum

  shrink_amount(@plan.minimum, portion)
}

inline fn Tariff.charge_tiers(self, first: Size, billable: Units, portion: Portion) -> TierLines {
  claim every k in 0..min(lanes, @steps.size - first) {
    is_line(
      rules.part_tier(@plan.tiers[first + k], portion),
      @plan.pricing,
      billable,
      result.units[k],
      result.cents[k],
    )
  }

  var above: [Units; lanes] = [0; lanes], up_to = copy above
  var whole_cents: [WholeCents; lanes] = [0; lanes], millionths: [Millionths; lanes] = [0; lanes]
  for k in 0..min(lanes, @steps.size - first) {
    (tier, price) = (@plan.tiers[first + k], @steps[first + k].price)
    (above[k], up_to[k]) = (tier.above, tier.up_to)
    (whole_cents[k], millionths[k]) = (price.cents, price.millionths)
  }

  shrinker = Shrinker(portion)
  is_graduated = @plan.pricing is :graduated
  var units: [Units; lanes] = [0; lanes], cents: [Uncapped; lanes] = [0; lanes]
  for k in 0..lanes {
    (low, high) = (shrinker.boundary(above[k]), shrinker.boundary(up_to[k]))
    slice = max(min(billable, high) - low, 0)
    whole = if (low < billable) & (billable <= high) { billable } else { 0 }
    units[k] = if is_graduated { slice } else { whole }
    cents[k] = SplitPrice { cents: whole_cents[k], millionths: millionths[k] }.cents_for(units[k])
  }

  TierLines { units, cents }
}

spec fn is_line(tier: Tier, pricing: Pricing, billable: Units, units: Units, cents: Int) -> Bool {
  units == rules.units_in(tier, pricing, billable) and cents == rules.cents_for(units, tier.price)
}

// This divides first, since the largest amount times the days wouldn't fit in 64 bits.
fn shrink_amount(cents: Cents, portion: Portion) -> Cents {
  claim result == rules.portion_of(cents, portion)

  (days, active_days) = (portion.days, portion.active_days)
  cents / active_days * days + cents % active_days * days / active_days
}
