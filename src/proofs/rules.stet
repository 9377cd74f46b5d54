// Facts about the tiers' lines that other proofs need.
part of rules

pub proof fn no_lines_from(plan: Plan, billable: Units, index: Size) {
  require index == plan.tiers.size
    or (index < plan.tiers.size and billable <= plan.tiers[index].above)
  decreases plan.tiers.size - index

  claim tier_lines(plan, billable, plan.tiers.size) == tier_lines(plan, billable, index)

  if index < plan.tiers.size { no_lines_from(plan, billable, index + 1) }
}

// The first `count` tiers hold the units up to their end, and charge at most the top price for
// them.
pub proof fn tiers_add_up(plan: Plan, billable: Units, count: Size) {
  require count <= plan.tiers.size

  spec end = if count == 0 { 0 } else { plan.tiers[count - 1].up_to }
  spec units = if billable <= end { billable } else if plan.pricing is :graduated { end } else { 0 }
  claim tier_lines(plan, billable, count).sum(line => line.units) == units
  claim 0 <= tier_lines(plan, billable, count).sum(line => line.cents) <= units * 1_000_000

  if count > 0 {
    tiers_add_up(plan, billable, count - 1)
    tier = plan.tiers[count - 1]
    cents_are_bounded(units_in(tier, plan.pricing, billable), tier.price)
  }
}

proof fn cents_are_bounded(units: Units, price: Price) {
  claim 0 <= cents_for(units, price) <= units * 1_000_000
}
