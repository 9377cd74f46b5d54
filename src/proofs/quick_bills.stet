// Why the quick way's prepared text and numerals make the same rows that `add_bill` writes.
part of itemize

// Whether a plan's texts are in `tiers`, if it has any.
spec fn BilledPlan.has_texts_in(self, tiers: [TierText]) -> Bool {
  first = @first_tier_text else return true
  first + @tariff.plan.tiers.size <= tiers.size
    and every index in 0..@tariff.plan.tiers.size { tiers[first + index].is_for(self, index) }
}

proof fn quick_rows_are_for(
  biller: Biller,
  batch: Batch,
  customer: Customer,
  block: SpelledBlock,
  k: Lane,
) {
  require block.tier_text[k] >= 0
  require biller.plans.get(batch.plan_of(customer)) is some(plan)
    and plan.has_billed(customer.usage(), block, k)

  claim quick_rows(batch.name_of(customer), biller.tiers, block.tier_text[k], block, k)
    == layout.bill_for(batch, customer, biller.price_list, biller.month_days)

  billed = biller.plans[batch.plan_of(customer)]
  quick_rows_are_the_bill(batch.name_of(customer), customer.units, billed, biller.tiers, block, k)
}

proof fn quick_rows_are_the_bill(
  customer: [u8],
  used: Units,
  billed: BilledPlan,
  tiers: [TierText],
  block: SpelledBlock,
  k: Lane,
) {
  require billed.has_texts_in(tiers) and block.is_spelled(k, used)
  require billed.tariff.waived(block.charges.total[k]) == 0
  require block.charges.tier[k] < billed.tariff.plan.tiers.size
  require billed.first_tier_text is some(first)
    and block.tier_text[k] == first + block.charges.tier[k]

  claim quick_rows(customer, tiers, block.tier_text[k], block, k)
    == billed.rows(customer, used, block.charges, k)

  (name, plan, lane) = (billed.name, billed.tariff.plan, block.charges)
  position = block.tier_text[k]
  tier = tiers[position]
  prove tier.is_for(billed, lane.tier[k])

  allowance = rules.allowance_line(lane.free[k])
  prove allowance_row(customer, tier, block, k) == layout.line_rows(customer, name, plan, allowance)

  full = billed.tariff.full_tiers.first_items(lane.tier[k])
  lower = tiers[position - tier.full_count..position]
  prove every i in 0..lower.size { lower[i].is_for(billed, i) }
  prove full_rows(customer, lower) == layout.line_rows(customer, name, plan, full) by {
    flat_map_same(
      lower,
      one => customer + one.full_line.text(),
      full,
      line => customer + layout.line_end(name, plan, line),
    )
  }

  final = charges.final_line(lane.tier[k], lane.tier_units[k], lane.tier_cents[k])
  prove tier_row(customer, tier, block, k) == layout.line_rows(customer, name, plan, final)

  adjustment = rules.adjustment_line(lane.total[k] - lane.subtotal[k])
  prove adjustment_row(customer, tier, block, k)
    == layout.line_rows(customer, name, plan, adjustment)
  prove total_row(customer, tier, block, k) == layout.total_row(customer, name, used, lane.total[k])

  rows_join(customer, name, plan, allowance, full)
  rows_join(customer, name, plan, allowance + full, final)
  rows_join(customer, name, plan, allowance + full + final, adjustment)
}

proof fn rows_join(customer: [u8], name: [u8], plan: Plan, first: [Line], rest: [Line]) {
  claim layout.line_rows(customer, name, plan, first + rest)
    == layout.line_rows(customer, name, plan, first) + layout.line_rows(customer, name, plan, rest)
}
