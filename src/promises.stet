// Rules 8 and 9: what the total on a bill with several parts can never be, and what waiving never
// does.
part of layout

// `largest` is the largest of the customer's minimums, or anything above it.
pub proof fn minimum_is_not_doubled(
  batch: Batch,
  change: Change,
  price_list: PriceList,
  month_days: MonthDays,
  largest: Cents,
) {
  require every part in change.parts {
    price_list.plans.get(batch.plan_name(part.plan)) is some(plan)
      and plan.minimum <= largest
      and part.usage.units * month_days <= plan.allowance * part.usage.days
  }

  claim rules.parts_total(batch, change, change.parts.size, price_list, month_days) <= largest
  claim rules.parts_due(batch, change, price_list, month_days) <= largest

  portions_add_up(batch, change, change.parts.size, price_list, month_days, largest)
}

// `largest` is the largest of the customer's caps, or anything above it.
pub proof fn cap_is_not_doubled(
  batch: Batch,
  change: Change,
  price_list: PriceList,
  month_days: MonthDays,
  largest: Cents,
) {
  require every part in change.parts {
    price_list.plans.get(batch.plan_name(part.plan)) is some(plan)
      and plan.cap is some(cap)
      and cap <= largest
  }

  claim rules.parts_total(batch, change, change.parts.size, price_list, month_days) <= largest
  claim rules.parts_due(batch, change, price_list, month_days) <= largest

  portions_add_up(batch, change, change.parts.size, price_list, month_days, largest)
}

// Rule 5 still holds after waiving, and only a minimum can leave a bill too small to collect.
pub proof fn minimums_are_not_waived(
  batch: Batch,
  change: Change,
  price_list: PriceList,
  month_days: MonthDays,
) {
  require every part in change.parts { price_list.plans.has(batch.plan_name(part.plan)) }

  spec owed = rules.parts_due(batch, change, price_list, month_days)
  spec minimum = rules.parts_minimum(batch, change, change.parts.size, price_list)
  claim owed >= minimum
  claim every index, part in change.parts {
    owed >= rules.portion_of(
      price_list.plans[batch.plan_name(part.plan)].minimum,
      change.portion(index),
    )
  }

  claim if 0 < owed < price_list.waive_under { minimum > 0 }

  minimums_add_up(batch, change, change.parts.size, price_list, month_days)
}

// Rule 9. The bill has its plan's lines and their total, and nothing else.
pub proof fn large_bill_is_left_alone(
  customer: [u8],
  plan_name: [u8],
  plan: Plan,
  month_days: MonthDays,
  used: Usage,
  waive_under: Cents,
) {
  spec charged = rules.total(plan, month_days, used)

  require charged >= waive_under or waive_under == 0

  claim bill_rows(customer, plan_name, plan, month_days, used, waive_under)
    == line_rows(customer, plan_name, plan, rules.lines(plan, month_days, used))
      + total_row(customer, plan_name, used.units, charged)
}

// Rule 9, however little any one part comes to.
pub proof fn large_changed_bill_is_left_alone(
  batch: Batch,
  customer: Customer,
  change: Change,
  price_list: PriceList,
  month_days: MonthDays,
) {
  spec charged = rules.parts_total(batch, change, change.parts.size, price_list, month_days)

  require charged >= price_list.waive_under or price_list.waive_under == 0

  claim changed_bill(batch, customer, change, price_list, month_days)
    == part_rows(batch, batch.name_of(customer), change, change.parts.size, price_list, month_days)
      + total_row(batch.name_of(customer), batch.plan_of(customer), customer.units, charged)
}

// The first `count` parts are charged at least the sum of their minimums, which leaves none out.
proof fn minimums_add_up(
  batch: Batch,
  change: Change,
  count: Size,
  price_list: PriceList,
  month_days: MonthDays,
) {
  require count <= change.parts.size
  require every part in change.parts { price_list.plans.has(batch.plan_name(part.plan)) }

  spec minimum = rules.parts_minimum(batch, change, count, price_list)
  claim 0 <= minimum <= rules.parts_total(batch, change, count, price_list, month_days)
  claim every index in 0..count {
    minimum >= rules.portion_of(
      price_list.plans[batch.plan_name(change.parts[index].plan)].minimum,
      change.portion(index),
    )
  }

  if count > 0 {
    minimums_add_up(batch, change, count - 1, price_list, month_days)
  }
}

spec fn is_limited(plan: Plan, month_days: MonthDays, used: Usage, limit: Cents) -> Bool {
  (plan.cap is some(cap) and cap <= limit)
    or (plan.minimum <= limit and used.units * month_days <= plan.allowance * used.days)
}

// The first `count` parts owe no more than their days' portion of the limit.
proof fn portions_add_up(
  batch: Batch,
  change: Change,
  count: Size,
  price_list: PriceList,
  month_days: MonthDays,
  limit: Cents,
) {
  require count <= change.parts.size
  require every part in change.parts {
    price_list.plans.get(batch.plan_name(part.plan)) is some(plan)
      and is_limited(plan, month_days, part.usage, limit)
  }

  claim rules.parts_total(batch, change, count, price_list, month_days) * change.active_days
    <= limit * change.parts[..count].sum(part => part.usage.days)

  if count > 0 {
    portions_add_up(batch, change, count - 1, price_list, month_days, limit)
    part = change.parts[count - 1]
    part_is_limited(
      price_list.plans[batch.plan_name(part.plan)],
      change.portion(count - 1),
      month_days,
      part.usage,
      limit,
    )
  }
}

proof fn part_is_limited(
  plan: Plan,
  portion: Portion,
  month_days: MonthDays,
  used: Usage,
  limit: Cents,
) {
  require is_limited(plan, month_days, used, limit)

  claim rules.total(rules.part_plan(plan, portion), month_days, used) * portion.active_days
    <= limit * portion.days

  rules.total_is_within_limits(rules.part_plan(plan, portion), month_days, used)
}
