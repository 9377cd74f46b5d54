// Rule 10: what the total on a bill with several parts can never be.
part of layout

// `largest` is the largest of the customer's minimums, or anything above it.
pub proof fn minimum_is_not_doubled(
  batch: Batch,
  change: Change,
  price_list: PriceList,
  month_days: MonthDays,
  largest: Cents,
) {
  require every part in change.parts {
    price_list.plans.get(batch.plan_name(part.plan)) is some(plan)
      and plan.minimum <= largest
      and part.usage.units * month_days <= plan.allowance * part.usage.days
  }

  claim parts_total(batch, change, change.parts.size, price_list, month_days) <= largest

  portions_add_up(batch, change, change.parts.size, price_list, month_days, largest)
}

// `largest` is the largest of the customer's caps, or anything above it.
pub proof fn cap_is_not_doubled(
  batch: Batch,
  change: Change,
  price_list: PriceList,
  month_days: MonthDays,
  largest: Cents,
) {
  require every part in change.parts {
    price_list.plans.get(batch.plan_name(part.plan)) is some(plan)
      and plan.cap is some(cap)
      and cap <= largest
  }

  claim parts_total(batch, change, change.parts.size, price_list, month_days) <= largest

  portions_add_up(batch, change, change.parts.size, price_list, month_days, largest)
}

spec fn is_limited(plan: Plan, month_days: MonthDays, used: Usage, limit: Cents) -> Bool {
  (plan.cap is some(cap) and cap <= limit)
    or (plan.minimum <= limit and used.units * month_days <= plan.allowance * used.days)
}

// The first `count` parts owe no more than their days' portion of the limit.
proof fn portions_add_up(
  batch: Batch,
  change: Change,
  count: Size,
  price_list: PriceList,
  month_days: MonthDays,
  limit: Cents,
) {
  require count <= change.parts.size
  require every part in change.parts {
    price_list.plans.get(batch.plan_name(part.plan)) is some(plan)
      and is_limited(plan, month_days, part.usage, limit)
  }

  claim parts_total(batch, change, count, price_list, month_days) * change.active_days
    <= limit * change.parts[..count].sum(part => part.usage.days)

  if count > 0 {
    portions_add_up(batch, change, count - 1, price_list, month_days, limit)
    part = change.parts[count - 1]
    part_is_limited(
      price_list.plans[batch.plan_name(part.plan)],
      change.portion(count - 1),
      month_days,
      part.usage,
      limit,
    )
  }
}

proof fn part_is_limited(
  plan: Plan,
  portion: Portion,
  month_days: MonthDays,
  used: Usage,
  limit: Cents,
) {
  require is_limited(plan, month_days, used, limit)

  claim rules.total(rules.part_plan(plan, portion), month_days, used) * portion.active_days
    <= limit * portion.days

  rules.total_is_within_limits(rules.part_plan(plan, portion), month_days, used)
}
