// The steps from the rules to the promises.
part of promises

proof fn tiers_rise(plan: Plan) {
  claim every j in 0..plan.tiers.size {
    every i in 0..j { plan.tiers[i].up_to <= plan.tiers[j].above }
  }
}

proof fn tiers_with_lines(plan: Plan, billable: Units, count: Size, index: Size) {
  require count <= plan.tiers.size

  claim if index < count and rules.units_in(plan.tiers[index], plan.pricing, billable) > 0 {
    any line in rules.tier_lines(plan, billable, count) { line.item == :tier(index) }
  }

  claim every line in rules.tier_lines(plan, billable, count) {
    line.item is :tier(other) and other < count and billable > plan.tiers[other].above
  }

  if count > 0 { tiers_with_lines(plan, billable, count - 1, index) }
}

// The first `count` parts are charged at least the sum of their minimums, which leaves none out.
proof fn minimums_add_up(
  batch: Batch,
  change: Change,
  count: Size,
  price_list: PriceList,
  month_days: MonthDays,
) {
  require count <= change.parts.size
  require every part in change.parts { price_list.plans.has(batch.plan_name(part.plan)) }

  spec minimum = rules.parts_minimum(batch, change, count, price_list)
  claim 0 <= minimum <= rules.parts_total(batch, change, count, price_list, month_days)
  claim every index in 0..count {
    minimum >= rules.portion_of(
      price_list.plans[batch.plan_name(change.parts[index].plan)].minimum,
      change.portion(index),
    )
  }

  if count > 0 {
    minimums_add_up(batch, change, count - 1, price_list, month_days)
  }
}

spec fn is_limited(plan: Plan, month_days: MonthDays, used: Usage, limit: Cents) -> Bool {
  (plan.cap is some(cap) and cap <= limit)
    or (plan.minimum <= limit and used.units * month_days <= plan.allowance * used.days)
}

// The first `count` parts owe no more than their days' portion of the limit.
proof fn portions_add_up(
  batch: Batch,
  change: Change,
  count: Size,
  price_list: PriceList,
  month_days: MonthDays,
  limit: Cents,
) {
  require count <= change.parts.size
  require every part in change.parts {
    price_list.plans.get(batch.plan_name(part.plan)) is some(plan)
      and is_limited(plan, month_days, part.usage, limit)
  }

  claim rules.parts_total(batch, change, count, price_list, month_days) * change.active_days
    <= limit * change.parts[..count].sum(part => part.usage.days)

  if count > 0 {
    portions_add_up(batch, change, count - 1, price_list, month_days, limit)
    part = change.parts[count - 1]
    part_is_limited(
      price_list.plans[batch.plan_name(part.plan)],
      change.portion(count - 1),
      month_days,
      part.usage,
      limit,
    )
  }
}

proof fn part_is_limited(
  plan: Plan,
  portion: Portion,
  month_days: MonthDays,
  used: Usage,
  limit: Cents,
) {
  require is_limited(plan, month_days, used, limit)

  claim rules.total(rules.part_plan(plan, portion), month_days, used) * portion.active_days
    <= limit * portion.days

  total_is_within_limits(rules.part_plan(plan, portion), month_days, used)
}
