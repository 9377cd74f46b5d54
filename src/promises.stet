// What's promised of every bill, in the order of the rules in NOTES.md. Each promise is proved from
// rules.stet and layout.stet, and the command runs none of this.
part proofs/promises

import ./batch { Batch, Customer }
import ./bill { Bill, Line, MonthDays, Portion, Usage }
import ./changes { Change }
import ./charges { Block, Lane, Lanes, Tariff, lanes }
import ./layout
import ./plain
import ./prices { Cents, Plan, PriceList, Units }
import ./rules

// Rule 1.
pub proof fn lines_add_up(plan: Plan, month_days: MonthDays, usage: Usage) {
  claim rules.lines(plan, month_days, usage).sum(line => line.cents)
    == rules.total(plan, month_days, usage)
}

// Rule 2.
pub proof fn units_are_counted_once(plan: Plan, month_days: MonthDays, usage: Usage) {
  claim rules.lines(plan, month_days, usage).sum(line => line.units) == usage.units

  rules.tiers_add_up(plan, rules.billable_units(plan, month_days, usage), plan.tiers.size)
}

// Rule 3. From one unit past a tier's lower boundary to exactly on its upper one, that tier is on
// the bill, and no higher one is.
pub proof fn boundary_belongs_to_lower_tier(
  plan: Plan,
  month_days: MonthDays,
  usage: Usage,
  index: Size,
) {
  require index < plan.tiers.size
  require plan.tiers[index].above
    < usage.units - rules.share(plan, month_days, usage)
    <= plan.tiers[index].up_to

  claim any line in rules.lines(plan, month_days, usage) { line.item == :tier(index) }
  claim every line in rules.lines(plan, month_days, usage) {
    if line.item is :tier(other) { other <= index }
  }

  tiers_rise(plan)
  tiers_with_lines(plan, rules.billable_units(plan, month_days, usage), plan.tiers.size, index)
}

// Rule 4. This makes a tariff, charges it and lists the lines as the command does, so that one
// claim covers all three. Tests call it too.
pub fn bills_for(plan: Plan, month_days: MonthDays, usage: Lanes) -> List<Bill> {
  require usage.days.all(days => days <= month_days)

  claim result.size == lanes and every k in 0..lanes {
    result[k]
      == plain.bill_for(plan, month_days, Usage { units: usage.units[k], days: usage.days[k] })
  }

  tariff = Tariff(plan, month_days, waive_under: 0)
  block = tariff.charge(usage)
  List.filled_by(lanes, k => bill_in_lane(tariff, block, k))
}

fn bill_in_lane(tariff: Tariff, block: Block, k: Lane) -> Bill {
  claim result.lines == tariff.lines(block, k) and result.total == block.total[k]

  var lines = List<Line>()
  tariff.each_line(block, k, line => lines.push(line))
  Bill { lines, total: block.total[k] }
}

// Rule 5.
pub proof fn total_is_within_limits(plan: Plan, month_days: MonthDays, usage: Usage) {
  claim rules.total(plan, month_days, usage) >= plan.minimum
  claim if plan.cap is some(cap) { rules.total(plan, month_days, usage) <= cap }
  claim if usage.units * month_days <= plan.allowance * usage.days {
    rules.total(plan, month_days, usage) == plan.minimum
  }
}

// Rule 5 still holds after waiving, and only a minimum can leave a bill too small to collect.
pub proof fn due_is_within_limits(
  plan: Plan,
  month_days: MonthDays,
  usage: Usage,
  waive_under: Cents,
) {
  spec owed = rules.due(plan, month_days, usage, waive_under)
  claim plan.minimum <= owed <= rules.total(plan, month_days, usage)
  claim if 0 < owed < waive_under { plan.minimum > 0 }
}

// Rule 5 after waiving, for a customer who changed plans.
pub proof fn minimums_are_not_waived(
  batch: Batch,
  change: Change,
  price_list: PriceList,
  month_days: MonthDays,
) {
  require every part in change.parts { price_list.plans.has(batch.plan_name(part.plan)) }

  spec owed = rules.parts_due(batch, change, price_list, month_days)
  spec minimum = rules.parts_minimum(batch, change, change.parts.size, price_list)
  claim owed >= minimum
  claim every index, part in change.parts {
    owed >= rules.portion_of(
      price_list.plans[batch.plan_name(part.plan)].minimum,
      change.portion(index),
    )
  }

  claim if 0 < owed < price_list.waive_under { minimum > 0 }

  minimums_add_up(batch, change, change.parts.size, price_list, month_days)
}

// Rule 8. `largest` is the largest of the customer's minimums, or anything above it.
pub proof fn minimum_is_not_doubled(
  batch: Batch,
  change: Change,
  price_list: PriceList,
  month_days: MonthDays,
  largest: Cents,
) {
  require every part in change.parts {
    price_list.plans.get(batch.plan_name(part.plan)) is some(plan)
      and plan.minimum <= largest
      and part.usage.units * month_days <= plan.allowance * part.usage.days
  }

  claim rules.parts_total(batch, change, change.parts.size, price_list, month_days) <= largest
  claim rules.parts_due(batch, change, price_list, month_days) <= largest

  portions_add_up(batch, change, change.parts.size, price_list, month_days, largest)
}

// Rule 8. `largest` is the largest of the customer's caps, or anything above it.
pub proof fn cap_is_not_doubled(
  batch: Batch,
  change: Change,
  price_list: PriceList,
  month_days: MonthDays,
  largest: Cents,
) {
  require every part in change.parts {
    price_list.plans.get(batch.plan_name(part.plan)) is some(plan)
      and plan.cap is some(cap)
      and cap <= largest
  }

  claim rules.parts_total(batch, change, change.parts.size, price_list, month_days) <= largest
  claim rules.parts_due(batch, change, price_list, month_days) <= largest

  portions_add_up(batch, change, change.parts.size, price_list, month_days, largest)
}

// Rule 9. The bill has its plan's lines and their total, and nothing else.
pub proof fn large_bill_is_left_alone(
  customer: [u8],
  plan_name: [u8],
  plan: Plan,
  month_days: MonthDays,
  used: Usage,
  waive_under: Cents,
) {
  spec charged = rules.total(plan, month_days, used)

  require charged >= waive_under or waive_under == 0

  claim layout.bill_rows(customer, plan_name, plan, month_days, used, waive_under)
    == layout.line_rows(customer, plan_name, plan, rules.lines(plan, month_days, used))
      + layout.total_row(customer, plan_name, used.units, charged)
}

// Rule 9, however little any one part comes to.
pub proof fn large_changed_bill_is_left_alone(
  batch: Batch,
  customer: Customer,
  change: Change,
  price_list: PriceList,
  month_days: MonthDays,
) {
  spec charged = rules.parts_total(batch, change, change.parts.size, price_list, month_days)

  require charged >= price_list.waive_under or price_list.waive_under == 0

  claim layout.changed_bill(batch, customer, change, price_list, month_days)
    == layout.part_rows(
      batch,
      batch.name_of(customer),
      change,
      change.parts.size,
      price_list,
      month_days,
    ) + layout.total_row(batch.name_of(customer), batch.plan_of(customer), customer.units, charged)
}
