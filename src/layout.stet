// Exactly what the output has to be, byte for byte. None of this is run. The code that writes the
// output is proved to give it.
import ./batch { Batch, Customer }
import ./bill { Item, Line, MonthDays, Portion, Usage }
import ./cells
import ./changes { Change }
import ./prices { Cents, Plan, PriceList, Units }
import ./rules

// The cells between a row's customer and its units, with their commas.
pub spec fn label(plan_name: [u8], item: [u8]) -> List<u8> {
  [','] + cells.quoted(plan_name) + [','] + item + [',']
}

pub spec fn item_name(item: Item) -> [u8] {
  match item {
    :allowance => "allowance".bytes
    :tier(index) => "tier ".bytes + decimal(index + 1)
    :minimum => "minimum".bytes
    :cap => "cap".bytes
  }
}

// The cell between a line's units and its amount, with its commas.
pub spec fn unit_price(plan: Plan, item: Item) -> [u8] {
  match item {
    :allowance => ",0.00,".bytes
    :tier(index) if index < plan.tiers.size =>
      [','] + cells.fine_dollars(plan.tiers[index].price) + [',']
    else => ",,".bytes
  }
}

// A row of a bill, after its customer.
pub spec fn row_end(before: [u8], units: Units, after: [u8], cents: Int) -> List<u8> {
  before + decimal(units) + after + cells.dollars(cents) + ['\n']
}

pub spec fn line_end(plan_name: [u8], plan: Plan, line: Line) -> List<u8> {
  row_end(
    label(plan_name, item_name(line.item)),
    line.units,
    unit_price(plan, line.item),
    line.cents,
  )
}

pub spec fn line_rows(customer: [u8], plan_name: [u8], plan: Plan, lines: [Line]) -> List<u8> {
  lines.flat_map(line => customer + line_end(plan_name, plan, line))
}

pub spec fn total_row(customer: [u8], plan_name: [u8], units: Units, cents: Int) -> List<u8> {
  customer + row_end(label(plan_name, "total"), units, ",,", cents)
}

// The end of a bill whose other lines come to `charged`.
pub spec fn closing_rows(
  customer: [u8],
  plan_name: [u8],
  units: Units,
  charged: Int,
  waived: Int,
) -> List<u8> {
  if waived == 0 { return total_row(customer, plan_name, units, charged) }
  customer
    + row_end(label(plan_name, "waived"), 0, ",,", -waived)
    + total_row(customer, plan_name, units, charged - waived)
}

pub spec fn bill_rows(
  customer: [u8],
  plan_name: [u8],
  plan: Plan,
  month_days: MonthDays,
  used: Usage,
  waive_under: Cents,
) -> List<u8> {
  charged = rules.total(plan, month_days, used)
  waived = rules.waived(charged, plan.minimum, waive_under)
  line_rows(customer, plan_name, plan, rules.lines(plan, month_days, used))
    + closing_rows(customer, plan_name, used.units, charged, waived)
}

pub spec fn bill_for(
  batch: Batch,
  customer: Customer,
  price_list: PriceList,
  month_days: MonthDays,
) -> List<u8> {
  opaque
  plan = price_list.plans.get(batch.plan_of(customer)) else return []
  bill_rows(
    batch.name_of(customer),
    batch.plan_of(customer),
    plan,
    month_days,
    customer.usage(),
    price_list.waive_under,
  )
}

// The row that opens one part of a bill.
pub spec fn days_row(customer: [u8], plan_name: [u8], portion: Portion) -> List<u8> {
  days = decimal(portion.days) + " of ".bytes + decimal(portion.active_days) + " days".bytes
  customer + label(plan_name, days) + "0,,0.00\n".bytes
}

// The rows for a customer's first `count` parts.
pub spec fn part_rows(
  batch: Batch,
  customer: [u8],
  change: Change,
  count: Size,
  price_list: PriceList,
  month_days: MonthDays,
) -> List<u8> {
  require count <= change.parts.size

  if count == 0 { return [] }
  (part, portion) = (change.parts[count - 1], change.portion(count - 1))
  plan_name = batch.plan_name(part.plan)
  plan = price_list.plans.get(plan_name) else return []
  lines = rules.lines(rules.part_plan(plan, portion), month_days, part.usage)
  part_rows(batch, customer, change, count - 1, price_list, month_days)
    + days_row(customer, plan_name, portion)
    + line_rows(customer, plan_name, plan, lines)
}

// The closing rows have the last plan, and the total has all of the units.
pub spec fn changed_bill(
  batch: Batch,
  customer: Customer,
  change: Change,
  price_list: PriceList,
  month_days: MonthDays,
) -> List<u8> {
  opaque
  charged = rules.parts_total(batch, change, change.parts.size, price_list, month_days)
  waived = rules.parts_waived(batch, change, price_list, month_days)
  part_rows(batch, batch.name_of(customer), change, change.parts.size, price_list, month_days)
    + closing_rows(
      batch.name_of(customer),
      batch.plan_of(customer),
      customer.units,
      charged,
      waived,
    )
}

// One bill for each of the batch's first `count` customers, in order.
pub spec fn bills(
  batch: Batch,
  count: Size,
  price_list: PriceList,
  month_days: MonthDays,
) -> List<u8> {
  require count <= batch.customers.size

  if count == 0 { return [] }
  customer = batch.customers[count - 1]
  bills(batch, count - 1, price_list, month_days) + match batch.changes.at(count - 1) {
    some(change) => changed_bill(batch, customer, change, price_list, month_days)
    none => bill_for(batch, customer, price_list, month_days)
  }
}

pub spec fn plan_cell(plan_name: [u8]) -> List<u8> { [','] + cells.quoted(plan_name) + [','] }

// A row of a comparison, after its plan.
pub spec fn comparison_end(units: Units, current: Int, proposed: Int) -> List<u8> {
  decimal(units)
    + [',']
    + amount_cell(current)
    + amount_cell(proposed)
    + amount_cell(proposed - current)
    + outcome_cell(current, proposed)
}

pub spec fn amount_cell(cents: Int) -> List<u8> { cells.dollars(cents) + [','] }

pub spec fn outcome_cell(current: Int, proposed: Int) -> [u8] {
  if proposed == current {
    "same\n".bytes
  } else if proposed > current {
    "loses\n".bytes
  } else {
    "gains\n".bytes
  }
}

pub spec fn comparison_for(
  batch: Batch,
  index: Size,
  current: PriceList,
  proposed: PriceList,
  month_days: MonthDays,
) -> List<u8> {
  opaque
  customer = batch.customers.get(index) else return []
  current_total = rules.total_for(batch, index, current, month_days)
  proposed_total = rules.total_for(batch, index, proposed, month_days)
  batch.name_of(customer)
    + plan_cell(batch.plan_of(customer))
    + comparison_end(customer.units, current_total, proposed_total)
}

// One row for each of the batch's first `count` customers, in order.
pub spec fn comparison(
  batch: Batch,
  count: Size,
  current: PriceList,
  proposed: PriceList,
  month_days: MonthDays,
) -> List<u8> {
  require count <= batch.customers.size

  if count == 0 { return [] }
  comparison(batch, count - 1, current, proposed, month_days)
    + comparison_for(batch, count - 1, current, proposed, month_days)
}
