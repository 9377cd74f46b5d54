// Plans and usage files for the tests of several modules.
import sim
import ./batch { Batch, unjoined }
import ./bill { Bill, MonthDays, Portion, Usage }
import ./changes { Part }
import ./plain
import ./prices { Cents, Plan, PriceList, Pricing, Tier, max_cents, max_price, max_units }
import ./usage { Rows }

// The first 1,000 billable units cost 10 cents each, the next 4,000 cost 5, and the rest half a
// cent.
pub fn three_tiers(pricing: Pricing) -> Plan {
  Plan {
    allowance: 100,
    minimum: 0,
    cap: none,
    pricing,
    tiers: [
      Tier { above: 0, up_to: 1000, price: 100_000 },
      Tier { above: 1000, up_to: 5000, price: 50_000 },
      Tier { above: 5000, up_to: max_units, price: 5000 },
    ],
  }
}

// A number from 0 to `most`, which is about as likely to have any number of digits as any other.
pub fn any_number(most: Int) -> Int {
  var limit = most
  for _ in 0..Sim.below("{most}".size) { limit /= 10 }
  if Sim.below(8) == 0 { limit } else { Sim.below(limit + 1) }
}

pub fn any_plan() -> Plan {
  var boundaries = List.filled_by(Sim.below(7), _ => any_number(max_units - 2) + 1).sorted()
  boundaries.dedup()
  var tiers = List<Tier>(), above = 0
  for up_to in boundaries + [max_units] {
    tiers.push(Tier { above, up_to, price: any_number(max_price) })
    above = up_to
  }

  minimum = sim.one_of([0, any_number(max_cents)])
  Plan {
    allowance: any_number(max_units),
    minimum,
    cap: if Sim.below(2) == 0 { none } else { minimum + any_number(max_cents - minimum) },
    pricing: sim.one_of(Pricing.all),
    tiers,
  }
}

pub const plan_names: List<Text> = [
  "pro",
  "",
  "enterprise",
  "a,b",
  "a plan with a very long name, for 2027",
]

// A valid file for a month of 30 days, with every shape of row and no customer twice.
pub fn any_usage_file(rows: Int) -> Text {
  var file = "customer,plan,units,days"
  prefix = sim.one_of(["", "c", "customer_"])
  for number in 0..rows {
    filler = sim.one_of(["", "", "x", "é", "xx", ",", "\"", "\n", " \tx"]).repeat(any_number(40))
    row = [
      "{prefix}{number}{filler}",
      sim.one_of(plan_names),
      any_number(max_units).zero_pad(sim.one_of([1, 1, 1, 9, 20])),
      (1 + Sim.below(30)).zero_pad(sim.one_of([1, 1, 1, 2, 3])),
    ]
    file.add(sim.one_of(["\n", "\n", "\n", "\r\n", "\n\n"]))
    file.add(row.map(cell => any_spelling(cell)).join(","))
  }

  file + sim.one_of(["\n", "\r\n"])
}

fn any_spelling(cell: Str) -> Text {
  needs_quotes = cell.has(',') or cell.has('"') or cell.has('\n')
  if needs_quotes or Sim.below(20) == 0 { "\"{cell.replace("\"", "\"\"")}\"" } else { cell }
}

// The rows of customers who have up to `most_parts` plans each, in a month of 30 days.
pub fn any_parts(customers: Int, most_parts: Int = 4) -> List<Text> {
  var rows = List<Text>()
  for number in 0..customers {
    name = "c{sim.one_of(["", "", ",", "\"", "x".repeat(40)])}{number}"
    count = 1 + Sim.below(most_parts)
    var plans = copy plan_names, days_left = 30 - count, units_left = max_units
    for _ in 0..count {
      (units, more_days) = (any_number(units_left), Sim.below(days_left + 1))
      row = [name, plans.remove(Sim.below(plans.size)), "{units}", "{1 + more_days}"]
      rows.push(row.map(cell => any_spelling(cell)).join(",") + sim.one_of(["", "", "\r", "\n"]))
      units_left -= units
      days_left -= more_days
    }
  }

  rows
}

pub fn usage_file(rows: [Text]) -> Text {
  "customer,plan,units,days\n" + rows.map(row => "{row}\n").join("")
}

// Has every plan that `any_usage_file` uses. Half of them are like real ones, with small numbers.
pub fn any_price_list() -> PriceList {
  plans = Map.of(plan_names, name => {
    minimum = any_number(1000)
    small = Plan {
      ..three_tiers(sim.one_of(Pricing.all)),
      minimum,
      cap: minimum + any_number(1_000_000),
    }

    (name, if Sim.below(2) == 0 { small } else { any_plan() })
  })

  PriceList { plans }
}

// Few of its plans have a minimum, and those are small enough to shrink to nothing.
pub fn any_waiving_list() -> PriceList {
  var list = any_price_list()
  for _, edit plan in list.plans { plan.minimum = min(plan.minimum, sim.one_of([0, 0, 1, 20])) }

  list.waive_under = sim.one_of([50, any_number(1_000_000), any_number(max_cents)])
  list
}

pub fn price_list(plans: [(Text, Plan)]) -> PriceList { PriceList { plans: Map.of_pairs(plans) } }

pub fn dollars(cents: Int) -> Text {
  "{if cents < 0 { "-" } else { "" }}{cents.abs() / 100}.{(cents.abs() % 100).zero_pad(2)}"
}

// The rows have their lines in the whole file.
pub fn read_rows(file: [u8], month_days: MonthDays, batch_bytes: Int = 1000) -> List<Rows> {
  var stretches = usage.read(file, month_days, batch_bytes, (take rows) => rows), lines = 0
  for edit rows in stretches {
    rows.marks.move_down(lines)
    lines += rows.lines
  }

  stretches
}

// Each row is a customer of its own, and has been packed and unpacked.
pub fn read_batches(file: [u8], month_days: MonthDays, batch_bytes: Int = 1000) -> List<Batch> {
  read_rows(file, month_days, batch_bytes).map(rows => unjoined(rows).pack().unpacked())
}

pub fn joined_batches(file: [u8], batch_bytes: Int = 1000) -> List<Batch> {
  read_rows(file, 30, batch_bytes).map(rows => {
    var batch = Batch()
    _ = batch.join_parts(rows, 30)
    batch
  })
}

pub data PlainPart { plan: Text, portion: Portion, minimum: Cents, bill: Bill }

// The plain version's charges for each plan that a customer was on, in a month of 30 days.
pub fn plain_parts(batch: Batch, index: Size, price_list: PriceList) -> List<PlainPart> {
  customer = batch.customers[index]
  var parts = parts_of(batch, index)
  if parts.is_empty() {
    parts.push(Part {
      plan: customer.plan,
      usage: Usage { units: customer.units, days: customer.days },
    })
  }

  parts.map(part => {
    name = batch.plans.key_at(part.plan)
    portion = Portion { days: part.usage.days, active_days: parts.sum(one => one.usage.days) }
    plan = if parts.size > 1 {
      plain.part_plan(price_list.plans[name], portion)
    } else {
      copy price_list.plans[name]
    }

    bill = plain.bill_for(plan, 30, part.usage)
    PlainPart { plan: name, portion, minimum: plan.minimum, bill }
  })
}

pub fn plain_waived(parts: [PlainPart], price_list: PriceList) -> Int {
  charged = parts.sum(part => part.bill.total)
  plain.waived(charged, parts.map(part => part.minimum), price_list.waive_under)
}

// Whether no batch starts with the customer that an earlier one ended with.
pub fn keeps_customers_whole(batches: [Batch]) -> Bool {
  var last: [u8]? = none
  for batch in batches {
    if batch.customers.is_empty() { continue }
    if last is some(name) and name == batch.name(batch.customers[0]) { return false }
    last = batch.name(batch.customers[batch.customers.size - 1])
  }

  true
}

// Each customer as "line: name|plan|units|days", and then any parts as " (line: plan|units|days)".
pub fn describe(batches: [Batch]) -> List<Text> {
  batches.flat_map(batch => List.filled_by(batch.customers.size, index => {
    customer = batch.customers[index]
    (name, last_plan) = (batch.name(customer).utf8_lossy(), batch.plans.key_at(customer.plan))
    var text = "{batch.line_of(index)}: {name}|{last_plan}|{customer.units}|{customer.days}"

    for at, part in parts_of(batch, index) {
      plan = batch.plans.key_at(part.plan)
      text.add(" ({batch.line_of(index, at)}: {plan}|{part.usage.units}|{part.usage.days})")
    }

    text
  }))
}

// There are none for a customer who was on one plan.
pub fn parts_of(batch: Batch, customer: Size) -> List<Part> {
  change = batch.changes.list.first_where(one => one.customer == customer) else return []
  change.parts
}
