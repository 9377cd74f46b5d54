// Charges the customers of one plan, eight at a time in vector lanes.
//
// Every tier below a customer's final one is either full (graduated) or unused (volume), so its
// line is the same for everyone and is worked out once. That leaves a lane with one search and one
// multiplication, however many tiers there are, and both kinds of pricing take the same path.
import ./bill { Bill, Days, Line, MonthDays, Usage }
import ./lane_math { DailyAllowance, SplitPrice }
import ./plain
import ./prices { Cents, Plan, Units, max_cents }

pub const lanes = 8
pub type Lane = Int where 0 <= it < lanes

// The usage of eight customers.
pub data Lanes { units: [Units; lanes] = [0; lanes], days: [Days; lanes] = [1; lanes] }

// An amount before the cap. The range is wide enough to need no guard in a vector.
pub type Uncapped = Int where 0 <= it <= 3 * max_cents

// The charges of eight customers. The subtotal is before the minimum and the cap.
pub data Block {
  free: [Units; lanes],
  tier: [Size; lanes],
  tier_units: [Units; lanes],
  tier_cents: [Uncapped; lanes],
  subtotal: [Uncapped; lanes],
  total: [Cents; lanes],
}

// What a lane needs to know about its final tier.
data Step {
  above: Units,
  price: SplitPrice,
  lower_units: Units,  // on the lines of the lower tiers
  lower_cents: Cents,
} where lower_units <= above

// A plan for one month, with everything worked out that doesn't depend on the customer.
pub type Tariff {
  pub readonly plan: Plan,
  pub readonly full_tiers: List<Line>,
  allowance: DailyAllowance,
  steps: List<Step>,
} where steps.size > 0

pub fn Tariff.new(plan: Plan, month_days: MonthDays) -> Tariff {
  var steps = List<Step>(), full_tiers = List<Line>(), lower_units = 0, lower_cents = 0
  for index, tier in plan.tiers {
    price = SplitPrice(tier.price)
    steps.push(Step { above: tier.above, price, lower_units, lower_cents })
    if plan.pricing is :graduated {
      units = tier.up_to - tier.above
      cents = price.cents_for(units)
      full_tiers.push(Line { item: :tier(index), units, cents })
      lower_units += units
      lower_cents += cents
    }
  }

  Tariff { plan, full_tiers, allowance: DailyAllowance(plan.allowance, month_days), steps }
}

// Call this from a `simd fn`. Nobody's days may be more than the month's.
pub inline fn Tariff.charge(self, usage: Lanes) -> Block {
  var free: [Units; lanes] = [0; lanes], billable: [Units; lanes] = [0; lanes]
  for k in 0..lanes {
    free[k] = min(usage.units[k], @allowance.for_days(usage.days[k]))
    billable[k] = usage.units[k] - free[k]
  }

  // Each lane keeps the last step that it's past. On a boundary, it isn't past.
  first_price = @steps[0].price
  var tier: [Size; lanes] = [0; lanes], tier_units = billable
  var lower_cents: [Cents; lanes] = [0; lanes]
  var cents = [first_price.cents; lanes], millionths = [first_price.millionths; lanes]
  for index in 1..@steps.size {
    step = @steps[index]
    for k in 0..lanes {
      is_past = billable[k] > step.above
      tier[k] = if is_past { index } else { tier[k] }
      tier_units[k] = if is_past { billable[k] - step.lower_units } else { tier_units[k] }
      lower_cents[k] = if is_past { step.lower_cents } else { lower_cents[k] }
      cents[k] = if is_past { step.price.cents } else { cents[k] }
      millionths[k] = if is_past { step.price.millionths } else { millionths[k] }
    }
  }

  minimum = @plan.minimum
  cap = @plan.cap else max_cents
  var tier_cents: [Uncapped; lanes] = [0; lanes]
  var subtotal = copy tier_cents
  var total: [Cents; lanes] = [0; lanes]
  for k in 0..lanes {
    price = SplitPrice { cents: cents[k], millionths: millionths[k] }
    tier_cents[k] = price.cents_for(tier_units[k])
    subtotal[k] = lower_cents[k] + tier_cents[k]
    total[k] = min(max(subtotal[k], minimum), cap)
  }

  Block { free, tier, tier_units, tier_cents, subtotal, total }
}

// Passes on the lines of one customer's bill, in order. A line with nothing on it is left out.
pub inline fn Tariff.each_line(self, block: Block, k: Lane, add: fn(Line)) {
  if block.free[k] > 0 {
    add(Line { item: :allowance, units: block.free[k], cents: 0 })
  }

  for line in @full_tiers.first_items(block.tier[k]) { add(line) }
  if block.tier_units[k] > 0 {
    add(Line { item: :tier(block.tier[k]), units: block.tier_units[k], cents: block.tier_cents[k] })
  }

  adjustment = block.total[k] - block.subtotal[k]
  if adjustment != 0 {
    add(Line { item: if adjustment > 0 { :minimum } else { :cap }, units: 0, cents: adjustment })
  }
}

// Takes the three steps above as the command does, so that one claim covers them all.
fn bills_for(plan: Plan, month_days: MonthDays, usage: Lanes) -> List<Bill> {
  require usage.days.all(days => days <= month_days)

  tested claim result.size == lanes and every k in 0..lanes {
    result[k]
      == plain.bill_for(plan, month_days, Usage { units: usage.units[k], days: usage.days[k] })
  }

  tariff = Tariff(plan, month_days)
  block = tariff.charge(usage)
  List.filled_by(lanes, k => {
    var lines = List<Line>()
    tariff.each_line(block, k, line => lines.push(line))
    Bill { lines, total: block.total[k] }
  })
}
