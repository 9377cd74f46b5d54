// Charges the customers of one plan, eight at a time in vector lanes.
//
// Every tier below a customer's final one is either full (graduated) or unused (volume), so its
// line is the same for everyone and is worked out once. That leaves a lane with one search and one
// multiplication, however many tiers there are, and both kinds of pricing take the same path.
import cpu/simd512
import ./bill { Bill, Line, MonthDays, Usage }
import ./lane_math { SplitPrice }
import ./plain
import ./prices { Cents, Plan, Units, max_cents }

const lanes = 8

// What a lane needs to know about its final tier.
data Step {
  above: Units,
  price: SplitPrice,
  lower_units: Units,  // on the lines of the lower tiers
  lower_cents: Cents,
} where lower_units <= above

// The charges of eight customers. The subtotal is before the minimum and the cap.
data Block {
  free: [Units; lanes],
  tier: [Size; lanes],
  tier_units: [Units; lanes],
  tier_cents: [Int; lanes],
  subtotal: [Int; lanes],
  total: [Int; lanes],
}

// A customer is known here by their slot, which is their position in the usage that was charged.
pub type Charges { blocks: List<Block>, full_tiers: List<Line> }

pub fn compute(plan: Plan, month_days: MonthDays, usage: [Usage]) -> Charges {
  require usage.all(one => one.days <= month_days)

  tested claim every slot, one in usage {
    result.bill(slot) == plain.bill_for(plan, month_days, one)
  }

  var steps = List<Step>(), full_tiers = List<Line>(), lower_units = 0, lower_cents = 0
  for index, tier in plan.tiers {
    price = SplitPrice(tier.price)
    steps.push(Step { above: tier.above, price, lower_units, lower_cents })
    if plan.pricing is :graduated {
      units = tier.up_to - tier.above
      cents = price.cents_for(units)
      full_tiers.push(Line { item: :tier(index), units, cents })
      lower_units += units
      lower_cents += cents
    }
  }

  var blocks = List<Block>()
  blocks.reserve(usage.size.ceil_div(lanes))
  whole = usage.size - usage.size % lanes
  add_blocks(plan, steps, month_days, usage[..whole], edit blocks)
  if whole < usage.size {
    var padded = [Usage { units: 0, days: 1 }; lanes]
    padded[..usage.size - whole].copy_from(usage[whole..])
    add_blocks(plan, steps, month_days, padded, edit blocks)
  }

  Charges { blocks, full_tiers }
}

simd fn add_blocks(
  plan: Plan,
  steps: [Step],
  month_days: MonthDays,
  usage: [Usage],
  edit blocks: List<Block>,
) {
  require steps.size > 0, usage.size % lanes == 0

  simd512.enable()  // AVX-512 takes about half the time of AVX2, where the processor has it.
  allowance = lane_math.DailyAllowance(plan.allowance, month_days)
  minimum = plan.minimum
  cap = plan.cap else max_cents
  first_price = steps[0].price
  for at in 0..usage.size by lanes {
    var free: [Units; lanes] = [0; lanes], billable: [Units; lanes] = [0; lanes]
    for k in 0..lanes {
      free[k] = min(usage[at + k].units, allowance.for_days(usage[at + k].days))
      billable[k] = usage[at + k].units - free[k]
    }

    // Each lane keeps the last step that it's past. On a boundary, it isn't past.
    var tier: [Size; lanes] = [0; lanes], tier_units = billable
    var lower_cents: [Cents; lanes] = [0; lanes]
    var cents = [first_price.cents; lanes], millionths = [first_price.millionths; lanes]
    for index in 1..steps.size {
      step = steps[index]
      for k in 0..lanes {
        is_past = billable[k] > step.above
        tier[k] = if is_past { index } else { tier[k] }
        tier_units[k] = if is_past { billable[k] - step.lower_units } else { tier_units[k] }
        lower_cents[k] = if is_past { step.lower_cents } else { lower_cents[k] }
        cents[k] = if is_past { step.price.cents } else { cents[k] }
        millionths[k] = if is_past { step.price.millionths } else { millionths[k] }
      }
    }

    var tier_cents = [0; lanes], subtotal = [0; lanes], total = [0; lanes]
    for k in 0..lanes {
      price = SplitPrice { cents: cents[k], millionths: millionths[k] }
      tier_cents[k] = price.cents_for(tier_units[k])
      subtotal[k] = lower_cents[k] + tier_cents[k]
      total[k] = min(max(subtotal[k], minimum), cap)
    }

    blocks.push(Block { free, tier, tier_units, tier_cents, subtotal, total })
  }
}

pub fn Charges.total(self, slot: Size) -> Int { @blocks[slot / lanes].total[slot % lanes] }

// Passes on the lines of one customer's bill, in order. A line with nothing on it is left out.
pub inline fn Charges.each_line(self, slot: Size, add: fn(Line)) {
  block = @blocks[slot / lanes]
  k = slot % lanes
  if block.free[k] > 0 {
    add(Line { item: :allowance, units: block.free[k], cents: 0 })
  }

  for line in @full_tiers.first_items(block.tier[k]) { add(line) }
  if block.tier_units[k] > 0 {
    add(Line { item: :tier(block.tier[k]), units: block.tier_units[k], cents: block.tier_cents[k] })
  }

  adjustment = block.total[k] - block.subtotal[k]
  if adjustment != 0 {
    add(Line { item: if adjustment > 0 { :minimum } else { :cap }, units: 0, cents: adjustment })
  }
}

fn Charges.bill(self, slot: Size) -> Bill {
  var lines = List<Line>()
  @each_line(slot, line => lines.push(line))
  Bill { lines, total: @total(slot) }
}
