// Charges the customers of one plan, eight at a time in vector lanes.
//
// Every tier below a customer's final one is either full (graduated) or unused (volume), so its
// line is the same for everyone and is worked out once. That leaves a lane with one search and one
// multiplication, however many tiers there are, and both kinds of pricing take the same path.
part part_charges

import ./bill { Bill, Days, Item, Line, MonthDays, Portion, Usage }
import ./lane_math { DailyAllowance, Millionths, Shrinker, SplitPrice, WholeCents }
import ./prices { Cents, Plan, Pricing, Tier, Total, Units, max_cents, max_units }
import ./rules

pub const lanes = 8
pub type Lane = Int where 0 <= it < lanes

// The usage of eight customers.
pub data Lanes { units: [Units; lanes] = [0; lanes], days: [Days; lanes] = [1; lanes] }

pub spec fn Lanes.at(self, k: Lane) -> Usage { Usage { units: @units[k], days: @days[k] } }

// An amount before the cap. The range is wide enough to need no guard in a vector.
pub type Uncapped = Int where 0 <= it <= 3 * max_cents

// The charges of eight customers. The subtotal is before the minimum and the cap.
pub data Block {
  free: [Units; lanes],
  tier: [Size; lanes],
  tier_units: [Units; lanes],
  tier_cents: [Uncapped; lanes],
  subtotal: [Uncapped; lanes],
  total: [Cents; lanes],
}

// Whether no part of a lane's bill is larger than the whole, so that only the whole needs
// measuring.
pub spec fn Block.is_within(self, k: Lane, used: Units) -> Bool {
  @free[k] <= used and @tier_units[k] <= used and @tier_cents[k] <= @subtotal[k]
}

// What a lane needs to know about its final tier.
data Step {
  above: Units,
  price: SplitPrice,
  lower_units: Units,  // on the lines of the lower tiers
  lower_cents: Cents,
} where lower_units <= above

// The lines below a tier, on the bill of anyone who reaches it.
spec fn lines_below(plan: Plan, index: Size) -> List<Line> {
  require index <= plan.tiers.size

  rules.tier_lines(plan, max_units, index)
}

spec fn Step.is_for(self, plan: Plan, index: Size) -> Bool {
  index < plan.tiers.size
    and @above == plan.tiers[index].above
    and @price.cents * 10_000 + @price.millionths == plan.tiers[index].price
    and @lower_units == (if plan.pricing is :graduated { @above } else { 0 })
    and @lower_cents == lines_below(plan, index).sum(line => line.cents)
}

// A plan for one month, with everything worked out that doesn't depend on the customer.
pub type Tariff {
  pub readonly plan: Plan,
  pub readonly month_days: MonthDays,
  pub readonly waive_under: Cents,  // its price list's
  pub readonly full_tiers: List<Line>,
  allowance: DailyAllowance,
  steps: List<Step>,
} where steps.size > 0
  claim every days in 1..32 {
    @allowance.for_days(days) == @plan.allowance * days / @month_days
  }
  claim every index, line in @full_tiers { line.item == :tier(index) }
  claim @full_tiers.size == if @plan.pricing is :graduated { @plan.tiers.size } else { 0 }
  claim @steps.size == @plan.tiers.size
  claim every index, step in @steps { step.is_for(@plan, index) }
  claim every index in 0..@plan.tiers.size {
    @full_tiers.first_items(index) == lines_below(@plan, index)
  }

pub fn Tariff.new(plan: Plan, month_days: MonthDays, waive_under: Cents) -> Tariff {
  require every tier in plan.tiers { tier.above < tier.up_to }
  claim result.plan == plan and result.month_days == month_days
  claim result.waive_under == waive_under

  var steps = List<Step>(), full_tiers = List<Line>(), lower_units = 0, lower_cents = 0
  for index, tier in plan.tiers {
    invariant every i, line in full_tiers { line.item == :tier(i) }
    invariant full_tiers.size == if plan.pricing is :graduated { index } else { 0 }
    invariant every i in 0..index { full_tiers.first_items(i) == lines_below(plan, i) }
    invariant if index < plan.tiers.size {
      full_tiers == lines_below(plan, index)
        and lower_units == (if plan.pricing is :graduated { plan.tiers[index].above } else { 0 })
        and lower_cents == full_tiers.sum(line => line.cents)
    }

    price = SplitPrice(tier.price)
    steps.push(Step { above: tier.above, price, lower_units, lower_cents })
    if plan.pricing is :graduated {
      units = tier.up_to - tier.above
      cents = price.cents_for(units)
      full_tiers.push(Line { item: :tier(index), units, cents })
      lower_units += units
      lower_cents += cents
    }
  }

  Tariff {
    plan,
    month_days,
    waive_under,
    full_tiers,
    allowance: DailyAllowance(plan.allowance, month_days),
    steps,
  }
}

// The lines of the bill in one lane.
pub spec fn Tariff.lines(self, block: Block, k: Lane) -> List<Line> {
  rules.allowance_line(block.free[k])
    + @full_tiers.first_items(block.tier[k])
    + final_line(block.tier[k], block.tier_units[k], block.tier_cents[k])
    + rules.adjustment_line(block.total[k] - block.subtotal[k])
}

pub spec fn final_line(tier: Size, units: Units, cents: Uncapped) -> List<Line> {
  if units > 0 { [Line { item: :tier(tier), units, cents }] } else { [] }
}

// Whether a lane holds the bill that the rules give for this usage.
pub spec fn Tariff.has_charged(self, usage: Usage, block: Block, k: Lane) -> Bool {
  block.tier[k] < @plan.tiers.size
    and @lines(block, k) == rules.lines(@plan, @month_days, usage)
    and block.total[k] == rules.total(@plan, @month_days, usage)
}

// Call this from a `simd fn`. Nobody's days may be more than the month's.
pub inline fn Tariff.charge(self, usage: Lanes) -> Block {
  claim every k in 0..lanes { @has_charged(usage.at(k), result, k) }
  claim every k in 0..lanes { result.is_within(k, usage.units[k]) }

  var free: [Units; lanes] = [0; lanes], billable: [Units; lanes] = [0; lanes]
  for k in 0..lanes {
    invariant every j in 0..k {
      free[j] == rules.free_units(@plan, @month_days, usage.at(j))
        and billable[j] == usage.units[j] - free[j]
    }

    free[k] = min(usage.units[k], @allowance.for_days(usage.days[k]))
    billable[k] = usage.units[k] - free[k]
  }

  // Each lane keeps the last step that it's past. On a boundary, it isn't past.
  first_price = @steps[0].price
  var tier: [Size; lanes] = [0; lanes], tier_units = billable
  var lower_cents: [Cents; lanes] = [0; lanes]
  var cents = [first_price.cents; lanes], millionths = [first_price.millionths; lanes]
  for index in 1..@steps.size {
    invariant every j in 0..lanes {
      @has_searched(
        index,
        billable[j],
        tier[j],
        tier_units[j],
        lower_cents[j],
        cents[j],
        millionths[j],
      )
    }

    step = @steps[index]
    for k in 0..lanes {
      invariant every j in 0..lanes {
        @has_searched(
          index + Int(j < k),
          billable[j],
          tier[j],
          tier_units[j],
          lower_cents[j],
          cents[j],
          millionths[j],
        )
      }

      is_past = billable[k] > step.above
      tier[k] = if is_past { index } else { tier[k] }
      tier_units[k] = if is_past { billable[k] - step.lower_units } else { tier_units[k] }
      lower_cents[k] = if is_past { step.lower_cents } else { lower_cents[k] }
      cents[k] = if is_past { step.price.cents } else { cents[k] }
      millionths[k] = if is_past { step.price.millionths } else { millionths[k] }
    }
  }

  minimum = @plan.minimum
  cap = @plan.cap else max_cents
  var tier_cents: [Uncapped; lanes] = [0; lanes]
  var subtotal = copy tier_cents
  var total: [Cents; lanes] = [0; lanes]
  for k in 0..lanes {
    invariant every j in 0..k { tier_cents[j] <= subtotal[j] }
    invariant every j in 0..k {
      @is_bill(usage.at(j), free[j], tier[j], tier_units[j], tier_cents[j], subtotal[j], total[j])
    }

    price = SplitPrice { cents: cents[k], millionths: millionths[k] }
    tier_cents[k] = price.cents_for(tier_units[k])
    subtotal[k] = lower_cents[k] + tier_cents[k]
    total[k] = min(max(subtotal[k], minimum), cap)
    prove @has_searched(
      @steps.size,
      billable[k],
      tier[k],
      tier_units[k],
      lower_cents[k],
      cents[k],
      millionths[k],
    )
    prove tier_cents[k] == rules.cents_for(tier_units[k], @plan.tiers[tier[k]].price)
    proof ends_in_tier(@plan, billable[k], tier[k], tier_units[k], tier_cents[k])
    prove subtotal[k] == rules.subtotal(@plan, billable[k])
    prove @is_bill(
      usage.at(k),
      free[k],
      tier[k],
      tier_units[k],
      tier_cents[k],
      subtotal[k],
      total[k],
    )
  }

  Block { free, tier, tier_units, tier_cents, subtotal, total }
}

// Whether a lane has the last of the first `count` steps that it's past.
spec fn Tariff.has_searched(
  self,
  count: Int,
  billable: Int,
  tier: Size,
  units: Int,
  lower_cents: Int,
  cents: Int,
  millionths: Int,
) -> Bool {
  tier < count <= @steps.size
    and (tier == 0 or billable > @steps[tier].above)
    and (tier + 1 == count or billable <= @steps[tier + 1].above)
    and units == billable - @steps[tier].lower_units
    and lower_cents == @steps[tier].lower_cents
    and cents == @steps[tier].price.cents
    and millionths == @steps[tier].price.millionths
}

spec fn Tariff.is_bill(
  self,
  usage: Usage,
  free: Units,
  tier: Size,
  units: Units,
  cents: Uncapped,
  subtotal: Int,
  total: Int,
) -> Bool {
  billable = rules.billable_units(@plan, @month_days, usage)
  tier < @plan.tiers.size
    and free == rules.free_units(@plan, @month_days, usage)
    and @full_tiers.first_items(tier) + final_line(tier, units, cents)
      == rules.tier_lines(@plan, billable, @plan.tiers.size)
    and subtotal == rules.subtotal(@plan, billable)
    and total == rules.total(@plan, @month_days, usage)
}

// This is why a lane only has to work out its final tier.
proof fn ends_in_tier(plan: Plan, billable: Units, index: Size, units: Units, cents: Uncapped) {
  require index < plan.tiers.size
  require index == 0 or billable > plan.tiers[index].above
  require billable <= plan.tiers[index].up_to
  require units == rules.units_in(plan.tiers[index], plan.pricing, billable)
  require cents == rules.cents_for(units, plan.tiers[index].price)

  claim rules.tier_lines(plan, billable, plan.tiers.size)
    == lines_below(plan, index) + final_line(index, units, cents)

  lower_lines_are_shared(plan, billable, index)
  rules.no_lines_from(plan, billable, index + 1)
}

proof fn lower_lines_are_shared(plan: Plan, billable: Units, index: Size) {
  require index < plan.tiers.size
  require index == 0 or billable > plan.tiers[index].above

  claim rules.tier_lines(plan, billable, index) == lines_below(plan, index)

  if index > 0 { lower_lines_are_shared(plan, billable, index - 1) }
}

// What's written off a whole bill, whose plan or parts have this minimum in all.
pub inline fn waived(charged: Total, minimum: Total, waive_under: Cents) -> Total {
  claim result == rules.waived(charged, minimum, waive_under)

  limit = if minimum == 0 { waive_under } else { 0 }
  if charged < limit { charged } else { 0 }
}

// What's written off the bill of a customer who was on just this plan.
pub inline fn Tariff.waived(self, charged: Total) -> Total {
  claim result == rules.waived(charged, @plan.minimum, @waive_under)

  waived(charged, @plan.minimum, @waive_under)
}

// What each of eight customers has to pay, after waiving. Call this from a `simd fn`.
pub inline fn Tariff.due(self, usage: Lanes) -> [Cents; lanes] {
  claim every k in 0..lanes {
    result[k] == rules.due(@plan, @month_days, usage.at(k), @waive_under)
  }

  charged = @charge(usage).total
  var due: [Cents; lanes] = [0; lanes]
  for k in 0..lanes { due[k] = charged[k] - @waived(charged[k]) }
  due
}

// Passes on the lines of one customer's bill, in order. A line with nothing on it is left out.
pub inline fn Tariff.each_line(self, block: Block, k: Lane, add: fn(Line)) {
  if block.free[k] > 0 {
    add(Line { item: :allowance, units: block.free[k], cents: 0 })
  }

  for line in @full_tiers.first_items(block.tier[k]) { add(line) }
  if block.tier_units[k] > 0 {
    add(Line { item: :tier(block.tier[k]), units: block.tier_units[k], cents: block.tier_cents[k] })
  }

  adjustment = block.total[k] - block.subtotal[k]
  if adjustment != 0 {
    add(Line { item: if adjustment > 0 { :minimum } else { :cap }, units: 0, cents: adjustment })
  }
}
