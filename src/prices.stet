// Price lists, and the JSON that they're written in.
import json { Json }

// These two limits keep the charges on one plan within 10^18 cents, which fits in a 64-bit lane.
pub const max_units = 1_000_000_000_000
pub const max_price = 10_000_000_000  // $10,000 a unit

pub const millionths_per_cent = 10_000
pub const max_cents = max_units * (max_price / millionths_per_cent)

pub type Units = Int where 0 <= it <= max_units
pub type Cents = Int where 0 <= it <= max_cents

// A whole bill. One part may owe nearly the largest minimum, and another for all the units.
pub type Total = Int where 0 <= it <= 2 * max_cents

// The price of one unit, in millionths of a dollar.
pub type Price = Int where 0 <= it <= max_price

pub type Pricing =
  | graduated  // each slice of usage has its own tier's price
  | volume     // the final tier prices everything

// A tier holds the billable units after the first `above`, as far as `up_to` and including it.
// It's empty only if it has shrunk to nothing, for a part of a month.
pub data Tier { above: Units, up_to: Units, price: Price } where above <= up_to

// The tiers cover every possible amount of usage, in order and with no gap or overlap.
pub type Tiers = List<Tier>
  where it.size > 0
    and it[0].above == 0
    and it[it.size - 1].up_to == max_units
    and every i in 1..it.size { it[i].above == it[i - 1].up_to }

pub data Plan { allowance: Units, minimum: Cents, cap: Cents?, pricing: Pricing, tiers: Tiers }
  where minimum <= (cap else minimum)

// A `waive_under` of 0 waives nothing.
pub data PriceList { plans: Map<Text, Plan>, waive_under: Cents = 0 }

// Finds what has been worked out for a plan of the price list.
pub fn listed<T>(by_plan: Map<Text, T>, name: Str) -> read T {
  by_plan.get(name) else panic("plans are checked before anyone is charged")
}

pub table Flaw      | message: Str {
  no_tiers          | "it needs at least one tier"
  missing_boundary  | "every tier but the last needs an up_to"
  last_tier_ends    | "the last tier can't have an up_to, or usage above it would have no price"
  unordered_tiers   | "each up_to must be above the one before it"
  cap_below_minimum | "its cap is below its minimum"
}

pub data BadPlan { name: Text, flaw: Flaw }

// The error has the field, the reason and any line, but its message hides the plan's name.
pub data UnreadablePlan { name: Text, error: json.Error }

type Dollars = Decimal(2)
type FineDollars = Decimal(6)
type WrittenAmount = Dollars where 0 <= it <= 10_000_000_000_000_000
type WrittenPrice = FineDollars where 0 <= it <= 10_000
type Boundary = Int where 0 < it < max_units

data WrittenTier { up_to: Boundary?, price: WrittenPrice }

data WrittenPlan {
  allowance: Units = 0,
  minimum: WrittenAmount = 0,
  cap: WrittenAmount?,
  pricing: Pricing,
  tiers: List<WrittenTier>,
}

data WrittenList { plans: Map<Text, WrittenPlan>, waive_under: WrittenAmount? }
WrittenList is Json

// Reads strictly, so that a misspelled "cap" is an error and not a plan with no cap.
pub fn read(source: [u8]) -> PriceList {
  list = json.decode_strict<WrittenList>(source) catch error {
    name = plan_at_fault(source, error) else fail error
    fail UnreadablePlan { name, error }
  }

  var plans = Map<Text, Plan>()
  for name, written in list.plans {
    plans[name] = check_plan(written) catch flaw { fail BadPlan { name, flaw } }
  }

  PriceList { plans, waive_under: list.waive_under?.units else 0 }
}

// Finds the plan that the decoder stopped in. The error's path won't do, since it shortens a long
// name, and a name may have dots. All that comes before the error was accepted, so two levels down
// there are only plans.
fn plan_at_fault(source: [u8], error: json.Error) -> Text? {
  if error.cause is :not_json { return none }
  accepted = source[..try error.offset]
  var at: Size = 0, depth = 0, quoted_name: [u8]? = none
  while at < accepted.size {
    var next: Size = at + 1
    match accepted[at] {
      '{' | '[' => depth += 1
      '}' | ']' => depth -= 1
      ',' if depth <= 2 => quoted_name = none
      '"' => {
        next = end_of_string(accepted, at) else break
        if depth == 2 and quoted_name is none { quoted_name = accepted[at..next] }
      }
      else => {}
    }

    at = next
  }

  json.unquote(try (try quoted_name).utf8())
}

// Returns the position after the closing quote of the string that opens at `start`.
fn end_of_string(text: [u8], start: Size) -> Size? {
  var at = start + 1
  while try text.get(at) != '"' {
    at += if text[at] == '\\' { 2 } else { 1 }
  }

  at + 1
}

fn check_plan(written: WrittenPlan) -> Plan {
  minimum = written.minimum.units
  cap = written.cap.map(amount => Cents(amount.units))
  if cap is some(most) and most < minimum { fail Flaw.cap_below_minimum }

  tiers = check_tiers(written.tiers)
  Plan { allowance: written.allowance, minimum, cap, pricing: written.pricing, tiers }
}

fn check_tiers(written: [WrittenTier]) -> Tiers {
  claim if succeeds {
    every tier in result { tier.above < tier.up_to }
  }

  last = written.last() else fail Flaw.no_tiers
  if last.up_to is not none { fail Flaw.last_tier_ends }

  var tiers = List<Tier>(), above = 0
  for tier in written[..written.size - 1] {
    up_to = tier.up_to else fail Flaw.missing_boundary
    if up_to <= above { fail Flaw.unordered_tiers }
    tiers.push(Tier { above, up_to, price: tier.price.units })
    above = up_to
  }

  tiers.push(Tier { above, up_to: max_units, price: last.price.units })
  tiers
}
