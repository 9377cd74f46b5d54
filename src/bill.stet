// What a bill is made from, and what it says.
import ./prices { Units }

pub type MonthDays = Int where 28 <= it <= 31
pub type Days = Int where 1 <= it <= 31

// One customer's time on one plan: the units that they used, and how many days they were active.
pub data Usage { units: Units, days: Days }

// A customer who changes plans has a part for each. This is one part's days out of all of theirs.
pub data Portion { days: Days, active_days: Days } where days <= active_days

pub type Item =
  | allowance   // free units
  | tier(Size)  // units at the price of the plan's tier with this index
  | minimum     // what it takes to reach the minimum charge
  | cap         // a credit for what's above the cap

pub data Line { item: Item, units: Units, cents: Int }
pub data Bill { lines: List<Line>, total: Int }

// Rules 1 and 2 are proved. But a wrong bill would be costly, so every bill that's written goes
// through these two checks as well.
pub inline fn check_total(cents_on_lines: Int, total: Int) {
  if cents_on_lines != total { panic("a bill's lines don't add up to its total") }
}

pub inline fn check_units(units_on_lines: Int, used: Int) {
  if units_on_lines != used { panic("a bill's lines don't count each unit once") }
}
