// Exact arithmetic for one vector lane. Vectors can't divide, and AVX2 only multiplies 32-bit
// numbers, so each function here is made of shifts, sums and narrow products.
import ./bill { Days, MonthDays, Portion }
import ./prices { Price, Units, max_price, max_units, millionths_per_cent }

type Factor = Int where 0 <= it <= 1 << 20

// The conversions to u32 are what let the compiler use narrow multiplies.
inline fn times(units: Units, factor: Factor) -> Int {
  claim result == units * factor

  low = u64(u32.wrap(units)) * u64(u32(factor))
  high = u64(u32(units >> 32)) * u64(u32(factor))
  Int(low + (high << 32))
}

// 3,518,437,209 is 2^41 / 625, rounded up.
inline fn div_625(n: u32) -> u64 { (u64(n) * 3_518_437_209) >> 41 }

// Since 10,000 is 16 * 625, this is a shift and then two steps of long division.
inline fn div_10_000(n: u64) -> u64 {
  require n < 1 << 54
  claim result == n / 10_000

  sixteenths = n >> 4
  high = div_625(u32(sixteenths >> 21))
  rest = sixteenths -% ((u64(u32(high)) * 625) << 21)
  (high << 21) + div_625(u32.wrap(rest))
}

// A unit's price as whole cents, and the millionths of a dollar that are left over.
pub data SplitPrice { cents: WholeCents, millionths: Millionths }
pub type WholeCents = Int where 0 <= it <= max_price / millionths_per_cent
pub type Millionths = Int where 0 <= it < millionths_per_cent

pub fn SplitPrice.new(price: Price) -> SplitPrice {
  claim result.cents * 10_000 + result.millionths == price

  SplitPrice { cents: price / millionths_per_cent, millionths: price % millionths_per_cent }
}

// Rounds to the nearest cent, with a half going up.
pub inline fn SplitPrice.cents_for(self, units: Units) -> Int {
  claim result == (units * (@cents * 10_000 + @millionths) + 5000) / 10_000

  fraction = times(units, @millionths) + millionths_per_cent / 2
  times(units, @cents) + Int(div_10_000(u64(fraction)))
}

// A month's allowance as whole units a day, and what's left over as a fraction of 2^16.
pub type DailyAllowance { units: Units, fraction: u16 }

// The fraction is rounded up by less than 2^-16. Even 31 times that is less than a month's smallest
// remainder, 1/31, so `for_days` is exact.
pub fn DailyAllowance.new(allowance: Units, month_days: MonthDays) -> DailyAllowance {
  claim every days in 1..32 { result.for_days(days) == allowance * days / month_days }

  fraction = ((allowance % month_days) << 16).ceil_div(month_days)
  DailyAllowance { units: allowance / month_days, fraction: u16(fraction) }
}

// Rounds down to a whole unit.
pub inline fn DailyAllowance.for_days(self, days: Days) -> Int {
  times(@units, days) + Int((u64(@fraction) * u64(u32(days))) >> 16)
}

// Shrinks boundaries to a portion. The reciprocal is 2^31 over the active days, rounded up.
pub type Shrinker { pub readonly portion: Portion, reciprocal: u32 }
  claim @reciprocal == (1 << 31).ceil_div(@portion.active_days)

pub fn Shrinker.new(portion: Portion) -> Shrinker {
  claim result.portion == portion

  Shrinker { portion, reciprocal: u32((1 << 31).ceil_div(portion.active_days)) }
}

// Rounds down, in two steps of long division. The last tier's end isn't a boundary, and stays.
pub inline fn Shrinker.boundary(self, whole: Units) -> Units {
  claim result
    == if whole == max_units { whole } else { whole * @portion.days / @portion.active_days }

  product = u64(times(whole, @portion.days))
  high = @per_active_day(u32(product >> 21))
  rest = product -% ((u64(u32(high)) * u64(u32(@portion.active_days))) << 21)
  shrunk = Int((high << 21) + @per_active_day(u32.wrap(rest)))
  if whole == max_units { whole } else { shrunk }
}

inline fn Shrinker.per_active_day(self, n: u32) -> u64 {
  claim if n < 1 << 26 { result == n / @portion.active_days }

  (u64(n) * u64(@reciprocal)) >> 31
}
