// Adds up who gains and who loses under a proposed price list.
import cpu/simd512
import ./prices { Cents }

// The customers who gain, or those who lose. A sum of many bills may not fit in an Int.
pub data Side { count: Int = 0, cents: i128 = 0, most: Int = 0, most_for: List<u8> = [] }

// The later customers come after these in the file, so they lose a tie.
fn Side.join(edit self, later: Side) {
  @count += later.count
  @cents += later.cents
  if later.most > @most { (@most, @most_for) = (later.most, later.most_for) }
}

fn Side.describe(self, direction: Str) -> Text {
  customers = @count.with_noun("customer", "customers")
  if @count == 0 { return customers }
  most = "The most is {dollars(@most)}, for {@most_for.utf8_lossy()}."
  "{customers}, paying {dollars(@cents)} {direction} in all. {most}"
}

pub data Tally {
  gains: Side = Side {},
  loses: Side = Side {},
  same: Int = 0,
  current: i128 = 0,
  proposed: i128 = 0,
}

// Tallies customers by their current and proposed totals. `name_at` gives the one at a position.
pub fn Tally.of(current: [Cents], proposed: [Cents], name_at: fn(Size) -> List<u8>) -> Tally {
  require proposed.size == current.size

  gains = savings(current, proposed)
  loses = savings(proposed, current)
  revenue = sum_of(current)
  Tally {
    gains: gains.side(current, proposed, name_at),
    loses: loses.side(proposed, current, name_at),
    same: current.size - gains.count - loses.count,
    current: revenue,
    proposed: revenue - gains.cents + loses.cents,
  }
}

data Savings { count: Int, cents: i128, most: Int }

// Vectors have no 128-bit sums, so the high and low halves are added up separately.
simd fn savings(before: [Cents], after: [Cents]) -> Savings {
  require after.size == before.size, before.size < 1 << 30

  simd512.enable()
  var count = 0, high = 0, low = 0, most = 0
  for i in 0..before.size {
    saved = max(before[i] - after[i], 0)
    count += Int(saved > 0)
    high += saved >> 32
    low += saved & 0xffff_ffff
    most = max(most, saved)
  }

  Savings { count, cents: (i128(high) << 32) + low, most }
}

simd fn sum_of(amounts: [Cents]) -> i128 {
  require amounts.size < 1 << 30

  simd512.enable()
  var high = 0, low = 0
  for cents in amounts {
    high += cents >> 32
    low += cents & 0xffff_ffff
  }

  (i128(high) << 32) + low
}

simd fn first_to_save(before: [Cents], after: [Cents], cents: Int) -> Size? {
  require after.size == before.size

  simd512.enable()
  for i in 0..before.size {
    if before[i] - after[i] == cents { return i }
  }

  none
}

fn Savings.side(self, before: [Cents], after: [Cents], name_at: fn(Size) -> List<u8>) -> Side {
  if @count == 0 { return Side {} }
  first = first_to_save(before, after, @most) else panic("someone saves the most")
  Side { count: @count, cents: @cents, most: @most, most_for: name_at(first) }
}

pub fn Tally.join(edit self, later: Tally) {
  @gains.join(later.gains)
  @loses.join(later.loses)
  @same += later.same
  @current += later.current
  @proposed += later.proposed
}

// A few lines for a person to read, with no line break after the last.
pub fn Tally.summary(self) -> Text {
  change = @proposed - @current
  signed_change = if change < 0 { "-{dollars(-change)}" } else { "+{dollars(change)}" }
  """
    Gain:    {@gains.describe("less")}
    Lose:    {@loses.describe("more")}
    Same:    {@same.with_noun("customer", "customers")}
    Revenue: {dollars(@current)} now, {dollars(@proposed)} proposed ({signed_change})
    """
}

fn dollars(cents: i128) -> Text {
  require cents >= 0

  "{"{cents / 100}".with_commas()}.{Int(cents % 100).zero_pad(2)}"
}
