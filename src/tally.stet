// Adds up who gains and who loses under a proposed price list.
import printf
import cpu/simd512
import ./prices { Total }

// The customers who gain, or those who lose. A sum of many bills may not fit in an Int.
pub data Side { count: Int = 0, cents: i128 = 0, most: Int = 0, most_for: List<u8> = [] }

// The later customers come after these in the file, so they lose a tie.
fn Side.join(edit self, later: Side) {
  @count += later.count
  @cents += later.cents
  if later.most > @most { (@most, @most_for) = (later.most, later.most_for) }
}

fn Side.describe(self, direction: Str) -> Text {
  customers = @count.with_noun("customer", "customers")
  if @count == 0 { return customers }
  name = printf.replace_control_chars(@most_for.utf8_lossy())
  most = "The most is {dollars(@most)}, for {name}."
  "{customers}, paying {dollars(@cents)} {direction} in all. {most}"
}

pub data Tally {
  gains: Side = Side {},
  loses: Side = Side {},
  same: Int = 0,
  current: i128 = 0,
  proposed: i128 = 0,
}

// Whether the numbers are right for customers with these totals. The names are only tested.
pub spec fn Tally.is_of(self, current: [Total], proposed: [Total]) -> Bool {
  proposed.size == current.size
    and are_savings(@gains.count, @gains.cents, @gains.most, current, proposed)
    and are_savings(@loses.count, @loses.cents, @loses.most, proposed, current)
    and @same == range_list(0, current.size).count(i => current[i] == proposed[i])
    and @current == current.sum()
    and @proposed == proposed.sum()
}

spec fn are_savings(count: Int, cents: Int, most: Int, before: [Total], after: [Total]) -> Bool {
  after.size == before.size
    and count == savers(before, after, before.size)
    and cents == saved_by(before, after, before.size)
    and most == most_saved(before, after, before.size)
}

// These three are about the first `count` customers.
spec fn savers(before: [Total], after: [Total], count: Int) -> Int {
  require count <= before.size, count <= after.size

  range_list(0, count).count(i => after[i] < before[i])
}

spec fn saved_by(before: [Total], after: [Total], count: Int) -> Int {
  require count <= before.size, count <= after.size

  range_list(0, count).sum(i => max(before[i] - after[i], 0))
}

spec fn most_saved(before: [Total], after: [Total], count: Int) -> Int {
  require count <= before.size, count <= after.size

  if count <= 0 { return 0 }
  max(most_saved(before, after, count - 1), before[count - 1] - after[count - 1])
}

// Everyone gains, loses or pays the same, and the revenue changes by what they gain and lose.
proof fn sides_add_up(current: [Total], proposed: [Total], count: Size) {
  require count <= current.size, count <= proposed.size

  claim range_list(0, count).count(i => current[i] == proposed[i])
    == count - savers(current, proposed, count) - savers(proposed, current, count)
  claim proposed[..count].sum()
    == current[..count].sum()
      - saved_by(current, proposed, count)
      + saved_by(proposed, current, count)

  if count > 0 { sides_add_up(current, proposed, count - 1) }
}

// Tallies customers by their current and proposed totals. `name_at` gives the one at a position.
pub fn Tally.of(current: [Total], proposed: [Total], name_at: fn(Size) -> List<u8>) -> Tally {
  require proposed.size == current.size
  claim result.is_of(current, proposed) by { sides_add_up(current, proposed, current.size) }

  gains = savings(current, proposed)
  loses = savings(proposed, current)
  revenue = sum_of(current)
  Tally {
    gains: gains.side(current, proposed, name_at),
    loses: loses.side(proposed, current, name_at),
    same: current.size - gains.count - loses.count,
    current: revenue,
    proposed: revenue - gains.cents + loses.cents,
  }
}

data Savings { count: Int, cents: i128, most: Int }

// Vectors have no 128-bit sums, so the high and low halves are added up separately.
simd fn savings(before: [Total], after: [Total]) -> Savings {
  require after.size == before.size, before.size < 1 << 30
  claim are_savings(result.count, result.cents, result.most, before, after)

  simd512.enable()
  var count = 0, high = 0, low = 0, most = 0
  for i in 0..before.size {
    invariant count == savers(before, after, i) and most == most_saved(before, after, i)

    saved = max(before[i] - after[i], 0)
    count += Int(saved > 0)
    high += saved >> 32
    low += saved & 0xffff_ffff
    most = max(most, saved)
  }

  Savings { count, cents: (i128(high) << 32) + low, most }
}

simd fn sum_of(amounts: [Total]) -> i128 {
  require amounts.size < 1 << 30
  claim result == amounts.sum()

  simd512.enable()
  var high = 0, low = 0
  for cents in amounts {
    high += cents >> 32
    low += cents & 0xffff_ffff
  }

  (i128(high) << 32) + low
}

simd fn first_to_save(before: [Total], after: [Total], cents: Int) -> Size? {
  require after.size == before.size

  simd512.enable()
  for i in 0..before.size {
    if before[i] - after[i] == cents { return i }
  }

  none
}

fn Savings.side(self, before: [Total], after: [Total], name_at: fn(Size) -> List<u8>) -> Side {
  claim result.count == @count and result.cents == @cents and result.most == @most

  var side = Side { count: @count, cents: @cents, most: @most }
  if @count > 0 {
    side.most_for =
      name_at(first_to_save(before, after, @most) else panic("someone saves the most"))
  }

  side
}

pub fn Tally.join(edit self, later: Tally) {
  @gains.join(later.gains)
  @loses.join(later.loses)
  @same += later.same
  @current += later.current
  @proposed += later.proposed
}

// A few lines for a person to read, with no line break after the last.
pub fn Tally.summary(self) -> Text {
  change = @proposed - @current
  signed_change = if change < 0 { "-{dollars(-change)}" } else { "+{dollars(change)}" }
  """
    Gain:    {@gains.describe("less")}
    Lose:    {@loses.describe("more")}
    Same:    {@same.with_noun("customer", "customers")}
    Revenue: {dollars(@current)} now, {dollars(@proposed)} proposed ({signed_change})
    """
}

fn dollars(cents: i128) -> Text {
  require cents >= 0

  "{"{cents / 100}".with_commas()}.{Int(cents % 100).zero_pad(2)}"
}
