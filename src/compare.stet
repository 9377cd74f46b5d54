// Compares what each customer pays now with what they'd pay under a proposed price list.
import cpu/simd512
import ./bill { MonthDays }
import ./cells
import ./charges { Tariff, lanes }
import ./groups { Groups }
import ./page { Page }
import ./prices { Cents, PriceList }
import ./usage { Batch }

pub const header = "customer,plan,units,current,proposed,change,outcome\n"

data ComparedPlan { current: Tariff, proposed: Tariff }

// The plans that are in both price lists, which every customer's plan must be.
pub type Proposal { plans: Map<Text, ComparedPlan> }

pub fn Proposal.new(current: PriceList, proposed: PriceList, month_days: MonthDays) -> Proposal {
  var plans = Map<Text, ComparedPlan>()
  for name, current_plan in current {
    proposed_plan = proposed.get(name) else continue
    plans[name] = ComparedPlan {
      current: Tariff(current_plan, month_days),
      proposed: Tariff(proposed_plan, month_days),
    }
  }

  Proposal { plans }
}

table Outcome | last_cell: Str {
  gains       | ",gains\n"
  loses       | ",loses\n"
  same        | ",same\n"
}

// This is from the customer's side: to gain is to pay less.
fn outcome(current: Cents, proposed: Cents) -> Outcome {
  if proposed < current { :gains } else if proposed > current { :loses } else { :same }
}

pub data Totals { current: [Int; lanes], proposed: [Int; lanes] }

simd fn Proposal.charge(self, batch: Batch, groups: Groups, edit totals: List<Totals>) {
  simd512.enable()
  totals.clear()
  for plan in 0..batch.plans.size {
    compared = prices.listed(@plans, batch.plans.key_at(plan))
    (first, end) = groups.blocks_of(plan)
    for usage in groups.blocks[first..end] {
      totals.push(Totals {
        current: compared.current.charge(usage).total,
        proposed: compared.proposed.charge(usage).total,
      })
    }
  }
}

pub fn Proposal.write_rows(
  self,
  batch: Batch,
  groups: Groups,
  edit totals: List<Totals>,
  edit page: Page,
) -> Tally {
  @charge(batch, groups, edit totals)
  plan_cells = batch.plans.map(name => ",{cells.text_cell(name)},")
  var out = List<u8>(), tally = Tally {}
  for index, row in batch.rows {
    slot = groups.slots[index]
    current = totals[slot / lanes].current[slot % lanes]
    proposed = totals[slot / lanes].proposed[slot % lanes]
    tally.add(batch.customer(row), current, proposed)
    out.clear()
    out.extend(batch.customer(row))
    out.extend(plan_cells[row.plan])
    out.extend_number(row.units, 10)
    for cents in [current, proposed, proposed - current] {
      out.push(',')
      cells.add_dollars(edit out, cents)
    }

    out.extend(outcome(current, proposed).last_cell)
    page.add(out)
  }

  tally
}

// The customers who gain, or those who lose. A sum of many bills may not fit in an Int.
pub data Side { count: Int = 0, cents: i128 = 0, most: Int = 0, most_for: List<u8> = [] }

// Adds customers who come later in the file, so that the first of them wins a tie.
fn Side.add(edit self, count: Int, cents: i128, most: Int, most_for: [u8]) {
  @count += count
  @cents += cents
  if most > @most {
    @most = most
    @most_for = copy most_for
  }
}

fn Side.join(edit self, later: Side) { @add(later.count, later.cents, later.most, later.most_for) }

fn Side.describe(self, direction: Str) -> Text {
  customers = @count.with_noun("customer", "customers")
  if @count == 0 { return customers }
  most = "The most is {dollars(@most)}, for {@most_for.utf8_lossy()}."
  "{customers}, paying {dollars(@cents)} {direction} in all. {most}"
}

pub data Tally {
  gains: Side = Side {},
  loses: Side = Side {},
  same: Int = 0,
  current: i128 = 0,
  proposed: i128 = 0,
}

fn Tally.add(edit self, customer: [u8], current: Cents, proposed: Cents) {
  @current += current
  @proposed += proposed
  difference = (proposed - current).abs()
  match outcome(current, proposed) {
    :gains => @gains.add(1, difference, difference, customer)
    :loses => @loses.add(1, difference, difference, customer)
    :same => @same += 1
  }
}

pub fn Tally.join(edit self, later: Tally) {
  @gains.join(later.gains)
  @loses.join(later.loses)
  @same += later.same
  @current += later.current
  @proposed += later.proposed
}

// A few lines for a person to read, with no line break after the last.
pub fn Tally.summary(self) -> Text {
  change = @proposed - @current
  signed_change = if change < 0 { "-{dollars(-change)}" } else { "+{dollars(change)}" }
  """
    Gain:    {@gains.describe("less")}
    Lose:    {@loses.describe("more")}
    Same:    {@same.with_noun("customer", "customers")}
    Revenue: {dollars(@current)} now, {dollars(@proposed)} proposed ({signed_change})
    """
}

fn dollars(cents: i128) -> Text {
  require cents >= 0

  "{"{cents / 100}".with_commas()}.{Int(cents % 100).zero_pad(2)}"
}
