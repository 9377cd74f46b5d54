// Writes itemized bills as CSV.
import cpu/simd512
import ./bill { Line, MonthDays }
import ./cells
import ./charges { Block, Tariff, lanes }
import ./groups { Groups }
import ./page { Page }
import ./prices { Plan, PriceList }
import ./usage { Batch }

pub const header = "customer,plan,item,units,unit_price,amount\n"

// The cells on either side of a line's units, with their commas.
data Frame { before: Text, after: Text }

// The text that's the same on every bill for one plan.
data Frames { allowance: Frame, tiers: List<Frame>, minimum: Frame, cap: Frame, total: Frame }

fn Frames.new(name: Str, plan: Plan) -> Frames {
  plan_cell = cells.text_cell(name)
  Frames {
    allowance: Frame(plan_cell, "allowance", "0.00"),
    tiers: List.filled_by(plan.tiers.size, index => {
      Frame(plan_cell, "tier {index + 1}", cells.price_cell(plan.tiers[index].price))
    }),
    minimum: Frame(plan_cell, "minimum", ""),
    cap: Frame(plan_cell, "cap", ""),
    total: Frame(plan_cell, "total", ""),
  }
}

fn Frame.new(plan_cell: Str, item: Str, price_cell: Str) -> Frame {
  Frame { before: ",{plan_cell},{item},", after: ",{price_cell}," }
}

fn Frames.of_line(self, line: Line) -> read Frame {
  match line.item {
    :allowance => @allowance
    :tier(index) => @tiers[index]
    :minimum => @minimum
    :cap => @cap
  }
}

data BilledPlan { tariff: Tariff, frames: Frames }

// A price list that's ready to bill with.
pub type Biller { plans: Map<Text, BilledPlan> }

pub fn Biller.new(price_list: PriceList, month_days: MonthDays) -> Biller {
  var plans = Map<Text, BilledPlan>()
  for name, plan in price_list {
    plans[name] = BilledPlan { tariff: Tariff(plan, month_days), frames: Frames(name, plan) }
  }

  Biller { plans }
}

simd fn Biller.charge(self, batch: Batch, groups: Groups, edit blocks: List<Block>) {
  simd512.enable()  // AVX-512 takes about half the time of AVX2, where the processor has it.
  blocks.clear()
  for plan in 0..batch.plans.size {
    tariff = prices.listed(@plans, batch.plans.key_at(plan)).tariff
    (first, end) = groups.blocks_of(plan)
    for usage in groups.blocks[first..end] { blocks.push(tariff.charge(usage)) }
  }
}

// Every plan in the batch must be in the price list.
pub fn Biller.write_bills(
  self,
  batch: Batch,
  groups: Groups,
  edit blocks: List<Block>,
  edit page: Page,
) {
  @charge(batch, groups, edit blocks)
  positions = batch.plans.map(name => @plans.position(name) else panic("it was charged"))
  var out = List<u8>()
  for index, row in batch.rows {
    slot = groups.slots[index]
    out.clear()
    @plans.value_at(positions[row.plan])
      .add_bill(edit out, batch.customer(row), row.units, blocks[slot / lanes], slot % lanes)
    page.add(out)
  }
}

fn BilledPlan.add_bill(
  self,
  edit out: List<u8>,
  customer: [u8],
  used: Int,
  block: Block,
  k: charges.Lane,
) {
  var units = 0, cents = 0
  @tariff.each_line(block, k, line => {
    add_row(edit out, customer, @frames.of_line(line), line.units, line.cents)
    units += line.units
    cents += line.cents
  })

  if cents != block.total[k] { panic("a bill's lines don't add up to its total") }
  if units != used { panic("a bill's lines don't count each unit once") }
  add_row(edit out, customer, @frames.total, units, cents)
}

fn add_row(edit out: List<u8>, customer: [u8], frame: Frame, units: Int, cents: Int) {
  out.extend(customer)
  out.extend(frame.before)
  out.extend_number(units, 10)
  out.extend(frame.after)
  cells.add_dollars(edit out, cents)
  out.push('\n')
}
