// Writes itemized bills as CSV.
part quick_bills, proofs/quick_bills

import cpu/simd512
import ./bill { Item, Line, MonthDays, Usage }
import ./cells
import ./charges { Block, Lane, Lanes, Tariff, lanes }
import ./groups { Groups }
import ./layout
import ./numerals {
  Amounts, Numerals, ShortCents, ShortNumber, Snippet, max_short_cents, max_short_number, narrow,
  has_put, snippet, wide, spell, spell_amounts,
}
import ./page { Page }
import ./prices { Cents, Plan, PriceList, Units }
import ./rules
import ./usage { Batch }

pub const header = "customer,plan,item,units,unit_price,amount\n"

// The cells on either side of a line's units, with their commas.
data Frame { before: Text, after: Text }

// The text that's the same on every bill for one plan.
data Frames { allowance: Frame, tiers: List<Frame>, minimum: Frame, cap: Frame, total: Frame }

spec fn Frame.is_for(self, name: [u8], plan: Plan, item: Item) -> Bool {
  @before.bytes == layout.label(name, layout.item_name(item))
    and @after.bytes == layout.unit_price(plan, item)
}

spec fn Frames.are_for(self, name: [u8], plan: Plan) -> Bool {
  @allowance.is_for(name, plan, :allowance)
    and @minimum.is_for(name, plan, :minimum)
    and @cap.is_for(name, plan, :cap)
    and @total.before.bytes == layout.label(name, "total")
    and @total.after == ",,"
    and @tiers.size == plan.tiers.size
    and every index, frame in @tiers { frame.is_for(name, plan, :tier(index)) }
}

fn Frames.new(name: Str, plan: Plan) -> Frames {
  claim result.are_for(name, plan)

  plan_cell = cells.text_cell(name)
  Frames {
    allowance: Frame(plan_cell, "allowance", "0.00"),
    tiers: List.filled_by(plan.tiers.size, index => {
      Frame(plan_cell, "tier {index + 1}", cells.price_cell(plan.tiers[index].price))
    }),
    minimum: Frame(plan_cell, "minimum", ""),
    cap: Frame(plan_cell, "cap", ""),
    total: Frame(plan_cell, "total", ""),
  }
}

fn Frame.new(plan_cell: Str, item: Str, price_cell: Str) -> Frame {
  Frame { before: ",{plan_cell},{item},", after: ",{price_cell}," }
}

fn Frames.of_line(self, line: Line) -> read Frame {
  match line.item {
    :allowance => @allowance
    :tier(index) => @tiers[index]
    :minimum => @minimum
    :cap => @cap
  }
}

type BilledPlan { name: Text, tariff: Tariff, frames: Frames, first_tier_text: Size? = none }
  claim @frames.are_for(@name, @tariff.plan)

// The rows for the charges in one lane.
spec fn BilledPlan.rows(self, customer: [u8], used: Units, block: Block, k: Lane) -> List<u8> {
  layout.line_rows(customer, @name, @tariff.plan, @tariff.lines(block, k))
    + layout.total_row(customer, @name, used, block.total[k])
}

// A price list that's ready to bill with.
pub type Biller { plans: Map<Text, BilledPlan>, tiers: List<TierText>, is_narrow: Bool }
  claim every tier in @tiers {
    tier.fits(if @is_narrow { narrow } else { wide })
  }
  claim every _, billed in @plans { billed.has_texts_in(@tiers) }

pub fn Biller.new(price_list: PriceList, month_days: MonthDays) -> Biller {
  var plans = Map<Text, BilledPlan>(), tiers = List<TierText>()
  for name, plan in price_list {
    invariant every tier in tiers { tier.fits(wide) }
    invariant every _, billed in plans { billed.has_texts_in(tiers) }

    var billed = BilledPlan { name, tariff: Tariff(plan, month_days), frames: Frames(name, plan) }
    if billed.tier_texts() is some(texts) {
      billed.first_tier_text = tiers.size
      tiers.extend(texts)
    }

    plans[name] = billed
  }

  Biller { plans, is_narrow: tiers.all(tier => tier.is_narrow()), tiers }
}

pub fn Biller.has_plan(self, name: Str) -> Bool { @plans.has(name) }

simd fn BilledPlan.charge(self, usage: [Lanes], edit blocks: List<SpelledBlock>) {
  simd512.enable()  // AVX-512 takes about half the time of AVX2, where the processor has it.
  for vector in usage {
    blocks.push(spell_block(vector, @tariff.charge(vector), @first_tier_text))
  }
}

// Every plan in the batch must be in the price list.
pub fn Biller.write_bills(
  self,
  batch: Batch,
  groups: Groups,
  edit blocks: List<SpelledBlock>,
  edit page: Page,
) {
  blocks.clear()
  for plan in 0..batch.plans.size {
    (first, end) = groups.blocks_of(plan)
    prices.listed(@plans, batch.plans.key_at(plan)).charge(groups.blocks[first..end], edit blocks)
  }

  slots = groups.slots[..batch.rows.size]
  var next: Size = 0, bill = List<u8>(), is_narrow = @is_narrow
  loop {
    page.make_room(room_for_bill(0))
    next = if is_narrow {
      write_quick_bills<narrow>(@tiers, batch, slots, blocks, next, edit page)
    } else {
      write_quick_bills<wide>(@tiers, batch, slots, blocks, next, edit page)
    }

    row = batch.rows.get(next) else break
    if row.name_size > narrow { is_narrow = false }
    plan = prices.listed(@plans, batch.plans.key_at(row.plan))
    block = blocks[slots[next] / lanes].charges
    bill.clear()
    plan.add_bill(edit bill, batch.customer(row), row.units, block, slots[next] % lanes)
    page.add(bill)
    next += 1
  }
}

fn BilledPlan.add_bill(
  self,
  edit out: List<u8>,
  customer: [u8],
  used: Units,
  block: Block,
  k: Lane,
) {
  claim out == old out + @rows(customer, used, block, k)

  var units = 0, cents = 0
  spec var done = List<Line>()
  @tariff.each_line(block, k, line => {
    invariant out == old out + layout.line_rows(customer, @name, @tariff.plan, done)

    frame = @frames.of_line(line)
    prove frame.is_for(@name, @tariff.plan, line.item)
    add_row(edit out, customer, frame, line.units, line.cents)
    spec done += [line]
    units += line.units
    cents += line.cents
  })

  prove done == @tariff.lines(block, k)
  if cents != block.total[k] { panic("a bill's lines don't add up to its total") }
  if units != used { panic("a bill's lines don't count each unit once") }
  add_row(edit out, customer, @frames.total, units, cents)
}

fn add_row(edit out: List<u8>, customer: [u8], frame: Frame, units: Units, cents: Int) {
  claim out == old out + customer + layout.row_end(frame.before, units, frame.after, cents)

  out.extend(customer)
  out.extend(frame.before)
  out.extend_number(units, 10)
  out.extend(frame.after)
  cells.add_dollars(edit out, cents)
  out.push('\n')
}
