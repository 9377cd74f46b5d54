// Writes itemized bills as CSV.
part changed_bills, quick_bills, proofs/quick_bills

import cpu/simd512
import ./batch { Batch, Customer }
import ./bill { Item, Line, MonthDays, Portion, Usage, check_total, check_units }
import ./cells
import ./changes { Change }
import ./charges { Block, Lane, Lanes, Tariff, lanes }
import ./groups { Groups }
import ./layout
import ./numerals {
  Amounts, Numerals, ShortCents, ShortNumber, Snippet, max_short_cents, max_short_number, narrow,
  has_put, snippet, wide, spell, spell_amounts,
}
import ./page { Page }
import ./prices { Cents, Plan, PriceList, Total, Units }
import ./rules
import ./running_bill { RunningBill }

pub const header = "customer,plan,item,units,unit_price,amount\n"

// The cells on either side of a line's units, with their commas.
data Frame { before: Text, after: Text }

// The text that's the same on every bill for one plan. `plan` is its cell, with both commas.
data Frames {
  plan: Text,
  allowance: Frame,
  tiers: List<Frame>,
  minimum: Frame,
  cap: Frame,
  waived: Frame,
  total: Frame,
}

spec fn Frame.is_for(self, name: [u8], plan: Plan, item: Item) -> Bool {
  @before.bytes == layout.label(name, layout.item_name(item))
    and @after.bytes == layout.unit_price(plan, item)
}

spec fn Frames.are_for(self, name: [u8], plan: Plan) -> Bool {
  @plan.bytes == layout.plan_cell(name)
    and @allowance.is_for(name, plan, :allowance)
    and @minimum.is_for(name, plan, :minimum)
    and @cap.is_for(name, plan, :cap)
    and @waived.before.bytes == layout.label(name, "waived")
    and @waived.after == ",,"
    and @total.before.bytes == layout.label(name, "total")
    and @total.after == ",,"
    and @tiers.size == plan.tiers.size
    and every index, frame in @tiers { frame.is_for(name, plan, :tier(index)) }
}

fn Frames.new(name: Str, plan: Plan) -> Frames {
  claim result.are_for(name, plan)

  plan_cell = cells.text_cell(name)
  Frames {
    plan: ",{plan_cell},",
    allowance: Frame(plan_cell, "allowance", "0.00"),
    tiers: List.filled_by(plan.tiers.size, index => {
      Frame(plan_cell, "tier {index + 1}", cells.price_cell(plan.tiers[index].price))
    }),
    minimum: Frame(plan_cell, "minimum", ""),
    cap: Frame(plan_cell, "cap", ""),
    waived: Frame(plan_cell, "waived", ""),
    total: Frame(plan_cell, "total", ""),
  }
}

fn Frame.new(plan_cell: Str, item: Str, price_cell: Str) -> Frame {
  Frame { before: ",{plan_cell},{item},", after: ",{price_cell}," }
}

fn Frames.of_line(self, line: Line) -> read Frame {
  match line.item {
    :allowance => @allowance
    :tier(index) => @tiers[index]
    :minimum => @minimum
    :cap => @cap
  }
}

type BilledPlan { name: Text, tariff: Tariff, frames: Frames, first_tier_text: Size? = none }
  claim @frames.are_for(@name, @tariff.plan)

// The rows for the charges in one lane.
spec fn BilledPlan.rows(self, customer: [u8], used: Units, block: Block, k: Lane) -> List<u8> {
  waived = @tariff.waived(block.total[k])
  layout.line_rows(customer, @name, @tariff.plan, @tariff.lines(block, k))
    + layout.closing_rows(customer, @name, used, block.total[k], waived)
}

// A price list that's ready to bill with.
pub type Biller {
  pub readonly price_list: ProofOnly<PriceList>,
  pub readonly month_days: MonthDays,
  plans: Map<Text, BilledPlan>,
  tiers: List<TierText>,
  is_narrow: Bool,
}
  claim every tier in @tiers {
    tier.fits(if @is_narrow { narrow } else { wide })
  }
  claim every _, billed in @plans { billed.has_texts_in(@tiers) }
  claim every name, billed in @plans { billed.is_for(name, @price_list, @month_days) }

spec fn BilledPlan.is_for(self, name: Str, price_list: PriceList, month_days: MonthDays) -> Bool {
  @name == name
    and price_list.plans.get(name) == @tariff.plan
    and @tariff.month_days == month_days
    and @tariff.waive_under == price_list.waive_under
}

pub fn Biller.new(price_list: PriceList, month_days: MonthDays) -> Biller {
  claim identical(result.price_list, price_list) and result.month_days == month_days

  var plans = Map<Text, BilledPlan>(), tiers = List<TierText>()
  for name, plan in price_list.plans {
    invariant every tier in tiers { tier.fits(wide) }
    invariant every _, billed in plans { billed.has_texts_in(tiers) }
    invariant every key, billed in plans { billed.is_for(key, price_list, month_days) }

    tariff = Tariff(plan, month_days, price_list.waive_under)
    var billed = BilledPlan { name, tariff, frames: Frames(name, plan) }
    if billed.tier_texts() is some(texts) {
      billed.first_tier_text = tiers.size
      tiers.extend(texts)
    }

    plans[name] = billed
  }

  Biller {
    price_list: proof_only(price_list),
    month_days,
    plans,
    is_narrow: tiers.all(tier => tier.is_narrow()),
    tiers,
  }
}

pub fn Biller.has_plan(self, name: Str) -> Bool { @plans.has(name) }

// Whether a lane has the charges for this usage, and their text if it's for the quick way.
spec fn BilledPlan.has_billed(self, used: Usage, block: SpelledBlock, k: Lane) -> Bool {
  opaque
  @tariff.has_charged(used, block.charges, k)
    and if block.tier_text[k] >= 0 {
      @first_tier_text is some(first)
        and block.tier_text[k] == first + block.charges.tier[k]
        and block.is_spelled(k, used.units)
        and @tariff.waived(block.charges.total[k]) == 0
    }
}

spec fn BilledPlan.has_billed_all(self, vector: Lanes, block: SpelledBlock) -> Bool {
  every k in 0..lanes { @has_billed(vector.at(k), block, k) }
}

// Whether every customer's slot has their bill.
spec fn Biller.has_billed(self, batch: Batch, slots: [u32], blocks: [SpelledBlock]) -> Bool {
  slots.size == batch.customers.size and every index, customer in batch.customers {
    slots[index] / lanes < blocks.size
      and @plans.get(batch.plan_of(customer)) is some(billed)
      and billed.has_billed(customer.usage(), blocks[slots[index] / lanes], slots[index] % lanes)
  }
}

simd fn BilledPlan.charge(self, usage: [Lanes], edit blocks: List<SpelledBlock>) {
  claim blocks.size == old blocks.size + usage.size and (old blocks).is_prefix_of(blocks)
  claim every at in old blocks.size..blocks.size {
    @has_billed_all(usage[at - old blocks.size], blocks[at])
  }

  simd512.enable()  // AVX-512 takes about half the time of AVX2, where the processor has it.
  for index, vector in usage {
    invariant blocks.size == old blocks.size + index and (old blocks).is_prefix_of(blocks)

    blocks.push(spell_block(@tariff, vector, @tariff.charge(vector), @first_tier_text))
  }
}

fn Biller.charge(self, batch: Batch, groups: Groups, edit blocks: List<SpelledBlock>) {
  proved require groups.holds(batch)
  claim @has_billed(batch, groups.slots[..batch.customers.size], blocks)

  blocks.clear()
  for plan in 0..batch.plans.size {
    invariant blocks.size == groups.first_blocks[plan]
    invariant every done in 0..plan {
      groups.first_blocks[done + 1] <= min(blocks.size, groups.blocks.size)
        and @plans.get(batch.plans.key_at(done)) is some(billed)
        and every at in groups.first_blocks[done]..groups.first_blocks[done + 1] {
          billed.has_billed_all(groups.blocks[at], blocks[at])
        }
    }

    (first, end) = groups.blocks_of(plan)
    prices.listed(@plans, batch.plans.key_at(plan)).charge(groups.blocks[first..end], edit blocks)
  }
}

// Every plan in the batch must be in the price list.
pub fn Biller.write_bills(
  self,
  batch: Batch,
  groups: Groups,
  edit blocks: List<SpelledBlock>,
  edit page: Page,
) {
  proved require groups.holds(batch), page.size == 0
  claim every customer in batch.customers { @price_list.plans.has(batch.plan_of(customer)) }
  claim page.holds(layout.bills(batch, batch.customers.size, @price_list, @month_days))

  @charge(batch, groups, edit blocks)
  slots = groups.slots[..batch.customers.size]
  var next: Size = 0, bill = List<u8>(), is_narrow = @is_narrow
  var running = RunningBill()
  loop {
    invariant if is_narrow { @is_narrow }
    invariant next <= batch.customers.size
      and page.holds(layout.bills(batch, next, @price_list, @month_days))

    next_change = batch.changes.first_from(next)
    end = next_change?.customer else batch.customers.size
    page.make_room(room_for_bill(0))
    next = if is_narrow {
      write_quick_bills<narrow>(self, batch, slots, blocks, next, end, edit page)
    } else {
      write_quick_bills<wide>(self, batch, slots, blocks, next, end, edit page)
    }

    customer = batch.customers.get(next) else break
    if customer.name_size > narrow { is_narrow = false }
    bill.clear()
    if next_change is some(change) and change.customer == next {
      // They've been charged in a lane too, as if on one plan, and that's ignored.
      @add_changed_bill(edit bill, batch, customer, change, edit running)
    } else {
      plan = prices.listed(@plans, batch.plans.key_at(customer.plan))
      block = blocks[slots[next] / lanes].charges
      plan.add_bill(edit bill, batch.name(customer), customer.units, block, slots[next] % lanes)
      prove bill == layout.bill_for(batch, customer, @price_list, @month_days)
    }

    page.add(bill)
    next += 1
  }
}

fn BilledPlan.add_bill(
  self,
  edit out: List<u8>,
  customer: [u8],
  used: Units,
  block: Block,
  k: Lane,
) {
  claim out == old out + @rows(customer, used, block, k)

  var units = 0, cents = 0
  spec var done = List<Line>()
  @tariff.each_line(block, k, line => {
    invariant out == old out + layout.line_rows(customer, @name, @tariff.plan, done)

    frame = @frames.of_line(line)
    prove frame.is_for(@name, @tariff.plan, line.item)
    add_row(edit out, customer, frame, line.units, line.cents)
    spec done += [line]
    units += line.units
    cents += line.cents
  })

  prove done == @tariff.lines(block, k)
  check_total(cents, block.total[k])
  check_units(units, used)
  @add_closing(edit out, customer, units, cents, @tariff.waived(cents))
}

fn BilledPlan.add_closing(
  self,
  edit out: List<u8>,
  customer: [u8],
  units: Units,
  charged: Total,
  waived: Total,
) {
  claim out == old out + layout.closing_rows(customer, @name, units, charged, waived)

  if waived > 0 { add_row(edit out, customer, @frames.waived, 0, -waived) }
  add_row(edit out, customer, @frames.total, units, charged - waived)
}

fn add_row(edit out: List<u8>, customer: [u8], frame: Frame, units: Units, cents: Int) {
  claim out == old out + customer + layout.row_end(frame.before, units, frame.after, cents)

  out.extend(customer)
  out.extend(frame.before)
  out.extend_number(units, 10)
  out.extend(frame.after)
  cells.add_dollars(edit out, cents)
  out.push('\n')
}
