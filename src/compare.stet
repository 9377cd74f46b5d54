// Compares what each customer pays now with what they'd pay under a proposed price list.
part proofs/compare

import cpu/simd512
import ./batch { Batch, Customer }
import ./bill { MonthDays, Usage }
import ./cells
import ./changes { Change }
import ./charges { Lane, Lanes, Tariff, lanes }
import ./groups { Groups }
import ./layout
import ./numerals {
  Amounts, Numerals, ShortCents, ShortNumber, Snippet, max_short_cents, max_short_number, narrow,
  has_put, snippet, wide, spell, spell_amounts,
}
import ./page { Page }
import ./prices { Cents, PriceList, Total, Units }
import ./rules
import ./running_bill { RunningBill }
import ./tally { Tally }

pub const header = "customer,plan,units,current,proposed,change,outcome\n"

// The plan's cell has a comma on each side.
data ComparedPlan { current: Tariff, proposed: Tariff, cell: Text }

// The plans that are in both price lists, which every customer's plan must be.
pub type Proposal {
  pub readonly current: ProofOnly<PriceList>,
  pub readonly proposed: ProofOnly<PriceList>,
  pub readonly month_days: MonthDays,
  plans: Map<Text, ComparedPlan>,
}
  claim every name, plan in @plans { plan.is_for(name, @current, @proposed, @month_days) }

pub spec fn Proposal.rows(self, batch: Batch, count: Size) -> List<u8> {
  require count <= batch.customers.size

  layout.comparison(batch, count, @current, @proposed, @month_days)
}

pub fn Proposal.new(current: PriceList, proposed: PriceList, month_days: MonthDays) -> Proposal {
  claim identical(result.current, current) and identical(result.proposed, proposed)
  claim result.month_days == month_days

  var plans = Map<Text, ComparedPlan>()
  for name, current_plan in current.plans {
    proposed_plan = proposed.plans.get(name) else continue
    plans[name] = ComparedPlan {
      current: Tariff(current_plan, month_days, current.waive_under),
      proposed: Tariff(proposed_plan, month_days, proposed.waive_under),
      cell: ",{cells.text_cell(name)},",
    }
  }

  Proposal { current: proof_only(current), proposed: proof_only(proposed), month_days, plans }
}

pub fn Proposal.has_plan(self, name: Str) -> Bool { @plans.has(name) }

table Outcome | last_cell: Str {
  gains       | "gains\n"
  same        | "same\n"
  loses       | "loses\n"
}

// This is from the customer's side: to gain is to pay less.
fn outcome(current: Total, proposed: Total) -> Outcome {
  if proposed < current { :gains } else if proposed > current { :loses } else { :same }
}

// The totals of eight customers, and their numbers as text unless one is too long for that.
pub data ComparedBlock {
  current: [Cents; lanes],
  proposed: [Cents; lanes],
  is_short: [Bool; lanes],
  units: Numerals,
  current_text: Amounts,
  proposed_text: Amounts,
  change_text: Amounts,
}

// Memory to compare a batch in. The totals are in the order of its customers.
pub data Scratch {
  blocks: List<ComparedBlock> = [],
  current: List<Total> = [],
  proposed: List<Total> = [],
}

simd fn ComparedPlan.charge(self, usage: [Lanes], edit blocks: List<ComparedBlock>) {
  claim blocks.size == old blocks.size + usage.size and (old blocks).is_prefix_of(blocks)
  claim every at in old blocks.size..blocks.size {
    @has_compared_all(usage[at - old blocks.size], blocks[at])
  }

  simd512.enable()
  for vector in usage { blocks.push(@compare(vector)) }
}

inline fn ComparedPlan.compare(self, vector: Lanes) -> ComparedBlock {
  claim @has_compared_all(vector, result)

  current = @current.due(vector)
  proposed = @proposed.due(vector)
  var is_short = [false; lanes], units: [ShortNumber; lanes] = [0; lanes]
  var short_current: [ShortCents; lanes] = [0; lanes]
  var short_proposed = copy short_current, change = copy short_current
  for k in 0..lanes {
    invariant every j in 0..k {
      if is_short[j] {
        units[j] == vector.units[j]
          and short_current[j] == current[j]
          and short_proposed[j] == proposed[j]
          and change[j] == (proposed[j] - current[j]).abs()
      }
    }

    is_short[k] =
      (vector.units[k] <= max_short_number) & (max(current[k], proposed[k]) <= max_short_cents)
    units[k] = min(vector.units[k], max_short_number)
    short_current[k] = min(current[k], max_short_cents)
    short_proposed[k] = min(proposed[k], max_short_cents)
    change[k] = (short_proposed[k] - short_current[k]).abs()
  }

  ComparedBlock {
    current,
    proposed,
    is_short,
    units: spell(units),
    current_text: spell_amounts(short_current, ','),
    proposed_text: spell_amounts(short_proposed, ','),
    change_text: spell_amounts(change, ','),
  }
}

fn Proposal.charge(self, batch: Batch, groups: Groups, edit blocks: List<ComparedBlock>) {
  proved require groups.holds(batch)
  claim @has_compared(batch, groups.slots, blocks)

  blocks.clear()
  for index in 0..batch.plans.size {
    invariant blocks.size == groups.first_blocks[index]
    invariant every done in 0..index {
      groups.first_blocks[done + 1] <= min(blocks.size, groups.blocks.size)
        and @plans.get(batch.plans.key_at(done)) is some(plan)
        and every at in groups.first_blocks[done]..groups.first_blocks[done + 1] {
          plan.has_compared_all(groups.blocks[at], blocks[at])
        }
    }

    (first, end) = groups.blocks_of(index)
    prices.listed(@plans, batch.plans.key_at(index)).charge(groups.blocks[first..end], edit blocks)
  }
}

// Returns the cell for each of the batch's plans, or none if it's too long for the quick way.
fn Proposal.plan_cells(self, batch: Batch) -> List<Snippet?> {
  claim are_plan_cells(result, batch)

  List.filled_by(
    batch.plans.size,
    index => snippet(prices.listed(@plans, batch.plans.key_at(index)).cell),
  )
}

pub fn Proposal.write_rows(
  self,
  batch: Batch,
  groups: Groups,
  edit scratch: Scratch,
  edit page: Page,
) -> Tally {
  proved require groups.holds(batch), page.size == 0
  claim every customer in batch.customers {
    @current.plans.has(batch.plan_of(customer)) and @proposed.plans.has(batch.plan_of(customer))
  }

  claim page.holds(@rows(batch, batch.customers.size))
  claim @has_tallied(batch, scratch, result)

  @charge(batch, groups, edit scratch.blocks)
  plan_cells = @plan_cells(batch)
  count = batch.customers.size
  scratch.current.grow_to(count, 0)
  scratch.proposed.grow_to(count, 0)
  var next: Size = 0, text = List<u8>()
  var current_bill = RunningBill(), proposed_bill = RunningBill()
  var is_narrow = plan_cells.all(cell => cell is some(short) and short.size <= narrow)
  loop {
    invariant if is_narrow { all_fit(plan_cells, narrow) }
    invariant next <= count and page.holds(@rows(batch, next))

    next_change = batch.changes.first_from(next)
    end = next_change?.customer else count
    page.make_room(row_room)
    next = if is_narrow {
      write_quick_rows<narrow>(self, plan_cells, batch, groups, next, end, edit scratch, edit page)
    } else {
      write_quick_rows<wide>(self, plan_cells, batch, groups, next, end, edit scratch, edit page)
    }

    customer = batch.customers.get(next) else break
    if customer.name_size > narrow { is_narrow = false }
    if next_change is some(change) and change.customer == next {
      (scratch.current[next], scratch.proposed[next]) =
        @totals(batch, change, edit current_bill, edit proposed_bill)
    }

    plan = prices.listed(@plans, batch.plans.key_at(customer.plan))
    text.clear()
    plan.add_row(
      edit text,
      batch.name(customer),
      customer.units,
      scratch.current[next],
      scratch.proposed[next],
    )
    prove text == layout.comparison_for(batch, next, @current, @proposed, @month_days)
    page.add(text)
    next += 1
  }

  Tally.of(
    scratch.current[..count],
    scratch.proposed[..count],
    index => copy batch.name(batch.customers[index]),
  )
}

// The two totals of a customer who changed plans. The running bills are only memory to work in.
fn Proposal.totals(
  self,
  batch: Batch,
  change: Change,
  edit current: RunningBill,
  edit proposed: RunningBill,
) -> (Total, Total) {
  claim result.0 == rules.parts_due(batch, change, @current, @month_days)
  claim result.1 == rules.parts_due(batch, change, @proposed, @month_days)

  current.clear()
  proposed.clear()
  for index, part in change.parts {
    invariant current.has_parts(batch, change, index, @current, @month_days)
    invariant proposed.has_parts(batch, change, index, @proposed, @month_days)

    plan = prices.listed(@plans, batch.plans.key_at(part.plan))
    current.add_part(plan.current, change, index)
    proposed.add_part(plan.proposed, change, index)
  }

  (current.due(), proposed.due())
}

fn ComparedPlan.add_row(
  self,
  edit out: List<u8>,
  customer: [u8],
  units: Units,
  current: Total,
  proposed: Total,
) {
  claim out == old out + customer + @cell.bytes + layout.comparison_end(units, current, proposed)

  out.extend(customer)
  out.extend(@cell)
  out.extend_number(units, 10)
  out.push(',')
  for cents in [current, proposed, proposed - current] {
    cells.add_dollars(edit out, cents)
    out.push(',')
  }

  out.extend(outcome(current, proposed).last_cell)
}

// No quick row takes more room than this, even with sizes as large as their types allow.
const row_room = 2048

const last_cells: List<Snippet> =
  Outcome.all.map(one => snippet(one.last_cell) else panic("it's short"))

// Writes rows from `first` up to `end`, unless one is too long or may not fit. Returns where it
// stopped, and notes the totals of every customer before `end` that it reaches.
simd fn write_quick_rows<width>(
  proposal: Proposal,
  plan_cells: [Snippet?],
  batch: Batch,
  groups: Groups,
  first: Size,
  end: Size,
  edit scratch: Scratch,
  edit page: Page,
) -> Size {
  require end <= batch.customers.size
  proved require are_plan_cells(plan_cells, batch), all_fit(plan_cells, width)
  proved require proposal.has_compared(batch, groups.slots, scratch.blocks), first <= end
  proved require every index in first..end { batch.changes.at(index) is none }
  proved require page.holds(proposal.rows(batch, first))
  proved require proposal.has_totals(batch, first, scratch.current, scratch.proposed)

  claim first <= result <= end and page.holds(proposal.rows(batch, result))
  claim proposal.has_totals(batch, min(result + 1, end), scratch.current, scratch.proposed)

  simd512.enable()
  (text, customers) = (batch.text[..], batch.customers[..])
  (slots, blocks) = (groups.slots[..customers.size], scratch.blocks[..])
  edit current = scratch.current[..customers.size]
  edit proposed = scratch.proposed[..customers.size]
  edit out = page.buffer[..]
  var at = page.size
  for index in first..end {
    invariant at == page.size and at <= out.size and out[..at] == proposal.rows(batch, index)

    customer = customers[index]
    block = blocks[slots[index] / lanes]
    k = slots[index] % lanes
    proof lane_is_for(proposal, batch, index, block, k)
    (current[index], proposed[index]) = (block.current[k], block.proposed[k])
    plan_cell = plan_cells[customer.plan] else return index
    if not block.is_short[k] or customer.name_size > width or at + row_room > out.size {
      return index
    }

    edit line = out[at..at + row_room]
    line[..width].copy_from(text[customer.name_start..customer.name_start + width])
    prove line[..customer.name_size] == batch.name_of(customer)
    size = block.put(k, edit line, plan_cell.put(width, edit line, customer.name_size))
    prove line[..size] == layout.comparison_for(
      batch, index, proposal.current, proposal.proposed, proposal.month_days,
    )
    at += size
    page.size = at
  }

  end
}

inline fn ComparedBlock.put(self, k: Lane, edit out: [u8], at: Size) -> Size {
  claim has_put(old out, out, at, result, @text(k))

  (current, proposed) = (@current[k], @proposed[k])
  var end = @units.put(k, edit out, at)
  out[end] = ','
  end = @proposed_text.put(k, edit out, @current_text.put(k, edit out, end + 1))

  // The outcome is hard to predict, so the sign is always written, and then kept or written over.
  out[end] = '-'
  end = @change_text.put(k, edit out, end + Int(proposed < current))
  last_cell = last_cells[1 + Int(proposed > current) - Int(proposed < current)]
  prove last_cell.text() == layout.outcome_cell(current, proposed)
  last_cell.put(8, edit out, end)
}
