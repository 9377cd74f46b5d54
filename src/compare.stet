// Compares what each customer pays now with what they'd pay under a proposed price list.
import cpu/simd512
import ./bill { MonthDays }
import ./cells
import ./charges { Lanes, Tariff, lanes }
import ./groups { Groups }
import ./numerals {
  Amounts, Numerals, ShortCents, ShortNumber, Snippet, max_short_cents, max_short_number, narrow,
  snippet, wide, spell, spell_amounts,
}
import ./page { Page }
import ./prices { Cents, PriceList }
import ./tally { Tally }
import ./usage { Batch }

pub const header = "customer,plan,units,current,proposed,change,outcome\n"

// The plan's cell has a comma on each side.
data ComparedPlan { current: Tariff, proposed: Tariff, cell: Text }

// The plans that are in both price lists, which every customer's plan must be.
pub type Proposal { plans: Map<Text, ComparedPlan> }

pub fn Proposal.new(current: PriceList, proposed: PriceList, month_days: MonthDays) -> Proposal {
  var plans = Map<Text, ComparedPlan>()
  for name, current_plan in current {
    proposed_plan = proposed.get(name) else continue
    plans[name] = ComparedPlan {
      current: Tariff(current_plan, month_days),
      proposed: Tariff(proposed_plan, month_days),
      cell: ",{cells.text_cell(name)},",
    }
  }

  Proposal { plans }
}

pub fn Proposal.has_plan(self, name: Str) -> Bool { @plans.has(name) }

table Outcome | last_cell: Str {
  gains       | "gains\n"
  same        | "same\n"
  loses       | "loses\n"
}

// This is from the customer's side: to gain is to pay less.
fn outcome(current: Cents, proposed: Cents) -> Outcome {
  if proposed < current { :gains } else if proposed > current { :loses } else { :same }
}

// The totals of eight customers, and their numbers as text unless one is too long for that.
pub data ComparedBlock {
  current: [Cents; lanes],
  proposed: [Cents; lanes],
  is_short: [Bool; lanes],
  units: Numerals,
  current_text: Amounts,
  proposed_text: Amounts,
  change_text: Amounts,
}

// Memory to compare a batch in. The totals are in the order of its rows.
pub data Scratch {
  blocks: List<ComparedBlock> = [],
  current: List<Cents> = [],
  proposed: List<Cents> = [],
}

simd fn ComparedPlan.charge(self, usage: [Lanes], edit blocks: List<ComparedBlock>) {
  simd512.enable()
  for vector in usage {
    current: [Cents; lanes] = @current.charge(vector).total
    proposed: [Cents; lanes] = @proposed.charge(vector).total
    var is_short = [false; lanes], units: [ShortNumber; lanes] = [0; lanes]
    var now: [ShortCents; lanes] = [0; lanes], then = copy now, change = copy now
    for k in 0..lanes {
      is_short[k] =
        (vector.units[k] <= max_short_number) & (max(current[k], proposed[k]) <= max_short_cents)
      units[k] = min(vector.units[k], max_short_number)
      now[k] = min(current[k], max_short_cents)
      then[k] = min(proposed[k], max_short_cents)
      change[k] = (then[k] - now[k]).abs()
    }

    blocks.push(ComparedBlock {
      current,
      proposed,
      is_short,
      units: spell(units),
      current_text: spell_amounts(now, ','),
      proposed_text: spell_amounts(then, ','),
      change_text: spell_amounts(change, ','),
    })
  }
}

pub fn Proposal.write_rows(
  self,
  batch: Batch,
  groups: Groups,
  edit scratch: Scratch,
  edit page: Page,
) -> Tally {
  var plan_cells = List<Snippet?>()
  scratch.blocks.clear()
  for index in 0..batch.plans.size {
    plan = prices.listed(@plans, batch.plans.key_at(index))
    (first, end) = groups.blocks_of(index)
    plan.charge(groups.blocks[first..end], edit scratch.blocks)
    plan_cells.push(snippet(plan.cell))
  }

  count = batch.rows.size
  scratch.current.grow_to(count, 0)
  scratch.proposed.grow_to(count, 0)
  var next: Size = 0, text = List<u8>()
  var is_narrow = plan_cells.all(cell => cell is some(short) and short.size <= narrow)
  loop {
    page.make_room(row_room)
    next = if is_narrow {
      write_quick_rows<narrow>(plan_cells, batch, groups, next, edit scratch, edit page)
    } else {
      write_quick_rows<wide>(plan_cells, batch, groups, next, edit scratch, edit page)
    }

    row = batch.rows.get(next) else break
    if row.name_size > narrow { is_narrow = false }
    plan = prices.listed(@plans, batch.plans.key_at(row.plan))
    text.clear()
    plan.add_row(
      edit text,
      batch.customer(row),
      row.units,
      scratch.current[next],
      scratch.proposed[next],
    )
    page.add(text)
    next += 1
  }

  Tally.of(
    scratch.current[..count],
    scratch.proposed[..count],
    index => copy batch.customer(batch.rows[index]),
  )
}

fn ComparedPlan.add_row(
  self,
  edit out: List<u8>,
  customer: [u8],
  units: Int,
  current: Cents,
  proposed: Cents,
) {
  out.extend(customer)
  out.extend(@cell)
  out.extend_number(units, 10)
  out.push(',')
  for cents in [current, proposed, proposed - current] {
    cells.add_dollars(edit out, cents)
    out.push(',')
  }

  out.extend(outcome(current, proposed).last_cell)
}

// No quick row takes more room than this, even with sizes as large as their types allow.
const row_room = 2048

const last_cells: List<Snippet> =
  Outcome.all.map(one => snippet(one.last_cell) else panic("it's short"))

// Writes rows from `first` on, until one is too long or may not fit, and returns that row. It notes
// the totals of every row that it reaches. Each plan's cell that isn't none has to fit in `width`.
simd fn write_quick_rows<width>(
  plan_cells: [Snippet?],
  batch: Batch,
  groups: Groups,
  first: Size,
  edit scratch: Scratch,
  edit page: Page,
) -> Size {
  simd512.enable()
  (text, rows) = (batch.text[..], batch.rows[..])
  (slots, blocks) = (groups.slots[..rows.size], scratch.blocks[..])
  edit current = scratch.current[..rows.size]
  edit proposed = scratch.proposed[..rows.size]
  edit out = page.buffer[..]
  var at = page.size
  for index in first..rows.size {
    row = rows[index]
    block = blocks[slots[index] / lanes]
    k = slots[index] % lanes
    (now, then) = (block.current[k], block.proposed[k])
    (current[index], proposed[index]) = (now, then)
    plan_cell = plan_cells[row.plan] else return index
    if not block.is_short[k] or row.name_size > width or at + row_room > out.size { return index }

    edit line = out[at..at + row_room]
    line[..width].copy_from(text[row.name_start..row.name_start + width])
    var end = block.units.put(k, edit line, plan_cell.put(width, edit line, row.name_size))
    line[end] = ','
    end = block.proposed_text.put(k, edit line, block.current_text.put(k, edit line, end + 1))

    // The outcome is hard to predict, so the sign is always written, and then kept or written over.
    line[end] = '-'
    end = block.change_text.put(k, edit line, end + Int(then < now))
    at += last_cells[1 + Int(then > now) - Int(then < now)].put(8, edit line, end)
    page.size = at
  }

  rows.size
}
