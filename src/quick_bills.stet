// The quick way to write a bill, from text that's prepared for each tier and numbers that are
// spelled in vectors. It leaves a bill to `add_bill` if it's waived, or a name or a number is too
// long.
part of itemize

// No line takes more room than this, even with sizes as large as their types allow.
const line_room = 1536

// A price and its commas always fit in this many bytes.
const price_width = 16

// Stands for the position of a bill that's waived, or too long for the quick way. A vector lane
// can't hold an optional.
const not_quick = -1

// The charges of eight customers, and their numbers as text.
pub data SpelledBlock {
  charges: Block,
  // A position in the Biller's `tiers`, or `not_quick`.
  tier_text: [Int; lanes],
  units: Numerals,
  free: Numerals,
  tier_units: Numerals,
  tier_cents: Amounts,
  adjustment: Amounts,
  total: Amounts,
}

// All the text for a bill that ends in one tier. Each part starts just after the customer.
data TierText {
  allowance: Snippet,
  tier: Snippet,
  price: Snippet,
  adjustments: [Snippet; 2],  // for the minimum, and for the cap
  total: Snippet,
  // The lines of the full tiers below are the last `full_count` before this tier's own.
  full_line: Snippet,
  full_count: u32,
  full_units: Units,
  full_cents: Cents,
}

spec fn TierText.is_for(self, billed: BilledPlan, index: Size) -> Bool {
  (name, plan, full_tiers) = (billed.name, billed.tariff.plan, billed.tariff.full_tiers)
  @allowance.text() == layout.label(name, "allowance")
    and @tier.text() == layout.label(name, layout.item_name(:tier(index)))
    and @price.text() == layout.unit_price(plan, :tier(index))
    and @price.size <= price_width
    and @adjustments[0].text() == layout.label(name, "minimum") + "0,,".bytes
    and @adjustments[1].text() == layout.label(name, "cap") + "0,,-".bytes
    and @total.text() == layout.label(name, "total")
    and @full_count == min(index, full_tiers.size)
    and if index + 1 < full_tiers.size {
      @full_line.text() == layout.line_end(name, plan, full_tiers[index])
    }
}

// Returns none if any of the plan's text is too long.
fn BilledPlan.tier_texts(self) -> List<TierText>? {
  claim if result is some(texts) {
    texts.size == @tariff.plan.tiers.size
      and every index, text in texts { text.is_for(self, index) }
  }

  var texts = List<TierText>(), full_count = 0, full_units = 0, full_cents = 0
  for index, frame in @frames.tiers {
    invariant texts.size == index and every i, text in texts { text.is_for(self, i) }
    invariant index == @frames.tiers.size or full_count == min(index, @tariff.full_tiers.size)

    // No bill has the last tier as a full one.
    full_tier = if index + 1 < @frames.tiers.size { @tariff.full_tiers.get(index) } else { none }
    var full_line = List<u8>()
    if full_tier is some(line) { add_row(edit full_line, "", frame, line.units, line.cents) }
    texts.push(TierText {
      allowance: try snippet(@frames.allowance.before),
      tier: try snippet(frame.before),
      price: try snippet(frame.after),
      adjustments: [
        try snippet("{@frames.minimum.before}0{@frames.minimum.after}"),
        try snippet("{@frames.cap.before}0{@frames.cap.after}-"),
      ],
      total: try snippet(@frames.total.before),
      full_line: try snippet(full_line),
      full_count: u32(full_count),
      full_units,
      full_cents,
    })

    if full_tier is some(line) {
      full_count += 1
      full_units += line.units
      full_cents += line.cents
    }
  }

  texts
}

// Whether a lane's numerals are those of its charges.
spec fn SpelledBlock.is_spelled(self, k: Lane, used: Units) -> Bool {
  @units.text(k) == decimal(used)
    and @free.text(k) == decimal(@charges.free[k])
    and @tier_units.text(k) == decimal(@charges.tier_units[k])
    and @tier_cents.text(k) == cells.dollars(@charges.tier_cents[k]) + ['\n']
    and @adjustment.text(k)
      == cells.dollars((@charges.total[k] - @charges.subtotal[k]).abs()) + ['\n']
    and @total.text(k) == cells.dollars(@charges.total[k]) + ['\n']
}

// A number that's too long is spelled as the longest that isn't, and then never used.
inline fn spell_block(
  tariff: Tariff,
  usage: Lanes,
  charges: Block,
  first_tier_text: Size?,
) -> SpelledBlock {
  proved require every k in 0..lanes { charges.is_within(k, usage.units[k]) }
  claim result.charges == charges
  claim every k in 0..lanes {
    if result.tier_text[k] >= 0 {
      first_tier_text is some(first)
        and result.tier_text[k] == first + charges.tier[k]
        and result.is_spelled(k, usage.units[k])
        and tariff.waived(charges.total[k]) == 0
    }
  }

  var tier_text = [0; lanes]
  var units: [ShortNumber; lanes] = [0; lanes], free = copy units, tier_units = copy units
  var tier_cents: [ShortCents; lanes] = [0; lanes]
  var adjustment = copy tier_cents
  var total = copy tier_cents
  first = first_tier_text else 0
  has_text = first_tier_text is not none
  for k in 0..lanes {
    // Unlike `and`, `&` needs no branch, so it makes shorter vector code.
    most_cents = max(charges.subtotal[k], charges.total[k])
    is_short = (usage.units[k] <= max_short_number) & (most_cents <= max_short_cents)
    is_quick = has_text & is_short & (tariff.waived(charges.total[k]) == 0)
    tier_text[k] = if is_quick { first + charges.tier[k] } else { not_quick }
    units[k] = min(usage.units[k], max_short_number)
    free[k] = min(charges.free[k], max_short_number)
    tier_units[k] = min(charges.tier_units[k], max_short_number)
    tier_cents[k] = min(charges.tier_cents[k], max_short_cents)
    adjustment[k] = min((charges.total[k] - charges.subtotal[k]).abs(), max_short_cents)
    total[k] = min(charges.total[k], max_short_cents)
  }

  SpelledBlock {
    charges,
    tier_text,
    units: spell(units),
    free: spell(free),
    tier_units: spell(tier_units),
    tier_cents: spell_amounts(tier_cents, '\n'),
    adjustment: spell_amounts(adjustment, '\n'),
    total: spell_amounts(total, '\n'),
  }
}

// Writes bills from customer `first` up to `end`, unless one is waived, is too long or may not fit.
// Returns where it stopped.
simd fn write_quick_bills<width>(
  biller: Biller,
  batch: Batch,
  slots: [u32],
  blocks: [SpelledBlock],
  first: Size,
  end: Size,
  edit page: Page,
) -> Size {
  require slots.size == batch.customers.size, end <= batch.customers.size
  proved require every tier in biller.tiers { tier.fits(width) }
  proved require biller.has_billed(batch, slots, blocks), first <= end
  proved require every index in first..end { batch.changes.at(index) is none }
  proved require page.holds(layout.bills(batch, first, biller.price_list, biller.month_days))

  claim first <= result <= end
    and page.holds(layout.bills(batch, result, biller.price_list, biller.month_days))

  simd512.enable()
  (text, customers, tiers) = (batch.text[..], batch.customers[..], biller.tiers[..])
  edit out = page.buffer[..]
  var at = page.size
  for index in first..end {
    // Wide stores leave junk after `at`, but never before it.
    invariant out[..at] == layout.bills(batch, index, biller.price_list, biller.month_days)

    customer = customers[index]
    block = blocks[slots[index] / lanes]
    k = slots[index] % lanes
    position = block.tier_text[k]
    if position < 0 or customer.name_size > width { return index }
    tier = tiers[position]
    if at + room_for_bill(tier.full_count) > out.size { return index }

    var name = [u8(0); width]
    name.copy_from(text[customer.name_start..customer.name_start + width])
    name_size = customer.name_size
    charges = block.charges
    adjustment = charges.total[k] - charges.subtotal[k]
    check_total(tier.full_cents + charges.tier_cents[k] + adjustment, charges.total[k])
    check_units(charges.free[k] + tier.full_units + charges.tier_units[k], customer.units)

    proof quick_rows_are_for(biller, batch, customer, block, k)
    at = put_bill(name, name_size, tiers, position, block, k, edit out, at)
    page.size = at
  }

  end
}

// What the quick way writes for one lane, whose final tier has the text at `position`.
spec fn quick_rows(
  customer: [u8],
  tiers: [TierText],
  position: Int,
  block: SpelledBlock,
  k: Lane,
) -> List<u8> {
  opaque
  tier = tiers.get(position) else return []
  allowance_row(customer, tier, block, k)
    + full_rows(customer, tiers[max(position - tier.full_count, 0)..position])
    + last_rows(customer, tier, block, k)
}

spec fn allowance_row(customer: [u8], tier: TierText, block: SpelledBlock, k: Lane) -> List<u8> {
  if block.charges.free[k] == 0 { return [] }
  customer + tier.allowance.text() + block.free.text(k) + ",0.00,0.00\n".bytes
}

spec fn full_rows(customer: [u8], lower: [TierText]) -> List<u8> {
  lower.flat_map(tier => customer + tier.full_line.text())
}

spec fn last_rows(customer: [u8], tier: TierText, block: SpelledBlock, k: Lane) -> List<u8> {
  tier_row(customer, tier, block, k)
    + adjustment_row(customer, tier, block, k)
    + total_row(customer, tier, block, k)
}

spec fn tier_row(customer: [u8], tier: TierText, block: SpelledBlock, k: Lane) -> List<u8> {
  if block.charges.tier_units[k] == 0 { return [] }
  customer
    + tier.tier.text()
    + block.tier_units.text(k)
    + tier.price.text()
    + block.tier_cents.text(k)
}

spec fn adjustment_row(customer: [u8], tier: TierText, block: SpelledBlock, k: Lane) -> List<u8> {
  adjustment = block.charges.total[k] - block.charges.subtotal[k]
  if adjustment == 0 { return [] }
  customer + tier.adjustments[Int(adjustment < 0)].text() + block.adjustment.text(k)
}

spec fn total_row(customer: [u8], tier: TierText, block: SpelledBlock, k: Lane) -> List<u8> {
  customer + tier.total.text() + block.units.text(k) + ",,".bytes + block.total.text(k)
}

// Which lines a bill has is hard to predict. So each is written, and then kept or written over.
inline fn put_bill<width>(
  name: [u8; width],
  size: Size,
  tiers: [TierText],
  position: Int,
  block: SpelledBlock,
  k: Lane,
  edit out: [u8],
  start: Size,
) -> Size {
  proved require size <= width and tiers.get(position) is some(text) and text.fits(width)
  claim has_put(old out, out, start, result, quick_rows(name[..size], tiers, position, block, k))

  tier = tiers[position]
  edit top = out[start..start + line_room]
  var at: Size = start + put_allowance(name, size, tier, block, k, edit top)
  spec so_far = (old out)[..start] + allowance_row(name[..size], tier, block, k)
  lower_tiers = tiers[position - tier.full_count..position]
  for index, lower in lower_tiers {
    invariant at <= out.size and out[..at] == so_far + full_rows(name[..size], lower_tiers[..index])

    at = put_full_line(name, size, lower, edit out, at)
  }

  edit rest = out[at..at + 3 * line_room]
  after_tier = put_tier(name, size, tier, block, k, edit rest)
  after_adjustment = put_adjustment(name, size, tier, block, k, edit rest, after_tier)
  end = put_total(name, size, tier, block, k, edit rest, after_adjustment)
  prove rest[..end] == last_rows(name[..size], tier, block, k)
  at + end
}

inline fn put_allowance<width>(
  name: [u8; width],
  size: Size,
  tier: TierText,
  block: SpelledBlock,
  k: Lane,
  edit out: [u8],
) -> Size {
  proved require size <= width and tier.fits(width)
  claim has_put(old out, out, 0, result, allowance_row(name[..size], tier, block, k))

  var end = tier.allowance.put(width, edit out, put_name(name, size, edit out, 0))
  end = block.free.put(k, edit out, end)
  out[end..end + 16].copy_from(",0.00,0.00\n     ")
  (end + 11) * Int(block.charges.free[k] > 0)
}

inline fn put_full_line<width>(
  name: [u8; width],
  size: Size,
  tier: TierText,
  edit out: [u8],
  at: Size,
) -> Size {
  proved require size <= width
  claim has_put(old out, out, at, result, name[..size] + tier.full_line.text())

  edit line = out[at..at + line_room]
  at + tier.full_line.put(wide, edit line, put_name(name, size, edit line, 0))
}

inline fn put_tier<width>(
  name: [u8; width],
  size: Size,
  tier: TierText,
  block: SpelledBlock,
  k: Lane,
  edit out: [u8],
) -> Size {
  proved require size <= width and tier.fits(width)
  claim has_put(old out, out, 0, result, tier_row(name[..size], tier, block, k))

  var end = tier.tier.put(width, edit out, put_name(name, size, edit out, 0))
  end = tier.price.put(price_width, edit out, block.tier_units.put(k, edit out, end))
  end = block.tier_cents.put(k, edit out, end)
  if block.charges.tier_units[k] > 0 { end } else { 0 }
}

inline fn put_adjustment<width>(
  name: [u8; width],
  size: Size,
  tier: TierText,
  block: SpelledBlock,
  k: Lane,
  edit out: [u8],
  at: Size,
) -> Size {
  proved require size <= width and tier.fits(width)
  claim has_put(old out, out, at, result, adjustment_row(name[..size], tier, block, k))

  adjustment = block.charges.total[k] - block.charges.subtotal[k]
  var end = put_name(name, size, edit out, at)
  end = tier.adjustments[Int(adjustment < 0)].put(width, edit out, end)
  end = block.adjustment.put(k, edit out, end)
  if adjustment != 0 { end } else { at }
}

inline fn put_total<width>(
  name: [u8; width],
  size: Size,
  tier: TierText,
  block: SpelledBlock,
  k: Lane,
  edit out: [u8],
  at: Size,
) -> Size {
  proved require size <= width and tier.fits(width)
  claim has_put(old out, out, at, result, total_row(name[..size], tier, block, k))

  var end = tier.total.put(width, edit out, put_name(name, size, edit out, at))
  end = block.units.put(k, edit out, end)
  out.store_le16(end, 0x2c2c)  // two commas
  block.total.put(k, edit out, end + 2)
}

inline fn put_name<width>(name: [u8; width], size: Size, edit out: [u8], at: Size) -> Size {
  claim if size <= width { has_put(old out, out, at, result, name[..size]) }

  out[at..at + width].copy_from(name)
  at + size
}

spec fn TierText.fits(self, width: Int) -> Bool {
  @allowance.size <= width
    and @tier.size <= width
    and @price.size <= price_width
    and @adjustments[0].size <= width
    and @adjustments[1].size <= width
    and @total.size <= width
}

fn TierText.is_narrow(self) -> Bool {
  claim if result and @fits(wide) { @fits(narrow) }

  [@allowance, @tier, @adjustments[0], @adjustments[1], @total].all(part => part.size <= narrow)
}

fn room_for_bill(full_count: Size) -> Int { (full_count + 4) * line_room }
