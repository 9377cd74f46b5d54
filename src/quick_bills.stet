// The quick way to write a bill, from text that's prepared for each tier and numbers that are
// spelled in vectors. It leaves a bill to `add_bill` if a name or a number is too long.
part of itemize

// No line takes more room than this, even with sizes as large as their types allow.
const line_room = 1536

// The charges of eight customers, and their numbers as text.
pub data SpelledBlock {
  charges: Block,
  // A position in the Biller's `tiers`, or -1 if the bill is too long for the quick way.
  tier_text: [Int; lanes],
  units: Numerals,
  free: Numerals,
  tier_units: Numerals,
  tier_cents: Amounts,
  adjustment: Amounts,
  total: Amounts,
}

// All the text for a bill that ends in one tier. Each part starts just after the customer.
data TierText {
  allowance: Snippet,
  tier: Snippet,
  price: Snippet,             // at most 14 bytes
  adjustments: [Snippet; 2],  // for the minimum, and for the cap
  total: Snippet,
  // The lines of the full tiers below are the last `full_count` before this tier's own.
  full_line: Snippet,
  full_count: u32,
  full_units: Units,
  full_cents: Cents,
}

// Returns none if any of the plan's text is too long.
fn BilledPlan.tier_texts(self) -> List<TierText>? {
  var texts = List<TierText>(), full_count = 0, full_units = 0, full_cents = 0
  for index, frame in @frames.tiers {
    // No bill has the last tier as a full one.
    full_tier = if index + 1 < @frames.tiers.size { @tariff.full_tiers.get(index) } else { none }
    var full_line = List<u8>()
    if full_tier is some(line) { add_row(edit full_line, "", frame, line.units, line.cents) }
    texts.push(TierText {
      allowance: try snippet(@frames.allowance.before),
      tier: try snippet(frame.before),
      price: try snippet(frame.after),
      adjustments: [
        try snippet("{@frames.minimum.before}0{@frames.minimum.after}"),
        try snippet("{@frames.cap.before}0{@frames.cap.after}-"),
      ],
      total: try snippet(@frames.total.before),
      full_line: try snippet(full_line),
      full_count: u32(full_count),
      full_units,
      full_cents,
    })

    if full_tier is some(line) {
      full_count += 1
      full_units += line.units
      full_cents += line.cents
    }
  }

  texts
}

// A number that's too long is spelled as the longest that isn't, and then never used.
inline fn spell_block(usage: Lanes, charges: Block, first_tier_text: Size?) -> SpelledBlock {
  var tier_text = [0; lanes]
  var units: [ShortNumber; lanes] = [0; lanes], free = copy units, tier_units = copy units
  var tier_cents: [ShortCents; lanes] = [0; lanes]
  var adjustment = copy tier_cents
  var total = copy tier_cents
  first = first_tier_text else 0
  most_units = if first_tier_text is none { -1 } else { max_short_number }
  for k in 0..lanes {
    excess =
      max(usage.units[k] - most_units, max(charges.subtotal[k], charges.total[k]) - max_short_cents)
    tier_text[k] = if excess > 0 { -1 } else { first + charges.tier[k] }
    units[k] = min(usage.units[k], max_short_number)
    free[k] = min(charges.free[k], max_short_number)
    tier_units[k] = min(charges.tier_units[k], max_short_number)
    tier_cents[k] = min(charges.tier_cents[k], max_short_cents)
    adjustment[k] = min((charges.total[k] - charges.subtotal[k]).abs(), max_short_cents)
    total[k] = min(charges.total[k], max_short_cents)
  }

  SpelledBlock {
    charges,
    tier_text,
    units: spell(units),
    free: spell(free),
    tier_units: spell(tier_units),
    tier_cents: spell_amounts(tier_cents, '\n'),
    adjustment: spell_amounts(adjustment, '\n'),
    total: spell_amounts(total, '\n'),
  }
}

// Writes bills from row `first` on, until one is too long or may not fit, and returns that row. If
// `width` is narrow, all the tiers have to be.
simd fn write_quick_bills<width>(
  tiers: [TierText],
  batch: Batch,
  slots: [u32],
  blocks: [SpelledBlock],
  first: Size,
  edit page: Page,
) -> Size {
  require slots.size == batch.rows.size

  simd512.enable()
  (text, rows) = (batch.text[..], batch.rows[..])
  edit out = page.buffer[..]
  var at = page.size
  for index in first..rows.size {
    row = rows[index]
    block = blocks[slots[index] / lanes]
    k = slots[index] % lanes
    position = block.tier_text[k]
    if position < 0 or row.name_size > width { return index }
    tier = tiers[position]
    if at + room_for_bill(tier.full_count) > out.size { return index }

    var name = [u8(0); width]
    name.copy_from(text[row.name_start..row.name_start + width])
    name_size = row.name_size
    charges = block.charges
    adjustment = charges.total[k] - charges.subtotal[k]
    if tier.full_cents + charges.tier_cents[k] + adjustment != charges.total[k] {
      panic("a bill's lines don't add up to its total")
    }

    if charges.free[k] + tier.full_units + charges.tier_units[k] != row.units {
      panic("a bill's lines don't count each unit once")
    }

    // Which lines a bill has is hard to predict. So each is written, and then kept or written over.
    edit top = out[at..at + line_room]
    var end = block.free.put(
      k,
      edit top,
      tier.allowance.put(width, edit top, put_name(name, name_size, edit top, 0)),
    )
    top[end..end + 16].copy_from(",0.00,0.00\n     ")
    at += (end + 11) * Int(charges.free[k] > 0)

    for lower in tiers[position - tier.full_count..position] {
      edit middle = out[at..at + line_room]
      at += lower.full_line.put(wide, edit middle, put_name(name, name_size, edit middle, 0))
    }

    edit rest = out[at..at + 3 * line_room]
    end = tier.tier.put(width, edit rest, put_name(name, name_size, edit rest, 0))
    end = tier.price.put(16, edit rest, block.tier_units.put(k, edit rest, end))
    end = block.tier_cents.put(k, edit rest, end)
    after_tier = if charges.tier_units[k] > 0 { end } else { 0 }

    end = tier.adjustments[Int(adjustment < 0)].put(
      width,
      edit rest,
      put_name(name, name_size, edit rest, after_tier),
    )
    end = block.adjustment.put(k, edit rest, end)
    after_adjustment = if adjustment != 0 { end } else { after_tier }

    end = tier.total.put(width, edit rest, put_name(name, name_size, edit rest, after_adjustment))
    end = block.units.put(k, edit rest, end)
    rest.store_le16(end, 0x2c2c)  // two commas
    at += block.total.put(k, edit rest, end + 2)
    page.size = at
  }

  rows.size
}

inline fn put_name<width>(name: [u8; width], size: Size, edit out: [u8], at: Size) -> Size {
  out[at..at + width].copy_from(name)
  at + size
}

fn TierText.is_narrow(self) -> Bool {
  [@allowance, @tier, @adjustments[0], @adjustments[1], @total].all(part => part.size <= narrow)
}

fn room_for_bill(full_count: Size) -> Int { (full_count + 4) * line_room }
