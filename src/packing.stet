// A batch in as little memory as is quick to manage, to hold it until the whole file has been
// checked.
part of usage

// The start that all the names share, such as "cus_", is kept once, up to a word of it.
pub type PackedBatch {
  count: Size,
  prefix: u64,
  prefix_size: WordBytes,
  name_tails: List<u8>,
  tail_sizes: Column,
  usage: Column,  // each row's units, then its days, then its plan in the lowest bits
  plans: Set<Text>,
  marks: List<LineMark>,
}

type WordBytes = Int where 0 <= it <= 8

const day_bits = 5

// A batch has fewer than 2^16 rows, and so fewer plans.
fn plan_bits(plans: Set<Text>) -> Int { plans.size.bit_width() }

pub simd fn Batch.pack(self) -> PackedBatch {
  prefix = @text.load_le64(@rows.first()?.name_start else 0)
  var differences: u64 = 0, shortest = 8, longest = 0, name_bytes = 0, most_units = 0
  for row in @rows {
    differences |= @text.load_le64(row.name_start) ^ prefix
    shortest = min(shortest, row.name_size)
    longest = max(longest, row.name_size)
    name_bytes += row.name_size
    most_units = max(most_units, row.units)
  }

  count = @rows.size
  prefix_size: WordBytes = min(differences.trailing_zeros() / 8, shortest)
  days_shift = plan_bits(@plans)
  var name_tails = List.filled(name_bytes - prefix_size * count + copied_at_once, u8(0))
  var tail_sizes = Column(count, longest.bit_width())
  var usage = Column(count, most_units.bit_width() + day_bits + days_shift)
  var at: Size = 0
  for index, row in @rows {
    tail_size = row.name_size - prefix_size
    copy_name(@text, row.name_start + prefix_size, edit name_tails, at, tail_size)
    at += tail_size
    tail_sizes.set_next(index, u64(tail_size))
    usage.set_next(index, ((u64(row.units) << day_bits | row.days) << days_shift) | row.plan)
  }

  PackedBatch {
    count,
    prefix,
    prefix_size,
    name_tails,
    tail_sizes,
    usage,
    plans: @plans,
    marks: @marks,
  }
}

// Replaces this batch's rows, and keeps its memory.
pub simd fn Batch.unpack(edit self, packed: PackedBatch) {
  (@plans, @marks) = (packed.plans, packed.marks)
  @text.grow_to(packed.name_tails.size + packed.prefix_size * packed.count + padding, 0)
  @rows.truncate(packed.count)
  @rows.grow_to(packed.count, Row { name_start: 0, name_size: 0, units: 0, days: 0, plan: 0 })
  days_shift = plan_bits(packed.plans)
  var from: Size = 0, name_start: Size = 0
  for index in 0..@rows.size {
    tail_size = Size(Int(packed.tail_sizes.get(index)))
    @text.store_le64(name_start, packed.prefix)
    copy_name(packed.name_tails, from, edit @text, name_start + packed.prefix_size, tail_size)
    usage = packed.usage.get(index)
    name_size = packed.prefix_size + tail_size
    @rows[index] = Row {
      name_start,
      name_size,
      units: Int(usage >> days_shift >> day_bits),
      days: u8((usage >> days_shift) & ((1 << day_bits) - 1)),
      plan: u32(usage & ((1 << days_shift) - 1)),
    }

    from += tail_size
    name_start += name_size
  }
}

pub fn PackedBatch.unpacked(self) -> Batch {
  var batch = Batch {}
  batch.unpack(self)
  batch
}

// Accounts for the lines of the batches before this one.
pub fn PackedBatch.move_down(edit self, lines: Int) {
  for edit mark in @marks { mark.line += lines }
}

const copied_at_once = 32

// Copies whole vectors, so both sides need room for one after the name.
inline fn copy_name(source: [u8], from: Size, edit target: [u8], to: Size, size: Size) {
  var done: Size = 0
  loop {
    target[to + done..to + done + copied_at_once].copy_from(
      source[from + done..from + done + copied_at_once]
    )
    done += copied_at_once
    if done >= size { break }
  }
}

// Numbers that each take only as many bytes as the largest needs.
type Column { bytes: List<u8>, width: WordBytes, mask: u64 }

fn Column.new(count: Size, bits: Size) -> Column {
  width = bits.ceil_div(8)
  Column { bytes: List.filled(count * width + 8, 0), width, mask: low_bytes[width] }
}

// This writes over the numbers that follow, so set them in order.
inline fn Column.set_next(edit self, index: Size, number: u64) {
  @bytes.store_le64(index * @width, number)
}

inline fn Column.get(self, index: Size) -> u64 { @bytes.load_le64(index * @width) & @mask }
