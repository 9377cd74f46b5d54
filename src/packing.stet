// A batch in as little memory as is quick to manage, to hold it until the whole file has been
// checked.
part of usage

// The start that all the names share, such as "cus_", is kept once, up to a word of it.
pub type PackedBatch {
  count: Size,
  prefix: u64,
  prefix_size: WordBytes,
  name_tails: List<u8>,
  name_sizes: Column,
  usage: Column,  // each row's units, then its days, then its plan in the lowest bits
  plans: Set<Text>,
  marks: List<LineMark>,
}

type WordBytes = Int where 0 <= it <= 8

const day_bits = 5

// A batch has fewer than 2^16 rows, and so fewer plans.
type PlanBits = Int where 0 <= it <= 16

fn plan_bits(plans: Set<Text>) -> PlanBits { plans.size.bit_width() }

pub simd fn Batch.pack(self) -> PackedBatch {
  (text, rows) = (@text[..], @rows[..])
  prefix = text.load_le64(rows.first()?.name_start else 0)
  var differences: u64 = 0, shortest = 8, longest = 0, name_bytes = 0, most_units = 0
  for row in rows {
    differences |= text.load_le64(row.name_start) ^ prefix
    shortest = min(shortest, row.name_size)
    longest = max(longest, row.name_size)
    name_bytes += row.name_size
    most_units = max(most_units, row.units)
  }

  prefix_size: WordBytes = min(differences.trailing_zeros() / 8, shortest)
  var name_tails = List.filled(name_bytes - prefix_size * rows.size + copied_at_once, u8(0))
  pack_names(text, rows, prefix_size, edit name_tails)
  shift = plan_bits(@plans)
  PackedBatch {
    count: rows.size,
    prefix,
    prefix_size,
    name_tails,
    name_sizes: Column.of(rows, longest.bit_width(), row => u64(row.name_size)),
    usage: Column.of(rows, most_units.bit_width() + day_bits + shift, row => {
      (((u64(row.units) << day_bits) | row.days) << shift) | row.plan
    }),
    plans: @plans,
    marks: @marks,
  }
}

simd fn pack_names(text: [u8], rows: [Row], prefix_size: WordBytes, edit tails: [u8]) {
  var at = 0
  for row in rows {
    copy_name(text, row.name_start + prefix_size, edit tails, at, row.name_size - prefix_size)
    at += row.name_size - prefix_size
  }
}

// Replaces this batch's rows, and keeps its memory.
pub fn Batch.unpack(edit self, packed: PackedBatch) {
  (@plans, @marks) = (packed.plans, packed.marks)
  @text.grow_to(packed.name_tails.size + packed.prefix_size * packed.count + padding, 0)
  @rows.truncate(packed.count)
  @rows.grow_to(packed.count, blank_row)
  packed.unpack_usage(edit @rows)
  packed.unpack_names(edit @rows, edit @text)
}

// The packed bytes are long gone from the caches, so these ask for them ahead of time.
simd fn PackedBatch.unpack_usage(self, edit rows: [Row]) {
  shift = plan_bits(@plans)
  var ahead: Size = 0
  @usage.each(edit rows, (edit row, usage) => {
    @name_tails.prefetch(ahead)
    ahead += 16
    row.units = usage >> shift >> day_bits
    row.days = u8((usage >> shift) & ((1 << day_bits) - 1))
    row.plan = u32(usage & ((1 << shift) - 1))
  })
}

simd fn PackedBatch.unpack_names(self, edit rows: [Row], edit text: [u8]) {
  (tails, prefix, prefix_size) = (@name_tails[..], @prefix, @prefix_size)
  var from = 0, at = 0
  @name_sizes.each(edit rows, (edit row, size) => {
    text.store_le64(at, prefix)
    copy_name(tails, from, edit text, at + prefix_size, size - prefix_size)
    (row.name_start, row.name_size) = (at, size)
    from += size - prefix_size
    at += size
  })
}

pub fn PackedBatch.unpacked(self) -> Batch {
  var batch = Batch {}
  batch.unpack(self)
  batch
}

// Accounts for the lines of the batches before this one.
pub fn PackedBatch.move_down(edit self, lines: Int) {
  for edit mark in @marks { mark.line += lines }
}

const copied_at_once = 32

// Copies whole vectors, so both sides need room for one after the name.
inline fn copy_name(source: [u8], from: Int, edit target: [u8], to: Int, size: Int) {
  target[to..to + copied_at_once].copy_from(source[from..from + copied_at_once])
  if size <= copied_at_once { return }
  for done in copied_at_once..size by copied_at_once {
    target[to + done..to + done + copied_at_once].copy_from(
      source[from + done..from + done + copied_at_once]
    )
  }
}

// A number for each row, in only as many bytes as the largest needs.
type Column { bytes: List<u8>, width: WordBytes }

inline fn Column.of(rows: [Row], bits: Size, number: fn(Row) -> u64) -> Column {
  width: WordBytes = bits.ceil_div(8)
  var bytes = List.filled(rows.size * width + 8, u8(0)), at = 0
  for row in rows {
    bytes.store_le64(at, number(row))  // The next one writes over the spare bytes.
    at += width
  }

  Column { bytes, width }
}

inline fn Column.each(self, edit rows: [Row], use: fn(edit Row, Int)) {
  (bytes, width) = (@bytes[..], @width)
  mask = low_bytes[width] & ((1 << 62) - 1)  // No number has more bits than this.
  var at = 0
  for edit row in rows {
    bytes.prefetch(at + 1024)
    use(edit row, Int(bytes.load_le64(at) & mask))
    at += width
  }
}
