// A batch in as little memory as is quick to manage, to hold it until the whole file has been
// checked.
part of batch

// The start that all the names share, such as "cus_", is kept once, up to a word of it.
pub type PackedBatch {
  count: Size,
  prefix: u64,
  prefix_size: WordBytes,
  name_tails: List<u8>,
  name_sizes: Column,
  usage: Column,  // each one's units, then days, then plan in the lowest bits
  pub readonly plans: Set<Text>,
  changes: Changes,
  marks: LineMarks,
  pub readonly original: ProofOnly<Batch>,
}
  claim @count == @original.customers.size and identical(@plans, @original.plans)
  claim @changes == @original.changes
  claim @plans.size.bit_width() <= 16
  claim every index, customer in @original.customers {
    if customer.is_in_range(@plans) {
      @usage.has(index, usage_word(customer, @plans.size.bit_width()))
    }
  }
  claim every index, customer in @original.customers { @name_sizes.has(index, customer.name_size) }
  claim every customer in @original.customers {
    has_prefix(@original.text, customer, @prefix, @prefix_size)
  }
  claim has_tails(@name_tails, @original.text, @original.customers, @prefix_size, @count)

type WordBytes = Int where 0 <= it <= 8

const day_bits = 5

// A batch has fewer than 2^16 customers, and so fewer plans.
type PlanBits = Int where 0 <= it <= 16

fn plan_bits(plans: Set<Text>) -> PlanBits { plans.size.bit_width() }

pub simd fn Batch.pack(self) -> PackedBatch {
  claim identical(result.original, self)

  (text, customers) = (@text[..], @customers[..])
  prefix = text.load_le64(customers.first()?.name_start else 0)
  var differences: u64 = 0, shortest = 8, longest = 0, name_bytes = 0, most_units = 0
  for index, customer in customers {
    invariant every done in customers[..index] {
      shortest <= done.name_size <= longest
        and done.units <= most_units
        and agrees(text, done, prefix, differences)
    }

    proof adds_differences(text, customer, prefix, differences)
    differences |= text.load_le64(customer.name_start) ^ prefix
    shortest = min(shortest, customer.name_size)
    longest = max(longest, customer.name_size)
    name_bytes += customer.name_size
    most_units = max(most_units, customer.units)
  }

  prefix_size: WordBytes = min(differences.trailing_zeros() / 8, shortest)
  proof low_bytes_are_zero(differences)
  var name_tails = List.filled(name_bytes - prefix_size * customers.size + copied_at_once, u8(0))
  pack_names(text, customers, prefix_size, edit name_tails)
  shift = plan_bits(@plans)
  usage_bits = most_units.bit_width() + day_bits + shift
  prove every customer in customers {
    if customer.is_in_range(@plans) { usage_word(customer, shift) < 1 << usage_bits }
  } by {
    word_fits(customer, shift, most_units.bit_width())
  }

  PackedBatch {
    count: customers.size,
    prefix,
    prefix_size,
    name_tails,
    name_sizes: Column.of(customers, longest.bit_width(), customer => u64(customer.name_size)),
    usage: Column.of(customers, usage_bits, customer => usage_word(customer, shift)),
    plans: @plans,
    changes: @changes,
    marks: @marks,
    original: proof_only(self),
  }
}

inline fn usage_word(customer: Customer, shift: PlanBits) -> u64 {
  (((u64(customer.units) << day_bits) | customer.days) << shift) | customer.plan
}

simd fn pack_names(text: [u8], customers: [Customer], prefix_size: WordBytes, edit tails: [u8]) {
  proved require every customer in customers { customer.name_size >= prefix_size }
  claim has_tails(tails, text, customers, prefix_size, customers.size)

  var at = 0
  for index, customer in customers {
    invariant at == tail_start(customers, prefix_size, index)
      and has_tails(tails, text, customers, prefix_size, index)

    copy_name(
      text,
      customer.name_start + prefix_size,
      edit tails,
      at,
      customer.name_size - prefix_size,
    )
    at += customer.name_size - prefix_size
  }
}

// Replaces this batch's customers, and keeps its memory.
pub fn Batch.unpack(edit self, packed: PackedBatch) {
  // Packing loses nothing, whatever this batch held before.
  claim @customers.size == packed.original.customers.size
    and identical(@plans, packed.original.plans)
  claim @changes == packed.original.changes
  claim every index, was in packed.original.customers {
    @name_of(@customers[index]) == packed.original.name_of(was)
      and if was.is_in_range(@plans) { @customers[index].has_usage_of(was) }
  }

  (@plans, @changes, @marks) = (packed.plans, packed.changes, packed.marks)
  @text.grow_to(packed.name_tails.size + packed.prefix_size * packed.count + padding, 0)
  @customers.truncate(packed.count)
  @customers.grow_to(packed.count, blank_entry)
  packed.unpack_usage(edit @customers)
  packed.unpack_names(edit @customers, edit @text)
}

// The packed bytes are long gone from the caches, so these ask for them ahead of time.
simd fn PackedBatch.unpack_usage(self, edit customers: [Customer]) {
  proved require customers.size == @count
  claim every index, was in @original.customers {
    if was.is_in_range(@plans) { customers[index].has_usage_of(was) }
  }

  shift = plan_bits(@plans)
  numbers = @usage.reader()
  var offset = 0
  for index in 0..customers.size {
    invariant offset == index * numbers.width

    @name_tails.prefetch(16 * index)
    usage = numbers.at(offset)
    offset += numbers.width
    spec was = @original.customers[index]
    proof word_has_usage(was, shift)
    proof reads_back(@usage, numbers, index, usage_word(was, shift))
    edit customer = customers[index]
    customer.units = usage >> shift >> day_bits
    customer.days = u8((usage >> shift) & ((1 << day_bits) - 1))
    customer.plan = u32(usage & ((1 << shift) - 1))
  }
}

simd fn PackedBatch.unpack_names(self, edit customers: [Customer], edit text: [u8]) {
  proved require customers.size == @count
  claim every index, customer in customers {
    customer.has_usage_of((old customers)[index])
      and has_name(text, customer, @original.name_of(@original.customers[index]))
  }

  (tails, prefix, prefix_size) = (@name_tails[..], @prefix, @prefix_size)
  sizes = @name_sizes.reader()
  var offset = 0, from = 0, at = 0
  for index in 0..customers.size {
    invariant offset == index * sizes.width
    invariant from == tail_start(@original.customers, prefix_size, index)
    invariant every done in 0..index {
      customers[done].name_start + customers[done].name_size <= at
        and has_name(text, customers[done], @original.name_of(@original.customers[done]))
    }

    size = sizes.at(offset)
    offset += sizes.width
    spec was = @original.customers[index]
    prove size == was.name_size by { reads_back(@name_sizes, sizes, index, was.name_size) }
    text.store_le64(at, prefix)
    prove every i in 0..8 { text[at + i] == byte_of(prefix, i) }
    copy_name(tails, from, edit text, at + prefix_size, size - prefix_size)
    (customers[index].name_start, customers[index].name_size) = (at, size)
    from += size - prefix_size
    at += size
  }
}

pub fn PackedBatch.unpacked(self) -> Batch {
  var batch = Batch {}
  batch.unpack(self)
  batch
}

// Accounts for the lines of the batches before this one.
pub fn PackedBatch.move_down(edit self, lines: Int) { @marks.move_down(lines) }

const copied_at_once = 32

// Copies whole vectors, so both sides need room for one after the name.
inline fn copy_name(source: [u8], from: Int, edit target: [u8], to: Int, size: Int) {
  proved require size >= 0
  claim 0 <= from <= source.size - size
    and has_put(old target, target, to, to + size, source[from..from + size])

  target[to..to + copied_at_once].copy_from(source[from..from + copied_at_once])
  if size <= copied_at_once { return }
  var done = copied_at_once
  while done < size {
    target[to + done..to + done + copied_at_once].copy_from(
      source[from + done..from + done + copied_at_once]
    )
    done += copied_at_once
  }
}

// A number for each customer, in only as many bytes as the largest needs.
type Column { bytes: List<u8>, width: WordBytes }

inline fn Column.of(customers: [Customer], bits: Size, number: fn(Customer) -> u64) -> Column {
  claim every index, customer in customers {
    if number(customer) < 1 << bits { result.has(index, number(customer)) }
  }

  width: WordBytes = bits.ceil_div(8)
  var bytes = List.filled(customers.size * width + 8, u8(0)), at = 0
  for index, customer in customers {
    invariant at == offset_of(index, width)
    invariant every done in 0..index {
      offset_of(done, width) + width <= at
        and has_number(bytes, offset_of(done, width), width, number(customers[done]))
    }

    bytes.store_le64(at, number(customer))  // The next one writes over the spare bytes.
    at += width
  }

  Column { bytes, width }
}

// What a loop needs to read a column, so that it can stay in registers.
data ColumnReader { bytes: [u8], width: WordBytes, mask: Mask }
type Mask = Int where 0 <= it < 1 << most_bits

const most_bits = 62  // No number has more than this.

inline fn Column.reader(self) -> ColumnReader {
  claim result.is_for(self)

  ColumnReader { bytes: @bytes, width: @width, mask: (1 << min(8 * @width, most_bits)) - 1 }
}

inline fn ColumnReader.at(self, offset: Size) -> Int {
  @bytes.prefetch(offset + 1024)
  Int(@bytes.load_le64(offset) & u64(@mask))
}
