// Where each field of a customer is in a packed batch, and why it reads back.
part of batch

spec fn offset_of(index: Int, width: Int) -> Int {
  opaque
  index * width
}

spec fn has_number(bytes: [u8], at: Int, width: WordBytes, number: u64) -> Bool {
  0 <= at <= bytes.size - 8 and every i in 0..8 {
    if i < width { bytes[at + i] == byte_of(number, i) }
  }
}

spec fn Column.has(self, index: Int, number: Int) -> Bool {
  0 <= number < min(1 << (8 * @width), 1 << 64)
    and has_number(@bytes, offset_of(index, @width), @width, u64(number))
}

spec fn ColumnReader.is_for(self, column: Column) -> Bool {
  @bytes == column.bytes
    and @width == column.width
    and @mask == (1 << min(8 * @width, most_bits)) - 1
}

proof fn reads_back(column: Column, reader: ColumnReader, index: Size, number: Int) {
  require reader.is_for(column)

  claim if column.has(index, number) and number < 1 << most_bits {
    index * reader.width + 8 <= reader.bytes.size
      and reader.bytes.load_le64(index * reader.width) & u64(reader.mask) == number
  }
}

proof fn word_fits(customer: Customer, shift: PlanBits, unit_bits: Int) {
  require 0 <= unit_bits <= 40
    and customer.units < 1 << unit_bits
    and customer.days <= 31
    and customer.plan < 1 << shift

  claim usage_word(customer, shift) < 1 << (unit_bits + day_bits + shift) by bits
}

proof fn word_has_usage(customer: Customer, shift: PlanBits) {
  spec word = Int(usage_word(customer, shift))
  claim if customer.days <= 31 and customer.plan < 1 << shift {
    word < 1 << most_bits
      and word >> shift >> day_bits == customer.units
      and (word >> shift) & 31 == customer.days
      and word & ((1 << shift) - 1) == customer.plan
  }
}

// Whether a name starts as the prefix does, in each byte where no difference has been seen.
spec fn agrees(text: [u8], customer: Customer, prefix: u64, differences: u64) -> Bool {
  customer.name_start + 8 <= text.size and every i in 0..8 {
    if byte_of(differences, i) == 0 { text[customer.name_start + i] == byte_of(prefix, i) }
  }
}

proof fn adds_differences(text: [u8], customer: Customer, prefix: u64, before: u64) {
  claim if customer.name_start + 8 <= text.size {
    every i in 0..8 {
      if byte_of(before | (text.load_le64(customer.name_start) ^ prefix), i) == 0 {
        byte_of(before, i) == 0 and text[customer.name_start + i] == byte_of(prefix, i)
      }
    }
  }
}

proof fn low_bytes_are_zero(word: u64) {
  claim every i in 0..8 {
    if i < word.trailing_zeros() / 8 { byte_of(word, i) == 0 }
  }
}

spec fn has_prefix(text: [u8], customer: Customer, prefix: u64, size: WordBytes) -> Bool {
  size <= customer.name_size and has_number(text, customer.name_start, size, prefix)
}

spec fn tail_start(customers: [Customer], prefix_size: Int, index: Int) -> Int {
  require index <= customers.size

  if index <= 0 { return 0 }
  tail_start(customers, prefix_size, index - 1) + customers[index - 1].name_size - prefix_size
}

spec fn has_tail(
  tails: [u8],
  at: Int,
  text: [u8],
  customer: Customer,
  prefix_size: WordBytes,
) -> Bool {
  (start, size) = (customer.name_start + prefix_size, customer.name_size - prefix_size)
  0 <= size <= text.size - start
    and 0 <= at <= tails.size - size
    and tails[at..at + size] == text[start..start + size]
}

spec fn has_tails(
  tails: [u8],
  text: [u8],
  customers: [Customer],
  prefix_size: WordBytes,
  count: Int,
) -> Bool {
  count <= customers.size and every index in 0..count {
    has_tail(tails, tail_start(customers, prefix_size, index), text, customers[index], prefix_size)
  }
}

spec fn has_name(text: [u8], customer: Customer, name: [u8]) -> Bool {
  customer.name_start + customer.name_size <= text.size
    and text[customer.name_start..customer.name_start + customer.name_size] == name
}
