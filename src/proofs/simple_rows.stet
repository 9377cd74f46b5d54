// Why the quick reader's masks, table and word arithmetic find what a row says.
part of usage

spec fn is_set(mask: u64, k: Int) -> Bool { 0 <= k < 64 and (mask >> k) & 1 == 1 }

proof fn covers_the_line(line_breaks: u64, in_line: u64) {
  require line_breaks != 0 and in_line == line_breaks ^ (line_breaks -% 1)

  claim every k in 0..64 {
    is_set(in_line, k) == (k <= masks.first_set_bit(line_breaks))
  }
}

proof fn has_no_strays(window: [u8], strays: u64, line_size: Int, row_size: Int) {
  require window.size == padding and line_size == next('\n', window, 0) and line_size < 64
  require every k in 0..64 {
    is_set(strays, k) == (k <= line_size and (window[k] == '"' or window[k] == '\r'))
  }

  require if strays == 0 {
    row_size == line_size
  } else {
    row_size == masks.first_set_bit(strays)
      and row_size == line_size - 1
      and window[row_size] == '\r'
  }

  claim row_size == cells_end(window)
  claim every at in 0..row_size { window[at] != '"' and window[at] != '\r' }
}

proof fn has_three_commas(
  window: [u8],
  commas: u64,
  line_size: Int,
  first: Int,
  second: Int,
  third: Int,
) {
  require window.size == padding and line_size < 64 and commas.count_ones() == 3
  require every k in 0..64 { is_set(commas, k) == (k <= line_size and window[k] == ',') }

  spec later = masks.clear_first_set_bit(commas)
  spec last = masks.clear_first_set_bit(later)

  require first == masks.first_set_bit(commas)
    and second == masks.first_set_bit(later)
    and third == masks.first_set_bit(last)

  claim first < second < third <= line_size
  claim every at in third + 1..line_size { window[at] != ',' }
  claim first == next(',', window, 0)
    and second == next(',', window, first + 1)
    and third == next(',', window, second + 1)

  prove commas != 0 and later != 0 and last != 0 by bits
  prove masks.clear_first_set_bit(last) == 0 by bits
  prove first < second < third
  prove every k in third + 1..64 { not is_set(commas, k) }
  prove is_set(commas, first) and is_set(commas, second) and is_set(commas, third)
  prove every k in 0..third { k == first or k == second or not is_set(commas, k) }
  prove every k in 0..third { k == first or k == second or window[k] != ',' }
}

proof fn ends_with_days(table: DaysTable, window: [u8], comma: Int, end: Int) {
  require 0 <= comma < end <= min(comma + 3, window.size) and end >= 2 and window[comma] == ','

  spec days = table.days[window.load_le16(end - 2)]

  require days <= 31 and every at in comma + 1..end { window[at] != ',' }

  claim days >= 1 and window[comma + 1..end].parse_digits(10) == Int(days)
}

proof fn matches_plan(window: [u8], start: Int, known: KnownPlan, differences: u64) {
  require window.size == padding and 0 <= start <= 65 and differences & known.mask == 0
  require every k in 0..64 {
    is_set(differences, k) == (window[start + k] != known.bytes[k])
  }

  claim known.name() == window[start..next(',', window, start)]

  size = next(',', known.bytes, 0)
  prove every k in 0..64 {
    if k <= size { not is_set(differences, k) }
  }

  prove every at in start..start + size + 1 { window[at] == known.bytes[at - start] }
  prove window[start + size] == ','
  prove next(',', window, start) == start + size
}

spec fn value_of_word(word: u64, size: Int) -> Int {
  require size <= 8

  if size <= 0 {
    0
  } else {
    10 * value_of_word(word, size - 1) + Int(byte_of(word, size - 1)) - '0'
  }
}

proof fn word_has_value(digits: [u8], word: u64) {
  require digits.size <= 8 and every i, digit in digits { digit == byte_of(word, i) }

  claim if (every digit in digits { '0' <= digit <= '9' }) {
    value_of_digits(digits, 10) == value_of_word(word, digits.size)
  }

  if digits.size > 0 { word_has_value(digits[..digits.size - 1], word) }
}

proof fn eight_more_digits(digits: [u8]) {
  require digits.size >= 8

  spec cut = digits.size - 8
  claim value_of_digits(digits, 10)
    == value_of_digits(digits[..cut], 10) * 100_000_000 + value_of_digits(digits[cut..], 10)
}
