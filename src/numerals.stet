// Spells numbers in decimal, eight at a time, in a form that's quick to put in a row.
part proofs/numerals

import ./cells
import ./charges { Lane, lanes }
import ./widths

// Eight digits fill a word. Larger numbers are rare, and have to be written some other way.
pub const max_short_number = 99_999_999
pub const max_short_cents = 0xffff_ffff
pub type ShortNumber = Int where 0 <= it <= max_short_number
pub type ShortCents = Int where 0 <= it <= max_short_cents

// Each word starts with a number's digits, in little-endian order.
pub type Numerals { words: [u64; lanes], sizes: [u8; lanes] }
  claim every k in 0..lanes { @sizes[k] <= 8 }

pub spec fn Numerals.text(self, k: Lane) -> List<u8> {
  opaque
  range_list(0, min(@sizes[k], 8)).map(i => byte_of(@words[k], i))
}

spec fn starts_word(text: [u8], word: u64, size: Int) -> Bool {
  size == text.size and size <= 8 and every i in 0..size { text[i] == byte_of(word, i) }
}

pub spec fn byte_of(word: u64, i: Int) -> u8 {
  require 0 <= i < 8

  u8((word >> (8 * i)) & 0xff)
}

pub inline fn spell(numbers: [ShortNumber; lanes]) -> Numerals {
  claim every k in 0..lanes { result.text(k) == decimal(numbers[k]) }

  digits = eight_digits(numbers)
  var words: [u64; lanes] = [0; lanes], sizes: [u8; lanes] = [0; lanes]
  for k in 0..lanes {
    invariant every j in 0..k { starts_word(decimal(numbers[j]), words[j], sizes[j]) }

    (words[k], sizes[k]) = as_text(digits[k], proof_only(numbers[k]))
  }

  Numerals { words, sizes }
}

// Drops the leading zeros, and returns the other digits in ASCII and how many there are.
inline fn as_text(digits: u64, number: ProofOnly<ShortNumber>) -> (u64, u8) {
  proved require digits == digit_word(number)
  claim starts_word(decimal(number), result.0, result.1)

  zeros = (digits | (1 << 56)).trailing_zeros() & 56  // in bits, and never the last digit
  proof word_has_digits(number, digits)
  proof decimal_has_digits(number)
  proof counts_zero_bytes(digits, zeros)
  prove zeros == 64 - 8 * decimal(number).size
  proof shifts_to_ascii(digits, zeros)
  ((digits | 0x3030_3030_3030_3030) >> zeros, u8((u64(zeros) >> 3) ^ 7) + 1)
}

// Returns a digit in each byte. Each number is cut into fours, pairs and digits, in lanes that are
// half as wide each time. A product and a shift stand for each division.
inline fn eight_digits(numbers: [ShortNumber; lanes]) -> [u64; lanes] {
  claim every k in 0..lanes { result[k] == digit_word(numbers[k]) }

  var two_fours = [u64(0); lanes]
  for k in 0..lanes {
    invariant every j in 0..k {
      two_fours[j] == numbers[j] / 10_000 + ((numbers[j] % 10_000) << 32)
    }

    two_fours[k] = as_fours(numbers[k])
  }

  widths.from_quarters(as_digits(as_pairs(widths.quarters(two_fours))))
}

// Returns a number's first four digits in the low half, and its last four in the high.
inline fn as_fours(number: ShortNumber) -> u64 {
  claim result == number / 10_000 + ((number % 10_000) << 32)

  high = (u64(u32(number)) * 109_951_163) >> 40
  low = u64(number) -% u64(u32(high)) * 10_000
  high | (low <<% 32)
}

// Each even lane has four digits, and gives the last two of them to the empty lane after it.
inline fn as_pairs(fours: [u16; 4 * lanes]) -> [u16; 4 * lanes] {
  claim every j in 0..2 * lanes {
    if fours[2 * j] < 10_000 and fours[2 * j + 1] == 0 {
      result[2 * j] == fours[2 * j] / 100 and result[2 * j + 1] == fours[2 * j] % 100
    }
  }

  var hundreds = [u16(0); 4 * lanes], rests = [u16(0); 4 * lanes]
  for j in 0..4 * lanes {
    hundreds[j] = u16((u32(fours[j]) * 5243) >> 16) >> 3
    rests[j] = fours[j] -% hundreds[j] *% 100
  }

  (low, high) = (widths.from_halves(hundreds), widths.from_halves(rests))
  var two_pairs = [u32(0); 2 * lanes]
  for j in 0..2 * lanes {
    invariant every i in 0..j {
      if low[i] < 100 and high[i] < 100 { two_pairs[i] == low[i] + (high[i] << 16) }
    }

    two_pairs[j] = low[j] | (high[j] <<% 16)
  }

  widths.halves(two_pairs)
}

inline fn as_digits<count>(pairs: [u16; count]) -> [u16; count] {
  claim every j in 0..count {
    if pairs[j] < 100 { result[j] == digit_pair(pairs[j]) }
  }

  var digits = [u16(0); count]
  for j in 0..count { digits[j] = two_digits(pairs[j]) }

  digits
}

// For a number below 100, returns its tens in the low byte and its ones in the high.
inline fn two_digits(pair: u16) -> u16 {
  claim if pair < 100 { result == digit_pair(pair) }

  tens = u16((u32(pair) * 6554) >> 16)
  (pair <<% 8) -% tens *% ((10 << 8) - 1)
}

// Whether `text` has been written from `at` to `end`, and all before it left alone.
pub spec fn has_put(before: [u8], after: [u8], at: Int, end: Int, text: [u8]) -> Bool {
  after.size == before.size
    and 0 <= at
    and end == at + text.size
    and end <= after.size
    and after[..end] == before[..at] + text
}

// These write at `at`, and return where the text ends. They may change a few bytes after that.
pub inline fn Numerals.put(self, k: Lane, edit out: [u8], at: Size) -> Size {
  claim has_put(old out, out, at, result, @text(k))

  out.store_le64(at, @words[k])
  at + @sizes[k]
}

// An ending is a point, two digits and the byte that comes after the cell.
pub data Amounts { dollars: Numerals, endings: [u32; lanes] }

pub spec fn Amounts.text(self, k: Lane) -> List<u8> {
  opaque
  @dollars.text(k) + bytes_of(@endings[k])
}

spec fn bytes_of(word: u32) -> List<u8> {
  [byte_of(word, 0), byte_of(word, 1), byte_of(word, 2), byte_of(word, 3)]
}

pub inline fn spell_amounts(amounts: [ShortCents; lanes], separator: u8) -> Amounts {
  claim every k in 0..lanes { result.text(k) == cells.dollars(amounts[k]) + [separator] }

  var dollars: [ShortNumber; lanes] = [0; lanes], cents = [u32(0); lanes], endings = [u32(0); lanes]
  for k in 0..lanes {
    invariant every j in 0..k {
      dollars[j] == amounts[j] / 100 and cents[j] == amounts[j] % 100
    }

    whole = (u64(u32(amounts[k])) * 1_374_389_535) >> 37  // This divides by 100.
    dollars[k] = Int(whole)
    cents[k] = u32.wrap(u64(amounts[k]) -% u64(u32(whole)) * 100)
  }

  digits = widths.from_halves<lanes>(as_digits(widths.halves(cents)))
  for k in 0..lanes {
    invariant every j in 0..k {
      bytes_of(endings[j]) == cells.places(amounts[j]) + [separator]
    }

    endings[k] = (digits[k] <<% 8) | 0x30_30_2e | (u32(separator) << 24)
    proof ending_has_places(amounts[k], digits[k], separator, endings[k])
  }

  Amounts { dollars: spell(dollars), endings }
}

pub inline fn Amounts.put(self, k: Lane, edit out: [u8], at: Size) -> Size {
  claim has_put(old out, out, at, result, @text(k))

  point = @dollars.put(k, edit out, at)
  out.store_le32(point, @endings[k])
  point + 4
}

// Text is copied as one vector, of either width. A narrow one is quicker, since a wide one nearly
// always straddles two cache lines.
pub const narrow = 32
pub const wide = 64

pub type Snippet { bytes: [u8; wide], pub readonly size: u8 }
  claim @size <= wide

pub spec fn Snippet.text(self) -> [u8] {
  claim result.size == @size

  @bytes[..@size]
}

pub fn snippet(text: [u8]) -> Snippet? {
  claim if result is some(short) { short.text() == text } else { text.size > wide }

  if text.size > wide { return none }
  var bytes = [u8(0); wide]
  bytes[..text.size].copy_from(text)
  Snippet { bytes, size: u8(text.size) }
}

pub inline fn Snippet.put(self, width: Size, edit out: [u8], at: Size) -> Size {
  claim if @size <= width { has_put(old out, out, at, result, @text()) }

  out[at..at + width].copy_from(@bytes[..width])
  at + @size
}
