// Spells numbers in decimal, eight at a time, in a form that's quick to put in a row.
import ./charges { Lane, lanes }

// Eight digits fill a word. Larger numbers are rare, and have to be written some other way.
pub const max_short_number = 99_999_999
pub const max_short_cents = 0xffff_ffff
pub type ShortNumber = Int where 0 <= it <= max_short_number
pub type ShortCents = Int where 0 <= it <= max_short_cents

// Each word starts with a number's digits, in little-endian order.
pub data Numerals { words: [u64; lanes], sizes: [u8; lanes] }

pub inline fn spell(numbers: [ShortNumber; lanes]) -> Numerals {
  digits = eight_digits(numbers)
  var words: [u64; lanes] = [0; lanes], sizes: [u8; lanes] = [0; lanes]
  for k in 0..lanes {
    zeros = (digits[k] | (1 << 56)).trailing_zeros() & 56  // in bits, and never the last digit
    words[k] = (digits[k] | 0x3030_3030_3030_3030) >> zeros
    sizes[k] = u8((u64(zeros) >> 3) ^ 7) + 1
  }

  Numerals { words, sizes }
}

// Returns a digit in each byte. Each number is cut into fours, pairs and digits, in lanes that are
// half as wide each time. A product and a shift stand for each division. Passing through `bytes`
// costs nothing, and is how a vector changes its lanes' width.
inline fn eight_digits(numbers: [ShortNumber; lanes]) -> [u64; lanes] {
  var bytes = [u8(0); 8 * lanes], rests = [u8(0); 8 * lanes]
  for k in 0..lanes {
    high = (u64(u32(numbers[k])) * 109_951_163) >> 40
    low = u64(numbers[k]) -% u64(u32(high)) * 10_000
    bytes.store_le64(8 * k, high | (low <<% 32))
  }

  var fours = [u16(0); 4 * lanes], hundreds = [u16(0); 4 * lanes]
  for j in 0..4 * lanes { fours[j] = bytes.load_le16(2 * j) }
  for j in 0..4 * lanes { hundreds[j] = u16((u32(fours[j]) * 5243) >> 16) >> 3 }
  for j in 0..4 * lanes { bytes.store_le16(2 * j, hundreds[j]) }
  for j in 0..4 * lanes { rests.store_le16(2 * j, fours[j] -% hundreds[j] *% 100) }

  var two_pairs = [u32(0); 2 * lanes], pairs = [u16(0); 4 * lanes]
  for j in 0..2 * lanes {
    two_pairs[j] = bytes.load_le32(4 * j) | (rests.load_le32(4 * j) <<% 16)
  }

  for j in 0..2 * lanes { bytes.store_le32(4 * j, two_pairs[j]) }
  for j in 0..4 * lanes { pairs[j] = bytes.load_le16(2 * j) }
  for j in 0..4 * lanes { bytes.store_le16(2 * j, two_digits(pairs[j])) }

  var digits = [u64(0); lanes]
  for k in 0..lanes { digits[k] = bytes.load_le64(8 * k) }
  digits
}

// For a number below 100, returns its tens in the low byte and its ones in the high.
inline fn two_digits(pair: u16) -> u16 {
  tens = u16((u32(pair) * 6554) >> 16)
  (pair <<% 8) -% tens *% ((10 << 8) - 1)
}

// These write at `at`, and return where the text ends. They may change a few bytes after that.
pub inline fn Numerals.put(self, k: Lane, edit out: [u8], at: Size) -> Size {
  out.store_le64(at, @words[k])
  at + @sizes[k]
}

// An ending is a point, two digits and the byte that comes after the cell.
pub data Amounts { dollars: Numerals, endings: [u32; lanes] }

pub inline fn spell_amounts(amounts: [ShortCents; lanes], separator: u8) -> Amounts {
  var dollars: [ShortNumber; lanes] = [0; lanes], cents = [u32(0); lanes], endings = [u32(0); lanes]
  for k in 0..lanes {
    whole = (u64(u32(amounts[k])) * 1_374_389_535) >> 37  // This divides by 100.
    dollars[k] = Int(whole)
    cents[k] = u32.wrap(u64(amounts[k]) -% u64(u32(whole)) * 100)
  }

  var bytes = [u8(0); 4 * lanes], pairs = [u16(0); 2 * lanes]
  for k in 0..lanes { bytes.store_le32(4 * k, cents[k]) }
  for j in 0..2 * lanes { pairs[j] = bytes.load_le16(2 * j) }
  for j in 0..2 * lanes { bytes.store_le16(2 * j, two_digits(pairs[j])) }
  for k in 0..lanes {
    endings[k] = (bytes.load_le32(4 * k) <<% 8) | 0x30_30_2e | (u32(separator) << 24)
  }

  Amounts { dollars: spell(dollars), endings }
}

pub inline fn Amounts.put(self, k: Lane, edit out: [u8], at: Size) -> Size {
  point = @dollars.put(k, edit out, at)
  out.store_le32(point, @endings[k])
  point + 4
}

// Text is copied as one vector, of either width. A narrow one is quicker, since a wide one nearly
// always straddles two cache lines.
pub const narrow = 32
pub const wide = 64

pub data Snippet { bytes: [u8; wide], size: u8 }

pub fn snippet(text: [u8]) -> Snippet? {
  if text.size > wide { return none }
  var bytes = [u8(0); wide]
  bytes[..text.size].copy_from(text)
  Snippet { bytes, size: u8(text.size) }
}

// The text has to fit in `width` bytes.
pub inline fn Snippet.put(self, width: Size, edit out: [u8], at: Size) -> Size {
  out[at..at + width].copy_from(@bytes[..width])
  at + @size
}
