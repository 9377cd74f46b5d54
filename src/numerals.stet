// Spells numbers in decimal, eight at a time, in a form that's quick to put in a row.
import ./charges { Lane, lanes }

// Eight digits fill a word. Larger numbers are rare, and have to be written some other way.
pub const max_short_number = 99_999_999
pub const max_short_cents = 0xffff_ffff
pub type ShortNumber = Int where 0 <= it <= max_short_number
pub type ShortCents = Int where 0 <= it <= max_short_cents

// Each word starts with a number's digits, in little-endian order.
pub data Numerals { words: [u64; lanes], sizes: [u8; lanes] }

pub inline fn spell(numbers: [ShortNumber; lanes]) -> Numerals {
  var words: [u64; lanes] = [0; lanes], sizes: [u8; lanes] = [0; lanes]
  for k in 0..lanes {
    digits = eight_digits(u32(numbers[k]))
    zeros = (digits | (1 << 56)).trailing_zeros() & 56  // in bits, and never the last digit
    words[k] = (digits | 0x3030_3030_3030_3030) >> zeros
    sizes[k] = u8(8 - (zeros >> 3))
  }

  Numerals { words, sizes }
}

// Returns a digit in each byte. The number is cut into two halves, and then both are cut at once,
// and so on. Each product and shift is a division, by 10,000, by 100 and by 10.
inline fn eight_digits(number: u32) -> u64 {
  high = (u64(number) * 109_951_163) >> 40
  fours = (u64(number) << 32) -% u64(u32(high)) *% 10_000 *% (1 << 32) +% high
  hundreds = ((fours *% 5243) >> 19) & 0x0000_007f_0000_007f
  pairs = (fours <<% 16) -% hundreds *% ((100 << 16) - 1)
  tens = ((pairs *% 103) >> 10) & 0x000f_000f_000f_000f
  (pairs <<% 8) -% tens *% ((10 << 8) - 1)
}

// These write at `at`, and return where the text ends. They may change a few bytes after that.
pub inline fn Numerals.put(self, k: Lane, edit out: [u8], at: Size) -> Size {
  out.store_le64(at, @words[k])
  at + @sizes[k]
}

// An ending is a point, two digits and the byte that comes after the cell.
pub data Amounts { dollars: Numerals, endings: [u32; lanes] }

pub inline fn spell_amounts(amounts: [ShortCents; lanes], separator: u8) -> Amounts {
  var dollars: [ShortNumber; lanes] = [0; lanes], endings: [u32; lanes] = [0; lanes]
  for k in 0..lanes {
    whole = (u64(u32(amounts[k])) * 1_374_389_535) >> 37  // This divides by 100.
    cents = u32(amounts[k]) -% u32(whole) *% 100
    tens = (cents *% 103) >> 10
    dollars[k] = Int(whole)
    endings[k] =
      ((cents <<% 16) -% tens *% ((10 << 16) - (1 << 8))) | 0x30_30_2e | (u32(separator) << 24)
  }

  Amounts { dollars: spell(dollars), endings }
}

pub inline fn Amounts.put(self, k: Lane, edit out: [u8], at: Size) -> Size {
  point = @dollars.put(k, edit out, at)
  out.store_le32(point, @endings[k])
  point + 4
}

// Text that's copied as a whole vector, whatever its size.
pub data Snippet<n> { bytes: [u8; n], size: u8 }

pub fn snippet<n>(text: [u8]) -> Snippet<n>? {
  if text.size > n { return none }
  var bytes = [u8(0); n]
  bytes[..text.size].copy_from(text)
  Snippet { bytes, size: u8(text.size) }
}

pub inline fn Snippet.put<n>(self, edit out: [u8], at: Size) -> Size {
  out[at..at + n].copy_from(@bytes)
  at + @size
}
