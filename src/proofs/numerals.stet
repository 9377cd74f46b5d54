// Why a word of digits, shifted past its leading zeros, is a number's usual spelling.
part of numerals

spec fn digit_pair(pair: Int) -> Int { pair / 10 + 256 * (pair % 10) }

spec fn digit_four(four: Int) -> Int { digit_pair(four / 100) + 0x1_0000 * digit_pair(four % 100) }

// A number's eight digits, one to a byte, with the first in the lowest.
spec fn digit_word(number: Int) -> Int {
  digit_four(number / 10_000) + 0x1_0000_0000 * digit_four(number % 10_000)
}

spec fn digits_of(n: Int) -> List<Int> {
  [
    n / 10_000_000,
    n / 1_000_000 % 10,
    n / 100_000 % 10,
    n / 10_000 % 10,
    n / 1000 % 10,
    n / 100 % 10,
    n / 10 % 10,
    n % 10,
  ]
}

proof fn word_has_digits(number: ShortNumber, word: u64) {
  require word == digit_word(number)

  claim every i in 0..8 { byte_of(word, i) == digits_of(number)[i] }
}

proof fn decimal_has_digits(number: ShortNumber) {
  spec zeros = 8 - decimal(number).size
  claim 0 <= zeros < 8
  claim every i in 0..zeros { digits_of(number)[i] == 0 }
  claim zeros == 7 or digits_of(number)[zeros] != 0
  claim every i, digit in decimal(number) { digit == '0' + digits_of(number)[zeros + i] }
}

proof fn counts_zero_bytes(word: u64, zeros: Int) {
  require zeros == (word | (1 << 56)).trailing_zeros() & 56

  claim 0 <= zeros <= 56 and zeros % 8 == 0
  claim every i in 0..8 {
    if 8 * i < zeros { byte_of(word, i) == 0 }
  }

  claim zeros == 56 or byte_of(word, zeros / 8) != 0
}

proof fn shifts_to_ascii(word: u64, zeros: Int) {
  require 0 <= zeros <= 56 and zeros % 8 == 0
  require every i in 0..8 { byte_of(word, i) < 10 }

  claim every i in 0..8 {
    if zeros / 8 + i < 8 {
      byte_of((word | 0x3030_3030_3030_3030) >> zeros, i) == '0' + byte_of(word, zeros / 8 + i)
    }
  }
}

proof fn ending_has_places(cents: ShortCents, digits: u32, separator: u8, ending: u32) {
  require digits == digit_pair(cents % 100)
  require ending == (digits <<% 8) | 0x30_30_2e | (u32(separator) << 24)

  claim bytes_of(ending) == cells.places(cents) + [separator]

  prove digits & 0xff == cents / 10 % 10 and digits >> 8 == cents % 10
}
