// How values are written as CSV cells.
import ./prices { Price }

const needs_quotes = ascii_set(",\"\r\n")

// Text is quoted only if it has to be.
pub spec fn quoted(text: [u8]) -> [u8] {
  if text.any(byte => byte is ',' | '"' | '\r' | '\n') {
    ['"'] + text.replace(`"`, `""`) + ['"']
  } else {
    text
  }
}

pub fn text_cell(text: Str) -> Text {
  claim result.bytes == quoted(text)

  if text.find_in(needs_quotes) is none { text } else { "\"{text.replace("\"", "\"\"")}\"" }
}

// An amount in dollars, such as -12.05.
pub spec fn dollars(cents: Int) -> List<u8> {
  unsigned = decimal(cents.abs() / 100) + places(cents.abs())
  if cents < 0 { ['-'] + unsigned } else { unsigned }
}

pub spec fn places(cents: Int) -> List<u8> {
  require cents >= 0

  ['.', u8('0' + cents / 10 % 10), u8('0' + cents % 10)]
}

pub fn add_dollars(edit out: List<u8>, cents: Int) {
  claim out == old out + dollars(cents)

  if cents < 0 { out.push('-') }
  size = cents.abs()
  out.extend_number(size / 100, 10)
  out.extend(['.', '0' + u8(size / 10 % 10), '0' + u8(size % 10)])
}

// A unit's price in dollars, with as many places as it needs but at least two.
pub spec fn fine_dollars(price: Price) -> List<u8> {
  claim result.size <= 12 by {
    unfold decimal(price / 1_000_000) 5
    unfold decimal(price % 1_000_000) 6
  }

  decimal(price / 1_000_000) + ['.'] + needed_places(price % 1_000_000, 6)
}

spec fn needed_places(fraction: Size, count: Size) -> List<u8> {
  claim result.size <= max(count, decimal(fraction).size)

  if count > 2 and fraction % 10 == 0 {
    needed_places(fraction / 10, count - 1)
  } else {
    zero_padded(fraction, count)
  }
}

pub fn price_cell(price: Price) -> Text {
  claim result.bytes == fine_dollars(price)

  var fraction: Size = price % 1_000_000, count: Size = 6
  while count > 2 and fraction % 10 == 0 { (fraction, count) = (fraction / 10, count - 1) }

  "{price / 1_000_000}.{fraction.zero_pad(count)}"
}

test "an amount always has two places, and its sign" {
  var out = List<u8>()
  for cents in [0, 5, -5, -1205, 100, 1_000_000_000_000_000_000] {
    add_dollars(edit out, cents)
    out.push(' ')
  }

  expect out == "0.00 0.05 -0.05 -12.05 1.00 10000000000000000.00 ".bytes
}

test price_cell {
  0          => "0.00"
  1          => "0.000001"
  2500       => "0.0025"
  10_500_000 => "10.50"
}

test text_cell {
  "acme"       => "acme"
  "Acme, Inc." => `"Acme, Inc."`
  `5" disks`   => `"5"" disks"`
  "two\nlines" => "\"two\nlines\""
}
