// How values are written as CSV cells.
import ./prices { Price }

const needs_quotes = ascii_set(",\"\r\n")

pub fn text_cell(text: Str) -> Text {
  if text.find_in(needs_quotes) is none { text } else { "\"{text.replace("\"", "\"\"")}\"" }
}

// An amount in dollars, such as -12.05.
pub spec fn dollars(cents: Int) -> List<u8> {
  unsigned = decimal(cents.abs() / 100) + places(cents.abs())
  if cents < 0 { ['-'] + unsigned } else { unsigned }
}

pub spec fn places(cents: Int) -> List<u8> {
  require cents >= 0

  ['.', u8('0' + cents / 10 % 10), u8('0' + cents % 10)]
}

pub fn add_dollars(edit out: List<u8>, cents: Int) {
  claim out == old out + dollars(cents)

  if cents < 0 { out.push('-') }
  size = cents.abs()
  out.extend_number(size / 100, 10)
  out.extend(['.', '0' + u8(size / 10 % 10), '0' + u8(size % 10)])
}

// A unit's price in dollars, with as many places as it needs but at least two.
pub fn price_cell(price: Price) -> Text {
  places = (price % 1_000_000).zero_pad(6)
  "{price / 1_000_000}.{places.trim_end_chars("0").pad_end(2, '0')}"
}

test "an amount always has two places, and its sign" {
  var out = List<u8>()
  for cents in [0, 5, -5, -1205, 100, 1_000_000_000_000_000_000] {
    add_dollars(edit out, cents)
    out.push(' ')
  }

  expect out == "0.00 0.05 -0.05 -12.05 1.00 10000000000000000.00 ".bytes
}

test price_cell {
  0          => "0.00"
  1          => "0.000001"
  2500       => "0.0025"
  10_500_000 => "10.50"
}

test text_cell {
  "acme"       => "acme"
  "Acme, Inc." => `"Acme, Inc."`
  `5" disks`   => `"5"" disks"`
  "two\nlines" => "\"two\nlines\""
}
