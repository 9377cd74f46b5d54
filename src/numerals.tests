import ./cells

fn expect_spelled(number: ShortNumber) {
  var out = [u8(0); 8]
  end = spell([number; lanes]).put(0, edit out, 0)
  expect out[..end] == "{number}".bytes
}

fn expect_amount_spelled(cents: ShortCents) {
  var out = [u8(0); 12], expected = List<u8>()
  end = spell_amounts([cents; lanes], ',').put(lanes - 1, edit out, 0)
  cells.add_dollars(edit expected, cents)
  expect out[..end] == concat([expected, ","])
}

test "a number has its usual digits" (number: ShortNumber) { expect_spelled(number) }

test "an amount is spelled as any other is" (cents: ShortCents) { expect_amount_spelled(cents) }

test "every group of four digits is spelled right, in both halves" {
  for group in 0..10_000 {
    expect_spelled(group)
    expect_spelled(group * 10_000)
    expect_spelled(group * 10_000 + 9999)
  }
}

test "the smallest amounts and the largest are spelled right" {
  for cents in 0..200 {
    expect_amount_spelled(cents)
    expect_amount_spelled(0xffff_ffff - cents)
  }
}
