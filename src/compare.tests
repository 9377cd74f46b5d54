// A list with one plan, "p", that has one price.
fn flat_rate(price: Str) -> PriceList {
  prices.read(`{"plans": {"p": {"pricing": "volume", "tiers": [{"price": ` + price + "}]}}}")
}

fn summary_of(units: [Int], current: Str, proposed: Str) -> List<Text> {
  rows = List.filled_by(units.size, i => "c{i},p,{units[i]},30\n").join("")
  batches = usage.read("customer,plan,units,days\n{rows}", 30, batch_bytes: each(1, 40, 1000))
  proposal = Proposal(flat_rate(current), flat_rate(proposed), 30)
  var tally = Tally {}, groups = Groups(), totals = List<Totals>(), page = Page {}
  for batch in batches {
    groups.fill(batch)
    tally.join(proposal.write_rows(batch, groups, edit totals, edit page))
  }

  tally.summary().lines().map(line => Text(line))
}

test "the first customer wins a tie for the largest change" {
  expect summary_of([1, 7, 0, 7], "0.02", "0.01") == [
    "Gain:    3 customers, paying 0.15 less in all. The most is 0.07, for c1.",
    "Lose:    0 customers",
    "Same:    1 customer",
    "Revenue: 0.30 now, 0.15 proposed (-0.15)",
  ]
}

test "revenue may be too large for 64 bits" {
  revenue = "200,000,000,000,000,000.00"
  expect summary_of(List.filled(20, prices.max_units), "0", "10000")[3]
    == "Revenue: 0.00 now, {revenue} proposed (+{revenue})"
}

test "a month with no customers has a summary" {
  expect summary_of([], "1", "2")[3] == "Revenue: 0.00 now, 0.00 proposed (+0.00)"
}
