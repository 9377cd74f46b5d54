import ./samples

// A list with one plan, "p", that has one price.
fn flat_rate(price: Str) -> PriceList {
  prices.read(`{"plans": {"p": {"pricing": "volume", "tiers": [{"price": ` + price + "}]}}}")
}

fn summary_of(units: [Int], current: Str, proposed: Str) -> List<Text> {
  file = samples.usage_file(List.filled_by(units.size, i => "c{i},p,{units[i]},30"))
  batches = samples.read_batches(file, 30, batch_bytes: each(1, 40, 1000))
  proposal = Proposal(flat_rate(current), flat_rate(proposed), 30)
  var tally = Tally {}, groups = Groups(), scratch = Scratch {}, page = Page {}
  for batch in batches {
    groups.fill(batch)
    page.size = 0
    tally.join(proposal.write_rows(batch, groups, edit scratch, edit page))
  }

  tally.summary().lines().map(line => Text(line))
}

test "the first customer wins a tie for the largest change" {
  expect summary_of([1, 7, 0, 7], "0.02", "0.01") == [
    "Gain:    3 customers, paying 0.15 less in all. The most is 0.07, for c1.",
    "Lose:    0 customers",
    "Same:    1 customer",
    "Revenue: 0.30 now, 0.15 proposed (-0.15)",
  ]
}

test "revenue may be too large for 64 bits" {
  revenue = "200,000,000,000,000,000.00"
  expect summary_of(List.filled(20, prices.max_units), "0", "10000")[3]
    == "Revenue: 0.00 now, {revenue} proposed (+{revenue})"
}

test "a month with no customers has a summary" {
  expect summary_of([], "1", "2")[3] == "Revenue: 0.00 now, 0.00 proposed (+0.00)"
}

fn plain_total(batch: Batch, index: Size, price_list: PriceList) -> Int {
  parts = samples.plain_parts(batch, index, price_list)
  parts.sum(part => part.bill.total) - samples.plain_waived(parts, price_list)
}

// The plain version's rows and tally, worked out a customer at a time.
fn plain_comparison(
  batch: Batch,
  current_list: PriceList,
  proposed_list: PriceList,
) -> (Text, Tally) {
  var rows = "", tally = Tally {}
  for index, customer in batch.customers {
    name = batch.name(customer)
    plan = batch.plans.key_at(customer.plan)
    (current, proposed) =
      (plain_total(batch, index, current_list), plain_total(batch, index, proposed_list))
    amounts = [current, proposed, proposed - current].map(cents => samples.dollars(cents)).join(",")
    word = if proposed < current { "gains" } else if proposed > current { "loses" } else { "same" }
    rows.add("{name.utf8_lossy()},{cells.text_cell(plan)},{customer.units},{amounts},{word}\n")

    tally.current += current
    tally.proposed += proposed
    if proposed == current {
      tally.same += 1
      continue
    }

    edit side = if proposed < current { tally.gains } else { tally.loses }
    difference = (proposed - current).abs()
    side.count += 1
    side.cents += difference
    if difference > side.most { (side.most, side.most_for) = (difference, copy name) }
  }

  (rows, tally)
}

fn expect_plain_comparison(file: Str, current: PriceList, proposed: PriceList) {
  proposal = Proposal(current, proposed, 30)
  var groups = Groups(), scratch = Scratch {}, page = Page {}
  for batch in samples.joined_batches(file, batch_bytes: 2000) {
    groups.fill(batch)
    page.size = 0
    tally = proposal.write_rows(batch, groups, edit scratch, edit page)
    expect (page.bytes().utf8_lossy(), tally) == plain_comparison(batch, current, proposed)
  }
}

test "generated comparisons are the plain version's, byte for byte" (rows: u8) {
  file = samples.any_usage_file(rows % 64)
  (current, proposed) = (samples.any_price_list(), samples.any_price_list())
  trace((file, current, proposed))
  expect_plain_comparison(file, current, proposed)
}

test "generated comparisons with changes of plan are the plain version's, byte for byte" (
  count: u8,
) {
  file = samples.usage_file(samples.any_parts(count % 64))
  (current, proposed) = (samples.any_price_list(), samples.any_price_list())
  trace((file, current, proposed))
  expect_plain_comparison(file, current, proposed)
}

test "generated comparisons come after waiving, as the plain version's do" (count: u8) {
  file = samples.usage_file(samples.any_parts(count % 64, most_parts: 3))
  (current, proposed) = (samples.any_waiving_list(), samples.any_waiving_list())
  trace((file, current, proposed))
  expect_plain_comparison(file, current, proposed)
}

test "a customer's parts may owe more in all than any one plan could charge" {
  (free, costly) = (flat_rate("0").plans["p"], flat_rate("10000").plans["p"])
  current = samples.price_list([
    (Text("p"), prices.Plan { ..free, minimum: prices.max_cents }),
    ("q", costly),
  ])
  proposed = samples.price_list([(Text("p"), free), ("q", free)])
  file = samples.usage_file(["a,p,0,29", "a,q,{prices.max_units},1"])
  expect plain_comparison(samples.joined_batches(file)[0], current, proposed).0
    == "a,q,1000000000000,19666666666666666.66,0.00,-19666666666666666.66,gains\n"

  expect_plain_comparison(file, current, proposed)
  expect_plain_comparison(file, proposed, current)
}

test "names and numbers at the limits of the quick way are written in full" {
  (current, proposed) =
    (flat_rate(each("1", "0.01")).plans["p"], flat_rate(each("1", "0.01")).plans["p"])
  for size in 28..68 {
    name = "n".repeat(size)
    sizes = [42_949_672, 42_949_673, 99_999_999, 100_000_000]
    rows = sizes.map(units => "c{units},p,{units},30")
    expect_plain_comparison(
      samples.usage_file(rows + ["{name},p,1,30", "c,{name},1,30"]),
      samples.price_list([("p", current), (name, current)]),
      samples.price_list([("p", proposed), (name, proposed)]),
    )
  }
}
