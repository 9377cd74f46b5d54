import ./bill { Usage }
import ./plain
import ./samples

// A list with one plan, "p", that has one price.
fn flat_rate(price: Str) -> PriceList {
  prices.read(`{"plans": {"p": {"pricing": "volume", "tiers": [{"price": ` + price + "}]}}}")
}

fn summary_of(units: [Int], current: Str, proposed: Str) -> List<Text> {
  rows = List.filled_by(units.size, i => "c{i},p,{units[i]},30\n").join("")
  batches =
    samples.read_batches("customer,plan,units,days\n{rows}", 30, batch_bytes: each(1, 40, 1000))
  proposal = Proposal(flat_rate(current), flat_rate(proposed), 30)
  var tally = Tally {}, groups = Groups(), scratch = Scratch {}, page = Page {}
  for batch in batches {
    groups.fill(batch)
    page.size = 0
    tally.join(proposal.write_rows(batch, groups, edit scratch, edit page))
  }

  tally.summary().lines().map(line => Text(line))
}

test "the first customer wins a tie for the largest change" {
  expect summary_of([1, 7, 0, 7], "0.02", "0.01") == [
    "Gain:    3 customers, paying 0.15 less in all. The most is 0.07, for c1.",
    "Lose:    0 customers",
    "Same:    1 customer",
    "Revenue: 0.30 now, 0.15 proposed (-0.15)",
  ]
}

test "revenue may be too large for 64 bits" {
  revenue = "200,000,000,000,000,000.00"
  expect summary_of(List.filled(20, prices.max_units), "0", "10000")[3]
    == "Revenue: 0.00 now, {revenue} proposed (+{revenue})"
}

test "a month with no customers has a summary" {
  expect summary_of([], "1", "2")[3] == "Revenue: 0.00 now, 0.00 proposed (+0.00)"
}

// The plain version's rows and tally, worked out a customer at a time.
fn plain_comparison(batch: Batch, current: PriceList, proposed: PriceList) -> (Text, Tally) {
  var rows = "", tally = Tally {}
  for row in batch.rows {
    customer = batch.customer(row)
    plan = batch.plans.key_at(row.plan)
    now = plain.bill_for(current[plan], 30, Usage { units: row.units, days: row.days }).total
    then = plain.bill_for(proposed[plan], 30, Usage { units: row.units, days: row.days }).total
    amounts = [now, then, then - now].map(cents => samples.dollars(cents)).join(",")
    word = if then < now { "gains" } else if then > now { "loses" } else { "same" }
    rows.add("{customer.utf8_lossy()},{cells.text_cell(plan)},{row.units},{amounts},{word}\n")

    tally.current += now
    tally.proposed += then
    if then == now {
      tally.same += 1
      continue
    }

    edit side = if then < now { tally.gains } else { tally.loses }
    difference = (then - now).abs()
    side.count += 1
    side.cents += difference
    if difference > side.most { (side.most, side.most_for) = (difference, copy customer) }
  }

  (rows, tally)
}

fn expect_plain_comparison(file: Str, current: PriceList, proposed: PriceList) {
  proposal = Proposal(current, proposed, 30)
  var groups = Groups(), scratch = Scratch {}, page = Page {}
  for batch in samples.read_batches(file, 30, batch_bytes: 2000) {
    groups.fill(batch)
    page.size = 0
    tally = proposal.write_rows(batch, groups, edit scratch, edit page)
    expect (page.bytes().utf8_lossy(), tally) == plain_comparison(batch, current, proposed)
  }
}

test "generated comparisons are the plain version's, byte for byte" (rows: u8) {
  file = samples.any_usage_file(rows % 64)
  (current, proposed) = (samples.any_price_list(), samples.any_price_list())
  trace((file, current, proposed))
  expect_plain_comparison(file, current, proposed)
}

test "names and numbers at the limits of the quick way are written in full" {
  (current, proposed) = (flat_rate(each("1", "0.01"))["p"], flat_rate(each("1", "0.01"))["p"])
  for size in 28..68 {
    name = "n".repeat(size)
    rows = [42_949_672, 42_949_673, 99_999_999, 100_000_000].map(units => "c,p,{units},30")
    expect_plain_comparison(
      samples.usage_file(rows + ["{name},p,1,30", "c,{name},1,30"]),
      Map.of_pairs([("p", current), (name, current)]),
      Map.of_pairs([("p", proposed), (name, proposed)]),
    )
  }
}
