import ./prices { Tier, max_units }
import ./samples

// The plain version's bills, written a cell at a time.
fn plain_bills(batch: Batch, price_list: PriceList) -> List<u8> {
  var out = List<u8>()
  for at, customer in batch.customers {
    parts = samples.plain_parts(batch, at, price_list)
    var start = ""
    for part in parts {
      start = "{batch.name(customer).utf8_lossy()},{cells.text_cell(part.plan)}"
      if parts.size > 1 {
        out.extend("{start},{part.portion.days} of {part.portion.active_days} days,0,,0.00\n")
      }

      for line in part.bill.lines {
        (item, price) = match line.item {
          :allowance => (Text("allowance"), Text("0.00"))
          :tier(index) =>
            ("tier {index + 1}", cells.price_cell(price_list.plans[part.plan].tiers[index].price))
          :minimum => ("minimum", "")
          :cap => ("cap", "")
        }

        out.extend("{start},{item},{line.units},{price},{samples.dollars(line.cents)}\n")
      }
    }

    waived = samples.plain_waived(parts, price_list)
    if waived > 0 { out.extend("{start},waived,0,,{samples.dollars(-waived)}\n") }
    total = parts.sum(part => part.bill.total) - waived
    out.extend("{start},total,{customer.units},,{samples.dollars(total)}\n")
  }

  out
}

fn expect_plain_bills(file: Str, price_list: PriceList) {
  biller = Biller(price_list, 30)
  var groups = Groups(), blocks = List<SpelledBlock>(), page = Page {}
  for batch in samples.joined_batches(file, batch_bytes: 2000) {
    groups.fill(batch)
    page.size = 0
    biller.write_bills(batch, groups, edit blocks, edit page)
    expect page.bytes().utf8_lossy() == plain_bills(batch, price_list).utf8_lossy()
  }
}

test "generated bills are the plain version's, byte for byte" (rows: u8) {
  file = samples.any_usage_file(rows % 64)
  price_list = samples.any_price_list()
  trace((file, price_list))
  expect_plain_bills(file, price_list)
}

test "generated bills with changes of plan are the plain version's, byte for byte" (count: u8) {
  file = samples.usage_file(samples.any_parts(count % 64))
  price_list = samples.any_price_list()
  trace((file, price_list))
  expect_plain_bills(file, price_list)
}

test "generated bills are waived as the plain version's are" (count: u8) {
  file = samples.usage_file(samples.any_parts(count % 64, most_parts: 3))
  price_list = samples.any_waiving_list()
  trace((file, price_list))
  expect_plain_bills(file, price_list)
}

test "names and numbers at the limits of the quick way are written in full" {
  plan = Plan { ..samples.three_tiers(each(:graduated, :volume)), minimum: 10, cap: 20_000 }
  for size in 1..70 {
    name = "n".repeat(size)
    rows = ["{name},p,0,30", "c,p,100000000,30", "{name},p,99999999,1", "c,{name},6000,30"]
    expect_plain_bills(samples.usage_file(rows), samples.price_list([("p", plan), (name, plan)]))
    expect_plain_bills(samples.usage_file(rows[..3]), samples.price_list([("p", plan)]))
  }

  // At a dollar a unit, this crosses 2^32 cents.
  costly = Plan { ..plan, tiers: [Tier { above: 0, up_to: max_units, price: 1_000_000 }] }
  rows: List<Text> = ["a,p,42949772,30", "b,p,42949773,30"]
  expect_plain_bills(
    samples.usage_file(rows),
    samples.price_list([("p", Plan { ..costly, cap: each(none, 10) })]),
  )
}

test "a bill may have hundreds of lines" {
  tiers = List.filled_by(300, i => Tier {
    above: i,
    up_to: if i < 299 { i + 1 } else { max_units },
    price: i,
  })

  plan = Plan { ..samples.three_tiers(:graduated), tiers }
  rows = List.filled_by(9, i => "c{i},p,{i * 53},30")
  expect_plain_bills(samples.usage_file(rows), samples.price_list([("p", plan)]))
}
