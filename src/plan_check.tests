import ./samples { read_batches }

test "the first row with an unlisted plan is reported, whichever batch it's in" {
  first = each(0..10)
  rows = List.filled_by(10, i => "c{i},{if i < first { "pro" } else { "gold {i}" }},1,1")
  batches = read_batches(samples.usage_file(rows), 30, each(1, 40, 1000)).map(one => one.pack())
  price_list = samples.price_list([("pro", samples.three_tiers(:volume))])
  expect check_plans(batches, [price_list]) fails UnlistedPlan {
    line: first + 2,
    name: "gold {first}",
    list: 0,
  }
}

test "a plan that the second list lacks comes before a later one that the first does" {
  rows: List<Text> = ["a,p,1,1", "b,p,1,1", "c,q,1,1"]
  batches = read_batches(samples.usage_file(rows), 30, each(1, 1000)).map(one => one.pack())
  lists = ["p", "q"].map(name => samples.price_list([(Text(name), samples.three_tiers(:volume))]))
  expect check_plans(batches, lists) fails UnlistedPlan { line: 2, name: "p", list: 1 }
}

test "the first part with an unlisted plan is reported, even if its customer ended on another" {
  rows: List<Text> = ["a,p,1,1", "a,q,1,1", "b,p,1,1", "b,gold,1,1", "b,q,1,1", "c,tin,1,1"]
  batch = samples.joined_batches(samples.usage_file(rows))[0]
  price_list =
    samples.price_list(["p", "q"].map(name => (Text(name), samples.three_tiers(:volume))))
  expect check_plans([batch.pack()], [price_list]) fails UnlistedPlan {
    line: 5,
    name: "gold",
    list: 0,
  }
}
