fn batches_of(names: [Text]) -> List<Batch> {
  rows = names.map(name => "{name},pro,1,1\n").join("")
  usage.read("customer,plan,units,days\n{rows}", 30, batch_bytes: 32)
}

test "quotes don't make a different customer, but capitals do" {
  expect check(batches_of(["ada", "Ada", `"ada"`])) fails RepeatedCustomer {
    line: 4,
    first_line: 2,
  }
}

test "the first repeat is found, even if different names have the same hash" (ids: List<u8>) {
  batches = batches_of(ids.map(id => "c{id}"))
  for at, id in ids {
    earlier = ids[..at].find(id) else continue
    repeat = RepeatedCustomer { line: at + 2, first_line: earlier + 2 }
    expect check(batches) fails repeat
    expect check_by(batches, name => u64(name.size)) fails repeat
    return
  }

  expect check(batches) succeeds
  expect check_by(batches, name => u64(name.size)) succeeds
}
