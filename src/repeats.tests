import ./samples

fn batches_of(names: [Text]) -> List<Batch> {
  file = samples.usage_file(names.map(name => "{name},pro,1,1"))
  samples.read_batches(file, 30, batch_bytes: 32)
}

fn check_all(batches: [Batch]) { check(batches.map(fingerprints), at => copy batches[at]) }

// Uses a hash that's the same for many names.
fn check_by_size(batches: [Batch]) {
  all = batches.map(batch => fingerprints_by(batch, name => u64(name.size)))
  check_by(all, at => copy batches[at], name => u64(name.size))
}

test "quotes don't make a different customer, but capitals do" {
  expect check_all(batches_of(["ada", "Ada", `"ada"`])) fails RepeatedCustomer {
    line: 4,
    first_line: 2,
  }
}

test "the first repeat is found, even if different names have the same hash" (ids: List<u8>) {
  batches = batches_of(ids.map(id => "c{id}"))
  for at, id in ids {
    earlier = ids[..at].find(id) else continue
    repeat = RepeatedCustomer { line: at + 2, first_line: earlier + 2 }
    expect check_all(batches) fails repeat
    expect check_by_size(batches) fails repeat
    return
  }

  expect check_all(batches) succeeds
  expect check_by_size(batches) succeeds
}

test "every repeated value is found, and no other" (seeds: List<u8>, spread: u32) {
  values = seeds.map(seed => u32(seed) *% spread)
  expected = List.filled_by(values.size, i => i).filter(i => values.count(v => v == values[i]) > 1)
  expect repeated_positions(values).sorted() == expected
}

test "each byte of a name counts in its hash, so that like names aren't all suspects" {
  var prints = Set<Fingerprint>(), count = 0
  for size in 1..70 {
    for at in 0..=size {
      var name = List.filled(size, u8('a'))
      if at < size { name[at] = 'b' }
      prints.add(Fingerprint.of(hash_name(name)))
      count += 1
    }
  }

  expect prints.size == count
}

test "a joined batch has the fingerprints of its customers" (count: u8) {
  file = samples.usage_file(samples.any_parts(count % 32))
  var batch = Batch()
  for rows in samples.read_rows(file, 30) {
    prints = into_buckets(batch.join_parts(rows, 30))
    expect prints == fingerprints(batch)
  }
}
