// Why no stage of the search loses a repeated fingerprint.
part of repeats

spec fn start_of(batch: Int, ends: [Size]) -> Int { ends.get(batch - 1) else 0 }

// Whether `values` has a bucket's values from each batch that `ends` covers, one after another.
spec fn is_gathered(all: [Fingerprints], bucket: u8, values: [u32], ends: [Size]) -> Bool {
  ends.size <= all.size
    and values.size == start_of(ends.size, ends)
    and (every j in 0..ends.size {
      every i in 0..j { ends[i] <= ends[j] }
    })
    and every batch, end in ends {
      start_of(batch, ends) <= end <= values.size
        and values[start_of(batch, ends)..end] == all[batch].of_bucket(bucket)
    }
}

proof fn stays_repeated(
  all: [Fingerprints],
  bucket: u8,
  values: [u32],
  ends: [Size],
  batch: Int,
  at: Int,
) {
  require ends.size == all.size and is_gathered(all, bucket, values, ends)
  require 0 <= batch < all.size and 0 <= at < all[batch].of_bucket(bucket).size

  spec value = all[batch].of_bucket(bucket)[at]
  spec position = start_of(batch, ends) + at
  claim position < ends[batch] <= values.size and values[position] == value
  claim if is_elsewhere(all, bucket, batch, at, value) { is_repeated(values, position) }
}

spec fn has_equal_neighbor(sorted: [(u32, Size)], at: Int) -> Bool {
  0 <= at < sorted.size
    and ((at > 0 and sorted[at - 1].0 == sorted[at].0)
      or (at + 1 < sorted.size and sorted[at + 1].0 == sorted[at].0))
}

proof fn values_grow(bucket: Int, hashes: [u64], count: Size) {
  require count <= hashes.size

  claim values_for(bucket, hashes[..count]).size <= values_for(bucket, hashes).size

  if count < hashes.size { values_grow(bucket, hashes[..hashes.size - 1], count) }
}
