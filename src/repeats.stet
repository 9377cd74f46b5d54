// Finds a customer who comes back after another's row, and so would get two bills.
//
// Each name is boiled down to a 40-bit fingerprint. Eight of its bits pick a bucket, which is small
// enough to search in a core's cache, and only the other 32 are kept. Names are compared only where
// their fingerprints are equal, which for twenty million customers is a few hundred of them.
part proofs/repeats

import cores
import parallel
import ./batch { Batch }
import ./names { hash_name }

pub data RepeatedCustomer { line: Int, first_line: Int }

const buckets = 256

data Fingerprint { bucket: u8, value: u32 }

inline fn Fingerprint.of(hash: u64) -> Fingerprint {
  Fingerprint { bucket: u8.wrap(hash >> 32), value: u32.wrap(hash) }
}

// The fingerprints of one batch. A bucket's values are from its start up to the next one's.
pub type Fingerprints { values: List<u32>, starts: [u16; buckets + 1] }

pub fn fingerprints(batch: Batch) -> Fingerprints { fingerprints_by(batch, hash_name) }

inline fn fingerprints_by(batch: Batch, hash: fn([u8]) -> u64) -> Fingerprints {
  into_buckets(batch.customers.map(customer => hash(batch.name(customer))))
}

// `hashes` has the hash of each name in a batch.
pub inline fn into_buckets(hashes: [u64]) -> Fingerprints {
  claim every bucket in 0..buckets { result.of_bucket(u8(bucket)) == values_for(bucket, hashes) }

  var next = [u16(0); buckets], starts = [u16(0); buckets + 1]
  for index, one in hashes {
    invariant every bucket in 0..buckets {
      next[bucket] == values_for(bucket, hashes[..index]).size
    }

    next[Fingerprint.of(one).bucket] += 1
  }

  for bucket in 0..buckets {
    invariant every done in 0..bucket { starts[done + 1] == starts[done] + next[done] }
    invariant every j in 0..bucket + 1 {
      every i in 0..j { starts[i] <= starts[j] }
    }

    starts[bucket + 1] = starts[bucket] + next[bucket]
  }

  next.copy_from(starts[..buckets])
  var values = List.filled(starts[buckets], u32(0))
  for index, one in hashes {
    invariant every bucket in 0..buckets {
      starts[bucket] <= next[bucket] <= starts[bucket + 1]
        and values[starts[bucket]..next[bucket]] == values_for(bucket, hashes[..index])
    }

    print = Fingerprint.of(one)
    proof values_grow(print.bucket, hashes, index + 1)
    values[next[print.bucket]] = print.value
    next[print.bucket] += 1
  }

  Fingerprints { values, starts }
}

spec fn values_for(bucket: Int, hashes: [u64]) -> List<u32> {
  last = hashes.last() else return []
  print = Fingerprint.of(last)
  values_for(bucket, hashes[..hashes.size - 1])
    + if print.bucket == bucket { [print.value] } else { [] }
}

// Fails at the first customer whose name has come before. `batch_at` gives the batch that the
// fingerprints at a position came from, and is only called for a few.
pub fn check<E: Copy>(all: [Fingerprints], batch_at: concurrent fn(Size) -> Batch fails E) {
  check_by(all, batch_at, hash_name)
}

data Suspect { batch: Size, print: Fingerprint }

fn check_by<E: Copy>(
  all: [Fingerprints],
  batch_at: concurrent fn(Size) -> Batch fails E,
  hash: pure fn([u8]) -> u64,
) {
  var suspects = parallel.filled_by(buckets, bucket => suspects_in(all, u8(bucket))).flatten()
  suspects.sort_by_int(suspect => suspect.batch)
  by_batch = suspects.chunks_by(suspect => suspect.batch)
  _ = cores.fold(
    by_batch,
    :in_order,
    Map<List<u8>, Int>(),
    some_suspects => suspected_names(batch_at(some_suspects[0].batch), some_suspects, hash),
    (edit first_lines, take found) => for (name, line) in take found {
      if first_lines.put(name, line) is some(first_line) {
        fail RepeatedCustomer { line, first_line }
      }
    },
  )
}

// Returns the name and line of each customer who has one of the suspects' fingerprints.
fn suspected_names(
  batch: Batch,
  suspects: [Suspect],
  hash: pure fn([u8]) -> u64,
) -> List<(List<u8>, Int)> {
  prints = Set.of(suspects.map(suspect => suspect.print))
  var has_suspect = [false; buckets], found = List<(List<u8>, Int)>()
  for suspect in suspects { has_suspect[suspect.print.bucket] = true }
  for index, customer in batch.customers {
    print = Fingerprint.of(hash(batch.name(customer)))
    if has_suspect[print.bucket] and prints.has(print) {
      found.push((copy batch.name(customer), batch.line_of(index)))
    }
  }

  found
}

spec fn Fingerprints.of_bucket(self, bucket: u8) -> [u32] {
  (start, end) = (@starts[bucket], @starts[Int(bucket) + 1])
  if start <= end <= @values.size { @values[start..end] } else { [] }
}

inline fn Fingerprints.in_bucket(self, bucket: u8) -> [u32] {
  @values[@starts[bucket]..@starts[Int(bucket) + 1]]
}

// Returns the fingerprints in a bucket that occur more than once.
fn suspects_in(all: [Fingerprints], bucket: u8) -> List<Suspect> {
  claim every batch, prints in all {
    every at, value in prints.of_bucket(bucket) {
      if is_elsewhere(all, bucket, batch, at, value) {
        result.has(Suspect { batch, print: Fingerprint { bucket, value } })
      }
    }
  }

  (values, ends) = gather(all, bucket)
  positions = repeated_positions(values)
  suspects = positions.map(position => Suspect {
    batch: batch_of(position, ends),
    print: Fingerprint { bucket, value: values[position] },
  })

  prove every batch, prints in all {
    every at, value in prints.of_bucket(bucket) {
      if is_elsewhere(all, bucket, batch, at, value) {
        suspects.has(Suspect { batch, print: Fingerprint { bucket, value } })
      }
    }
  } by {
    stays_repeated(all, bucket, values, ends, batch, at)
  }

  suspects
}

// Whether a value is in a bucket anywhere but at this position of this batch.
spec fn is_elsewhere(all: [Fingerprints], bucket: u8, batch: Int, at: Int, value: u32) -> Bool {
  any other_batch, prints in all {
    any other_at, other in prints.of_bucket(bucket) {
      other == value and (other_batch != batch or other_at != at)
    }
  }
}

fn batch_of(position: Size, ends: [Size]) -> Size {
  claim result <= ends.size and start_of(result, ends) <= position
  claim result == ends.size or position < ends[result]

  ends.partition_point(end => end <= position)
}

// Returns a bucket's values from all the batches, and where each batch's end.
fn gather(all: [Fingerprints], bucket: u8) -> (List<u32>, List<Size>) {
  claim result.1.size == all.size and is_gathered(all, bucket, result.0, result.1)

  var values = List<u32>(), ends = List<Size>()
  values.reserve(all.sum(prints => prints.in_bucket(bucket).size))
  for index, prints in all {
    invariant ends.size == index and is_gathered(all, bucket, values, ends)

    if all.get(index + 8) is some(ahead) {
      ahead.values.prefetch(ahead.starts[bucket])
      ahead.values.prefetch(ahead.starts[Int(bucket) + 1])
    }

    values.extend(prints.in_bucket(bucket))
    ends.push(values.size)
  }

  (values, ends)
}

spec fn is_repeated(values: [u32], at: Int) -> Bool {
  0 <= at < values.size
    and any other in 0..values.size { other != at and values[other] == values[at] }
}

// Returns the position of every value that occurs more than once. Two sieves leave a few in a
// hundred, and only those are sorted.
simd fn repeated_positions(values: [u32]) -> List<Size> {
  claim every at in 0..values.size {
    if is_repeated(values, at) { result.has(at) }
  }

  var candidates = candidates_among(values, seen_again(values))
  candidates.sort_by_int(((value, _)) => value)
  var positions = List<Size>()
  for i, (value, position) in candidates {
    invariant every done in 0..i {
      if has_equal_neighbor(candidates, done) { positions.has(candidates[done].1) }
    }

    if (i > 0 and candidates[i - 1].0 == value)
        or (i + 1 < candidates.size and candidates[i + 1].0 == value) {
      positions.push(position)
    }
  }

  positions
}

// Returns every value that came earlier too, and a few others.
inline fn seen_again(values: [u32]) -> List<u32> {
  claim every at, value in values {
    every earlier in 0..at {
      if values[earlier] == value { result.has(value) }
    }
  }

  var seen = Sieve(values.size * 16), again = List<u32>()
  for next, value in values {
    invariant every done in 0..next { seen.has(values[done]) }

    if seen.has(value) { again.push(value) }
    seen.add(value)
  }

  again
}

// Returns each of the wanted values with its position, and a few others.
inline fn candidates_among(values: [u32], wanted: [u32]) -> List<(u32, Size)> {
  claim every at, value in values {
    if wanted.has(value) { result.has((value, at)) }
  }

  // This one goes by a value's other end, so that it doesn't let the same strangers through.
  var sieve = Sieve(wanted.size * 64), candidates = List<(u32, Size)>()
  for next, value in wanted {
    invariant every done in 0..next { sieve.has(wanted[done].swap_bytes()) }

    sieve.add(value.swap_bytes())
  }

  for position, value in values {
    invariant every at in 0..position {
      if wanted.has(values[at]) { candidates.has((values[at], at)) }
    }

    if sieve.has(value.swap_bytes()) { candidates.push((value, position)) }
  }

  candidates
}

// A set that has every value that was added, and may seem to have others.
type Sieve { words: List<u64> } where words.size > 0

fn Sieve.new(bits: Size) -> Sieve {
  Sieve { words: List.filled(1 << (bits / 64).bit_width(), 0) }
}

inline fn Sieve.has(self, value: u32) -> Bool {
  (@words[Int(value >> 6) & (@words.size - 1)] >> Int(value & 63)) & 1 != 0
}

inline fn Sieve.add(edit self, value: u32) {
  claim @has(value) and every other: u32 {
    if (old self).has(other) { @has(other) }
  }

  @words[Int(value >> 6) & (@words.size - 1)] |= u64(1) << Int(value & 63)
}
