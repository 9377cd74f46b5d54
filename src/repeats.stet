// Finds a customer who's listed twice, and so would get two allowances and pay two minimums.
//
// Each name is boiled down to a 40-bit fingerprint. Eight of its bits pick a bucket, which is small
// enough to search in a core's cache, and only the other 32 are kept. Names are compared only where
// their fingerprints are equal, which for twenty million customers is a few hundred of them.
import cores
import parallel
import ./usage { Batch }

pub data RepeatedCustomer { line: Int, first_line: Int }

const buckets = 256

data Fingerprint { bucket: u8, value: u32 }

inline fn Fingerprint.of(hash: u64) -> Fingerprint {
  Fingerprint { bucket: u8.wrap(hash >> 32), value: u32.wrap(hash) }
}

// The fingerprints of one batch. A bucket's values are from its start up to the next one's.
pub type Fingerprints { values: List<u32>, starts: [u16; buckets + 1] }

pub fn fingerprints(batch: Batch) -> Fingerprints { fingerprints_by(batch, hash_name) }

inline fn fingerprints_by(batch: Batch, hash: fn([u8]) -> u64) -> Fingerprints {
  hashes = batch.rows.map(row => hash(batch.customer(row)))
  var next = [u16(0); buckets], starts = [u16(0); buckets + 1]
  for one in hashes { next[Fingerprint.of(one).bucket] += 1 }
  for bucket in 0..buckets { starts[bucket + 1] = starts[bucket] + next[bucket] }

  next.copy_from(starts[..buckets])
  var values = List.filled(hashes.size, u32(0))
  for one in hashes {
    print = Fingerprint.of(one)
    values[next[print.bucket]] = print.value
    next[print.bucket] += 1
  }

  Fingerprints { values, starts }
}

// A poor hash would only make the check slower. The last 24 bytes are read as three words, which
// overlap in a shorter name.
inline fn hash_name(name: [u8]) -> u64 {
  var state = u64(name.size), rest = name
  if name.size < 8 { return mix(mix(name.load_le64_padded(), 0), state) }
  while rest.size > 24 {
    state = mix(rest.load_le64(0) ^ state.rotate_left(8), rest.load_le64(8)) +% state
    rest = rest[16..]
  }

  last = rest.size - 8
  mix(mix(rest.load_le64(0), rest.load_le64(last >> 1)) +% state, rest.load_le64(last))
}

inline fn mix(left: u64, right: u64) -> u64 {
  (a, b) = (left ^ 0x9e37_79b9_7f4a_7c15, right ^ 0xd6e8_feb8_6659_fd93)
  a.mul_high(b) ^ (a *% b)
}

// Fails at the first row whose customer has an earlier row. `batch_at` gives the batch that the
// fingerprints at a position came from, and is only called for a few.
pub fn check<E: Copy>(all: [Fingerprints], batch_at: concurrent fn(Size) -> Batch fails E) {
  check_by(all, batch_at, hash_name)
}

data Suspect { batch: Size, print: Fingerprint }

fn check_by<E: Copy>(
  all: [Fingerprints],
  batch_at: concurrent fn(Size) -> Batch fails E,
  hash: pure fn([u8]) -> u64,
) {
  var suspects = parallel.filled_by(buckets, bucket => suspects_in(all, u8(bucket))).flatten()
  suspects.sort_by_int(suspect => suspect.batch)
  by_batch = suspects.chunks_by(suspect => suspect.batch)
  _ = cores.fold(
    by_batch,
    :in_order,
    Map<List<u8>, Int>(),
    some_suspects => suspected_rows(batch_at(some_suspects[0].batch), some_suspects, hash),
    (edit first_lines, take rows) => for (name, line) in take rows {
      if first_lines.put(name, line) is some(first_line) {
        fail RepeatedCustomer { line, first_line }
      }
    },
  )
}

// Returns the name and line of each row that has one of the suspects' fingerprints.
fn suspected_rows(
  batch: Batch,
  suspects: [Suspect],
  hash: pure fn([u8]) -> u64,
) -> List<(List<u8>, Int)> {
  prints = Set.of(suspects.map(suspect => suspect.print))
  var has_suspect = [false; buckets], found = List<(List<u8>, Int)>()
  for suspect in suspects { has_suspect[suspect.print.bucket] = true }
  for index, row in batch.rows {
    print = Fingerprint.of(hash(batch.customer(row)))
    if has_suspect[print.bucket] and prints.has(print) {
      found.push((copy batch.customer(row), batch.line_of(index)))
    }
  }

  found
}

inline fn Fingerprints.in_bucket(self, bucket: u8) -> [u32] {
  @values[@starts[bucket]..@starts[Int(bucket) + 1]]
}

// Returns the fingerprints in a bucket that occur more than once.
fn suspects_in(all: [Fingerprints], bucket: u8) -> List<Suspect> {
  var values = List<u32>(), ends = List<Size>()
  values.reserve(all.sum(prints => prints.in_bucket(bucket).size))
  for index, prints in all {
    if all.get(index + 8) is some(ahead) {
      ahead.values.prefetch(ahead.starts[bucket])
      ahead.values.prefetch(ahead.starts[Int(bucket) + 1])
    }

    values.extend(prints.in_bucket(bucket))
    ends.push(values.size)
  }

  repeated_positions(values).map(position => Suspect {
    batch: ends.partition_point(end => end <= position),
    print: Fingerprint { bucket, value: values[position] },
  })
}

// Returns the position of every value that occurs more than once. Two sieves leave a few in a
// hundred, and only those are sorted.
simd fn repeated_positions(values: [u32]) -> List<Size> {
  var seen = Sieve(values.size * 16), seen_again = List<u32>()
  for value in values {
    if seen.has(value) { seen_again.push(value) }
    seen.add(value)
  }

  // This one goes by a value's other end, so that it doesn't let the same strangers through.
  var wanted = Sieve(seen_again.size * 64), candidates = List<(u32, Size)>()
  for value in seen_again { wanted.add(value.swap_bytes()) }
  for position, value in values {
    if wanted.has(value.swap_bytes()) { candidates.push((value, position)) }
  }

  candidates.sort_by_int(((value, _)) => value)
  var positions = List<Size>()
  for i, (value, position) in candidates {
    if (i > 0 and candidates[i - 1].0 == value)
        or (i + 1 < candidates.size and candidates[i + 1].0 == value) {
      positions.push(position)
    }
  }

  positions
}

// A set that has every value that was added, and may seem to have others.
type Sieve { words: List<u64> } where words.size > 0

fn Sieve.new(bits: Size) -> Sieve {
  Sieve { words: List.filled(1 << (bits / 64).bit_width(), 0) }
}

inline fn Sieve.has(self, value: u32) -> Bool {
  (@words[Int(value >> 6) & (@words.size - 1)] >> Int(value & 63)) & 1 != 0
}

inline fn Sieve.add(edit self, value: u32) {
  @words[Int(value >> 6) & (@words.size - 1)] |= u64(1) << Int(value & 63)
}
