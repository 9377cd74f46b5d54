// Finds a customer who's listed twice, and so would get two allowances and pay two minimums.
import fnv
import parallel
import sorted/numbers
import ./usage { Batch }

pub data RepeatedCustomer { line: Int, first_line: Int }

// Fails at the first row whose customer has an earlier row.
pub fn check(batches: [Batch]) { check_by(batches, name => fnv.hash_64(name)) }

// Sorting hashes is much quicker than filling a table with every name. Names are only compared
// where their hashes are equal.
fn check_by(batches: [Batch], hash: pure fn([u8]) -> u64) {
  var hashes =
    parallel.map(batches, batch => batch.rows.map(row => hash(batch.customer(row)))).flatten()
  numbers.sort_u64s(edit hashes)
  var suspects = Set<u64>()
  for i in 1..hashes.size {
    if hashes[i] == hashes[i - 1] { suspects.add(hashes[i]) }
  }

  if suspects.is_empty() { return }

  var first_lines = Map<List<u8>, Int>()
  for batch in batches {
    for index, row in batch.rows {
      name = batch.customer(row)
      if not suspects.has(hash(name)) { continue }
      if first_lines.get(name) is some(first_line) {
        fail RepeatedCustomer { line: batch.line_of(index), first_line }
      }

      first_lines.put(copy name, batch.line_of(index))
    }
  }
}
