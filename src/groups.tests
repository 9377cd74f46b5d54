import sim
import ./samples

test "each customer has a slot of its own, among its plan's blocks" (_seed: u8) {
  var groups = Groups()
  for batch in samples.read_batches(samples.any_usage_file(Sim.below(60)), 30, batch_bytes: 1000) {
    groups.fill(batch)
    expect Set.of(groups.slots[..batch.customers.size]).size == batch.customers.size
    for index, customer in batch.customers {
      slot = Int(groups.slots[index])
      (first, end) = groups.blocks_of(customer.plan)
      block = groups.blocks[slot / lanes]
      expect first <= slot / lanes < end
      expect (block.units[slot % lanes], block.days[slot % lanes])
        == (customer.units, Int(customer.days))
    }
  }
}
