// Groups a batch's usage by plan, so that all the lanes of a vector have the same prices.
import ./charges { Lanes, lanes }
import ./usage { Batch }

// A row's usage is in lane `slot % lanes` of `blocks[slot / lanes]`. The lanes after a plan's last
// customer hold leftovers, which are charged and then ignored. The lists are kept from one batch to
// the next, so they may be longer than it needs.
pub type Groups {
  pub readonly blocks: List<Lanes> = [],
  pub readonly slots: List<u32> = [],
  first_blocks: List<Size> = [0],
}

pub fn Groups.new() -> Groups { Groups {} }

pub fn Groups.block_count(self) -> Size { @first_blocks[@first_blocks.size - 1] }

// Returns the first of a plan's blocks, and the one after its last.
pub fn Groups.blocks_of(self, plan: Size) -> (Size, Size) {
  (@first_blocks[plan], @first_blocks[plan + 1])
}

pub fn Groups.fill(edit self, batch: Batch) {
  var next_slots = List.filled(batch.plans.size, 0)
  for row in batch.rows { next_slots[row.plan] += 1 }

  @first_blocks.truncate(1)
  for edit next_slot in next_slots {
    first_block = @block_count()
    @first_blocks.push(first_block + next_slot.ceil_div(lanes))
    next_slot = first_block * lanes
  }

  @blocks.grow_to(@block_count(), Lanes {})
  @slots.grow_to(batch.rows.size, 0)
  edit slots = @slots[..batch.rows.size]
  for index, row in batch.rows {
    slot = u32(next_slots[row.plan])
    next_slots[row.plan] = Int(slot) + 1
    slots[index] = slot
    edit block = @blocks[slot / lanes]
    block.units[slot % lanes] = row.units
    block.days[slot % lanes] = row.days
  }
}
