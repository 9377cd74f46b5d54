// Groups a batch's usage by plan, so that all the lanes of a vector have the same prices.
import ./batch { Batch, Customer }
import ./charges { Lanes, lanes }

// A customer's usage is in lane `slot % lanes` of `blocks[slot / lanes]`. The lanes after a plan's
// last customer hold leftovers, which are charged and then ignored. The lists are kept from one
// batch to the next, so they may be longer than it needs.
pub type Groups {
  pub readonly blocks: List<Lanes> = [],
  pub readonly slots: List<u32> = [],
  pub readonly first_blocks: List<Size> = [0],
}
  claim @first_blocks.size > 0 and @first_blocks[0] == 0

// Whether every customer's usage is in their slot, which is in one of their own plan's blocks.
pub spec fn Groups.holds(self, batch: Batch) -> Bool {
  @first_blocks.size == batch.plans.size + 1
    and @slots.size >= batch.customers.size
    and every index, customer in batch.customers {
      customer.plan < batch.plans.size
        and @first_blocks[customer.plan] <= @slots[index] / lanes < @first_blocks[customer.plan + 1]
        and is_in_slot(customer, @blocks, @slots[index])
    }
}

spec fn is_in_slot(customer: Customer, blocks: [Lanes], slot: u32) -> Bool {
  slot / lanes < blocks.size
    and blocks[slot / lanes].units[slot % lanes] == customer.units
    and blocks[slot / lanes].days[slot % lanes] == customer.days
}

spec fn count_on(plan: Int, customers: [Customer]) -> Int {
  customers.count(customer => customer.plan == plan)
}

pub fn Groups.new() -> Groups { Groups {} }

pub fn Groups.block_count(self) -> Size { @first_blocks[@first_blocks.size - 1] }

// Returns the first of a plan's blocks, and the one after its last.
pub fn Groups.blocks_of(self, plan: Size) -> (Size, Size) {
  (@first_blocks[plan], @first_blocks[plan + 1])
}

pub fn Groups.fill(edit self, batch: Batch) {
  claim @holds(batch)

  var next_slots = List.filled(batch.plans.size, 0)
  for index, customer in batch.customers {
    invariant every plan, count in next_slots { count == count_on(plan, batch.customers[..index]) }

    next_slots[customer.plan] += 1
  }

  @first_blocks.truncate(1)
  for plan in 0..next_slots.size {
    invariant @first_blocks.size == plan + 1 and @first_blocks[0] == 0
    invariant every j in 0..plan + 1 {
      every i in 0..j { @first_blocks[i] <= @first_blocks[j] }
    }

    invariant every done in 0..plan {
      has_room(@first_blocks, done, next_slots[done], batch.customers)
    }

    first_block = @block_count()
    @first_blocks.push(first_block + next_slots[plan].ceil_div(lanes))
    next_slots[plan] = first_block * lanes
  }

  @blocks.grow_to(@block_count(), Lanes {})
  @slots.grow_to(batch.customers.size, 0)
  edit slots = @slots[..batch.customers.size]
  for index, customer in batch.customers {
    invariant every plan, next in next_slots {
      has_room(@first_blocks, plan, next, batch.customers[index..])
    }

    invariant every i, done in batch.customers[..index] {
      done.plan < next_slots.size
        and @first_blocks[done.plan] * lanes <= slots[i] < next_slots[done.plan]
        and is_in_slot(done, @blocks, slots[i])
    }

    slot = u32(next_slots[customer.plan])
    prove batch.customers[index..] == [customer] + batch.customers[index + 1..]

    // No earlier customer has this slot, so nobody's usage is written over.
    prove every i in 0..index { slots[i] != slot }
    next_slots[customer.plan] = Int(slot) + 1
    slots[index] = slot
    edit block = @blocks[slot / lanes]
    block.units[slot % lanes] = customer.units
    block.days[slot % lanes] = customer.days
  }
}

// Whether a plan's blocks have a slot for each of these customers who's on it, from `next` on.
spec fn has_room(first_blocks: [Size], plan: Int, next: Int, customers: [Customer]) -> Bool {
  0 <= plan < first_blocks.size - 1
    and first_blocks[plan] * lanes <= next
    and next + count_on(plan, customers) <= first_blocks[plan + 1] * lanes
}
