// Checks that the price lists have every plan that a customer was on.
import ./batch { Batch, PackedBatch }
import ./prices { PriceList }

// `list` is the position of the first price list that lacks it.
pub data UnlistedPlan { line: Int, name: Text, list: Size }

// Fails at the first part whose plan is missing from any of the price lists.
pub fn check_plans(batches: [PackedBatch], price_lists: [PriceList]) {
  claim succeeds == every packed in batches {
    every name in packed.plans {
      every price_list in price_lists { price_list.plans.has(name) }
    }
  }

  packed = batches.first_where(one => {
    one.plans.any(name => price_lists.any(price_list => not price_list.plans.has(name)))
  }) else return

  batch = packed.unpacked()
  for customer in 0..batch.customers.size {
    for part, plan in plans_of(batch, customer) {
      name = batch.plans.key_at(plan)
      if price_lists.find_where(price_list => not price_list.plans.has(name)) is some(list) {
        fail UnlistedPlan { line: batch.line_of(customer, part), name, list }
      }
    }
  }

  panic("a batch only has the plans that its customers do")
}

// The plans that a customer was on, in the file's order.
fn plans_of(batch: Batch, customer: Size) -> List<u32> {
  if batch.changes.first_from(customer) is some(change) and change.customer == customer {
    return change.parts.map(part => part.plan)
  }

  [batch.customers[customer].plan]
}
