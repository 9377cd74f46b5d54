// Checks that the price lists have every plan that a customer was on.
import ./batch { Batch, PackedBatch }
import ./prices { PriceList }

// `list` is the position of the first price list that lacks it.
pub data UnlistedPlan { line: Int, name: Text, list: Size }

// Fails at the first part whose plan is missing from any of the price lists.
pub fn check_plans(batches: [PackedBatch], price_lists: [PriceList]) {
  claim succeeds == every packed in batches {
    every name in packed.plans {
      every price_list in price_lists { price_list.plans.has(name) }
    }
  }

  packed = batches.first_where(one => {
    one.plans.any(name => price_lists.any(price_list => not price_list.plans.has(name)))
  }) else return

  batch = packed.unpacked()
  for row in 0..batch.customers.size {
    for part, plan in plans_of(batch, row) {
      name = batch.plans.key_at(plan)
      if price_lists.find_where(price_list => not price_list.plans.has(name)) is some(list) {
        fail UnlistedPlan { line: batch.line_of(row, part), name, list }
      }
    }
  }

  panic("a batch only has the plans that its rows do")
}

// The plans that a customer was on, in the file's order.
fn plans_of(batch: Batch, row: Size) -> List<u32> {
  if batch.changes.first_from(row) is some(change) and change.customer == row {
    return change.parts.map(part => part.plan)
  }

  [batch.customers[row].plan]
}
