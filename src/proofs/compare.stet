// What each stage of a comparison has done, for the proof that its rows are the right ones.
part of compare

spec fn ComparedPlan.is_for(
  self,
  name: Str,
  current: PriceList,
  proposed: PriceList,
  month_days: MonthDays,
) -> Bool {
  current.plans.get(name) == @current.plan
    and proposed.plans.get(name) == @proposed.plan
    and @current.month_days == month_days
    and @proposed.month_days == month_days
    and @current.waive_under == current.waive_under
    and @proposed.waive_under == proposed.waive_under
    and @cell.bytes == layout.plan_cell(name)
}

// What the quick way writes for one lane, after its plan.
spec fn ComparedBlock.text(self, k: Lane) -> List<u8> {
  @units.text(k)
    + [',']
    + @current_text.text(k)
    + @proposed_text.text(k)
    + sign(@proposed[k] - @current[k])
    + @change_text.text(k)
    + layout.outcome_cell(@current[k], @proposed[k])
}

spec fn sign(change: Int) -> List<u8> {
  if change < 0 { ['-'] } else { [] }
}

// Whether a lane has both totals for this usage, and their text if it's for the quick way.
spec fn ComparedPlan.has_compared(self, used: Usage, block: ComparedBlock, k: Lane) -> Bool {
  opaque
  block.current[k] == rules.due(@current.plan, @current.month_days, used, @current.waive_under)
    and block.proposed[k]
      == rules.due(@proposed.plan, @proposed.month_days, used, @proposed.waive_under)
    and if block.is_short[k] {
      block.text(k) == layout.comparison_end(used.units, block.current[k], block.proposed[k])
    }
}

spec fn ComparedPlan.has_compared_all(self, vector: Lanes, block: ComparedBlock) -> Bool {
  every k in 0..lanes { @has_compared(vector.at(k), block, k) }
}

// Whether every customer's slot has their totals.
spec fn Proposal.has_compared(self, batch: Batch, slots: [u32], blocks: [ComparedBlock]) -> Bool {
  slots.size >= batch.customers.size and every index, customer in batch.customers {
    slots[index] / lanes < blocks.size
      and @plans.get(batch.plan_of(customer)) is some(plan)
      and plan.has_compared(customer.usage(), blocks[slots[index] / lanes], slots[index] % lanes)
  }
}

// Whether the totals of the first `count` customers have been noted.
spec fn Proposal.has_totals(
  self,
  batch: Batch,
  count: Int,
  current: [Total],
  proposed: [Total],
) -> Bool {
  count <= min(batch.customers.size, min(current.size, proposed.size)) and every index in 0..count {
    current[index] == rules.total_for(batch, index, @current, @month_days)
      and proposed[index] == rules.total_for(batch, index, @proposed, @month_days)
  }
}

// Whether the tally is of the totals that the batch's bills would have, which are in the scratch.
pub spec fn Proposal.has_tallied(self, batch: Batch, scratch: Scratch, tally: Tally) -> Bool {
  @has_totals(batch, batch.customers.size, scratch.current, scratch.proposed)
    and tally.is_of(
      scratch.current[..batch.customers.size],
      scratch.proposed[..batch.customers.size],
    )
}

spec fn are_plan_cells(plan_cells: [Snippet?], batch: Batch) -> Bool {
  plan_cells.size == batch.plans.size and every index, cell in plan_cells {
    if cell is some(short) { short.text() == layout.plan_cell(batch.plans.key_at(index)) }
  }
}

spec fn all_fit(plan_cells: [Snippet?], width: Int) -> Bool {
  every cell in plan_cells {
    if cell is some(short) { short.size <= width }
  }
}

proof fn lane_is_for(proposal: Proposal, batch: Batch, index: Size, block: ComparedBlock, k: Lane) {
  require index < batch.customers.size and batch.changes.at(index) is none

  spec customer = batch.customers[index]

  require proposal.plans.get(batch.plan_of(customer)) is some(plan)
    and plan.has_compared(customer.usage(), block, k)

  claim block.current[k] == rules.total_for(batch, index, proposal.current, proposal.month_days)
  claim block.proposed[k] == rules.total_for(batch, index, proposal.proposed, proposal.month_days)
  claim if block.is_short[k] {
    block.text(k) == layout.comparison_end(customer.units, block.current[k], block.proposed[k])
  }
}
