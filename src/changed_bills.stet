// The bill of a customer who changed plans.
part of itemize

// `charges` is only memory to work in.
fn Biller.add_changed_bill(
  self,
  edit out: List<u8>,
  batch: Batch,
  customer: Customer,
  change: Change,
  edit charges: Bill,
) {
  claim out == old out + layout.changed_bill(batch, customer, change, @price_list, @month_days)

  name = batch.name(customer)
  var units = 0, cents = 0, minimum = 0
  for index, part in change.parts {
    invariant out
      == old out + layout.part_rows(batch, name, change, index, @price_list, @month_days)
    invariant cents == layout.parts_total(batch, change, index, @price_list, @month_days)
    invariant minimum == layout.parts_minimum(batch, change, index, @price_list)

    plan = prices.listed(@plans, batch.plans.key_at(part.plan))
    plan.tariff.charge_part(part.usage, change.portion(index), edit charges)
    plan.add_part(edit out, name, change.portion(index), charges.lines)
    if charges.lines.sum(line => line.cents) != charges.total {
      panic("a bill's lines don't add up to its total")
    }

    units += charges.lines.sum(line => line.units)
    cents += charges.total
    minimum += plan.tariff.part_minimum(change.portion(index))
  }

  if units != customer.units { panic("a bill's lines don't count each unit once") }
  last_plan = prices.listed(@plans, batch.plans.key_at(customer.plan))
  last_plan.add_closing(edit out, name, units, cents, last_plan.tariff.waived(cents, minimum))
}

fn BilledPlan.add_part(self, edit out: List<u8>, customer: [u8], portion: Portion, lines: [Line]) {
  claim out
    == old out
      + layout.days_row(customer, @name, portion)
      + layout.line_rows(customer, @name, @tariff.plan, lines)

  out.extend(customer)
  out.extend(@frames.plan)
  out.extend_number(portion.days, 10)
  out.extend(" of ")
  out.extend_number(portion.active_days, 10)
  out.extend(" days,0,,0.00\n")
  for line in lines {
    add_row(edit out, customer, @frames.of_line(line), line.units, line.cents)
  }
}
