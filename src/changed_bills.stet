// The bill of a customer who changed plans.
part of itemize

// `running` is only memory to work in.
fn Biller.add_changed_bill(
  self,
  edit out: List<u8>,
  batch: Batch,
  customer: Customer,
  change: Change,
  edit running: RunningBill,
) {
  claim out == old out + layout.changed_bill(batch, customer, change, @price_list, @month_days)

  name = batch.name(customer)
  var units = 0
  running.clear()
  for index, part in change.parts {
    invariant out
      == old out + layout.part_rows(batch, name, change, index, @price_list, @month_days)
    invariant running.has_parts(batch, change, index, @price_list, @month_days)

    plan = prices.listed(@plans, batch.plans.key_at(part.plan))
    running.add_part(plan.tariff, change, index)
    lines = running.last_part.lines
    plan.add_part(edit out, name, change.portion(index), lines)
    check_total(lines.sum(line => line.cents), running.last_part.total)
    units += lines.sum(line => line.units)
  }

  check_units(units, customer.units)
  last_plan = prices.listed(@plans, batch.plans.key_at(customer.plan))
  last_plan.add_closing(edit out, name, units, running.charged, running.waived())
}

fn BilledPlan.add_part(self, edit out: List<u8>, customer: [u8], portion: Portion, lines: [Line]) {
  claim out
    == old out
      + layout.days_row(customer, @name, portion)
      + layout.line_rows(customer, @name, @tariff.plan, lines)

  out.extend(customer)
  out.extend(@frames.plan)
  out.extend_number(portion.days, 10)
  out.extend(" of ")
  out.extend_number(portion.active_days, 10)
  out.extend(" days,0,,0.00\n")
  for line in lines {
    add_row(edit out, customer, @frames.of_line(line), line.units, line.cents)
  }
}
