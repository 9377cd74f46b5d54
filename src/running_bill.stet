// Adds up and waives the bill of a customer who changed plans, a part at a time, for both commands.
import ./batch { Batch }
import ./bill { Bill, MonthDays }
import ./changes { Change }
import ./charges { Tariff }
import ./prices { Cents, PriceList, Total }
import ./rules

// `charged` and `minimum` are the sums of the parts so far.
pub type RunningBill {
  pub readonly last_part: Bill = Bill { lines: [], total: 0 },
  pub readonly charged: Total = 0,
  minimum: Total = 0,
  waive_under: Cents = 0,
}

pub fn RunningBill.new() -> RunningBill { RunningBill {} }

// Starts on another customer, and keeps the memory.
pub fn RunningBill.clear(edit self) { (@charged, @minimum, @waive_under) = (0, 0, 0) }

// Charges the part at this position. The tariff must be its plan's.
pub inline fn RunningBill.add_part(edit self, tariff: Tariff, change: Change, index: Size) {
  portion = change.portion(index)
  tariff.charge_part(change.parts[index].usage, portion, edit @last_part)
  @charged += @last_part.total
  @minimum += tariff.part_minimum(portion)
  @waive_under = tariff.waive_under
}

pub fn RunningBill.waived(self) -> Total { charges.waived(@charged, @minimum, @waive_under) }

pub fn RunningBill.due(self) -> Total { @charged - @waived() }

// Whether it has just the customer's first `count` parts, as this price list charges them.
pub spec fn RunningBill.has_parts(
  self,
  batch: Batch,
  change: Change,
  count: Size,
  price_list: PriceList,
  month_days: MonthDays,
) -> Bool {
  count <= change.parts.size
    and @charged == rules.parts_total(batch, change, count, price_list, month_days)
    and @minimum == rules.parts_minimum(batch, change, count, price_list)
    and (count == 0 or @waive_under == price_list.waive_under)
}
