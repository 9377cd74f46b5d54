// Writes itemized bills as CSV.
import ./bill { Line, MonthDays }
import ./cells
import ./prices { Plan, PriceList }
import ./usage { Batch }

pub const header = "customer,plan,item,units,unit_price,amount\n"

// The cells on either side of a line's units, with their commas.
data Frame { before: Text, after: Text }

// The text that's the same on every bill for one plan.
data Frames { allowance: Frame, tiers: List<Frame>, minimum: Frame, cap: Frame, total: Frame }

fn Frames.new(name: Str, plan: Plan) -> Frames {
  plan_cell = cells.text_cell(name)
  Frames {
    allowance: Frame(plan_cell, "allowance", "0.00"),
    tiers: List.filled_by(plan.tiers.size, index => {
      Frame(plan_cell, "tier {index + 1}", cells.price_cell(plan.tiers[index].price))
    }),
    minimum: Frame(plan_cell, "minimum", ""),
    cap: Frame(plan_cell, "cap", ""),
    total: Frame(plan_cell, "total", ""),
  }
}

fn Frame.new(plan_cell: Str, item: Str, price_cell: Str) -> Frame {
  Frame { before: ",{plan_cell},{item},", after: ",{price_cell}," }
}

fn Frames.of_line(self, line: Line) -> read Frame {
  match line.item {
    :allowance => @allowance
    :tier(index) => @tiers[index]
    :minimum => @minimum
    :cap => @cap
  }
}

// Every plan in the batch must be in the price list.
pub fn write_bills(batch: Batch, price_list: PriceList, month_days: MonthDays) -> List<u8> {
  (charged, slots) = batch.charge(price_list, month_days)
  frames = batch.plans.map(name => Frames(name, prices.listed_plan(price_list, name)))
  var out = List<u8>()
  for index, row in batch.rows {
    customer = batch.customer(row)
    frame = frames[row.plan]
    var units = 0, cents = 0
    charged[row.plan].each_line(slots[index], line => {
      add_row(edit out, customer, frame.of_line(line), line.units, line.cents)
      units += line.units
      cents += line.cents
    })

    total = charged[row.plan].total(slots[index])
    if cents != total { panic("a bill's lines don't add up to its total") }
    if units != row.units { panic("a bill's lines don't count each unit once") }
    add_row(edit out, customer, frame.total, units, total)
  }

  out
}

fn add_row(edit out: List<u8>, customer: [u8], frame: Frame, units: Int, cents: Int) {
  out.extend(customer)
  out.extend(frame.before)
  out.extend_number(units, 10)
  out.extend(frame.after)
  cells.add_dollars(edit out, cents)
  out.push('\n')
}
