// The customers of a batch who changed plans, and their parts.
import ./bill { Days, Portion, Usage }

// `plan` is a position in the batch's plans.
pub data Part { plan: u32, usage: Usage }

// `customer` is their position in the batch. `extra_rows` is how many more rows there are than
// customers, from the batch's start as far as the end of this one.
pub type Change {
  pub readonly customer: Size,
  pub readonly extra_rows: Size,
  pub readonly parts: List<Part>,
  pub readonly active_days: Days,
}
  claim @active_days == @parts.sum(part => part.usage.days)
  claim every part in @parts { part.usage.days <= @active_days }

pub fn Change.new(customer: Size, extra_rows: Size, take parts: List<Part>) -> Change {
  active_days: Days = parts.sum(part => part.usage.days)
  Change { customer, extra_rows, parts, active_days }
}

pub fn Change.portion(self, index: Size) -> Portion {
  require index < @parts.size
  claim result.days == @parts[index].usage.days
  claim result.active_days == @parts.sum(part => part.usage.days)

  Portion { days: @parts[index].usage.days, active_days: @active_days }
}

pub type Changes { pub readonly list: List<Change> = [] }
  claim every j in 0..@list.size {
    every i in 0..j { @list[i].customer < @list[j].customer }
  }

pub fn Changes.new() -> Changes { Changes {} }

pub fn Changes.clear(edit self) { @list.clear() }

pub fn Changes.push(edit self, take change: Change) {
  require @list.is_empty() or @list[@list.size - 1].customer < change.customer
  claim @list == old @list + [change]

  @list.push(change)
}

// It's none for a customer who was on just one plan.
pub spec fn Changes.at(self, customer: Int) -> Change? {
  position = @list.find_where(change => change.customer == customer) else return none
  @list[position]
}

// Returns the first change that's at this customer or after it.
pub fn Changes.first_from(self, customer: Size) -> read Change? {
  claim if result is some(change) {
    change.customer >= customer and @at(change.customer) == some(change)
  }

  claim every other: Size {
    if other >= customer and (result is not some(change) or other < change.customer) {
      @at(other) is none
    }
  }

  @list.get(@count_before(customer))
}

// How many of the file's rows come before this customer's first, counting from the batch's start.
pub fn Changes.first_row(self, customer: Size) -> Size {
  customer + (@list[..@count_before(customer)].last()?.extra_rows else 0)
}

fn Changes.count_before(self, customer: Size) -> Size {
  @list.partition_point(change => change.customer < customer)
}
