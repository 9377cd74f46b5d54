// The customers of a batch who changed plans, and their parts.
import ./bill { Days, Portion, Usage }

// `plan` is a position in the batch's plans.
pub data Part { plan: u32, usage: Usage }

// `row` is the customer's position in the batch. `rows_joined` is how many more rows the file has
// than the batch, as far as the end of this customer.
pub type Change {
  pub readonly row: Size,
  pub readonly rows_joined: Size,
  pub readonly parts: List<Part>,
  pub readonly active_days: Days,
}
  claim @active_days == @parts.sum(part => part.usage.days)
  claim every part in @parts { part.usage.days <= @active_days }

pub fn Change.new(row: Size, rows_joined: Size, take parts: List<Part>) -> Change {
  active_days: Days = parts.sum(part => part.usage.days)
  Change { row, rows_joined, parts, active_days }
}

pub fn Change.portion(self, index: Size) -> Portion {
  require index < @parts.size
  claim result.days == @parts[index].usage.days
  claim result.active_days == @parts.sum(part => part.usage.days)

  Portion { days: @parts[index].usage.days, active_days: @active_days }
}

pub type Changes { pub readonly list: List<Change> = [] }
  claim every j in 0..@list.size {
    every i in 0..j { @list[i].row < @list[j].row }
  }

pub fn Changes.new() -> Changes { Changes {} }

pub fn Changes.clear(edit self) { @list.clear() }

pub fn Changes.push(edit self, take change: Change) {
  require @list.is_empty() or @list[@list.size - 1].row < change.row
  claim @list == old @list + [change]

  @list.push(change)
}

// It's none for a customer who was on just one plan.
pub spec fn Changes.at(self, row: Int) -> Change? {
  position = @list.find_where(change => change.row == row) else return none
  @list[position]
}

// Returns the first change that's at this row or after it.
pub fn Changes.first_from(self, row: Size) -> read Change? {
  claim if result is some(change) { change.row >= row and @at(change.row) == some(change) }
  claim every other: Size {
    if other >= row and (result is not some(change) or other < change.row) { @at(other) is none }
  }

  @list.get(@count_before(row))
}

// How many of the file's rows come before this customer's first, counting from the batch's start.
pub fn Changes.file_row(self, row: Size) -> Size {
  row + (@list[..@count_before(row)].last()?.rows_joined else 0)
}

fn Changes.count_before(self, row: Size) -> Size {
  @list.partition_point(change => change.row < row)
}
