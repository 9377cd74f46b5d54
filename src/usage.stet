// Reads a month's usage from CSV, on all cores, into batches that are ready to charge.
import csv
import parallel
import csv/split
import ./bill { Days, MonthDays, Usage }
import ./cells
import ./charges { Charges }
import ./prices { PriceList, Units }

// A batch of this much input stays in a core's cache while it's charged and written.
const usual_batch_bytes = 64 * 1024

pub type Mistake =
  | not_utf8
  | not_csv(csv.ErrorKind)
  | wrong_header
  | wrong_cell_count
  | no_customer
  | bad_units
  | bad_days(MonthDays)

pub fn Mistake.message(self) -> Text {
  match self {
    :not_utf8 => "it isn't UTF-8"
    :not_csv(kind) => "{kind.message()}"
    :wrong_header => "the first line must be customer,plan,units,days"
    :wrong_cell_count => "expected four cells: customer,plan,units,days"
    :no_customer => "the customer is empty"
    :bad_units => "units must be a whole number from 0 to {prices.max_units.with_commas()}"
    :bad_days(month_days) => "days must be a whole number from 1 to {month_days}"
  }
}

pub data BadLine { line: Int, mistake: Mistake }

// A row's usage is `groups[group][slot]` in its batch, and its plan is `plans.key_at(group)`.
pub data Row { line: Int, group: Size, slot: Size, name_start: Size, name_end: Size }

// Consecutive rows of the file. Their usage is grouped by plan, so that all the lanes of a vector
// have the same prices.
pub type Batch {
  pub readonly rows: List<Row> = [],
  pub readonly plans: Set<Text> = Set(),
  groups: List<List<Usage>> = [],
  names: List<u8> = [],
}

// The customer as a CSV cell, which is spelled in just one way however the file quoted it.
pub fn Batch.customer(self, row: Row) -> [u8] { @names[row.name_start..row.name_end] }

pub fn Batch.usage(self, row: Row) -> Usage { @groups[row.group][row.slot] }

// Returns the charges of each group. Every plan in the batch must be in the price list.
pub fn Batch.charge(self, price_list: PriceList, month_days: MonthDays) -> List<Charges> {
  List.filled_by(@groups.size, group => {
    plan = prices.listed_plan(price_list, @plans.key_at(group))
    charges.compute(plan, month_days, @groups[group])
  })
}

pub data UnlistedPlan { line: Int, name: Text }

// Fails at the first row whose plan isn't in the price list.
pub fn check_plans(batches: [Batch], price_list: PriceList) {
  for batch in batches {
    if batch.plans.all(name => price_list.has(name)) { continue }
    for row in batch.rows {
      name = batch.plans.key_at(row.group)
      if not price_list.has(name) { fail UnlistedPlan { line: row.line, name } }
    }
  }
}

fn Batch.add(edit self, line: Int, customer_cell: [u8], plan: Str, usage: Usage) {
  group = @plans.position(plan) else {
    @plans.add(plan)
    @groups.push([])
    @groups.size - 1
  }

  name_start = @names.size
  @names.extend(customer_cell)
  @rows.push(Row { line, group, slot: @groups[group].size, name_start, name_end: @names.size })
  @groups[group].push(usage)
}

// Whole rows of the file. Each piece but the first starts with the line break before its first row,
// so that the CSV reader never takes the start of a name for a byte-order mark.
data Piece { bytes: [u8], first_line: Int, has_header: Bool }

pub fn read(
  file: [u8],
  month_days: MonthDays,
  batch_bytes: Size = usual_batch_bytes,
) -> List<Batch> {
  require batch_bytes > 0

  var pieces = List<Piece>(), start = 0, first_line = 1
  for end in split.split_offsets(file, batch_bytes) + [file.size] {
    pieces.push(Piece { bytes: file[start..end], first_line, has_header: pieces.is_empty() })
    next_start = max(end - 1, 0)
    first_line += count_line_breaks(file[start..next_start])
    start = next_start
  }

  parallel.map(pieces, piece => read_piece(piece, month_days))
}

simd fn count_line_breaks(bytes: [u8]) -> Int { bytes.count(byte => byte == '\n') }

fn read_piece(piece: Piece, month_days: MonthDays) -> Batch {
  text = piece.bytes.utf8() else {
    at = piece.bytes.find_invalid_utf8() else panic("it isn't UTF-8")
    line = piece.first_line + count_line_breaks(piece.bytes[..at])
    fail BadLine { line, mistake: :not_utf8 }
  }

  var batch = Batch {}, reader = csv.reader(text, ',')
  batch.rows.reserve_exact(count_line_breaks(piece.bytes) + 1)
  if piece.has_header and not (next_row(edit reader, piece) and is_header(reader)) {
    fail BadLine { line: 1, mistake: :wrong_header }
  }

  while next_row(edit reader, piece) {
    line = piece.first_line + reader.line - 1
    [customer, plan, units, days] = reader.row
      else fail BadLine { line, mistake: :wrong_cell_count }

    if customer.is_empty() { fail BadLine { line, mistake: :no_customer } }
    usage = Usage {
      units: parse_units(units) else fail BadLine { line, mistake: :bad_units },
      days: parse_days(days, month_days) else fail BadLine { line, mistake: :bad_days(month_days) },
    }

    batch.add(line, cells.text_cell(customer), plan, usage)
  }

  batch
}

fn next_row(edit reader: csv.Reader, piece: Piece) -> Bool {
  reader.next() catch e {
    fail BadLine { line: piece.first_line + e.line - 1, mistake: :not_csv(e.kind) }
  }
}

fn is_header(reader: csv.Reader) -> Bool {
  reader.line == 1 and reader.row is ["customer", "plan", "units", "days"]
}

fn parse_units(cell: [u8]) -> Units? { Units.of(try cell.parse_digits(10)) }

fn parse_days(cell: [u8], month_days: MonthDays) -> Days? {
  days = try cell.parse_digits(10)
  if 1 <= days <= month_days { days } else { none }
}
