// Reads the rows of the usage file, a batch's worth at a time.
part simple_rows, proofs/simple_rows

import csv
import masks
import parallel
import cpu/simd512
import ./bill { Days, MonthDays, Usage }
import ./cells
import ./cuts { count_line_breaks, end_of_row, line_of_last_row, quote_or_line_break }
import ./entry { Entry, blank_entry }
import ./line_marks { LineMarks }
import ./mistakes { BadLine }
import ./numerals { byte_of }
import ./prices { Units }

// A batch of this much input stays in a core's cache while it's charged and written.
const usual_batch_bytes = 64 * 1024

// A row has at least six bytes, so this keeps a batch under 2^16 rows.
pub type BatchBytes = Int where 0 < it <= 256 * 1024

// The rows' text is followed by this many bytes, so that a vector can be loaded from anywhere in
// it.
pub const padding = 160

// One row of the file. A customer who changed plans has several.
pub type Row = Entry

// Consecutive rows of the file. Lines are counted as if these were at the top, and `lines` is how
// far below them the next rows are.
pub data Rows {
  text: List<u8> = [],
  list: List<Row> = [],
  plans: Set<Text> = Set(),
  marks: LineMarks = LineMarks(),
  lines: Int = 0,
}

// Returns what `keep` makes of each stretch of the file.
pub fn read<T: Owned>(
  file: [u8],
  month_days: MonthDays,
  batch_bytes: BatchBytes = usual_batch_bytes,
  keep: pure fn(take Rows) -> T,
) -> List<T> {
  parallel.map(cuts.stretches(file, batch_bytes), stretch => {
    var rows = Rows { text: concat([stretch.bytes, [u8(0); padding]]) }
    rows.parse(0, stretch.bytes.size, stretch.has_header, month_days) catch e {
      fail e.moved_down(stretch.first_line - 1)
    }

    keep(rows)
  })
}

// Reads the rows that are in the text from `start` to `end`. There must be none yet.
pub fn Rows.parse(edit self, start: Size, end: Size, has_header: Bool, month_days: MonthDays) {
  // Rule 7.
  claim if succeeds and start < end { (old @text).get(end - 1) == some('\n') }

  if start == end or @text[end - 1] == '\n' {
    return @parse_lines(start, end, has_header, month_days)
  }

  // The unfinished line isn't read, since the cut could look like any other mistake. The lines
  // before it may have a mistake of their own, or a quote that the cut left open.
  line = line_of_last_row(@text[start..end])
  if @text[start..end].find_last('\n') is some(at) {
    @parse_lines(start, start + at + 1, has_header, month_days) catch e {
      if e.mistake is not :not_csv(:unclosed_quote) { fail e }
    }
  }

  fail BadLine { line, mistake: :cut_off }
}

// Runs of simple rows take a quick path, and the CSV reader has the last word on all the others.
fn Rows.parse_lines(edit self, start: Size, end: Size, has_header: Bool, month_days: MonthDays) {
  if @text[start..end].find_invalid_utf8() is some(offset) {
    line = 1 + count_line_breaks(@text[start..start + offset])
    fail BadLine { line, mistake: :not_utf8 }
  }

  var at: Size = start + 1, line = 2, simple = SimpleReader {}
  if has_header {
    check_header(@text[start..end])
    at = end_of_row(@text[..end], start)
  }

  while at < end {
    rows_before = @list.size
    @marks.mark(@list.size, line)
    at = simple.read(@text, at, end, month_days, edit @plans, edit @list)
    line += @list.size - rows_before
    if at >= end { break }

    var run_end = end_of_row(@text[..end], at)
    while run_end < end and not looks_simple(@text[run_end..]) {
      run_end = end_of_row(@text[..end], run_end)
    }

    line += @read_any_rows(at, run_end, line, month_days)
    at = run_end
  }

  @lines = line - 2
}

fn looks_simple(text: [u8]) -> Bool {
  text[..longest_simple_row].find_in(quote_or_line_break) is some(at) and text[at] == '\n'
}

fn check_header(text: [u8]) {
  var reader = csv.reader(text.utf8() else panic("it was checked"), ',')
  if not (next_row(edit reader, 1) and is_header(reader)) {
    fail BadLine { line: 1, mistake: :wrong_header }
  }
}

fn is_header(reader: csv.Reader) -> Bool {
  reader.line == 1 and reader.row is ["customer", "plan", "units", "days"]
}

// Reads rows of any shape, which start on `first_line`, and returns how many line breaks they have.
fn Rows.read_any_rows(
  edit self,
  start: Size,
  end: Size,
  first_line: Int,
  month_days: MonthDays,
) -> Int {
  // Rule 7. A row's name is always a cell that's made by this call.
  claim before cells.text_cell(name) { has_no_outer_blanks(name) and has_no_zero_byte(name) }

  // A name's cell is never longer than it was in the file, so the names can overwrite the rows.
  source = @text[start - 1..end].utf8_lossy()
  var reader = csv.reader(source, ','), name_start = start
  while next_row(edit reader, first_line - 1) {
    line = first_line + reader.line - 2

    // This comes first, since the damage could look like any other mistake.
    if reader.row[0].has(0) { fail BadLine { line, mistake: :zero_in_customer } }
    [customer, plan, units, days] = reader.row
      else fail BadLine { line, mistake: :wrong_cell_count }

    if customer.is_empty() { fail BadLine { line, mistake: :no_customer } }
    if is_padded(customer) { fail BadLine { line, mistake: :padded_customer } }
    usage = Usage {
      units: parse_units(units) else fail BadLine { line, mistake: :bad_units },
      days: parse_days(days, month_days) else fail BadLine { line, mistake: :bad_days(month_days) },
    }

    name = cells.text_cell(customer)
    @text[name_start..name_start + name.size].copy_from(name.bytes)
    @marks.mark(@list.size, line)
    @list.push(Row {
      name_start,
      name_size: name.size,
      units: usage.units,
      days: u8(usage.days),
      plan: add_plan(edit @plans, plan),
    })

    name_start += name.size
  }

  count_line_breaks(source.bytes[1..])
}

fn next_row(edit reader: csv.Reader, first_line: Int) -> Bool {
  reader.next() catch e {
    fail BadLine { line: first_line + e.line - 1, mistake: :not_csv(e.kind) }
  }
}

fn add_plan(edit plans: Set<Text>, name: Str) -> u32 {
  u32(plans.position(name) else {
    plans.add(name)
    plans.size - 1
  })
}

spec fn has_no_outer_blanks(name: [u8]) -> Bool {
  not (name.starts_with(" ")
    or name.starts_with("\t")
    or name.ends_with(" ")
    or name.ends_with("\t"))
}

spec fn has_no_zero_byte(name: [u8]) -> Bool {
  every byte in name { byte != 0 }
}

inline fn is_padded(name: [u8]) -> Bool {
  require name.size > 0

  claim result == not has_no_outer_blanks(name)

  (first, last) = (name[0], name[name.size - 1])
  if first > ' ' and last > ' ' { return false }  // This shortcut keeps the quick reader quick.
  first is ' ' | '\t' or last is ' ' | '\t'
}

fn parse_units(cell: [u8]) -> Units? { Units.of(try cell.parse_digits(10)) }

fn parse_days(cell: [u8], month_days: MonthDays) -> Days? {
  days = try cell.parse_digits(10)
  if 1 <= days <= month_days { days } else { none }
}
