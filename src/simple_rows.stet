// The quick path through the usage file. A *simple* row is a valid one that fits in a vector and
// has no quotes. Anything else is left alone, so this never has to say what's wrong with a row.
part of usage

const longest_simple_row = 64
const rows_at_once = 256

type SimpleReader {
  found: [Row; rows_at_once] = [blank_entry; rows_at_once],
  // A hash of a plan's name picks a guess, which is a position in `known_plans`, and is then
  // checked.
  guesses: [u16; 1 << guess_bits] = [0; 1 << guess_bits],
  known_plans: List<KnownPlan> = [],
}

const guess_bits = 12

// The mask has a bit for each byte of the name, and for the comma after it.
type KnownPlan { bytes: [u8; longest_simple_row], mask: u64, plan: u32 }
  claim next(',', @bytes, 0) < 63 and @mask == (2 << next(',', @bytes, 0)) - 1

spec fn KnownPlan.name(self) -> [u8] { @bytes[..next(',', @bytes, 0)] }

// Where a byte next comes, or the text's size if it doesn't.
spec fn next(byte: u8, text: [u8], from: Int) -> Int {
  opaque

  require from >= 0
  decreases text.size - from
  claim min(from, text.size) <= result <= text.size
    and (result == text.size or text[result] == byte)
  claim every at in from..result { text[at] != byte }

  if from >= text.size {
    text.size
  } else if text[from] == byte {
    from
  } else {
    next(byte, text, from + 1)
  }
}

// Whether the window's first line is four cells with no quotes, and says what this row does.
spec fn says(window: [u8], row: Row, month_days: MonthDays, known_plans: [KnownPlan]) -> Bool {
  opaque
  name_end = next(',', window, 0)
  plan_end = next(',', window, name_end + 1)
  units_end = next(',', window, plan_end + 1)
  days_end = cells_end(window)
  0 < name_end
    and units_end < days_end
    and (every at in 0..days_end { window[at] != '"' and window[at] != '\r' })
    and row.name_size == name_end
    and has_no_outer_blanks(window[..name_end])
    and has_no_zero_byte(window[..name_end])
    and (any known in known_plans {
      known.plan == row.plan and known.name() == window[name_end + 1..plan_end]
    })
    and window[plan_end + 1..units_end].parse_digits(10) == row.units
    and window[units_end + 1..days_end].parse_digits(10) == Int(row.days)
    and 1 <= row.days <= month_days
}

// Where the first line's LF or CR LF starts.
spec fn cells_end(window: [u8]) -> Int {
  end = next('\n', window, 0)
  if end > 0 and window[end - 1] == '\r' { end - 1 } else { end }
}

spec fn window_at(text: [u8], at: Size) -> [u8] {
  text[min(at, text.size)..min(at + padding, text.size)]
}

// Where the line after these rows starts.
spec fn after_rows(text: [u8], start: Size, rows: [Row]) -> Int {
  last = rows.last() else return start
  last.name_start + next('\n', window_at(text, last.name_start), 0) + 1
}

// Whether the rows are the lines from `start` on, one each and in order.
spec fn are_lines(
  rows: [Row],
  text: [u8],
  start: Size,
  month_days: MonthDays,
  known_plans: [KnownPlan],
) -> Bool {
  every index, row in rows {
    row.name_start == after_rows(text, start, rows[..index])
      and says(window_at(text, row.name_start), row, month_days, known_plans)
  }
}

// A new plan's name is in the row, at this offset.
type Stop = full | not_simple | new_plan(Size)

// Reads rows from `start` until one isn't simple, and returns where that one starts.
fn SimpleReader.read(
  edit self,
  text: [u8],
  start: Size,
  end: Size,
  month_days: MonthDays,
  edit plans: Set<Text>,
  edit rows: List<Row>,
) -> Size {
  var at = start
  loop {
    (count, next, stop) = find_rows(text, at, end, month_days, @guesses, @known_plans, edit @found)
    rows.extend(@found[..count])
    at = next
    match stop {
      :full => {}
      :not_simple => return at
      :new_plan(from) => @learn(text[at..], from, edit plans)
    }
  }
}

fn SimpleReader.learn(edit self, row: [u8], start: Size, edit plans: Set<Text>) {
  // Plans with the same hash keep replacing each other, so the list could outgrow its positions.
  if @known_plans.size > u16.max_value() { @known_plans.clear() }
  var bytes = [u8(0); longest_simple_row]
  bytes.copy_from(row[start..start + longest_simple_row])
  size = bytes[..63].find(',') else panic("a simple row has a comma after its plan")
  plan = add_plan(edit plans, bytes[..size].utf8() else panic("the text was checked"))
  @guesses[plan_hash(row, start, start + size)] = u16(@known_plans.size)
  @known_plans.push(KnownPlan { bytes, mask: (u64(2) << size) - 1, plan })
}

// Returns how many rows it found, and where and why it stopped. It makes no calls, so that
// everything can stay in registers.
simd fn find_rows(
  text: [u8],
  start: Size,
  end: Size,
  month_days: MonthDays,
  guesses: [u16; 1 << guess_bits],
  known_plans: [KnownPlan],
  edit found: [Row; rows_at_once],
) -> (Size, Size, Stop) {
  require end + padding <= text.size

  claim result.0 <= rows_at_once
    and are_lines(found[..result.0], text, start, month_days, known_plans)
    and result.1 == after_rows(text, start, found[..result.0])
  claim result.1 <= max(start, end)

  simd512.enable()
  var at = start, count: Size = 0
  while count < rows_at_once {
    invariant at == after_rows(text, start, found[..count]) and at <= max(start, end)

    if at >= end { break }
    window = text[at..at + padding]
    line_breaks = masks.bitmask_x64(k => window[k] == '\n')
    line_size = masks.first_set_bit(line_breaks)
    after = at + line_size + 1
    if line_breaks == 0 or after > end { break }

    in_line = line_breaks ^ (line_breaks -% 1)
    prove line_size == next('\n', window, 0)
    proof covers_the_line(line_breaks, in_line)
    strays = masks.bitmask_x64(k => (window[k] == '"') | (window[k] == '\r')) & in_line
    var row_size = line_size
    if strays != 0 {
      row_size = masks.first_set_bit(strays)
      if row_size != line_size - 1 or window[row_size] != '\r' { break }
    }

    commas = masks.bitmask_x64(k => window[k] == ',') & in_line
    if commas.count_ones() != 3 { break }
    later_commas = masks.clear_first_set_bit(commas)
    name_size = masks.first_set_bit(commas)
    plan_end = masks.first_set_bit(later_commas)
    units_end = masks.first_set_bit(masks.clear_first_set_bit(later_commas))
    if name_size == 0 or row_size < 2 or row_size - units_end > 3 { break }
    if is_padded(window[..name_size]) { break }
    if masks.first_set_bit(masks.bitmask_x64(k => window[k] == 0)) < name_size { break }

    days = days_by_ending.days[window.load_le16(row_size - 2)]
    if days > month_days { break }
    units = simple_units(window, plan_end + 1, units_end) else break

    guess = known_plans.get(guesses[plan_hash(window, name_size + 1, plan_end)])
      else return (count, at, :new_plan(name_size + 1))
    differences = masks.bitmask_x64(k => window[name_size + 1 + k] != guess.bytes[k])
    if differences & guess.mask != 0 { return (count, at, :new_plan(name_size + 1)) }

    row = Row { name_start: at, name_size, units, days, plan: guess.plan }
    prove says(window, row, month_days, known_plans) by {
      has_no_strays(window, strays, line_size, row_size)
      has_three_commas(window, commas, line_size, name_size, plan_end, units_end)
      ends_with_days(days_by_ending, window, units_end, row_size)
      matches_plan(window, name_size + 1, guess, differences)
    }

    found[count] = row
    count += 1
    at = after
  }

  (count, at, if count == rows_at_once { :full } else { :not_simple })
}

// The days for a row's last two bytes, as in ",7" or "31". For anything else it's more than a
// month.
const days_by_ending: DaysTable = days_table()

// The build checks this rule, and so a proof needn't follow the loop that fills the table.
type DaysTable { days: [u8; 1 << 16] }
  where every ending in 0..1 << 16 { is_right_day(days[ending], ending % 256, ending / 256) }

fn is_right_day(day: u8, tens: Int, ones: Int) -> Bool {
  if day > 31 { return true }
  day > 0 and ones == '0' + day % 10 and (tens == '0' + day / 10 or (tens == ',' and day < 10))
}

fn days_table() -> DaysTable {
  var days = [u8.max_value(); 1 << 16]
  for day in 1..=31 {
    days[day.zero_pad(2).bytes.load_le16(0)] = u8(day)
    if day < 10 { days[",{day}".bytes.load_le16(0)] = u8(day) }
  }

  DaysTable { days }
}

inline fn simple_units(window: [u8], start: Size, end: Size) -> Units? {
  claim if result is some(units) {
    start < end <= window.size and window[start..end].parse_digits(10) == units
  }

  size = end - start
  if 1 <= size <= 8 { return Int(try digits_at(window, start, size)) }
  if size < 1 or size > 16 { return none }
  high = try digits_at(window, start, size - 8)
  low = try digits_at(window, end - 8, 8)
  proof eight_more_digits(window[start..end])
  Units.of(Int(high) * 100_000_000 + low)
}

inline fn digits_at(window: [u8], start: Size, size: Int) -> u32? {
  proved require 1 <= size <= 8
  claim if result is some(number) {
    start + size <= window.size and window[start..start + size].parse_digits(10) == Int(number)
  }

  word = window.load_le64(start)
  proof word_has_value(window[start..start + size], word)
  digits_in(word, size)
}

const each_byte: u64 = 0x0101_0101_0101_0101

// The number in a word's first `size` bytes, whose digits are checked and added up together.
inline fn digits_in(word: u64, size: Int) -> u32? {
  proved require 1 <= size <= 8
  claim if result is some(number) {
    (every i in 0..8 {
      if i < size { '0' <= byte_of(word, i) <= '9' }
    }) and number == value_of_word(word, size)
  }

  digits = (word ^ (each_byte * '0')) <<% (64 - 8 * size)
  if ((digits +% (each_byte * 0x76)) | digits) & (each_byte * 0x80) != 0 { return none }
  pairs = ((digits *% (1 + (10 << 8))) >> 8) & 0x00ff_00ff_00ff_00ff
  fours = ((pairs *% (1 + (100 << 16))) >> 16) & 0x0000_ffff_0000_ffff
  u32((fours *% (1 + (10_000 << 32))) >> 32)
}

// Goes by the name's first and last eight bytes.
inline fn plan_hash(window: [u8], start: Size, end: Size) -> Int {
  first = window.load_le64(start)
  last = window.load_le64(max(end - 8, start))
  key = ((first +% first) +% last) & low_bytes[end - start]
  Int((key *% 0x9e37_79b9_7f4a_7c15) >> (64 - guess_bits))
}

// Masks for as many of a word's bytes as a text of each size would fill.
const low_bytes: List<u64> = List.filled_by(longest_simple_row + 1, size => {
  if size < 8 { (u64(1) << (8 * size)) - 1 } else { u64.max_value() }
})
