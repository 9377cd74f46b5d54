// The quick path through the usage file. A *simple* row is a valid one that fits in a vector and
// has no quotes. Anything else is left alone, so this never has to say what's wrong with a row.
part of usage

const longest_simple_row = 64
const rows_at_once = 256

type SimpleReader {
  found: [Row; rows_at_once] = [blank_row; rows_at_once],
  // A hash of a plan's name picks a guess, which is a position in `known_plans`, and is then
  // checked.
  guesses: [u16; 1 << guess_bits] = [0; 1 << guess_bits],
  known_plans: List<KnownPlan> = [],
}

const guess_bits = 12

// The mask has a bit for each byte of the name, and for the comma after it.
data KnownPlan { bytes: [u8; longest_simple_row], mask: u64, plan: u32 }

// A new plan's name is in the row, at these offsets.
type Stop = full | not_simple | new_plan(Size, Size)

// Reads rows from `start` until one isn't simple, and returns where that one starts.
fn SimpleReader.read(
  edit self,
  text: [u8],
  start: Size,
  end: Size,
  month_days: MonthDays,
  edit plans: Set<Text>,
  edit rows: List<Row>,
) -> Size {
  var at = start
  loop {
    (count, next, stop) = find_rows(text, at, end, month_days, @guesses, @known_plans, edit @found)
    rows.extend(@found[..count])
    at = next
    match stop {
      :full => {}
      :not_simple => return at
      :new_plan(from, to) => @learn(text[at..], from, to, edit plans)
    }
  }
}

fn SimpleReader.learn(edit self, row: [u8], start: Size, end: Size, edit plans: Set<Text>) {
  // Plans with the same hash keep replacing each other, so the list could outgrow its positions.
  if @known_plans.size > u16.max_value() { @known_plans.clear() }
  var bytes = [u8(0); longest_simple_row]
  bytes.copy_from(row[start..start + longest_simple_row])
  plan = add_plan(edit plans, row[start..end].utf8() else panic("the piece was checked"))
  @guesses[plan_hash(row, start, end)] = u16(@known_plans.size)
  @known_plans.push(KnownPlan { bytes, mask: (u64(2) << (end - start)) - 1, plan })
}

// Returns how many rows it found, and where and why it stopped. It makes no calls, so that
// everything can stay in registers.
simd fn find_rows(
  text: [u8],
  start: Size,
  end: Size,
  month_days: MonthDays,
  guesses: [u16; 1 << guess_bits],
  known_plans: [KnownPlan],
  edit found: [Row; rows_at_once],
) -> (Size, Size, Stop) {
  require end + padding <= text.size

  simd512.enable()
  var at = start, count: Size = 0
  while count < rows_at_once {
    if at >= end { break }
    window = text[at..at + padding]
    line_breaks = masks.bitmask_x64(k => window[k] == '\n')
    line_size = masks.first_set_bit(line_breaks)
    next = at + line_size + 1
    if line_breaks == 0 or next > end { break }

    in_line = line_breaks ^ (line_breaks -% 1)
    strays = masks.bitmask_x64(k => (window[k] == '"') | (window[k] == '\r')) & in_line
    var row_size = line_size
    if strays != 0 {
      row_size = masks.first_set_bit(strays)
      if row_size != line_size - 1 or window[row_size] != '\r' { break }
    }

    commas = masks.bitmask_x64(k => window[k] == ',') & in_line
    if commas.count_ones() != 3 { break }
    later_commas = masks.clear_first_set_bit(commas)
    name_size = masks.first_set_bit(commas)
    plan_end = masks.first_set_bit(later_commas)
    units_end = masks.first_set_bit(masks.clear_first_set_bit(later_commas))
    if name_size == 0 or row_size < 2 or row_size - units_end > 3 { break }

    days = days_by_ending[window.load_le16(row_size - 2)]
    if days > month_days { break }
    units = simple_units(window, plan_end + 1, units_end) else break

    guess = known_plans.get(guesses[plan_hash(window, name_size + 1, plan_end)])
      else return (count, at, :new_plan(name_size + 1, plan_end))
    if masks.bitmask_x64(k => window[name_size + 1 + k] != guess.bytes[k]) & guess.mask != 0 {
      return (count, at, :new_plan(name_size + 1, plan_end))
    }

    found[count] = Row { name_start: at, name_size, units, days, plan: guess.plan }
    count += 1
    at = next
  }

  (count, at, if count == rows_at_once { :full } else { :not_simple })
}

// The days for a row's last two bytes, as in ",7" or "31". For anything else it's more than a
// month.
const days_by_ending: [u8; 1 << 16] = days_table()

fn days_table() -> [u8; 1 << 16] {
  var days = [u8.max_value(); 1 << 16]
  for day in 1..=31 {
    days[day.zero_pad(2).bytes.load_le16(0)] = u8(day)
    if day < 10 { days[",{day}".bytes.load_le16(0)] = u8(day) }
  }

  days
}

inline fn simple_units(window: [u8], start: Size, end: Size) -> Units? {
  size = end - start
  if 1 <= size <= 8 { return Int(try digits_in(window.load_le64(start), size)) }
  if size < 1 or size > 16 { return none }
  high = try digits_in(window.load_le64(start), size - 8)
  Units.of(Int(high) * 100_000_000 + try digits_in(window.load_le64(end - 8), 8))
}

const each_byte: u64 = 0x0101_0101_0101_0101

// The number in a word's first `size` bytes, whose digits are checked and added up together.
inline fn digits_in(word: u64, size: Int) -> u32? {
  digits = (word ^ (each_byte * '0')) <<% (64 - 8 * size)
  if ((digits +% (each_byte * 0x76)) | digits) & (each_byte * 0x80) != 0 { return none }
  pairs = ((digits *% (1 + (10 << 8))) >> 8) & 0x00ff_00ff_00ff_00ff
  fours = ((pairs *% (1 + (100 << 16))) >> 16) & 0x0000_ffff_0000_ffff
  u32((fours *% (1 + (10_000 << 32))) >> 32)
}

// Goes by the name's first and last eight bytes.
inline fn plan_hash(window: [u8], start: Size, end: Size) -> Int {
  first = window.load_le64(start)
  last = window.load_le64(max(end - 8, start))
  key = ((first +% first) +% last) & low_bytes[end - start]
  Int((key *% 0x9e37_79b9_7f4a_7c15) >> (64 - guess_bits))
}

// Masks for as many of a word's bytes as a text of each size would fill.
const low_bytes: List<u64> = List.filled_by(longest_simple_row + 1, size => {
  if size < 8 { (u64(1) << (8 * size)) - 1 } else { u64.max_value() }
})
