// The quick path through the usage file. A *simple* row is a valid one that fits in a vector and
// has no quotes. Anything else is left alone, so this never has to say what's wrong with a row.
part of usage

const longest_simple_row = 64

// Reads rows from `start` until one isn't simple, and returns where that one starts.
simd fn read_simple_rows(
  text: [u8],
  start: Size,
  end: Size,
  month_days: MonthDays,
  edit finder: PlanFinder,
  edit plans: Set<Text>,
  edit rows: List<Row>,
) -> Size {
  require end + padding <= text.size

  simd512.enable()
  var at = start
  while at < end {
    window = text[at..at + padding]
    line_breaks = masks.bitmask_x64(k => window[k] == '\n')
    line_size = masks.first_set_bit(line_breaks)
    if line_size == longest_simple_row or at + line_size >= end { break }

    in_line = line_breaks ^ (line_breaks -% 1)
    strays = masks.bitmask_x64(k => (window[k] == '"') | (window[k] == '\r')) & in_line
    var row_size = line_size
    if strays != 0 {
      row_size = masks.first_set_bit(strays)
      if row_size != line_size - 1 or window[row_size] != '\r' { break }
    }

    commas = masks.bitmask_x64(k => window[k] == ',') & in_line
    if commas.count_ones() != 3 { break }
    later_commas = masks.clear_first_set_bit(commas)
    name_size = masks.first_set_bit(commas)
    plan_end = masks.first_set_bit(later_commas)
    units_end = masks.first_set_bit(masks.clear_first_set_bit(later_commas))
    if name_size == 0 { break }

    units = simple_units(window, plan_end + 1, units_end - plan_end - 1) else break
    days = simple_days(window, units_end + 1, row_size - units_end - 1) else break
    if days == 0 or days > month_days { break }
    plan = finder.find(window, name_size + 1, plan_end, edit plans)
    rows.push(Row { name_start: at, name_size, units, days, plan })
    at += line_size + 1
  }

  at
}

const each_byte: u64 = 0x0101_0101_0101_0101

// Up to eight digits are checked and added up together, in one word.
inline fn simple_units(window: [u8], start: Size, size: Int) -> Units? {
  if size < 1 or size > 8 {
    hint.cold_path()
    return parse_units(window[start..start + size])
  }

  digits = (window.load_le64(start) ^ (each_byte * '0')) <<% (64 - 8 * size)
  if ((digits +% (each_byte * 0x76)) | digits) & (each_byte * 0x80) != 0 { return none }
  pairs = ((digits *% (1 + (10 << 8))) >> 8) & 0x00ff_00ff_00ff_00ff
  fours = ((pairs *% (1 + (100 << 16))) >> 16) & 0x0000_ffff_0000_ffff
  Int((fours *% (1 + (10_000 << 32))) >> 32)
}

// Whether there's one digit or two is hard to predict, so it isn't a branch.
inline fn simple_days(window: [u8], start: Size, size: Int) -> u8? {
  if size < 1 or size > 2 { return none }
  digits = u32(window.load_le16(start) ^ 0x3030) << (16 - 8 * size)
  tens = digits & 0xff
  ones = (digits >> 8) & 0xff
  if tens > 9 or ones > 9 { none } else { u8(tens * 10 + ones) }
}

// A plan's first and last eight bytes, which are all of it unless it's longer than 16.
data PlanKey { first: u64, last: u64, size: Int }

const guess_bits = 12

// Finds a row's plan without a lookup in the Set. A hash of its key picks a guess, which is a
// position in `known`, and is then checked.
type PlanFinder {
  guesses: [u16; 1 << guess_bits] = [0; 1 << guess_bits],
  known: List<(PlanKey, u32)> = [],
}

inline fn PlanFinder.find(
  edit self,
  window: [u8],
  start: Size,
  end: Size,
  edit plans: Set<Text>,
) -> u32 {
  size = end - start
  kept = low_bytes[min(size, 8)]
  key = PlanKey {
    first: window.load_le64(start) & kept,
    last: window.load_le64(max(end - 8, start)) & kept,
    size,
  }

  hash =
    Int(((key.first +% key.last.rotate_left(29)) *% 0x9e37_79b9_7f4a_7c15) >> (64 - guess_bits))
  if @known.get(@guesses[hash]) is some((known_key, plan)) and known_key == key {
    if size <= 16 or plans.key_at(plan).bytes == window[start..end] { return plan }
  }

  hint.cold_path()
  @learn(hash, key, window[start..end], edit plans)
}

fn PlanFinder.learn(edit self, hash: Size, key: PlanKey, name: [u8], edit plans: Set<Text>) -> u32 {
  hint.no_inline()
  plan = add_plan(edit plans, name.utf8() else panic("the piece was checked"))
  if u16.of(@known.size) is some(position) {
    @guesses[hash] = position
    @known.push((key, plan))
  }

  plan
}

const low_bytes: [u64; 9] = [
  0, 0xff, 0xffff, 0xff_ffff, 0xffff_ffff, 0xff_ffff_ffff, 0xffff_ffff_ffff, 0xff_ffff_ffff_ffff,
  0xffff_ffff_ffff_ffff,
]
