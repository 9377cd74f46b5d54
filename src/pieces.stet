// Reads a usage file in pieces, which the cores can take in any order.
//
// A piece runs from one line break to another, on the guess that neither is inside quotes. The
// first piece to end at a wrong guess has a quote that isn't closed. So if every piece can be read,
// they were all cut between rows. If not, only reading the file whole can tell what's wrong, if
// anything.
//
// A cut is also moved ahead to the end of a customer's rows, if that's near enough to see.
// Otherwise a customer may be in two pieces, and then too the file has to be read whole.
part proofs/pieces

import cores
import io
import ./batch { Batch }
import ./bill { MonthDays }
import ./cuts
import ./repeats { Fingerprints }
import ./usage { BatchBytes }

const usual_piece_bytes = 128 * 1024

// This much more is read with a piece, which nearly always has the end of its last customer.
const lookahead = 4096

pub type Pieces { file: io.File, stat: io.Stat, piece_bytes: BatchBytes, month_days: MonthDays }

// Returns none for anything but a regular file, which might be readable only once.
pub fn open(
  path: Path,
  month_days: MonthDays,
  piece_bytes: BatchBytes = usual_piece_bytes,
) -> Pieces? {
  claim if succeeds and result is none {
    last io.stat returned found and found?.kind is not some(:file)
  }

  if not is_regular_file(path) { return none }
  file = io.open(path)
  stat = file.stat()
  suit_runtime_to(stat.size, piece_bytes)
  Pieces { file, stat, piece_bytes, month_days }
}

// Starting cores takes longer than a small file does, and huge pages only pay for a large one.
fn suit_runtime_to(file_size: Int, piece_bytes: BatchBytes) {
  if file_size <= piece_bytes { cores.at_most(1) }
  if file_size > 32 << 20 { cores.use_huge_pages() }
}

pub fn is_regular_file(path: Path) -> Bool { io.stat(path)?.kind is some(:file) }

// Whether this many pieces reach the end of the file.
pub spec fn Pieces.is_covered_by(self, count: Size) -> Bool { count * @piece_bytes >= @stat.size }

pub data NoPieces {}

// A file whose size is 0 has to be read whole. It lacks a header, or else it's like those in /proc,
// which have that size whatever they hold.
pub fn Pieces.numbers(self) -> List<Size> {
  claim if succeeds {
    @is_covered_by(result.size) and every index, number in result { number == index }
  }

  if @stat.size == 0 { fail NoPieces {} }
  List.filled_by(@stat.size.ceil_div(@piece_bytes), number => number)
}

// Call this after the last read.
pub fn Pieces.fail_if_changed(self) {
  claim if succeeds { last io.File.stat returned now and now == @stat }

  if @file.stat() != @stat { fail @file.error(:changed) }
}

// `read_all` alone would accept a file that's still being added to.
pub fn Pieces.read_whole(self) -> List<u8> {
  claim if succeeds {
    after io.File.read_all returned _ { Pieces.fail_if_changed returned _ }
  }

  contents = @file.read_all()
  @fail_if_changed()
  contents
}

// Replaces the batch with a piece's customers, and returns their fingerprints.
pub fn Pieces.read(self, number: Size, edit batch: Batch) -> Fingerprints {
  claim if succeeds { Batch.join_parts returned _ }

  // Rule 7. The piece that has the file's last byte is refused unless that's a line break.
  claim never uses files except [files.read]
  claim every contents: List<u8> {
    if succeeds
        and io.holds(@file.name, contents)
        and contents.size == @stat.size
        and cut(contents, @piece_bytes, number) < cut(contents, @piece_bytes, number + 1) {
      contents[cut(contents, @piece_bytes, number + 1) - 1] == '\n'
    }
  }

  var rows = batch.recycle()
  (start, end) = @load(number, edit rows.text)
  rows.parse(start, end, number == 0, @month_days)
  repeats.into_buckets(batch.join_parts(rows, @month_days))
}

// Where in the file a piece's lines start, which is also where those of the piece before it end.
spec fn cut(contents: [u8], piece_bytes: BatchBytes, number: Int) -> Int {
  claim 0 <= result <= contents.size
  claim if number * piece_bytes >= contents.size { result == contents.size }

  if number <= 0 {
    0
  } else {
    next_line(contents, search_start(contents, piece_bytes, number))
  }
}

// A cut is after the first line break from here on.
spec fn search_start(contents: [u8], piece_bytes: BatchBytes, number: Int) -> Int {
  claim 0 <= result <= contents.size
  claim if number > 0 and number * piece_bytes >= contents.size { result == contents.size }

  offset = number * piece_bytes
  if number <= 0 { return 0 }
  if offset >= contents.size { return contents.size }
  window = contents[offset..min(offset + window_bytes(piece_bytes), contents.size)]
  offset + (customer_break(window) else 0)
}

// No window is larger than a piece, so the cuts stay in order.
fn window_bytes(piece_bytes: BatchBytes) -> Size { min(lookahead, piece_bytes) }

// Finds the line break after the rows of the first customer who has a row that starts in the
// window. If it can't tell, it's a guess. The pieces on both sides of a cut ask about the same
// bytes, and so agree.
fn customer_break(window: [u8]) -> Size? {
  claim if result is some(at) { at < window.size }

  line_break = try window.find('\n')
  line_break + cuts.end_of_customer(window[line_break + 1..])
}

spec fn next_line(contents: [u8], from: Int) -> Int {
  require from >= 0
  decreases contents.size - from
  claim min(from, contents.size) <= result <= contents.size

  if from >= contents.size { return contents.size }
  if contents[from] == '\n' { from + 1 } else { next_line(contents, from + 1) }
}

// Returns where in the text the piece starts and ends.
fn Pieces.load(self, number: Size, edit text: List<u8>) -> (Size, Size) {
  require number * @piece_bytes < @stat.size

  // Every byte is in exactly one piece, apart from the line break that a later piece starts with.
  claim never uses files except [files.read]
  claim every contents: List<u8> {
    if succeeds and io.holds(@file.name, contents) and contents.size == @stat.size {
      text[min(result.0 + Int(number > 0), result.1)..result.1]
        == contents[cut(contents, @piece_bytes, number)..cut(contents, @piece_bytes, number + 1)]
    }
  } by {
    is_between_cuts(contents, @piece_bytes, number, text, result.0, result.1)
  }

  offset = number * @piece_bytes
  left = @stat.size - offset
  own = min(@piece_bytes, left)
  window = window_bytes(@piece_bytes)
  var filled = min(own + window, left)
  @read_into(edit text, offset, 0, filled)
  from = if number == 0 { 0 } else { customer_break(text[..min(window, left)]) else 0 }
  to = own + (customer_break(text[own..filled]) else 0)
  prove every contents: List<u8> {
    if io.holds(@file.name, contents) and contents.size == @stat.size {
      search_start(contents, @piece_bytes, number) == offset + from
        and search_start(contents, @piece_bytes, number + 1) == offset + to
        and cut(contents, @piece_bytes, number) <= cut(contents, @piece_bytes, number + 1)
    }
  } by {
    prove text[..min(window, left)] == contents[offset..offset + min(window, left)]
    prove text[own..filled] == contents[offset + own..offset + filled]
    next_line_rises(contents, offset + from, offset + to)
  }

  start = if number == 0 { 0 } else { from + (text[from..to].find('\n') else return (0, 0)) }
  loop {
    invariant to <= filled <= min(left, text.size)
    invariant number == 0 or text[from..to].find('\n') == start - from
    invariant every contents: List<u8> {
      if io.holds(@file.name, contents) { appears_at(contents, text[..filled], offset) }
    }

    if text[to..filled].find('\n') is some(at) { return (start, to + at + 1) }
    if filled == left { return (start, filled) }
    more = min(2 * filled, left)
    @read_into(edit text, offset, filled, more)
    filled = more
  }
}

fn Pieces.read_into(self, edit text: List<u8>, offset: Size, start: Size, end: Size) {
  claim if succeeds { end <= text.size }
  claim if succeeds and start <= old text.size { text[..start] == (old text)[..start] }
  claim every contents: List<u8> {
    if succeeds and start < end and io.holds(@file.name, contents) {
      appears_at(contents, text[start..end], offset + start)
    }
  }

  text.grow_to(end + usage.padding, 0)
  if @file.read_at(offset + start, edit text[start..end]) < end - start {
    fail @file.error(:changed)
  }
}
