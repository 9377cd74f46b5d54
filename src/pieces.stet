// Reads a usage file in pieces, which the cores can take in any order.
//
// A piece runs from one line break to another, on the guess that neither is inside quotes. The
// first piece to end at a wrong guess has a quote that isn't closed. So if every piece can be read,
// they were all cut between rows. If not, only reading the file whole can tell what's wrong, if
// anything.
import cores
import io
import ./bill { MonthDays }
import ./usage { Batch, BatchBytes }

const usual_piece_bytes = 128 * 1024

// This much more is read with a piece, which nearly always has the end of its last row.
const overlap = 256

pub type Pieces { file: io.File, stat: io.Stat, piece_bytes: BatchBytes, month_days: MonthDays }

// Returns none for anything but a regular file, which might be readable only once.
pub fn open(
  path: Path,
  month_days: MonthDays,
  piece_bytes: BatchBytes = usual_piece_bytes,
) -> Pieces? {
  if not is_regular_file(path) { return none }
  file = io.open(path)
  stat = file.stat()
  if stat.size == 0 { return none }  // So are the files in /proc, whatever they hold.
  suit_runtime_to(stat.size, piece_bytes)
  Pieces { file, stat, piece_bytes, month_days }
}

// Starting cores takes longer than a small file does, and huge pages only pay for a large one.
fn suit_runtime_to(file_size: Int, piece_bytes: BatchBytes) {
  if file_size <= piece_bytes { cores.at_most(1) }
  if file_size > 32 << 20 { cores.use_huge_pages() }
}

pub fn is_regular_file(path: Path) -> Bool { io.stat(path)?.kind is some(:file) }

pub fn Pieces.numbers(self) -> List<Size> {
  List.filled_by(@stat.size.ceil_div(@piece_bytes), number => number)
}

// Call this after the last read.
pub fn Pieces.fail_if_changed(self) {
  if @file.stat() != @stat { fail @file.error(:changed) }
}

// Replaces the batch with a piece's rows.
pub fn Pieces.read(self, number: Size, edit batch: Batch) {
  batch.refill(number == 0, @month_days, (edit text) => @load(number, edit text))
}

// Returns where in the text the piece starts and ends.
fn Pieces.load(self, number: Size, edit text: List<u8>) -> (Size, Size) {
  offset = number * @piece_bytes
  left = @stat.size - offset
  own = min(@piece_bytes, left)
  var filled = min(own + overlap, left)
  @read_into(edit text, offset, 0, filled)
  start = if number == 0 { 0 } else { text[..own].find('\n') else return (0, 0) }
  loop {
    if text[own..filled].find('\n') is some(at) { return (start, own + at + 1) }
    if filled == left { return (start, filled) }
    more = min(2 * filled, left)
    @read_into(edit text, offset, filled, more)
    filled = more
  }
}

fn Pieces.read_into(self, edit text: List<u8>, offset: Size, start: Size, end: Size) {
  text.grow_to(end + usage.padding, 0)
  if @file.read_at(offset + start, edit text[start..end]) < end - start {
    fail @file.error(:changed)
  }
}
