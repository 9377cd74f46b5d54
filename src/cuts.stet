// Finds where the usage file's rows and customers end, without reading their cells.
import csv/split

// The rows of whole customers. Each stretch but the first starts with the line break before its
// first row, so that the CSV reader never takes the start of a name for a byte-order mark.
pub data Stretch { bytes: [u8], first_line: Int, has_header: Bool }

// Cuts a file that has been read whole, about every `size` bytes. These cuts are always right,
// whereas those of pieces.stet are guesses, made without seeing the rest of the file.
pub fn stretches(file: [u8], size: Size) -> List<Stretch> {
  var found = List<Stretch>(), start = 0, first_line = 1
  for offset in split.split_offsets(file, size) + [file.size] {
    if start > 0 and offset <= start + 1 { continue }
    end = offset + end_of_customer(file[offset..])
    found.push(Stretch { bytes: file[start..end], first_line, has_header: found.is_empty() })
    next_start = max(end - 1, 0)
    first_line += count_line_breaks(file[start..next_start])
    start = next_start
  }

  found
}

pub simd fn count_line_breaks(bytes: [u8]) -> Int { bytes.count(byte => byte == '\n') }

pub fn line_of_last_row(text: [u8]) -> Int {
  var start: Size = 0
  loop {
    end = end_of_row(text, start)
    if end == text.size { return 1 + count_line_breaks(text[..start]) }
    start = end
  }
}

pub const quote_or_line_break = ascii_set("\"\n")

// Returns where the next row starts, which is after the first line break that's outside quotes.
pub fn end_of_row(text: [u8], start: Size) -> Size {
  var at = start, is_quoted = false
  while text[at..].find_in(quote_or_line_break) is some(offset) {
    at += offset + 1
    if text[at - 1] == '"' { is_quoted = not is_quoted } else if not is_quoted { return at }
  }

  text.size
}

// Every part has a day, so anyone with this many rows has made a mistake in one of them.
const too_many_parts = 32

// Returns where the rows of the text's first customer end, or the text's size if no other follows.
// The text must start at a row, and may stop anywhere.
pub fn end_of_customer(text: [u8]) -> Size {
  claim result <= text.size

  var at: Size = 0, first: [u8]? = none, count = 0
  while at < text.size and count < too_many_parts {
    end = end_of_row(text, at)
    if written_name(text[at..end]) is some(name) {
      if first is some(first_name) and name != first_name { break }
      first = name
      count += 1
    }

    at = end
  }

  at
}

// A row's first cell, without any quotes around it. It's none if no comma ends it, as on a blank
// line.
fn written_name(row: [u8]) -> [u8]? {
  var is_quoted = false
  for at, byte in row {
    if byte == '"' { is_quoted = not is_quoted }
    if byte == ',' and not is_quoted {
      return if row[0] == '"' { row[1..at - 1] } else { row[..at] }
    }
  }

  none
}
