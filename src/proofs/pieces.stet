// Why the line breaks that `load` finds in its text are the file's cuts.
part of pieces

proof fn is_between_cuts(
  contents: [u8],
  piece_bytes: BatchBytes,
  number: Size,
  text: [u8],
  start: Size,
  end: Size,
) {
  spec offset = number * piece_bytes
  spec from = search_start(contents, piece_bytes, number) - offset
  spec to = search_start(contents, piece_bytes, number + 1) - offset

  require 0 <= from < to
    and max(to, end) <= text.size
    and appears_at(contents, text[..max(to, end)], offset)
  require if end == 0 {
    number > 0 and every at in from..to { text[at] != '\n' }
  } else {
    from <= start < to <= end
      and (if number == 0 { start == 0 } else { text[start] == '\n' })
      and (every at in from..start { text[at] != '\n' })
      and (every at in to..end - 1 { text[at] != '\n' })
      and (offset + end == contents.size or (end > to and text[end - 1] == '\n'))
  }

  claim cut(contents, piece_bytes, number) <= cut(contents, piece_bytes, number + 1)
  claim text[min(start + Int(number > 0), end)..end]
    == contents[cut(contents, piece_bytes, number)..cut(contents, piece_bytes, number + 1)]

  if end == 0 {
    same_next_line(contents, offset + from, offset + to)
  } else {
    same_next_line(contents, offset + from, offset + start)
    same_next_line(contents, offset + to, max(offset + end - 1, offset + to))
  }
}

proof fn same_next_line(contents: [u8], from: Int, to: Int) {
  require 0 <= from <= to
  decreases to - from

  claim if to <= contents.size and (every at in from..to { contents[at] != '\n' }) {
    next_line(contents, from) == next_line(contents, to)
  }

  if from < to { same_next_line(contents, from + 1, to) }
}

proof fn next_line_rises(contents: [u8], from: Int, to: Int) {
  require 0 <= from <= to
  decreases to - from

  claim next_line(contents, from) <= next_line(contents, to)

  if from < to { next_line_rises(contents, from + 1, to) }
}
