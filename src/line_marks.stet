// Which line each row is on, for messages. Blank lines and quoted line breaks set the two apart.

// From this row on, each is on the line after the one before.
data Mark { row: Size, line: Int }

pub type LineMarks { list: List<Mark> = [] }

pub fn LineMarks.new() -> LineMarks { LineMarks {} }

pub fn LineMarks.clear(edit self) { @list.clear() }

// Records the line of the next row to be read.
pub fn LineMarks.mark(edit self, row: Size, line: Int) {
  if @list.last() is some(last) and last.line + (row - last.row) == line { return }
  @list.push(Mark { row, line })
}

pub fn LineMarks.line_of(self, row: Size) -> Int {
  mark = @list[@list.partition_point(mark => mark.row <= row) - 1]
  mark.line + (row - mark.row)
}

pub fn LineMarks.move_down(edit self, lines: Int) {
  for edit mark in @list { mark.line += lines }
}
