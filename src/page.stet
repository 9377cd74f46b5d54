// The output for one batch. Its buffer is used again and again, and never cleared, so that a row
// can be written with wide stores that run past its end.

// The output is the first `size` bytes of the buffer.
pub data Page { buffer: List<u8> = [], size: Size = 0 }

pub fn Page.bytes(self) -> [u8] { @buffer[..@size] }

// Whether the output is exactly this.
pub spec fn Page.holds(self, text: [u8]) -> Bool {
  @size <= @buffer.size and @buffer[..@size] == text
}

// Makes room for at least this many more bytes.
pub fn Page.make_room(edit self, bytes: Size) {
  claim @size == old @size and (old @buffer).is_prefix_of(@buffer)

  if @buffer.size - @size < bytes { @buffer.grow_to(@size + bytes + @size / 4, 0) }
}

pub fn Page.add(edit self, bytes: [u8]) {
  claim if old @size <= old @buffer.size { @holds((old @buffer)[..old @size] + bytes) }

  @make_room(bytes.size)
  @buffer[@size..@size + bytes.size].copy_from(bytes)
  @size += bytes.size
}

test "a page holds just what has been added since it was emptied" (
  first: List<u8>,
  rest: List<List<u8>>,
) {
  var page = Page {}
  page.add(first)
  page.size = 0
  for bytes in rest { page.add(bytes) }
  expect page.bytes() == rest.flatten()
}
