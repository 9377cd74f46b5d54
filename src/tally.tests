test "whoever it names, a summary is four lines of plain text" (start: Text, odd: u8, end: Text) {
  name = "{start}{Char(odd % 128)}{end}"
  summary = Tally.of([2, 1], [1, 2], _ => copy name.bytes).summary()
  expect summary.char_list().filter(c => c.is_unsafe_to_print()) == ['\n', '\n', '\n']
  if not name.char_list().any(c => c.is_unsafe_to_print()) {
    expect summary.count("for {name}.\n") == 2
  }
}
