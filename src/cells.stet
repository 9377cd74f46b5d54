// How values are written as CSV cells.

const needs_quotes = ascii_set(",\"\r\n")

pub fn text_cell(text: Str) -> Text {
  if text.find_in(needs_quotes) is none { text } else { "\"{text.replace("\"", "\"\"")}\"" }
}

test text_cell {
  "acme"       => "acme"
  "Acme, Inc." => `"Acme, Inc."`
  `5" disks`   => `"5"" disks"`
  "two\nlines" => "\"two\nlines\""
}
