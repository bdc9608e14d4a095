// What can be wrong with a formatter's output.

import ./documents { Sides }

// These go from the worst to the mildest.
pub table Fault     | title: Str {
  unreadable_output | "unreadable output"
  output_refused    | "own output refused"
  token_lost        | "token lost"
  token_added       | "token added"
  token_changed     | "token changed"
  comment_lost      | "comment lost"
  comment_repeated  | "comment repeated"
  input_refused     | "input refused"
  comment_added     | "comment added"
  comment_changed   | "comment changed"
  comment_moved     | "comment moved"
  settles_late      | "settles late"
  oscillates        | "oscillates"
  keeps_changing    | "keeps changing"
  long_line         | "long line"
}

// One fault in one pass of the formatter. The offsets say where to look in its input and output.
pub data Sighting {
  fault: Fault,
  sides: Sides,
  detail: Text,
  input_offset: Size,
  output_offset: Size,
}

// Quotes a text on one line, so that its whitespace can be seen.
pub fn quoted(text: Str) -> Text {
  var shown = "`"
  for c in text.chars {
    match c {
      '\n' => shown.add(`\n`)
      '\r' => shown.add(`\r`)
      '\t' => shown.add(`\t`)
      '\\' => shown.add(`\\`)
      _ if c.is_unsafe_to_print() => shown.add("\\u\{{Int(c).hex(1)}}")
      else => shown.push_char(c)
    }
  }

  shown + "`"
}
