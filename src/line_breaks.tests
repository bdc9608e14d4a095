import ./documents { Refusal }
import ./toy { read_free }

test "a break goes after any comments, and is indented further" {
  output = read_free("\ta /* x */ b")
  expect editing.apply_all(output, breaks_before(output, 1, [])[..1], read_free)?.text
    == "\ta /* x */\n\t b"
}

// Whether this takes a line break depends on its position, and on the token on each side of it.
fn picky(text: Str) -> Text fails Refusal {
  (first_line, rest) = text.cut('\n')
  next_line = rest else return text
  if first_line.size == 1 or first_line.ends_with("x") or next_line.trim().starts_with("y") {
    fail Refusal { reason: "no break here" }
  }

  text
}

test "a remembered answer about a break is the one that the formatter would give" {
  var known = KnownBreaks(read_free("a a a"), [])
  for line in ["a a a", "a x a", "a a y", "a a a", "a x a"] {
    expect not known.can_break(read_free(line), false, 1, picky, read_free)
    expect known.can_break(read_free(line), false, 2, picky, read_free) == (line == "a a a")
  }
}
