import ./toy { read_free }

fn word(start: Int, end: Int) -> Token { Token { kind: "word", start, end } }

test "a text is split into code, comments and gaps" {
  document = read_free(" a= # why \r\n'é'")
  expect document.code.map(lexeme => lexeme.text) == ["a", "=", "'é'"]
  expect document.comments.map(comment => (comment.lexeme.text, comment.place)) == [("# why", 2)]
  expect document.gaps.map(gap => document.text[gap.start..gap.end]) == [" ", "", " ", " \r\n", ""]
}

test "the sides of a place skip comments, and are none at the edges" {
  document = read_free("a /* b */ ,")
  expect document.sides_at(0) == Sides { left: none, right: "word" }
  expect document.sides_at(1) == Sides { left: "word", right: "," }
  expect document.sides_at(2) == Sides { left: ",", right: none }
}

test "an offset knows its line" {
  document = read_free("a\n\t b c \n")
  expect document.starts_line(0) and document.starts_line(4) and not document.starts_line(6)
  expect document.ends_line(7) and document.ends_line(9) and not document.ends_line(5)
  expect document.indentation(6) == "\t "
}

test "filler is part of a gap, and a token may be empty" {
  filler = Token { kind: "continuation", start: 1, end: 2, role: :space }
  document = Document("a\\\nb", [word(0, 1), filler, word(3, 4), word(4, 4)])
  expect document.code.size == 3 and document.gaps[1] == Span { start: 1, end: 3 }
}

test "tokens that don't describe the text are refused" {
  expect Document("ab", [word(0, 2), word(1, 2)]) fails BadTokens { flaw: :out_of_order, .. }
  expect Document("a b", [each(word(0, 1), word(2, 3))]) fails BadTokens { flaw: :skipped_text, .. }

  outside = each(word(-1, 2), word(0, 3), word(2, 0), word(0, 1))
  expect Document("é", [outside]) fails BadTokens { flaw: :bad_range, .. }
}

test "no tokens cause a panic" (text: Text, tokens: List<Token>) {
  document = Document(text, tokens) catch _ { return }
  expect document.gaps.size == document.code.size + document.comments.size + 1
}
