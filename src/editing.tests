import ./toy { read_free, read_lines }

// The sample is a Text so that it isn't damaged, which could leave it without this gap.
fn filled(sample: Text, gap: Size, filler: Str) -> Text? {
  apply_all(read_lines(sample), [Edit { gap, filler }], read_lines)?.text
}

test "an edit is used if the tokens stay the same" {
  expect filled("a = b", 1, "") == "a= b"
  expect filled("a\nb", 2, "\n\t") == "a\n\n\tb"
}

test "an edit that joins, adds or hides a token isn't used" {
  expect filled("a b", 1, "") is none
  expect filled("a = b", 2, "\n") is none
  expect filled("# why\na", 1, " ") is none
  expect filled("# one\n# two", 1, " ") is none
}

test "an edit that the tokenizer refuses isn't used" { expect filled("a / * b", 2, "") is none }

test "a planted comment has to be read as one whole comment" {
  sample = read_free("a # own")
  before = Edit { gap: 0, filler: "# new\n", comment: "# new" }
  swallowed = Edit { gap: 2, filler: " # new", comment: "# new" }
  expect apply_all(sample, [before], read_free)?.text == "# new\na # own"
  expect apply_all(sample, [swallowed], read_free) is none
}

test "illegal edits are left out, and the rest are kept" {
  sample = read_free("a b = [ c , d e ]")
  edits = List.filled_by(sample.gaps.size, gap => Edit { gap, filler: "" })
  version = apply_most(sample, edits, read_free) else panic("some are legal")
  expect version.document.text == "a b=[c,d e]"
  expect version.edits.map(each => each.gap) == [0, 2, 3, 4, 5, 6, 8, 9]
  expect apply_most(sample, edits[1..2], read_free) is none
}

test "several edits to one gap are written one after the other" {
  first = Edit { gap: 1, filler: "/* c */", comment: "/* c */" }
  second = Edit { gap: 1, filler: " # d\n", comment: "# d" }
  expect apply_all(read_free("a  b"), [first, second], read_free)?.text == "a/* c */ # d\nb"
}
