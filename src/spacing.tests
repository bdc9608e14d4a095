import ./toy { read_free, read_lines }

fn respaced(spacing: Spacing) -> Text? {
  sample = read_free("a b=#c\nd")
  editing.apply_most(sample, respace(sample, spacing), read_free)?.document.text
}

test respaced {
  :tight           => none
  :one_line        => " a b = #c\nd "
  :wide            => "   a    b   =   #c\n   d   "
  :tabs            => "\ta\tb\t=\t#c\n\td\t"
  :own_lines       => "\na\nb\n=\n#c\nd\n"
  :blank_lines     => "\n\n\na\n\n\n b\n\n\n=\n\n\n#c\n\n\n\nd\n\n\n"
  :trailing_spaces => "  a   b  =  #c  \nd  "
  :crlf            => "a b=#c\r\nd"
}

test "lines aren't joined or split where line breaks matter" {
  sample = read_lines("a = 1\n\nb = 2\n")
  expect editing.apply_most(sample, respace(sample, :tight), read_lines)?.document.text
    == "a=1\nb=2\n"
}

test "random respacing changes only whitespace" (seed: u32) {
  sample = read_free("a b = ['x', /* c */ y] # d\ne")
  var rng = random.new(seed)
  disturbed =
    editing.apply_most(sample, respace_randomly(sample, edit rng), read_free)?.document else return
  expect disturbed.text != sample.text
  expect disturbed.text.words().list().join("") == "ab=['x',/*c*/y]#de"
}
