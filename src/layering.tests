import random
import ./dialects { Dialect }
import ./planting { CommentStyle, Markers }
import ./spacing
import ./toy { read_lines }

// Plants a comment in one gap of a respaced text, and returns what each changed gap then holds.
fn flattened(sample: Text, respaced: Text, gap: Size, filler: Text) -> List<(Int, Text)> {
  planted = Edit { gap, filler, comment: "/*p*/" }
  flatten(read_lines(sample), read_lines(respaced), [planted])
    .chunks_by(each => each.gap)
    .map(in_gap => (Int(in_gap[0].gap), in_gap.map(each => each.filler).join("")))
}

test flattened {
  "a b c", "a\tb\tc", 1, "/*p*/\t"            => [(1, "/*p*/\t"), (2, "\t")]
  "a\nb", "a\n\nb", 2, "\n/*p*/"              => [(2, "\n/*p*/")]

  // The line break before the sample's comment has become the token.
  "a #c\nb", "a\n#c\nb", 0, "/*p*/"           => [(0, "/*p*/"), (1, "\n")]
  "a #c\nb", "a\n#c\nb", 2, "/*p*/"           => [(1, "\n/*p*/")]
  "a #c\nb", "a\n#c\nb", 3, "\n/*p*/"         => [(1, "\n"), (3, "/*p*/")]
  "a /*c*/ #d\n", "a\n/*c*/ #d\n", 3, "/*p*/" => [(1, "\n"), (2, "/*p*/")]
}

test "a displaced token that was written over comes back" {
  expect flattened("a /*c*/\nb c", "a\n/*c*/\nb\tc", 3, "/*p*/")
    == [(1, "\n"), (2, "/*p*/"), (4, "\t")]
}

table Word      | text: Str {
  word          | "a"
  space         | " "
  newline       | "\n"
  indented      | "\n  "
  splice        | "~\n"
  line_comment  | " # b\n"
  block_comment | " /* b */ "
}

type Words = List<Word> where it.size <= 12

const styles: List<CommentStyle> = [:line("#"), :block("/*", "*/")]

test "the flattened edits make the same version from the sample" (
  words: Words,
  dialect: Dialect,
  seed: Int,
) {
  sample = dialect.read(words.map(word => word.text).join(""))
  var rng = random.new(seed)
  for _ in 0..10 {
    spaces = spacing.respace_randomly(sample, edit rng)
    respaced = editing.apply_most(sample, spaces, text => dialect.read(text)) else continue
    comments = Markers(sample.text).plant_randomly(respaced.document, styles, edit rng)
    mixed =
      editing.apply_most(respaced.document, comments, text => dialect.read(text)) else continue

    edits = flatten(sample, respaced.document, mixed.edits)
    expect editing.apply_all(sample, edits, text => dialect.read(text))?.text == mixed.document.text
  }
}
