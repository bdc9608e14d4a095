import ./allowances { Allowance }
import ./matching { comparables }
import ./sorting { sortings }
import ./token_changes { whole }
import ./toy { read_free }

const allowed: List<Allowance> = [:any_order(["word"], ",", "("), :any_order(["word"], ";", none)]
const brackets: List<(Text, Text)> = [("(", ")"), ("[", "]")]

fn spell(code: [Lexeme], span: Span) -> Text {
  code[span.start..span.end].map(token => token.text).join("")
}

// Shows the parts that differ, with a > between what they were and what they are.
fn changed_parts(before: Text, after: Text) -> List<Text>? {
  input = read_free(before)
  output = read_free(after)
  was = try outlines.outline(input.code, brackets, sortings(allowed))
  now = try outlines.outline(output.code, brackets, sortings(allowed))
  texts = Texts(comparables(input.code, allowed), was, comparables(output.code, allowed), now)
  all = whole(input, output)
  parts = divide(texts, all).parts
  expect parts.flat_map(part => part.input.positions()).sorted() == all.input.positions()
  expect parts.flat_map(part => part.output.positions()).sorted() == all.output.positions()

  changed = parts.filter(part => not texts.line_up(part))
  changed.map(part => "{spell(input.code, part.input)}>{spell(output.code, part.output)}")
}

test changed_parts {
  "b (d, c); a", "a; b (c, d)"          => []
  "[(b, a)]; d; c", "[(a, b)]; c; d"    => []
  "(k 3, k 2, k 01)", "(k 1, k 2, k 3)" => ["k01>k1"]
  "(b, k 01, k 02)", "(k 1, k 2, b)"    => ["k01>k1", "k02>k2"]

  // An entry that's lost or added takes a separator along, unless that's still needed.
  "(c, b, a)", "(a, b)"                 => ["c,>"]
  "(c, b, a)", "(b, c)"                 => [",a>"]
  "c; b; a;", "b; c;"                   => ["a;>"]
  "(b, a)", "(a, b, b)"                 => [">,b"]
  "(b 1)", "(c 1)"                      => ["b1>", ">c1"]

  // A fault may split a run, or join two.
  "(c, b, a)", "(a,, b, c)"             => [">,"]
  "(c, b, a)", "(a, 'b', c)"            => ["b,>", ">'b',"]
  "b; a; [t]; d; c", "a; b; c; d"       => [";[t];>;"]
  "b; a; [t]; e; d; c", "e; a; b; c; d" => [">e;", ";[t];>;", "e;>"]
  "b; a; [t]; c", "a; [t]; b; c"        => ["b;>", ">b;"]
}

table Piece | text: Str {
  first     | "a"
  second    | "b"
  string    | "'s'"
  comma     | ","
  semicolon | ";"
  open      | "("
  close     | ")"
}

fn balanced(pieces: [Piece]) -> Text {
  var text = "", depth = 0
  for piece in pieces {
    if piece == :close and depth == 0 { text.insert(0, "(") } else if piece == :close { depth -= 1 }
    if piece == :open { depth += 1 }
    text.add(" {piece.text}")
  }

  text + ")".repeat(depth)
}

test "each token of any two texts is in just one part" (before: List<Piece>, after: List<Piece>) {
  expect changed_parts(balanced(before), balanced(after)) is not none
}
