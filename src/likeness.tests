import ./allowances { Allowance }
import ./matching { comparables }
import ./sorting { sortings }
import ./token_changes { whole }
import ./toy { read_free }

const allowed: List<Allowance> = [
  :any_order(["word"], ",", "("),
  :any_order(["word"], ";", none),
  :optional_before(",", ")"),
  :any_case("word"),
]

fn outlined(code: [Lexeme]) -> Outline {
  outlines.outline(code, [("(", ")"), ("[", "]")], sortings(allowed))
    else panic("the brackets pair up")
}

fn texts_of(before: Text, after: Text) -> Texts {
  was = read_free(before).code
  now = read_free(after).code
  Texts(comparables(was, allowed), outlined(was), comparables(now, allowed), outlined(now))
}

fn have_same_signature(before: Text, after: Text) -> Bool {
  texts = texts_of(before, after)
  part = whole(read_free(before), read_free(after))
  texts.input.signature(part.input) == texts.output.signature(part.output)
}

test have_same_signature {
  "(B, a (d, c))", "(a (c, d,), b,)" => true
  "(b, a)", "(a, c)"                 => false
  "(b, a)", "(a, b, b)"              => false
}

// Returns the positions of the opening brackets.
fn paired_listings(before: Text, after: Text) -> List<(Int, Int)> {
  pairs = texts_of(before, after).pair_listings(whole(read_free(before), read_free(after)))
  pairs.map(((was, now)) => (was.span.start - 1, now.span.start - 1))
}

test paired_listings {
  "(b, a (c)) (d)", "(a (c), b,) (d)"           => [(0, 0), (8, 9)]
  "(a)", "(b)"                                  => [(0, 0)]
  "x (b, a) y (b, a)", "y (a, b)"               => [(7, 1)]
  "(a 01) (a 1)", "(a 1) (a 1)"                 => [(0, 0), (4, 4)]
  "(b, a) (e, d, c 01) (f)", "(c 1, d)"         => [(5, 0)]
  "[(b, a)]", "(a, b)"                          => [(1, 0)]
  "((b, a))", "(a, b)"                          => [(1, 0)]
  "x (b, a)", "(x (a, b))"                      => [(1, 2)]
  "(c (b, a)) (a, b)", "(c (a, b)) (a)"         => [(0, 0), (8, 8)]
  "(c (b, a) 01) (a, b)", "(c (a, b) 1) (a)"    => [(0, 0), (9, 9)]
  "(c (b, a) 01) (a, b)", "(c (a, b) 1) (a, b)" => [(0, 0), (9, 9)]
  "(a (x), x)", "(x)"                           => [(0, 0)]
}

fn paired_headings(before: Text, after: Text) -> List<(Size, Size)>? {
  texts = texts_of(before, after)
  pairs =
    texts.pair_fixed(try texts.input.outline.top?.entries, try texts.output.outline.top?.entries)
  pairs.map(pair => (pair.input, pair.output))
}

test paired_headings {
  "[s]; b; a; [t]; c", "[s]; a; b; [t]; c"                 => [(0, 0), (3, 3)]
  "a; b; c; d; [t]", "[t]; a; b; c; d"                     => [(4, 0)]
  "[p]; b; a; [p]; d; c", "a; b; [p]; c; d"                => [(3, 2)]
  "d;c;c;[1];a;d;d;[1];a;a;a;d", "c;c;d;a;d;d;[1];a;a;a;d" => [(7, 6)]
  "[s]; x; [t]; x", "[t]; x"                               => [(2, 0)]
  "[s]; x; [t]; x", "[u]; x; [v]; x"                       => [(0, 0), (2, 2)]
}
