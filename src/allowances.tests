import ./toy { read_free }

fn is_same(before: Text, after: Text, allowed: List<Allowance>) -> Bool {
  essentials(read_free(before).code, allowed).forms
    == essentials(read_free(after).code, allowed).forms
}

fn unquoted(lexeme: Lexeme) -> Lexeme {
  if lexeme.kind != "string" { return lexeme }
  Lexeme { kind: "word", text: lexeme.text.trim_chars("'") }
}

test is_same {
  "a , b", "a,b # c", []                            => true
  "a", "A", []                                      => false
  "é 'b'", "É 'b'", [:any_case("word")]             => true
  "a 'b'", "a 'B'", [:any_case("word")]             => false
  "'a'", "a", [:same_after(unquoted)]               => true
  "'a'", "b", [:same_after(unquoted)]               => false
  "a;;b", ";a b", [:optional(";")]                  => true
  "a;b", "a,b", [:optional(";")]                    => false
  "[a]", "[a, # c\n]", [:optional_before(",", "]")] => true
  "[a]", "[a,,]", [:optional_before(",", "]")]      => false
  "[a,b]", "[a b]", [:optional_before(",", "]")]    => false
  "a;b;", "a;b", [:optional_at_end(";")]            => true
  "a;b;", "a b;", [:optional_at_end(";")]           => false
  "a,b", "a b", [:comments_cross(","), :refusal]    => false
}

test "one allowance doesn't cancel another, in either order" {
  allowed: List<Allowance> = [:any_case("word"), :same_after(unquoted)]
  expect is_same(each("'Key'", "KEY"), "Key", each(allowed, allowed.reversed()))
}

test "an optional token doesn't hide what a trailing one comes before" {
  expect is_same("[a,;]", each("[a,]", "[a]"), [:optional(";"), :optional_before(",", "]")])
  expect is_same("a;.", each("a;", "a"), [:optional_at_end(";"), :optional_at_end(".")])
  expect is_same("[a,] b", "a b", [:optional("["), :optional("]"), :optional_before(",", "]")])
}

test "a trailing token is optional, whatever comes after the token that it's before" {
  expect is_same("[[a,],]", "[[a]]", [:optional("["), :optional("]"), :optional_before(",", "]")])
  expect is_same("a{";".repeat(each(2..=5))}b", "a;b", [:optional_before(";", ";")])
}

// NOTES.md asks whether these should be excused.
test "a token that's optional in only one of the texts counts as added or lost" {
  expect not is_same("a,] b", "a, b", [:optional("]"), :optional_before(",", "]")])
  expect not is_same("'a'", "a", [:same_after(unquoted), :optional_at_end("word")])
}
