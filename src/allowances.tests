import ./token_changes
import ./toy { read_free, unquoted }

fn is_same(before: Text, after: Text, allowed: List<Allowance>) -> Bool {
  token_changes.compare(read_free(before), read_free(after), allowed).sightings.is_empty()
}

test is_same {
  "a , b", "a,b # c", []                            => true
  "a", "A", []                                      => false
  "é 'b'", "É 'b'", [:any_case("word")]             => true
  "a 'b'", "a 'B'", [:any_case("word")]             => false
  "'a'", "a", [:same_after(unquoted)]               => true
  "'a'", "b", [:same_after(unquoted)]               => false
  "a;;b", ";a b", [:optional(";")]                  => true
  "a;b", "a,b", [:optional(";")]                    => false
  "[a]", "[a, # c\n]", [:optional_before(",", "]")] => true
  "[a]", "[a,,]", [:optional_before(",", "]")]      => false
  "[a,b]", "[a b]", [:optional_before(",", "]")]    => false
  "a;b;", "a;b", [:optional_at_end(";")]            => true
  "a;b;", "a b;", [:optional_at_end(";")]           => false
  "a,b", "a b", [:comments_cross(","), :refusal]    => false
}

test "one allowance doesn't cancel another, in either order" {
  allowed: List<Allowance> = [:any_case("word"), :same_after(unquoted)]
  expect is_same(each("'Key'", "KEY"), "Key", each(allowed, allowed.reversed()))
}

test "an optional token doesn't hide what a trailing one comes before" {
  expect is_same("[a,;]", each("[a,]", "[a]"), [:optional(";"), :optional_before(",", "]")])
  expect is_same("a;.", each("a;", "a"), [:optional_at_end(";"), :optional_at_end(".")])
  expect is_same("[a,] b", "a b", [:optional("["), :optional("]"), :optional_before(",", "]")])
}

test "a trailing token is optional, whatever comes after the token that it's before" {
  expect is_same("[[a,],]", "[[a]]", [:optional("["), :optional("]"), :optional_before(",", "]")])
  expect is_same("a{";".repeat(each(2..=5))}b", "a;b", [:optional_before(";", ";")])
}

test "a token that stays may be optional in only one of the texts" {
  expect is_same("a,] b", "a, b", [:optional("]"), :optional_before(",", "]")])
  expect is_same("'a'", "a", [:same_after(unquoted), :optional_at_end("word")])
}

test "a second trailing comma may not be added or removed" {
  allowed: List<Allowance> = [:optional(";"), :optional_before(",", "]")]
  one = each("[a,]", "[a,;]", "[a;,]")
  two = each("[a,,]", "[a,;,]")
  expect not is_same(one, two, allowed) and not is_same(two, one, allowed)
}

test "a trailing token isn't optional just because what it has to come before is" {
  expect not is_same("a, b", each("a b", "a] b"), [:optional("]"), :optional_before(",", "]")])
}
