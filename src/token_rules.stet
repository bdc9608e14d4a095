// What the README lets a formatter do to tokens, for claims to use. It calls none of the code that
// it judges, so that one slip can't change both.

part proofs/token_rules

import unicode
import ./alignments { Pair }
import ./allowances { Allowance }
import ./documents { Lexeme }

// Two texts have the same tokens, apart from the changes that are allowed.
pub spec fn keeps_tokens(input: [Lexeme], output: [Lexeme], allowed: [Allowance]) -> Bool {
  required_forms(input, allowed) == required_forms(output, allowed)
}

// These pair the first required token of each text, then the second, and so on.
pub spec fn pairs_required(
  pairs: [Pair],
  input: [Lexeme],
  output: [Lexeme],
  allowed: [Allowance],
) -> Bool {
  before = required(input, allowed)
  after = required(output, allowed)
  pairs.size == before.size == after.size
    and every at, pair in pairs { pair.input == before[at] and pair.output == after[at] }
}

pub spec fn required_forms(code: [Lexeme], allowed: [Allowance]) -> [Lexeme] {
  required(code, allowed).map(at => form_of(code[at], allowed))
}

// The positions of the tokens that can't be added or removed.
pub spec fn required(code: [Lexeme], allowed: [Allowance]) -> [Int] {
  required_from(code, 0, allowed)
}

pub spec fn required_from(code: [Lexeme], from: Int, allowed: [Allowance]) -> [Int] {
  decreases code.size - from

  claim every at in result { from <= at < code.size }
  claim every j in 0..result.size {
    every i in 0..j { result[i] < result[j] }
  }

  if from >= code.size { return [] }
  later = required_from(code, from + 1, allowed)
  if may_omit(code, from, allowed) { later } else { [from] + later }
}

pub spec fn may_omit(code: [Lexeme], at: Int, allowed: [Allowance]) -> Bool {
  code.get(at) is some(token)
    and (is_free(token.kind, allowed) or is_trailing(token.kind, code, at + 1, allowed))
}

spec fn is_free(kind: Str, allowed: [Allowance]) -> Bool {
  any allowance in allowed { allowance is :optional(named) and named == kind }
}

// This kind is optional before `code[at..]`, because of the first token there, or of a later one
// with only optional tokens of other kinds before it.
pub spec fn is_trailing(kind: Str, code: [Lexeme], at: Int, allowed: [Allowance]) -> Bool {
  decreases code.size - at

  next = code.get(at) else return may_trail(kind, none, allowed)
  is_next_optional = is_free(next.kind, allowed) or is_trailing(next.kind, code, at + 1, allowed)
  may_trail(kind, next.kind, allowed)
    or (next.kind != kind and is_next_optional and is_trailing(kind, code, at + 1, allowed))
}

// `next` is none at the end of the text.
pub spec fn may_trail(kind: Str, next: Str?, allowed: [Allowance]) -> Bool {
  any allowance in allowed {
    (allowance is :optional_before(first, second) and first == kind and next == second)
      or (allowance is :optional_at_end(last) and last == kind and next is none)
  }
}

// Two tokens may replace each other if they have the same form.
pub spec fn form_of(lexeme: Lexeme, allowed: [Allowance]) -> Lexeme {
  normalized(lexeme, allowed, allowed.size)
}

// What the functions among the first `count` allowances make of a token, one after the other.
pub spec fn normalized(lexeme: Lexeme, allowed: [Allowance], count: Int) -> Lexeme {
  allowance = allowed.get(count - 1) else return caseless(lexeme, allowed)
  earlier = normalized(lexeme, allowed, count - 1)
  if allowance is :same_after(normalize) { caseless(normalize(earlier), allowed) } else { earlier }
}

spec fn caseless(lexeme: Lexeme, allowed: [Allowance]) -> Lexeme {
  has_any_case = any allowance in allowed { allowance is :any_case(named) and named == lexeme.kind }
  if has_any_case { Lexeme { ..lexeme, text: unicode.fold_full(lexeme.text) } } else { lexeme }
}

pub spec fn has_function(allowed: [Allowance]) -> Bool {
  any allowance in allowed { allowance is :same_after(_) }
}

// The tokens whose kinds aren't optional anywhere, and can't change case.
pub spec fn untouchable(code: [Lexeme], allowed: [Allowance]) -> [Lexeme] {
  code.filter(token => not is_named(token.kind, allowed))
}

spec fn is_named(kind: Str, allowed: [Allowance]) -> Bool {
  opaque
  any allowance in allowed {
    match allowance {
      :any_case(named) | :optional(named) | :optional_at_end(named) => named == kind
      :optional_before(named, _) => named == kind
      :same_after(_) | :comments_cross(_) | :refusal => false
    }
  }
}
