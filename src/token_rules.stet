// What the README lets a formatter do to tokens, for claims to use. It calls none of the code that
// it judges, so that one slip can't change both.

part proofs/token_rules

import unicode
import ./alignments { Pair }
import ./allowances { Allowance }
import ./documents { Lexeme }

// Two texts have the same tokens, apart from the changes that are allowed.
pub spec fn keeps_tokens(input: [Lexeme], output: [Lexeme], allowed: [Allowance]) -> Bool {
  lined_up(input, 0, output, 0, allowed) is not none
}

pub spec fn may_sort(allowed: [Allowance]) -> Bool {
  any allowance in allowed { allowance is :any_order(_, _, _) }
}

// Whatever their order, each text has a token at least as often as it's required in the other.
pub spec fn keeps_amounts(input: [Lexeme], output: [Lexeme], allowed: [Allowance]) -> Bool {
  has_enough(input, output, allowed) and has_enough(output, input, allowed)
}

pub spec fn has_enough(code: [Lexeme], other: [Lexeme], allowed: [Allowance]) -> Bool {
  needed = required_forms(other, allowed)
  present = code.map(token => form_of(token, allowed))
  every form in needed { needed.count_of(form) <= present.count_of(form) }
}

// These pair the tokens that are required in both texts.
pub spec fn pairs_required(
  pairs: [Pair],
  input: [Lexeme],
  output: [Lexeme],
  allowed: [Allowance],
) -> Bool {
  lined_up(input, 0, output, 0, allowed) is some(expected)
    and pairs.size == expected.size
    and every at, pair in pairs {
      pair.input == expected[at].0 and pair.output == expected[at].1
    }
}

// `input[was..]` and `output[now..]` line up if leaving out some of their optional tokens makes
// them the same. This gives the positions of the tokens that are then required in both.
pub spec fn lined_up(
  input: [Lexeme],
  was: Int,
  output: [Lexeme],
  now: Int,
  allowed: [Allowance],
) -> [(Int, Int)]? {
  decreases max(input.size - was, 0) + max(output.size - now, 0)

  claim if result is some(pairs) {
    every pair in pairs {
      0 <= was <= pair.0 < input.size and now <= pair.1 < output.size
    }
  }

  claim if result is some(pairs) {
    every j in 0..pairs.size {
      every i in 0..j { pairs[i].0 < pairs[j].0 and pairs[i].1 < pairs[j].1 }
    }
  }

  if was == input.size and now == output.size { return [] }
  if may_omit(input, was, allowed)
      and lined_up(input, was + 1, output, now, allowed) is some(rest) {
    return rest
  }

  if may_omit(output, now, allowed)
      and lined_up(input, was, output, now + 1, allowed) is some(rest) {
    return rest
  }

  if not stays(input, was, output, now, allowed) { return none }
  later = try lined_up(input, was + 1, output, now + 1, allowed)
  is_optional = may_omit(input, was, allowed) or may_omit(output, now, allowed)
  if is_optional { later } else { [(was, now)] + later }
}

// These two can be the same token.
pub spec fn stays(
  input: [Lexeme],
  was: Int,
  output: [Lexeme],
  now: Int,
  allowed: [Allowance],
) -> Bool {
  input.get(was) is some(before)
    and output.get(now) is some(after)
    and form_of(before, allowed) == form_of(after, allowed)
    and not (is_doubled(input, was, allowed) and may_omit(output, now, allowed))
    and not (is_doubled(output, now, allowed) and may_omit(input, was, allowed))
}

// This is the first of two trailing tokens of a kind, as in `[a,,]`. If it could pass for the only
// one, a formatter could add a second trailing comma unseen.
pub spec fn is_doubled(code: [Lexeme], at: Int, allowed: [Allowance]) -> Bool {
  code.get(at) is some(token)
    and not may_omit(code, at, allowed)
    and any twin in at + 1..code.size {
      code[twin].kind == token.kind
        and every each in at + 1..=twin { may_omit(code, each, allowed) }
    }
}

pub spec fn required_forms(code: [Lexeme], allowed: [Allowance]) -> [Lexeme] {
  required(code, allowed).map(at => form_of(code[at], allowed))
}

// The positions of the tokens that can't be added or removed.
pub spec fn required(code: [Lexeme], allowed: [Allowance]) -> [Int] {
  required_from(code, 0, allowed)
}

pub spec fn required_from(code: [Lexeme], from: Int, allowed: [Allowance]) -> [Int] {
  decreases code.size - from

  claim every at in result { from <= at < code.size }
  claim every at in from..code.size { result.has(at) == not may_omit(code, at, allowed) }
  claim every j in 0..result.size {
    every i in 0..j { result[i] < result[j] }
  }

  if from >= code.size { return [] }
  later = required_from(code, from + 1, allowed)
  if may_omit(code, from, allowed) { later } else { [from] + later }
}

pub spec fn may_omit(code: [Lexeme], at: Int, allowed: [Allowance]) -> Bool {
  code.get(at) is some(token)
    and (is_free(token.kind, allowed) or is_trailing(token.kind, code, at + 1, allowed))
}

spec fn is_free(kind: Str, allowed: [Allowance]) -> Bool {
  any allowance in allowed { allowance is :optional(named) and named == kind }
}

// This kind is optional before `code[at..]`, because of the first token there, or of a later one
// with only optional tokens of other kinds before it.
pub spec fn is_trailing(kind: Str, code: [Lexeme], at: Int, allowed: [Allowance]) -> Bool {
  decreases code.size - at

  next = code.get(at) else return may_trail(kind, none, allowed)
  is_next_optional = is_free(next.kind, allowed) or is_trailing(next.kind, code, at + 1, allowed)
  may_trail(kind, next.kind, allowed)
    or (next.kind != kind and is_next_optional and is_trailing(kind, code, at + 1, allowed))
}

// `next` is none at the end of the text.
pub spec fn may_trail(kind: Str, next: Str?, allowed: [Allowance]) -> Bool {
  any allowance in allowed {
    (allowance is :optional_before(first, second) and first == kind and next == second)
      or (allowance is :optional_at_end(last) and last == kind and next is none)
  }
}

// Two tokens may replace each other if they have the same form.
pub spec fn form_of(lexeme: Lexeme, allowed: [Allowance]) -> Lexeme {
  normalized(lexeme, allowed, allowed.size)
}

// What the functions among the first `count` allowances make of a token, one after the other.
pub spec fn normalized(lexeme: Lexeme, allowed: [Allowance], count: Int) -> Lexeme {
  allowance = allowed.get(count - 1) else return caseless(lexeme, allowed)
  earlier = normalized(lexeme, allowed, count - 1)
  if allowance is :same_after(normalize) { caseless(normalize(earlier), allowed) } else { earlier }
}

spec fn caseless(lexeme: Lexeme, allowed: [Allowance]) -> Lexeme {
  has_any_case = any allowance in allowed { allowance is :any_case(named) and named == lexeme.kind }
  if has_any_case { Lexeme { ..lexeme, text: unicode.fold_full(lexeme.text) } } else { lexeme }
}

pub spec fn has_function(allowed: [Allowance]) -> Bool {
  any allowance in allowed { allowance is :same_after(_) }
}

// The tokens whose kinds aren't optional anywhere, and can't change case.
pub spec fn untouchable(code: [Lexeme], allowed: [Allowance]) -> [Lexeme] {
  code.filter(token => not is_named(token.kind, allowed))
}

spec fn is_named(kind: Str, allowed: [Allowance]) -> Bool {
  opaque
  any allowance in allowed {
    match allowance {
      :any_case(named) | :optional(named) | :optional_at_end(named) => named == kind
      :optional_before(named, _) => named == kind
      :same_after(_) | :comments_cross(_) | :any_order(_, _, _) | :refusal => false
    }
  }
}
