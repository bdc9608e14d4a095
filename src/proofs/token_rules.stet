part of token_rules

// Texts with the same required tokens line up by pairing those in order.
pub proof fn same_forms_line_up(
  input: [Lexeme],
  was: Int,
  output: [Lexeme],
  now: Int,
  allowed: [Allowance],
) {
  require 0 <= was <= input.size, 0 <= now <= output.size
  decreases input.size - was + output.size - now

  spec before = required_from(input, was, allowed)
  spec after = required_from(output, now, allowed)
  spec is_same = before.size == after.size and every at, position in before {
    form_of(input[position], allowed) == form_of(output[after[at]], allowed)
  }

  claim if is_same {
    lined_up(input, was, output, now, allowed) is some(pairs)
      and pairs.size == before.size
      and every at, pair in pairs { pair == (before[at], after[at]) }
  }

  if may_omit(input, was, allowed) {
    same_forms_line_up(input, was + 1, output, now, allowed)
  } else if may_omit(output, now, allowed) {
    same_forms_line_up(input, was, output, now + 1, allowed)
  } else if was < input.size and now < output.size {
    same_forms_line_up(input, was + 1, output, now + 1, allowed)
  }
}

// Lining up two texts can't leave out an untouchable token, or match it with any other.
pub proof fn untouchable_stays(
  input: [Lexeme],
  was: Int,
  output: [Lexeme],
  now: Int,
  allowed: [Allowance],
) {
  require not has_function(allowed), 0 <= was <= input.size, 0 <= now <= output.size
  decreases input.size - was + output.size - now

  claim if lined_up(input, was, output, now, allowed) is not none {
    untouchable(input[was..], allowed) == untouchable(output[now..], allowed)
  }

  if was < input.size {
    untouchable_stays(input, was + 1, output, now, allowed)
    only_case_changes(input[was], allowed, allowed.size)
    trailing_is_named(input[was].kind, input, was + 1, allowed)
  }

  if now < output.size {
    untouchable_stays(input, was, output, now + 1, allowed)
    only_case_changes(output[now], allowed, allowed.size)
  }

  if was < input.size and now < output.size {
    untouchable_stays(input, was + 1, output, now + 1, allowed)
  }
}

proof fn only_case_changes(lexeme: Lexeme, allowed: [Allowance], count: Int) {
  require not has_function(allowed)

  claim normalized(lexeme, allowed, count).kind == lexeme.kind
  claim is_named(lexeme.kind, allowed) or normalized(lexeme, allowed, count) == lexeme
}

proof fn trailing_is_named(kind: Str, code: [Lexeme], at: Int, allowed: [Allowance]) {
  decreases code.size - at

  claim if is_trailing(kind, code, at, allowed) { is_named(kind, allowed) }

  if 0 <= at < code.size { trailing_is_named(kind, code, at + 1, allowed) }
}
