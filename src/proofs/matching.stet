part of matching

spec fn describe(tokens: [Entry], code: [Lexeme], allowed: [Allowance]) -> Bool {
  tokens.size == code.size and every at, token in tokens {
    token.kind == code[at].kind
      and token.form == rules.form_of(code[at], allowed)
      and token.is_optional == rules.may_omit(code, at, allowed)
  }
}

spec fn twin_follows(tokens: [Entry], at: Int) -> Bool {
  tokens.get(at) is some(token) and any twin in at + 1..tokens.size {
    tokens[twin].kind == token.kind and every each in at + 1..=twin { tokens[each].is_optional }
  }
}

spec fn is_step(from: Pair, to: Pair, before: [Entry], after: [Entry]) -> Bool {
  match (to.input - from.input, to.output - from.output) {
    (1, 0) => is_optional(before, from.input)
    (0, 1) => is_optional(after, from.output)
    (1, 1) => stays(before, from.input, after, from.output)
    else => false
  }
}

// The point is the end of both texts, or is one step from a viable point.
spec fn leads_into(viable: Set<Pair>, point: Pair, before: [Entry], after: [Entry]) -> Bool {
  (point.input == before.size and point.output == after.size)
    or any next in viable { is_step(point, next, before, after) }
}

spec fn is_complete(viable: Set<Pair>, before: [Entry], after: [Entry]) -> Bool {
  every point: Pair {
    viable.has(point) == leads_into(viable, point, before, after)
  }
}

spec fn rest_from(
  point: Pair,
  input: [Lexeme],
  output: [Lexeme],
  allowed: [Allowance],
) -> [(Int, Int)]? {
  rules.lined_up(input, point.input, output, point.output, allowed)
}

// The texts line up as these pairs, and then those from this point on.
spec fn continues(
  pairs: [Pair],
  point: Pair,
  input: [Lexeme],
  output: [Lexeme],
  allowed: [Allowance],
) -> Bool {
  rules.lined_up(input, 0, output, 0, allowed) is some(whole)
    and rest_from(point, input, output, allowed) is some(rest)
    and whole == pairs.map(pair => (Int(pair.input), Int(pair.output))) + rest
}

proof fn viable_lines_up(
  viable: Set<Pair>,
  before: List<Entry>,
  input: [Lexeme],
  after: List<Entry>,
  output: [Lexeme],
  allowed: [Allowance],
) {
  require describe(before, input, allowed), describe(after, output, allowed)
  require is_complete(viable, before, after)

  claim every point: Pair {
    viable.has(point) == (rest_from(point, input, output, allowed) is not none)
  } by {
    point_lines_up(point, viable, before, input, after, output, allowed)
  }
}

proof fn point_lines_up(
  point: Pair,
  viable: Set<Pair>,
  before: List<Entry>,
  input: [Lexeme],
  after: List<Entry>,
  output: [Lexeme],
  allowed: [Allowance],
) {
  require describe(before, input, allowed), describe(after, output, allowed)
  require is_complete(viable, before, after)
  decreases max(before.size - point.input, 0) + max(after.size - point.output, 0)

  claim viable.has(point) == (rest_from(point, input, output, allowed) is not none)

  Pair { input: was, output: now } = point
  prove stays(before, was, after, now) == rules.stays(input, was, output, now, allowed)
  if was < before.size {
    point_lines_up(Pair { ..point, input: was + 1 }, viable, before, input, after, output, allowed)
  }

  if now < after.size {
    point_lines_up(Pair { ..point, output: now + 1 }, viable, before, input, after, output, allowed)
  }

  if was < before.size and now < after.size {
    next = Pair { input: was + 1, output: now + 1 }
    point_lines_up(next, viable, before, input, after, output, allowed)
  }
}
