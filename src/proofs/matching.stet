part of matching

spec fn describe(tokens: [Comparable], code: [Lexeme], allowed: [Allowance]) -> Bool {
  tokens.size == code.size and every at, token in tokens {
    token.form == rules.form_of(code[at], allowed)
      and token.is_optional == rules.may_omit(code, at, allowed)
      and token.is_doubled == rules.is_doubled(code, at, allowed)
  }
}

spec fn twin_follows(code: [Lexeme], optional: [Bool], at: Int) -> Bool {
  code.get(at) is some(token) and any twin in at + 1..code.size {
    code[twin].kind == token.kind and every each in at + 1..=twin { optional.get(each) == true }
  }
}

spec fn is_step(from: Pair, to: Pair, before: [Comparable], after: [Comparable]) -> Bool {
  match (to.input - from.input, to.output - from.output) {
    (1, 0) => is_optional(before, from.input)
    (0, 1) => is_optional(after, from.output)
    (1, 1) => stays(before, from.input, after, from.output)
    else => false
  }
}

// The point is the end of both texts, or is one step from a viable point.
spec fn leads_into(
  viable: Set<Pair>,
  point: Pair,
  before: [Comparable],
  after: [Comparable],
) -> Bool {
  (point.input == before.size and point.output == after.size)
    or any next in viable { is_step(point, next, before, after) }
}

spec fn is_complete(viable: Set<Pair>, before: [Comparable], after: [Comparable]) -> Bool {
  every point: Pair {
    viable.has(point) == leads_into(viable, point, before, after)
  }
}

// This is `rules.lined_up`, for tokens that have been taken out of their texts.
spec fn path(before: [Comparable], was: Int, after: [Comparable], now: Int) -> [(Int, Int)]? {
  decreases max(before.size - was, 0) + max(after.size - now, 0)

  if was == before.size and now == after.size { return [] }
  if may_omit(before, was) and path(before, was + 1, after, now) is some(rest) { return rest }
  if may_omit(after, now) and path(before, was, after, now + 1) is some(rest) { return rest }
  if not may_stay(before, was, after, now) { return none }
  later = try path(before, was + 1, after, now + 1)
  if may_omit(before, was) or may_omit(after, now) { later } else { [(was, now)] + later }
}

spec fn may_omit(tokens: [Comparable], at: Int) -> Bool {
  tokens.get(at) is some(token) and token.is_optional
}

spec fn may_stay(before: [Comparable], was: Int, after: [Comparable], now: Int) -> Bool {
  before.get(was) is some(first)
    and after.get(now) is some(second)
    and first.form == second.form
    and not (first.is_doubled and second.is_optional)
    and not (second.is_doubled and first.is_optional)
}

spec fn as_tuples(pairs: [Pair]) -> [(Int, Int)] {
  pairs.map(pair => (Int(pair.input), Int(pair.output)))
}

// The tokens line up as these pairs, and then those from this point on.
spec fn continues(pairs: [Pair], point: Pair, before: [Comparable], after: [Comparable]) -> Bool {
  path(before, 0, after, 0) is some(whole)
    and path(before, point.input, after, point.output) is some(rest)
    and whole == as_tuples(pairs) + rest
}

pub proof fn path_lines_up(
  before: [Comparable],
  input: [Lexeme],
  was: Int,
  after: [Comparable],
  output: [Lexeme],
  now: Int,
  allowed: [Allowance],
) {
  require describe(before, input, allowed), describe(after, output, allowed)
  decreases max(before.size - was, 0) + max(after.size - now, 0)

  claim path(before, was, after, now) == rules.lined_up(input, was, output, now, allowed)

  if was < before.size {
    path_lines_up(before, input, was + 1, after, output, now, allowed)
  }

  if now < after.size {
    path_lines_up(before, input, was, after, output, now + 1, allowed)
  }

  if was < before.size and now < after.size {
    path_lines_up(before, input, was + 1, after, output, now + 1, allowed)
  }
}

proof fn viable_has_path(viable: Set<Pair>, before: List<Comparable>, after: List<Comparable>) {
  require is_complete(viable, before, after)

  claim every point: Pair {
    viable.has(point) == (path(before, point.input, after, point.output) is not none)
  } by {
    point_has_path(point, viable, before, after)
  }
}

proof fn point_has_path(
  point: Pair,
  viable: Set<Pair>,
  before: List<Comparable>,
  after: List<Comparable>,
) {
  require is_complete(viable, before, after)
  decreases max(before.size - point.input, 0) + max(after.size - point.output, 0)

  claim viable.has(point) == (path(before, point.input, after, point.output) is not none)

  Pair { input: was, output: now } = point
  if was < before.size {
    point_has_path(Pair { ..point, input: was + 1 }, viable, before, after)
  }

  if now < after.size {
    point_has_path(Pair { ..point, output: now + 1 }, viable, before, after)
  }

  if was < before.size and now < after.size {
    point_has_path(Pair { input: was + 1, output: now + 1 }, viable, before, after)
  }
}
