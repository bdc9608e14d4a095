part of token_rules

// Applying the allowances leaves the untouchable tokens as they were.
pub proof fn untouchable_is_required(code: [Lexeme], allowed: [Allowance], from: Int) {
  require not has_function(allowed), 0 <= from <= code.size
  decreases code.size - from

  claim untouchable(
    required_from(code, from, allowed).map(at => form_of(code[at], allowed)),
    allowed,
  ) == untouchable(code[from..], allowed)

  if from < code.size {
    untouchable_is_required(code, allowed, from + 1)
    only_case_changes(code[from], allowed, allowed.size)
    trailing_is_named(code[from].kind, code, from + 1, allowed)
  }
}

proof fn only_case_changes(lexeme: Lexeme, allowed: [Allowance], count: Int) {
  require not has_function(allowed)

  claim normalized(lexeme, allowed, count).kind == lexeme.kind
  claim is_named(lexeme.kind, allowed) or normalized(lexeme, allowed, count) == lexeme
}

proof fn trailing_is_named(kind: Str, code: [Lexeme], at: Int, allowed: [Allowance]) {
  decreases code.size - at

  claim if is_trailing(kind, code, at, allowed) { is_named(kind, allowed) }

  if 0 <= at < code.size { trailing_is_named(kind, code, at + 1, allowed) }
}
