// The changes that the user lets her formatter make.

import unicode
import ./documents { Lexeme }
import ./token_rules as rules

// Each Text is a kind of token, as the tokenizer names it. None of these lets a comment be lost or
// repeated.
pub type Allowance =
  // Tokens of this kind may change case, as SQL's keywords do.
  | any_case(Text)
  // A token or a comment may become any other for which this function gives the same result.
  // Kinds that may have any case are passed to it in lower case.
  | same_after(fn(Lexeme) -> Lexeme)
  // Tokens of this kind may be added or removed anywhere.
  | optional(Text)
  // The first kind may be added or removed just before the second, as a trailing comma is.
  | optional_before(Text, Text)
  // This kind may be added or removed as the text's last token.
  | optional_at_end(Text)
  // A comment may move past tokens of this kind.
  | comments_cross(Text)
  // Neighboring entries that each begin with a kind in `starts` may be put in any order. They're
  // divided by `separator`, directly within this opening bracket, or with none, at the top level.
  | any_order(starts: List<Text>, separator: Text, within: Text?)
  // The formatter may fail on a disturbed sample, though not on its own output.
  | refusal

// Returns the form in which a token is compared.
pub fn canonical(lexeme: Lexeme, allowed: [Allowance]) -> Lexeme {
  claim result == rules.form_of(lexeme, allowed)
  claim if allowed.is_empty() { result == lexeme }

  // Case is folded again after each function, since it may have changed the token's kind.
  var form = fold_case(lexeme, allowed)
  for at, allowance in allowed {
    invariant form == rules.normalized(lexeme, allowed, at)

    if allowance is :same_after(normalize) { form = fold_case(normalize(form), allowed) }
  }

  form
}

fn fold_case(lexeme: Lexeme, allowed: [Allowance]) -> Lexeme {
  if allowed.any(allowance => allowance is :any_case(kind) and kind == lexeme.kind) {
    Lexeme { kind: lexeme.kind, text: unicode.fold_full(lexeme.text) }
  } else {
    lexeme
  }
}

// Returns the kinds that may be added or removed just before a token of the kind `next`, or with
// none, at the end of the text.
fn optional_before(next: Str?, allowed: [Allowance]) -> List<Text> {
  claim every kind: Text { result.has(kind) == rules.may_trail(kind, next, allowed) }

  allowed.filter_map(allowance => match allowance {
    :optional_before(kind, follower) if next == follower => kind
    :optional_at_end(kind) if next is none => kind
    else => none
  })
}

// The tokens that have to survive, in their canonical forms, and the position of each in the code.
pub data Essentials { forms: List<Lexeme> = [], positions: List<Size> = [] }

pub fn essentials(code: [Lexeme], allowed: [Allowance]) -> Essentials {
  claim result.positions == rules.required(code, allowed)
  claim result.forms == rules.required_forms(code, allowed)
  claim if allowed.is_empty() { result.forms == code }

  // `trailing` has the kinds that are optional here, because of what follows.
  var found = Essentials {}, trailing = optional_before(none, allowed)
  for at, lexeme in reverse code {
    invariant every kind: Text {
      trailing.has(kind) == rules.is_trailing(kind, code, at, allowed)
    }

    invariant found.positions.reversed() == rules.required_from(code, at, allowed)
    invariant found.forms == found.positions.map(each => rules.form_of(code[each], allowed))

    is_optional = allowed.any(allowance => allowance is :optional(kind) and kind == lexeme.kind)
    if is_optional or trailing.has(lexeme.kind) {
      // Other optional tokens, such as a line break, may stand between a trailing comma and its
      // bracket. A second comma may not.
      trailing.retain(kind => kind != lexeme.kind)
    } else {
      trailing.clear()
      found.forms.push(canonical(lexeme, allowed))
      found.positions.push(at)
    }

    trailing.append(optional_before(lexeme.kind, allowed))
  }

  found.forms.reverse()
  found.positions.reverse()
  found
}
