// Searches for a way to line up two texts' tokens by leaving out only optional ones. Leaving them
// all out isn't enough, since a token that's optional in one text may be required in the other.

part proofs/matching

import ./alignments { Pair }
import ./allowances { Allowance, canonical, essentials }
import ./documents { Lexeme }
import ./staying { find_staying }
import ./token_rules as rules

pub type Outcome =
  // These pair the tokens that are required in both texts.
  | lined_up(List<Pair>)
  // There's no such way. These tokens stay even so, although they're optional in one text.
  | faulty(List<Pair>)

pub fn line_up(input: [Lexeme], output: [Lexeme], allowed: [Allowance]) -> Outcome {
  claim (result is :lined_up(_)) == rules.keeps_tokens(input, output, allowed)
  claim if result is :lined_up(pairs) { rules.pairs_required(pairs, input, output, allowed) }

  before = comparables(input, allowed)
  after = comparables(output, allowed)
  proof path_lines_up(before, input, 0, after, output, 0, allowed)

  survivors = find_survivors(before, after) else return :faulty(find_staying(before, after))
  :lined_up(survivors)
}

// Pairs the tokens that are required on both sides, or returns none if the sides don't line up.
// They may be parts of their texts.
pub fn find_survivors(before: [Comparable], after: [Comparable]) -> List<Pair>? {
  claim (result is none) == (path(before, 0, after, 0) is none)
  claim if result is some(pairs) { path(before, 0, after, 0) == as_tuples(pairs) }

  viable = viable_points(before, after)
  proof viable_has_path(viable, before, after)

  var at = Pair { input: 0, output: 0 }, survivors = List<Pair>()
  if not viable.has(at) { return none }
  while at.input < before.size or at.output < after.size {
    invariant viable.has(at) and continues(survivors, at, before, after)

    if is_optional(before, at.input) and viable.has(Pair { ..at, input: at.input + 1 }) {
      at.input += 1
    } else if is_optional(after, at.output) and viable.has(Pair { ..at, output: at.output + 1 }) {
      at.output += 1
    } else {
      if not is_optional(before, at.input) and not is_optional(after, at.output) {
        survivors.push(at)
      }

      at = Pair { input: at.input + 1, output: at.output + 1 }
    }
  }

  survivors
}

// A token, with all that depends on where it stands in its text. It's doubled if it's the first of
// two trailing tokens of a kind, as in `[a,,]`.
pub data Comparable { form: Lexeme, is_optional: Bool, is_doubled: Bool }

pub fn comparables(code: [Lexeme], allowed: [Allowance]) -> List<Comparable> {
  claim describe(result, code, allowed)

  required = Set.of(essentials(code, allowed).positions)
  optional = List.filled_by(code.size, at => not required.has(at))
  List.filled_by(code.size, at => Comparable {
    form: canonical(code[at], allowed),
    is_optional: optional[at],
    is_doubled: not optional[at] and has_twin(code, optional, at),
  })
}

// Returns the pairs of positions from which the rest of the texts line up. It works back from their
// ends, so it only visits those.
fn viable_points(before: [Comparable], after: [Comparable]) -> Set<Pair> {
  claim is_complete(result, before, after)

  var viable = Set<Pair>(), pending: List<Pair> = [Pair { input: before.size, output: after.size }]
  while pending.pop() is some(point) {
    invariant every each in viable { leads_into(viable, each, before, after) }
    invariant every each in pending { leads_into(viable, each, before, after) }
    invariant every each: Pair {
      if leads_into(viable, each, before, after) { viable.has(each) or pending.has(each) }
    }

    if viable.has(point) { continue }
    viable.add(point)
    pending.append(steps_back(point, before, after))
  }

  viable
}

// Returns the points that lead to this one, past an optional token or one that stays.
fn steps_back(point: Pair, before: [Comparable], after: [Comparable]) -> List<Pair> {
  claim every each: Pair { result.has(each) == is_step(each, point, before, after) }

  was = point.input - 1
  now = point.output - 1
  var points = List<Pair>()
  if is_optional(before, was) { points.push(Pair { ..point, input: was }) }
  if is_optional(after, now) { points.push(Pair { ..point, output: now }) }
  if stays(before, was, after, now) { points.push(Pair { input: was, output: now }) }
  points
}

fn is_optional(tokens: [Comparable], at: Int) -> Bool {
  tokens.get(at) is some(token) and token.is_optional
}

pub fn stays(before: [Comparable], was: Int, after: [Comparable], now: Int) -> Bool {
  first = before.get(was) else return false
  second = after.get(now) else return false
  if first.form != second.form { return false }

  // The first of two trailing commas can't pass for the only one.
  not (first.is_doubled and second.is_optional) and not (second.is_doubled and first.is_optional)
}

// Returns whether a token's kind is among the optional tokens that come just after it.
fn has_twin(code: [Lexeme], optional: [Bool], at: Size) -> Bool {
  claim result == twin_follows(code, optional, at)

  for later in at + 1..code.size {
    if not optional[later] { return false }
    if code[later].kind == code[at].kind { return true }
  }

  false
}
