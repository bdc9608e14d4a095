// Searches for a way to line up two texts' tokens by leaving out only optional ones. Leaving them
// all out isn't enough, since a token that's optional in one text may be required in the other.

part proofs/matching

import ./alignments { Pair }
import ./allowances { Allowance, canonical, essentials }
import ./documents { Lexeme }
import ./staying { find_staying }
import ./token_rules as rules

pub type Outcome =
  // These pair the tokens that are required in both texts.
  | lined_up(List<Pair>)
  // There's no such way. These tokens stay even so, although they're optional in one text.
  | faulty(List<Pair>)

pub fn line_up(input: [Lexeme], output: [Lexeme], allowed: [Allowance]) -> Outcome {
  claim (result is :lined_up(_)) == rules.keeps_tokens(input, output, allowed)
  claim if result is :lined_up(pairs) { rules.pairs_required(pairs, input, output, allowed) }

  before = entries(input, allowed)
  after = entries(output, allowed)
  viable = viable_points(before, after)
  proof viable_lines_up(viable, before, input, after, output, allowed)

  var at = Pair { input: 0, output: 0 }, survivors = List<Pair>()
  if not viable.has(at) { return :faulty(find_staying(before, after)) }
  while at.input < before.size or at.output < after.size {
    invariant viable.has(at) and continues(survivors, at, input, output, allowed)

    if is_optional(before, at.input) and viable.has(Pair { ..at, input: at.input + 1 }) {
      at.input += 1
    } else if is_optional(after, at.output) and viable.has(Pair { ..at, output: at.output + 1 }) {
      at.output += 1
    } else {
      if not is_optional(before, at.input) and not is_optional(after, at.output) {
        survivors.push(at)
      }

      at = Pair { input: at.input + 1, output: at.output + 1 }
    }
  }

  :lined_up(survivors)
}

pub data Entry { kind: Text, form: Lexeme, is_optional: Bool }

fn entries(code: [Lexeme], allowed: [Allowance]) -> List<Entry> {
  claim describe(result, code, allowed)

  required = Set.of(essentials(code, allowed).positions)
  List.filled_by(code.size, at => Entry {
    kind: code[at].kind,
    form: canonical(code[at], allowed),
    is_optional: not required.has(at),
  })
}

// Returns the pairs of positions from which the rest of the texts line up. It works back from their
// ends, so it only visits those.
fn viable_points(before: [Entry], after: [Entry]) -> Set<Pair> {
  claim is_complete(result, before, after)

  var viable = Set<Pair>(), pending: List<Pair> = [Pair { input: before.size, output: after.size }]
  while pending.pop() is some(point) {
    invariant every each in viable { leads_into(viable, each, before, after) }
    invariant every each in pending { leads_into(viable, each, before, after) }
    invariant every each: Pair {
      if leads_into(viable, each, before, after) { viable.has(each) or pending.has(each) }
    }

    if viable.has(point) { continue }
    viable.add(point)
    pending.append(steps_back(point, before, after))
  }

  viable
}

// Returns the points that lead to this one, past an optional token or one that stays.
fn steps_back(point: Pair, before: [Entry], after: [Entry]) -> List<Pair> {
  claim every each: Pair { result.has(each) == is_step(each, point, before, after) }

  was = point.input - 1
  now = point.output - 1
  var points = List<Pair>()
  if is_optional(before, was) { points.push(Pair { ..point, input: was }) }
  if is_optional(after, now) { points.push(Pair { ..point, output: now }) }
  if stays(before, was, after, now) { points.push(Pair { input: was, output: now }) }
  points
}

fn is_optional(tokens: [Entry], at: Int) -> Bool {
  tokens.get(at) is some(token) and token.is_optional
}

pub fn stays(before: [Entry], was: Int, after: [Entry], now: Int) -> Bool {
  first = before.get(was) else return false
  second = after.get(now) else return false
  if first.form != second.form { return false }
  if first.is_optional == second.is_optional { return true }

  // The first of two trailing commas can't pass for the only one.
  if first.is_optional { not has_twin(after, now) } else { not has_twin(before, was) }
}

// Returns whether a token's kind is among the optional tokens that come just after it.
fn has_twin(tokens: [Entry], at: Size) -> Bool {
  claim result == twin_follows(tokens, at)

  for later in at + 1..tokens.size {
    if not tokens[later].is_optional { return false }
    if tokens[later].kind == tokens[at].kind { return true }
  }

  false
}
