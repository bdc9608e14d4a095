// Compares the tokens of a pass in which the formatter may have sorted entries.

import ./allowances { Allowance, canonical, essentials }
import ./documents { Document, Lexeme }
import ./likeness { Texts }
import ./matching { comparables, find_survivors }
import ./outlines { Outline, outline }
import ./runs { Run, divide }
import ./sorting { sortings }
import ./token_changes { Comparison, compare_part, whole }
import ./token_rules { keeps_amounts, keeps_tokens, may_sort, pairs_required }

// The runs whose order has changed, with the outer ones first.
pub data Reordering { runs: List<Run>, input: Outline, output: Outline }

pub data Changes { tokens: Comparison, reordering: Reordering? = none }

pub fn compare(
  input: Document,
  output: Document,
  allowed: [Allowance],
  brackets: [(Text, Text)],
) -> Changes {
  spec is_clean = result.tokens.sightings.is_empty()
  spec is_in_order = keeps_tokens(input.code, output.code, allowed)

  // Sorting makes no difference unless it's allowed, and the pass would have had a token fault.
  claim if not may_sort(allowed) or is_in_order {
    result.reordering is none and result.tokens == token_changes.compare(input, output, allowed)
  }

  claim if result.reordering is none { is_clean == is_in_order }
  claim if is_in_order {
    pairs_required(result.tokens.survivors, input.code, output.code, allowed)
      and result.tokens.lookalikes.is_empty()
  }

  // No reordering hides a token that's lost, repeated or changed.
  claim if is_clean and not is_in_order { keeps_amounts(input.code, output.code, allowed) }

  compare_entries(input, output, allowed, brackets)
    else Changes { tokens: token_changes.compare(input, output, allowed) }
}

// Returns none if the pass is to be judged as if nothing could be sorted.
fn compare_entries(
  input: Document,
  output: Document,
  allowed: [Allowance],
  brackets: [(Text, Text)],
) -> Changes? {
  claim if result is not none {
    may_sort(allowed) and not keeps_tokens(input.code, output.code, allowed)
  }

  claim if result is some(changes) and changes.tokens.sightings.is_empty() {
    changes.reordering is not none and keeps_amounts(input.code, output.code, allowed)
  }

  rules = sortings(allowed)
  if rules.is_empty() { return none }

  before = comparables(input.code, allowed)
  after = comparables(output.code, allowed)
  proof matching.path_lines_up(before, input.code, 0, after, output.code, 0, allowed)
  if find_survivors(before, after) is not none { return none }

  was = try outline(input.code, brackets, rules)
  now = try outline(output.code, brackets, rules)
  changes = compare_parts(input, output, Texts(before, was, after, now), allowed)
  if not changes.tokens.sightings.is_empty() { return changes }

  // Dividing the texts isn't proved, so it's never left to that alone to make a pass clean.
  is_excused = changes.reordering is not none
    and has_enough(input.code, output.code, allowed)
    and has_enough(output.code, input.code, allowed)
  if is_excused { changes } else { none }
}

fn compare_parts(input: Document, output: Document, texts: Texts, allowed: [Allowance]) -> Changes {
  division = divide(texts, whole(input, output))
  var tokens = Comparison { survivors: [], sightings: [] }
  for part in division.parts.sorted_by(each => each.input.start) {
    found = compare_part(input, texts.input.tokens, output, texts.output.tokens, part, allowed)
    tokens.survivors.append(found.survivors)
    tokens.lookalikes.append(found.lookalikes)
    tokens.sightings.append(found.sightings)
  }

  tokens.survivors.sort_by_int(pair => pair.output)
  reordered = division.runs.filter(run => run.is_reordered())
  if reordered.is_empty() { return Changes { tokens } }
  Changes {
    tokens,
    reordering: Reordering {
      runs: reordered,
      input: texts.input.outline,
      output: texts.output.outline,
    },
  }
}

fn has_enough(code: [Lexeme], other: [Lexeme], allowed: [Allowance]) -> Bool {
  claim if result { token_rules.has_enough(code, other, allowed) }

  includes(code.map(token => canonical(token, allowed)), essentials(other, allowed).forms)
}

fn includes(present: [Lexeme], needed: [Lexeme]) -> Bool {
  claim if result {
    every form in needed { needed.count_of(form) <= present.count_of(form) }
  }

  available = amounts(present)
  amounts(needed).all((form, amount) => amount <= (available.get(form) else 0))
}

fn amounts(forms: [Lexeme]) -> Map<Lexeme, Int> {
  claim every form: Lexeme { (result.get(form) else 0) == forms.count_of(form) }

  var found = Map<Lexeme, Int>()
  for at, each in forms {
    invariant every form: Lexeme { (found.get(form) else 0) == forms[..at].count_of(form) }

    found.increment(each)
  }

  found
}
