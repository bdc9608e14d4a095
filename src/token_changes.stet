// Lines up the meaningful tokens of a formatter's input and output, and finds what changed.

import ./alignments { Hunk, Pair, align }
import ./allowances { Allowance, Essentials, canonical, essentials }
import ./documents { Document, Lexeme, Span }
import ./faults { Fault, Sighting, quoted }
import ./lookalikes { Lookalike, find_lookalikes }
import ./matching { Comparable }
import ./staying { find_staying }
import ./token_rules {
  has_function, keeps_tokens, pairs_required, untouchable, untouchable_stays, same_forms_line_up,
}

// `survivors` has the tokens that are in both texts, apart from optional ones, in the output's
// order. `lookalikes` has those of them whose pairing is only a guess.
pub data Comparison {
  survivors: List<Pair>,
  lookalikes: List<Lookalike> = [],
  sightings: List<Sighting>,
}

pub fn compare(input: Document, output: Document, allowed: [Allowance]) -> Comparison {
  claim result.sightings.is_empty() == keeps_tokens(input.code, output.code, allowed)
  claim if result.sightings.is_empty() {
    pairs_required(result.survivors, input.code, output.code, allowed)
      and result.lookalikes.is_empty()
  }

  // With nothing allowed, no change to any token goes unreported.
  claim if allowed.is_empty() { result.sightings.is_empty() == (input.code == output.code) }

  // Only the user's own function can excuse losing, adding, changing or reordering the tokens whose
  // kinds she hasn't made optional or given any case.
  claim if result.sightings.is_empty() and not has_function(allowed) {
    untouchable(input.code, allowed) == untouchable(output.code, allowed)
  } by {
    untouchable_stays(input.code, 0, output.code, 0, allowed)
  }

  before = essentials(input.code, allowed)
  after = essentials(output.code, allowed)
  proof same_forms_line_up(input.code, 0, output.code, 0, allowed)

  // Most passes have the same required tokens, and need no search.
  part = whole(input, output)
  if before.forms == after.forms { return differences(input, before, output, after, part) }
  match matching.line_up(input.code, output.code, allowed) {
    :lined_up(survivors) => Comparison { survivors, sightings: [] }
    :faulty(staying) => list_faults(input, before, output, after, part, staying, allowed)
  }
}

pub fn whole(input: Document, output: Document) -> Hunk {
  Hunk.between(
    Pair { input: 0, output: 0 },
    Pair { input: input.code.size, output: output.code.size },
  )
}

// Compares a part of the input with a part of the output. `all_before` and `all_after` have the
// whole texts' tokens, since those decide what's optional.
pub fn compare_part(
  input: Document,
  all_before: [Comparable],
  output: Document,
  all_after: [Comparable],
  part: Hunk,
  allowed: [Allowance],
) -> Comparison {
  was = all_before[part.input.start..part.input.end]
  now = all_after[part.output.start..part.output.end]
  if matching.find_survivors(was, now) is some(pairs) {
    return Comparison { survivors: pairs.map(pair => part.locate(pair)), sightings: [] }
  }

  before = required_in(all_before, part.input)
  after = required_in(all_after, part.output)
  staying = find_staying(was, now).map(pair => part.locate(pair))
  list_faults(input, before, output, after, part, staying, allowed)
}

fn required_in(tokens: [Comparable], part: Span) -> Essentials {
  positions = part.positions().filter(at => not tokens[at].is_optional)
  Essentials { forms: positions.map(at => tokens[at].form), positions }
}

fn list_faults(
  input: Document,
  before: Essentials,
  output: Document,
  after: Essentials,
  part: Hunk,
  staying: [Pair],
  allowed: [Allowance],
) -> Comparison {
  if staying.is_empty() { return differences(input, before, output, after, part) }

  // A token that stays is compared along with the required ones.
  was = including(before, staying.map(pair => pair.input), input.code, allowed)
  now = including(after, staying.map(pair => pair.output), output.code, allowed)

  // Finding those isn't proved, so it's never left to them to make a faulty pass clean.
  if was.forms == now.forms { return differences(input, before, output, after, part) }
  var found = differences(input, was, output, now, part)
  found.survivors.retain(pair => are_required(pair, before, after))
  found.lookalikes.retain(each => are_required(each.pair, before, after))
  found
}

fn are_required(pair: Pair, before: Essentials, after: Essentials) -> Bool {
  has(before, pair.input) and has(after, pair.output)
}

fn has(tokens: Essentials, position: Size) -> Bool {
  tokens.positions.get(tokens.positions.partition_point(at => at < position)) == position
}

fn including(tokens: Essentials, more: [Size], code: [Lexeme], allowed: [Allowance]) -> Essentials {
  var positions = (tokens.positions + more).sorted()
  positions.dedup()
  Essentials { forms: positions.map(at => canonical(code[at], allowed)), positions }
}

fn differences(
  input: Document,
  before: Essentials,
  output: Document,
  after: Essentials,
  part: Hunk,
) -> Comparison {
  alignment = align(before.forms, after.forms)
  survivors = alignment.pairs.map(pair => {
    Pair { input: before.positions[pair.input], output: after.positions[pair.output] }
  })

  sightings = alignment.hunks.map(hunk => {
    removed = span_in_code(hunk.input, before.positions, part.input.end)
    added = span_in_code(hunk.output, after.positions, part.output.end)
    describe(input, removed, output, added)
  })

  if sightings.is_empty() { return Comparison { survivors, sightings } }
  lookalikes = find_lookalikes(alignment.pairs, before, after, part)
  Comparison { survivors, lookalikes, sightings }
}

// Converts a run of essential tokens to a run of all the meaningful ones.
fn span_in_code(run: Span, positions: [Size], part_end: Size) -> Span {
  start = if run.start == positions.size { part_end } else { positions[run.start] }
  Span { start, end: if run.start == run.end { start } else { positions[run.end - 1] + 1 } }
}

fn describe(input: Document, removed: Span, output: Document, added: Span) -> Sighting {
  was = spell(input.code[removed.start..removed.end])
  now = spell(output.code[added.start..added.end])
  (fault, sides, detail) = if removed.start == removed.end {
    (Fault.token_added, output.sides_around(added.start, added.end), "{now} is new")
  } else if added.start == added.end {
    (Fault.token_lost, input.sides_around(removed.start, removed.end), "{was} is gone")
  } else {
    how = if was == now { "is now tokenized differently" } else { "became {now}" }
    (Fault.token_changed, input.sides_around(removed.start, removed.end), "{was} {how}")
  }

  input_offset = input.offset_of(removed.start)
  Sighting { fault, sides, detail, input_offset, output_offset: output.offset_of(added.start) }
}

const tokens_spelled = 3

fn spell(run: [Lexeme]) -> Text {
  first = quoted(run.first_items(tokens_spelled).map(token => token.text).join(" "))
  if run.size <= tokens_spelled { first } else { "{first} (and {run.size - tokens_spelled} more)" }
}
