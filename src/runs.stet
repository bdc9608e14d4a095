// Finds what became of each of the input's runs, and of each entry in it.

import diff
import ./alignments { Hunk, Pair }
import ./documents { Lexeme, Span }
import ./likeness { LabeledText, Texts }
import ./outlines { Entry, Listing, blocks }
import ./pairings { Partners, keyed }

// One of the input's runs, and the output's entries that stand in its place. `pairs` has the tokens
// of each entry that has a partner, in the output's order.
pub data Run { input: List<Entry>, output: List<Entry>, pairs: List<Hunk> }
  where input.size > 0 and output.size > 0

pub fn Run.is_reordered(self) -> Bool { not @pairs.map(pair => pair.input.start).is_sorted() }

// Returns the tokens from the start of the first entry to the end of the last.
pub fn Run.extent(self) -> Hunk { Hunk { input: extent(@input), output: extent(@output) } }

fn extent(entries: [Entry]) -> Span {
  Span { start: entries[0].span.start, end: entries[entries.size - 1].span.end }
}

// Each token of both texts is in one of the `parts`, and nothing may be reordered within a part. A
// run comes before those that are inside it.
pub data Division { parts: List<Hunk> = [], runs: List<Run> = [] }

// Whether two entries are equal. It's remembered, or the work would double with each level.
type Verdicts = Map<Hunk, Bool>

pub fn divide(texts: Texts, whole: Hunk) -> Division {
  var known = Verdicts(), division = Division {}
  outermost = match (texts.input.outline.top, texts.output.outline.top) {
    (some(before), some(after)) => runs_of(texts, before, after, edit known)
    else => runs_in(texts, whole, edit known)
  }

  var pending = division.add(whole, outermost).reversed()
  while pending.pop() is some(entry) {
    pending.append(division.add(entry, runs_in(texts, entry, edit known)).reversed())
  }

  division
}

// Adds all of `scope` but the paired entries of its runs, and returns those.
fn Division.add(edit self, scope: Hunk, take runs: List<Run>) -> List<Hunk> {
  var next = scope.start()
  for run in runs {
    @add_part(next, run.extent().start())
    next = @add_around_pairs(run)
  }

  @add_part(next, scope.end())
  entries = runs.flat_map(run => run.pairs)
  @runs.append(runs)
  entries
}

// Adds a run's separators, which stay where they are, and the entries that were lost or added, each
// with its separator. Returns where those end.
fn Division.add_around_pairs(edit self, run: Run) -> Pair {
  var next = run.extent().start(), end = run.extent().end()
  limit = Pair { input: end_of_separator(run.input), output: end_of_separator(run.output) }
  for at, was in run.pairs.map(pair => pair.input).sorted_by(span => span.start) {
    slot = Hunk { input: was, output: run.pairs[at].output }
    @add_unpaired(next, slot.start())
    next = slot.end()
    if next != end and next.input < limit.input and next.output < limit.output {
      next = Pair { input: next.input + 1, output: next.output + 1 }
      @add_part(slot.end(), next)
      if at == run.pairs.size - 1 { end = limit }
    }
  }

  @add_unpaired(next, end)
  end
}

fn end_of_separator(entries: [Entry]) -> Size {
  last = entries[entries.size - 1]
  if last.has_separator { last.span.end + 1 } else { last.span.end }
}

// What's lost is kept apart from what's added, so that one isn't said to have become the other.
fn Division.add_unpaired(edit self, start: Pair, end: Pair) {
  middle = Pair { input: end.input, output: start.output }
  @add_part(start, middle)
  @add_part(middle, end)
}

fn Division.add_part(edit self, start: Pair, end: Pair) {
  if start != end { @parts.push(Hunk.between(start, end)) }
}

// Returns the runs in `scope` that aren't inside another, in order.
fn runs_in(texts: Texts, scope: Hunk, edit known: Verdicts) -> List<Run> {
  texts.pair_listings(scope)
    .flat_map(((before, after)) => runs_of(texts, before, after, edit known))
}

// Does the same for two listings, whose other entries may have runs inside them too.
fn runs_of(texts: Texts, before: Listing, after: Listing, edit known: Verdicts) -> List<Run> {
  scope = Hunk { input: before.span, output: after.span }
  var found = List<Run>(), next = scope.start()
  for run in take own_runs(texts, before, after, edit known) {
    found.append(runs_in(texts, Hunk.between(next, run.extent().start()), edit known))
    next = run.extent().end()
    found.push(run)
  }

  found + runs_in(texts, Hunk.between(next, scope.end()), edit known)
}

// Entries that stay put split two listings into sections, which are searched one at a time.
fn own_runs(texts: Texts, before: Listing, after: Listing, edit known: Verdicts) -> List<Run> {
  scope = Hunk { input: before.span, output: after.span }
  last = Pair { input: before.entries.size, output: after.entries.size }
  var found = List<Run>(), first = Pair { input: 0, output: 0 }, start = scope.start()
  for fixed in texts.pair_fixed(before.entries, after.entries) + [last] {
    border = if fixed == last {
      Hunk.between(scope.end(), scope.end())
    } else {
      tokens_of(fixed, before.entries, after.entries)
    }

    if not texts.line_up(Hunk.between(start, border.start())) {
      was = before.entries[first.input..fixed.input]
      now = after.entries[first.output..fixed.output]
      found.append(runs_among(was, now, pair_entries(texts, was, now, edit known)))
    }

    first = Pair { input: fixed.input + 1, output: fixed.output + 1 }
    start = border.end()
  }

  found
}

fn tokens_of(pair: Pair, before: [Entry], after: [Entry]) -> Hunk {
  Hunk { input: before[pair.input].span, output: after[pair.output].span }
}

// Pairs the entries that are equal, and then those that begin with the same token.
fn pair_entries(texts: Texts, before: [Entry], after: [Entry], edit known: Verdicts) -> List<Pair> {
  var partners = Partners(before.size, after.size)
  partners.pair_most(
    keyed(before, entry => some(texts.input.signature(entry.span))),
    keyed(after, entry => some(texts.output.signature(entry.span))),
    pair => are_equal(texts, tokens_of(pair, before, after), edit known),
  )

  partners.pair_in_order(
    keyed(before, entry => first_required(texts.input, entry)),
    keyed(after, entry => first_required(texts.output, entry)),
    _ => true,
  )

  partners.pairs()
}

fn first_required(text: LabeledText, entry: Entry) -> Lexeme? {
  text.tokens[entry.span.start..entry.span.end].first_where(token => not token.is_optional)?.form
}

// allow(may-not-terminate): each call is for entries one bracket further in than its caller's.
fn are_equal(texts: Texts, entry: Hunk, edit known: Verdicts) -> Bool {
  if known.get(entry) is some(verdict) { return verdict }

  var division = Division {}
  inner = division.add(entry, runs_in(texts, entry, edit known))
  verdict = division.parts.all(part => texts.line_up(part))
    and inner.all(each => are_equal(texts, each, edit known))
  known[entry] = verdict
  verdict
}

// A section has several runs if an entry between them was lost or changed. Each run gets the
// output's entries from its first partner to its last, and the new ones beside them that can move.
fn runs_among(before: [Entry], after: [Entry], proposed: [Pair]) -> List<Run> {
  all_blocks = blocks(before)
  pairs = within_blocks(proposed, all_blocks)
  var found = List<Run>(), later = pairs[..], taken = 0
  for block in all_blocks {
    own = later[..later.partition_point(pair => pair.input < block.end)]
    later = later[own.size..]
    if not before[block.start].can_move {
      if own is [only] { taken = only.output + 1 }
      continue
    }

    limit = later.first()?.output else after.size
    first_new = after[taken..limit].find_where(entry => entry.can_move).map(at => taken + at)
    first = (own.first()?.output else first_new) else continue
    var start = first, end = (own.last()?.output else first) + 1
    while start > taken and after[start - 1].can_move { start -= 1 }
    while end < limit and after[end].can_move { end += 1 }
    taken = end
    found.push(Run {
      input: before[block.start..block.end],
      output: after[start..end],
      pairs: own.map(pair => tokens_of(pair, before, after)),
    })
  }

  found
}

// Leaves out the fewest pairs that put the blocks in order. Those entries have left their runs.
fn within_blocks(pairs: [Pair], all_blocks: [Span]) -> List<Pair> {
  numbers = pairs.map(pair => all_blocks.partition_point(block => block.end <= pair.input))
  diff.items(numbers, numbers.sorted()).filter_map(change => match change {
    :same(at, _) => pairs[at]
    else => none
  })
}
