// Recognizes the parts of a text in the other text, whatever the order of the entries in them.

import random
import ./alignments { Hunk, Pair }
import ./documents { Lexeme, Span }
import ./matching { Comparable }
import ./outlines { Entry, Listing, Outline, blocks }
import ./pairings { Clue, keyed, pair_by_clues }

pub data Texts { input: LabeledText, output: LabeledText }

// Each form has a random label, and `sums` has the total of the labels before each place. A form
// that's optional anywhere in either text has the label 0, so no allowed change alters a total.
pub type LabeledText {
  pub readonly tokens: List<Comparable>,
  pub readonly outline: Outline,
  sums: List<Int>,
}

pub fn Texts.new(
  take before: List<Comparable>,
  take input: Outline,
  take after: List<Comparable>,
  take output: Outline,
) -> Texts {
  var labels = Map<Lexeme, Int>(), rng = random.new(0)
  for token in before.filter(each => each.is_optional) + after.filter(each => each.is_optional) {
    labels[token.form] = 0
  }

  Texts {
    input: LabeledText {
      sums: label_sums(before, edit labels, edit rng),
      tokens: before,
      outline: input,
    },
    output: LabeledText {
      sums: label_sums(after, edit labels, edit rng),
      tokens: after,
      outline: output,
    },
  }
}

fn label_sums(
  tokens: [Comparable],
  edit labels: Map<Lexeme, Int>,
  edit rng: random.Rng,
) -> List<Int> {
  var sums: List<Int> = [0]
  for at, token in tokens {
    sums.push(sums[at] + labels.get_or_insert_by(token.form, () => 1 + rng.below(1 << 32)))
  }

  sums
}

// Parts that are equal apart from their order have the same signature. Others seldom do.
pub fn LabeledText.signature(self, span: Span) -> Int { @sums[span.end] - @sums[span.start] }

// Returns whether a part is only changed as the other allowances allow, with nothing reordered.
pub fn Texts.line_up(self, part: Hunk) -> Bool {
  was = @input.tokens[part.input.start..part.input.end]
  now = @output.tokens[part.output.start..part.output.end]
  was == now or matching.find_survivors(was, now) is not none
}

// Pairs the outermost listings in a part of the texts, in order.
pub fn Texts.pair_listings(self, part: Hunk) -> List<(Listing, Listing)> {
  outer_before = @input.outermost(part.input, _ => false)
  outer_after = @output.outermost(part.output, _ => false)
  was = outer_before.map(listing => @input.signature(listing.span))
  now = outer_after.map(listing => @output.signature(listing.span))
  if was == now {
    return List.filled_by(was.size, at => (outer_before[at], outer_after[at]))
  }

  of_input = @input.census(part.input, was)
  of_output = @output.census(part.output, now)
  before = @input.outermost(part.input, each => @input.is_wrapper(each, of_input, of_output))
  after = @output.outermost(part.output, each => @output.is_wrapper(each, of_output, of_input))
  pair_by_clues(@input.listing_clues(part.input, before), @output.listing_clues(part.output, after))
    .map(pair => (before[pair.input], after[pair.output]))
}

fn LabeledText.outermost(self, span: Span, looks_inside: fn(Listing) -> Bool) -> List<Listing> {
  var found = List<Listing>(), at = span.start
  while at < span.end {
    if @outline.inner.get(at) is some(listing) and not looks_inside(listing) {
      found.push(listing)
      at = listing.span.end
    }

    at += 1
  }

  found
}

// The signatures of a part's outermost listings, and how often each occurs at any depth.
data Census { outermost: Set<Int>, amounts: Map<Int, Int> }

fn LabeledText.census(self, span: Span, outermost: [Int]) -> Census {
  var amounts = Map<Int, Int>()
  for at in span.start..span.end {
    if @outline.inner.get(at) is some(listing) { amounts.increment(@signature(listing.span)) }
  }

  Census { outermost: Set.of(outermost), amounts }
}

// Returns whether a listing's brackets were lost or added, around one that's outermost in the other
// text. If it has the inner one's keys too, it's likelier to have lost or gained an entry.
fn LabeledText.is_wrapper(self, listing: Listing, own: Census, other: Census) -> Bool {
  if other.outermost.has(@signature(listing.span)) { return false }

  keys = Set.of(listing.entries.map(entry => @first_label(entry)))
  listing.span.positions().any(at => {
    inner = @outline.inner.get(at) else return false
    signature = @signature(inner.span)
    other.outermost.has(signature)
      and not own.outermost.has(signature)
      and own.amounts.get(signature) == other.amounts.get(signature)
      and not inner.entries.all(entry => keys.has(@first_label(entry)))
  })
}

fn LabeledText.listing_clues(self, span: Span, listings: [Listing]) -> List<Clue> {
  var clues = List<Clue>(), next = span.start
  for item, listing in listings {
    Span { start, end } = listing.span
    clues.append(context(@labels(next, start - 1)))
    details = @labels(start - 1, start) + @entry_labels(listing.entries)
    clues.append(@item_clues(item, listing.span, details))
    next = end + 1
  }

  clues + context(@labels(next, span.end))
}

// Pairs the entries of two listings that stay put, as far as they can be recognized. Those outside
// the first and the last fault go by position, which holds even if they're all alike, or if an
// allowed change of kind makes one look as if it could move.
pub fn Texts.pair_fixed(self, before: [Entry], after: [Entry]) -> List<Pair> {
  head = @fixed_in_step(before, after)
  start = head.last().map(at => at + 1) else 0
  tail = @fixed_in_step(before[start..].reversed(), after[start..].reversed())
  trimmed = tail.last().map(at => at + 1) else 0
  middle =
    @fixed_among_faults(before[start..before.size - trimmed], after[start..after.size - trimmed])

  head.map(at => Pair { input: at, output: at })
    + middle.map(pair => Pair { input: start + pair.input, output: start + pair.output })
    + tail.reversed().map(at => Pair { input: before.size - 1 - at, output: after.size - 1 - at })
}

// Returns the indexes of the entries that stay put, up to the first sign of a fault.
fn Texts.fixed_in_step(self, before: [Entry], after: [Entry]) -> List<Size> {
  var found = List<Size>(), imbalance = 0
  for at, was in before {
    now = after.get(at) else break
    difference = @input.signature(was.span) - @output.signature(now.span)
    imbalance += difference
    if was.can_move { continue }
    if difference != 0 or imbalance != 0 { break }
    found.push(at)
  }

  found
}

fn Texts.fixed_among_faults(self, before: [Entry], after: [Entry]) -> List<Pair> {
  was = @input.fixed_signatures(before)
  now = @output.fixed_signatures(after)
  if was.is_empty() { return [] }

  // A diff might say that a heading moved, and not the entries that went past it.
  if was.map(each => each.1) == now.map(each => each.1) {
    return List.filled_by(was.size, at => Pair { input: was[at].0, output: now[at].0 })
  }

  pair_by_clues(@input.fixed_clues(before), @output.fixed_clues(after))
}

fn LabeledText.fixed_signatures(self, entries: [Entry]) -> List<(Size, Int)> {
  keyed(entries, entry => if entry.can_move { none } else { some(@signature(entry.span)) })
}

fn LabeledText.fixed_clues(self, entries: [Entry]) -> List<Clue> {
  blocks(entries).flat_map(block => {
    first = entries[block.start]
    if first.can_move {
      context(@entry_labels(entries[block.start..block.end]))
    } else {
      @item_clues(block.start, first.span, [@first_label(first)])
    }
  })
}

// With the signature at both ends, a diff can't spread an unchanged item over its neighbors.
fn LabeledText.item_clues(self, item: Size, span: Span, details: [Int]) -> List<Clue> {
  ends: List<Int> = [@signature(span)]
  (ends + details + ends).map(label => Clue { label, item })
}

fn context(labels: [Int]) -> List<Clue> { labels.map(label => Clue { label, item: none }) }

// These are the same for any order of the entries.
fn LabeledText.entry_labels(self, entries: [Entry]) -> List<Int> {
  labels: List<List<Int>> = entries.map(entry => [@first_label(entry), @signature(entry.span)])
  labels.sorted().flat_map(both => both)
}

fn LabeledText.labels(self, start: Size, end: Size) -> List<Int> {
  Span { start, end }.positions().map(at => @label(at)).filter(label => label != 0)
}

fn LabeledText.first_label(self, entry: Entry) -> Int {
  for at in entry.span.start..entry.span.end {
    if @label(at) != 0 { return @label(at) }
  }

  0
}

fn LabeledText.label(self, at: Size) -> Int { @sums[at + 1] - @sums[at] }
