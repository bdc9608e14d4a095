// Follows each comment through a pass that has reordered some runs.

import ./alignments { Pair }
import ./comment_changes { landmarks_among, unsure_among, without_lookalikes }
import ./comment_rules { Content, contents, keeps_each_comment }
import ./documents { Document, Span }
import ./entry_changes { Reordering }
import ./faults { Sighting, quoted }
import ./lookalikes { Lookalike }
import ./mentions { CommentRules, Mention, find_mentions }
import ./naming { Name, origin }
import ./pairings { Partners, keyed }
import ./runs { Run }
import ./seats { Anchor, Home, Homes, Seat, find_seats, home_of }
import ./token_changes { Comparison }

pub fn compare(
  input: Document,
  output: Document,
  tokens: Comparison,
  reordering: Reordering,
  rules: CommentRules,
) -> List<Sighting> {
  claim if result.is_empty() { keeps_each_comment(input, output, rules) }

  before = all_mentions(input, rules)
  after = all_mentions(output, rules)
  landmarks = landmarks_among(tokens.survivors, input, rules.allowed)
  unsure = unsure_among(tokens.lookalikes, input, rules.allowed)
  seating = Seating(input, output, reordering, without_lookalikes(landmarks, unsure), unsure)
  (input_ranks, output_ranks) = seating.ranks(before, after)
  was = by_rank(before, input_ranks)
  now = by_rank(after, output_ranks)
  found = comment_changes.differences(input, was, output, now, landmarks, [])
  prove if found.is_empty() { contents_of(was) == contents_of(now) }

  in_input_order = landmarks.sorted_by(pair => pair.input)
  found.map(each => match each.fault {
    :comment_lost => {
      seat = seat_at(seating.input, each.input_offset)
      Sighting { ..each, output_offset: where_to_look(seat, output, in_input_order) }
    }
    :comment_moved => {
      from = seat_at(seating.input, each.input_offset)
      to = seat_at(seating.output, each.output_offset)
      Sighting { ..each, detail: each.detail + what_was_left(from, to, input, reordering.runs) }
    }
    else => each
  })
}

// There are no landmarks to count here. `by_rank` gives each mention its location.
fn all_mentions(document: Document, rules: CommentRules) -> List<Mention> {
  claim contents_of(result) == contents(document, rules)

  find_mentions(document, [], rules)
}

spec fn contents_of(all: [Mention]) -> [Content] { all.map(each => content_of(each)) }

spec fn content_of(mention: Mention) -> Content {
  Content { marker: mention.marker, wording: mention.form }
}

// Once the mentions are sorted by `order`, the two texts should have the same ones in each group.
data Rank { group: Size, order: Size }

fn by_rank(all: [Mention], ranks: [Rank]) -> List<Mention> {
  claim is_permutation(contents_of(result), contents_of(all))

  ordered = List.filled_by(all.size, at => {
    (ranks[at].order, Mention { ..all[at], location: :group(ranks[at].group) })
  })

  ordered.sorted_by(each => each.0).map(each => each.1)
}

// Each text's seats are under the offsets of their comments.
data Seating {
  input: Map<Size, Seat>,
  output: Map<Size, Seat>,
  lookalikes: List<(Home?, Lookalike)>,
}

fn Seating.new(
  input: Document,
  output: Document,
  reordering: Reordering,
  landmarks: [Pair],
  lookalikes: [Lookalike],
) -> Seating {
  was = Homes(input.code.size, reordering.runs, hunk => hunk.input)
  now = Homes(output.code.size, reordering.runs, hunk => hunk.output)
  housed = landmarks.filter(pair => home_of(pair, was, now) is not none)
  Seating {
    input: find_seats(input, reordering.input, was, housed.map(pair => pair.input)),
    output: find_seats(output, reordering.output, now, housed.map(pair => pair.output)),
    lookalikes: lookalikes.map(each => (home_of(each.pair, was, now), each)),
  }
}

fn seat_at(seats: Map<Size, Seat>, offset: Size) -> read Seat {
  seats.get(offset) else panic("each comment has a seat")
}

data Traveler { origin: Name, seat: Seat }

fn travelers(all: [Mention], seats: Map<Size, Seat>) -> List<Traveler> {
  all.map(each => Traveler { origin: origin(each), seat: seat_at(seats, each.comment.span.start) })
}

// No mention of the input is in this group.
const astray = 0

// The input's mentions share a group if they share an ordered anchor. One of the output's gets its
// partner's group, so long as they have an anchor in common.
fn Seating.ranks(self, before: [Mention], after: [Mention]) -> (List<Rank>, List<Rank>) {
  was = travelers(before, @input)
  now = travelers(after, @output)
  var of_anchors = Map<Anchor, Size>(), of_input = List<Size>()
  for each in was {
    anchors = each.seat.ordered_anchors()
    group = highest(anchors, of_anchors) else (of_input.size + 1)
    for anchor in anchors { of_anchors[anchor] = group }
    of_input.push(group)
  }

  partners = @partners(was, now)
  var vacated = Map<Anchor, Size>()
  for at, each in was {
    if partners.of_input[at] is not none { continue }
    for anchor in each.seat.anchors { vacated[anchor] = of_input[at] }
  }

  known = Set.of(was.map(each => each.origin))
  of_output = List.filled_by(now.size, at => match partners.of_output[at] {
    some(partner) => of_input[partner]
    none if known.has(now[at].origin) => astray
    // It may be the new wording of a comment that stood there.
    none => highest(now[at].seat.anchors, vacated) else astray
  })

  (ranked(was, of_input), ranked(now, of_output))
}

// Sorting by group mustn't undo a swap of two comments that share an ordered anchor.
fn ranked(all: [Traveler], groups: [Size]) -> List<Rank> {
  var latest = Map<Anchor, Size>(), ranks = List<Rank>()
  for at, group in groups {
    anchors = all[at].seat.ordered_anchors()
    order = max(group, highest(anchors, latest) else group)
    for anchor in anchors { latest[anchor] = order }
    ranks.push(Rank { group, order })
  }

  ranks
}

fn highest(anchors: [Anchor], numbers: Map<Anchor, Size>) -> Size? {
  anchors.filter_map(anchor => copy numbers.get(anchor)).max()
}

// A comment is taken to have gone with its entry if it can have, and only then to have stayed.
type Way = with_entry | before_run | after_run

fn way_of(anchor: Anchor) -> Way {
  match anchor {
    :at(_) => :with_entry
    :before_run(_) => :before_run
    :after_run(_) => :after_run
  }
}

fn Seating.partners(self, was: [Traveler], now: [Traveler]) -> Partners {
  var partners = Partners(was.size, now.size)
  for way in Way.all {
    partners.pair_in_order(candidates(was, way), candidates(now, way), pair => {
      not @passes_lookalike(was[pair.input].seat, now[pair.output].seat)
    })
  }

  partners
}

// Of several equal comments at the edge of a run, those nearest to the entry come first.
fn candidates(all: [Traveler], way: Way) -> List<(Size, (Name, Anchor))> {
  found = keyed(all, each => {
    some((each.origin, try each.seat.anchors.first_where(anchor => way_of(anchor) == way)))
  })

  found.sorted_by(((at, _)) => {
    if all[at].seat.anchors.any(anchor => anchor is :before_run(_)) { -at } else { at }
  })
}

fn Seating.passes_lookalike(self, was: Seat, now: Seat) -> Bool {
  @lookalikes.any(((home, each)) => home == was.spot.home and each.is_passed(was.place, now.place))
}

// A comment that trailed an entry is looked for at that entry's end, and not before the next one.
fn where_to_look(was: Seat, output: Document, in_input_order: [Pair]) -> Size {
  if was.spot.home is :entry(entry) and was.place == entry.input.end {
    return output.offset_of(entry.output.end)
  }

  comment_changes.expected_offset(was.place, output, in_input_order)
}

fn what_was_left(was: Seat, now: Seat, input: Document, runs: [Run]) -> Text {
  if was.anchors.any(anchor => now.anchors.has(anchor)) { return "" }

  var left = List<Text>()
  for run in reverse runs {
    entry = run.input.first_where(each => touches(each.span, was.place)) else continue
    has_stayed = run.pairs.any(pair => pair.input == entry.span and touches(pair.output, now.place))
    if not has_stayed { left.push(quoted(input.code[entry.span.start].text)) }
  }

  if not left.is_empty() { return ", and has left the entry {left.join(" in ")}" }
  if was.spot.home is :entry(entry) {
    return ", though still with the entry {quoted(input.code[entry.input.start].text)}"
  }

  ""
}

fn touches(entry: Span, place: Size) -> Bool { entry.start <= place <= entry.end }
