// Follows each comment from a formatter's input to its output.

part proofs/comment_changes

import ./alignments { Alignment, Pair, align }
import ./allowances { Allowance }
import ./comment_rules { appearances, is_in_place, is_kept, keeps_comments }
import ./documents { Document, Lexeme }
import ./faults { Fault, Sighting }
import ./lookalikes { Lookalike }
import ./mentions { CommentRules, Mention, describe_all, find_mentions, is_ascending, splits }
import ./naming { Name, Names, origin }
import ./token_rules { pairs_required }

pub fn compare(
  input: Document,
  output: Document,
  survivors: [Pair],
  rules: CommentRules,
  lookalikes: [Lookalike],
) -> List<Sighting> {
  spec is_exact =
    lookalikes.is_empty() and pairs_required(survivors, input.code, output.code, rules.allowed)

  claim if is_exact { result.is_empty() == keeps_comments(input, output, rules) }

  landmarks = landmarks_among(survivors, input, rules.allowed)
  unsure = unsure_among(lookalikes, input, rules.allowed)
  sure = without_lookalikes(landmarks, unsure)
  before = find_mentions(input, sure.map(pair => pair.input), rules)
  after = find_mentions(output, sure.map(pair => pair.output), rules)
  prove if is_exact { agree(before, after) == keeps_comments(input, output, rules) } by {
    landmarks_decide(survivors, landmarks, input, output, rules.allowed)
    mentions_decide(input, before, output, after, landmarks, rules)
  }

  differences(input, before, output, after, landmarks, unsure)
}

pub fn landmarks_among(survivors: [Pair], input: Document, allowed: [Allowance]) -> List<Pair> {
  claim are_landmarks(result, survivors, input, allowed)

  survivors.filter(pair => not may_cross(input.code[pair.input].kind, allowed))
}

pub fn unsure_among(
  lookalikes: [Lookalike],
  input: Document,
  allowed: [Allowance],
) -> List<Lookalike> {
  lookalikes.filter(each => not may_cross(input.code[each.pair.input].kind, allowed))
}

fn may_cross(kind: Str, allowed: [Allowance]) -> Bool {
  allowed.any(allowance => allowance is :comments_cross(crossed) and crossed == kind)
}

pub fn without_lookalikes(landmarks: [Pair], lookalikes: [Lookalike]) -> List<Pair> {
  claim if lookalikes.is_empty() { result == landmarks }

  if lookalikes.is_empty() { return landmarks }
  left_out = Set.of(lookalikes.map(each => each.pair))
  landmarks.filter(pair => not left_out.has(pair))
}

// Returns the faults of the mentions that line up, then of the missing ones, and then of the extra
// ones.
pub fn differences(
  input: Document,
  before: [Mention],
  output: Document,
  after: [Mention],
  landmarks: [Pair],
  lookalikes: [Lookalike],
) -> List<Sighting> {
  claim if lookalikes.is_empty() { result.is_empty() == agree(before, after) }

  scene = Scene { input, before, output, after, landmarks, lookalikes }
  names = Names(before, after)
  lineup = line_up(before, after, names)
  scene.check_in_step(lineup.in_step) + scene.explain(lineup.missing, lineup.extra, names)
}

// `in_step` pairs the mentions that are the same comment, in the same place and order. The input's
// others are `missing`, and the output's are `extra`.
data Lineup { in_step: List<Pair>, missing: List<Mention>, extra: List<Extra> }

// The name is worked out once, since it's compared with that of each missing mention.
data Extra { name: Name, mention: Mention }

fn line_up(before: [Mention], after: [Mention], names: Names) -> Lineup {
  spec is_complete = result.missing.is_empty() and result.extra.is_empty()

  claim if agree(before, after) { is_complete }
  claim if is_complete {
    result.in_step.size == before.size == after.size and every at, pair in result.in_step {
      pair.input == at and pair.output == at and stand_alike(before[at], after[at])
    }
  }

  was = before.map(each => (names.of(each), each.location, each.starts_line))
  now = after.map(each => (names.of(each), each.location, each.starts_line))
  Alignment { pairs, hunks } = align(was, now)
  extra = hunks.flat_map(hunk => hunk.output.positions())
  Lineup {
    // `align` also pairs the items that were replaced one for one. Those are in its hunks too, and
    // a comment hasn't become another just because that one took its turn.
    in_step: pairs.filter(pair => was[pair.input] == now[pair.output]),
    missing: hunks.flat_map(hunk => before[hunk.input.start..hunk.input.end]),
    extra: extra.map(at => Extra { name: now[at].0, mention: after[at] }),
  }
}

// What it takes to say where a fault is, in both texts of a pass.
type Scene {
  input: read Document,
  before: [Mention],
  output: read Document,
  after: [Mention],
  landmarks: [Pair],
  lookalikes: [Lookalike],
}

// A comment that lines up may still have been reworded, or have passed a lookalike.
fn Scene.check_in_step(self, pairs: [Pair]) -> List<Sighting> {
  claim if @lookalikes.is_empty() {
    result.is_empty() == every pair in pairs { is_as_it_was(@before, @after, pair) }
  }

  var sightings = List<Sighting>()
  for pair in pairs {
    was = @before[pair.input]
    now = @after[pair.output]
    if @has_passed_a_token(was, now) { sightings.push(@moved(was, now)) }
    if was.form != now.form { sightings.push(@changed(was, now)) }
  }

  sightings
}

// Each extra mention may account for one that's missing. Those that don't are faults of their own.
fn Scene.explain(
  self,
  missing: [Mention],
  take extra: List<Extra>,
  names: Names,
) -> List<Sighting> {
  claim result.is_empty() == (missing.is_empty() and extra.is_empty())

  var sightings = List<Sighting>()
  for was in missing { sightings.append(@explain_missing(was, edit extra, names)) }
  sightings + @list_extra(extra)
}

// Says what became of a missing mention, and removes the extra one that accounts for it.
fn Scene.explain_missing(
  self,
  was: Mention,
  edit extra: List<Extra>,
  names: Names,
) -> List<Sighting> {
  name = names.of(was)
  if extra.find_where(now => now.name == name) is some(at) {
    now = extra.remove(at).mention
    if was.form == now.form { return [@moved(was, now)] }
    return [@moved(was, now), @changed(was, now)]
  }

  // A planted comment's marker would have shown what became of it. For the others it's a guess.
  if was.marker is none {
    if extra.find_where(now => is_reworded(was, now.mention, names)) is some(at) {
      return [@changed(was, extra.remove(at).mention)]
    }

    if @after.first_where(now => is_merged(was, now, names)) is some(now) {
      return [@changed(was, now)]
    }
  }

  [@lost(was)]
}

// Returns whether an unknown comment stands where one of the sample's own stood.
fn is_reworded(was: Mention, now: Mention, names: Names) -> Bool {
  now.marker is none and now.location == was.location and names.is_new(now)
}

// Returns whether one of the sample's own comments has become part of a neighbor.
fn is_merged(was: Mention, now: Mention, names: Names) -> Bool {
  now.location == was.location and now.form.text.contains(was.form.text) and names.is_new(now)
}

fn Scene.list_extra(self, extra: [Extra]) -> List<Sighting> {
  if extra.is_empty() { return [] }
  origins = @before.map(origin)
  extra.map(now => match origins.find(origin(now.mention)) {
    some(at) => @repeated(@before[at], now.mention)
    none => @added(now.mention)
  })
}

fn Scene.has_passed_a_token(self, was: Mention, now: Mention) -> Bool {
  now.location != was.location
    or @lookalikes.any(each => each.is_passed(was.comment.place, now.comment.place))
}

fn Scene.moved(self, was: Mention, now: Mention) -> Sighting {
  how = if @has_passed_a_token(was, now) {
    "is now {@output.sides_at(now.comment.place)}"
  } else if now.starts_line == was.starts_line {
    "changed places with another comment"
  } else if now.starts_line == true {
    "now starts a line"
  } else {
    "no longer starts a line"
  }

  @sighting(was, :comment_moved, how, now.comment.span.start)
}

fn Scene.changed(self, was: Mention, now: Mention) -> Sighting {
  @sighting(was, :comment_changed, "became {now.quoted()}", now.comment.span.start)
}

fn Scene.repeated(self, was: Mention, now: Mention) -> Sighting {
  @sighting(was, :comment_repeated, "has an extra copy", now.comment.span.start)
}

fn Scene.lost(self, was: Mention) -> Sighting {
  @sighting(was, :comment_lost, "is gone", expected_offset(was.comment.place, @output, @landmarks))
}

// Returns where in the output to look for one of the input's places.
pub fn expected_offset(place: Size, output: Document, landmarks: [Pair]) -> Size {
  next = landmarks.partition_point(pair => pair.input < place)
  output.offset_of(landmarks.get(next)?.output else output.code.size)
}

fn Scene.added(self, now: Mention) -> Sighting {
  next = @landmarks.partition_point(pair => pair.output < now.comment.place)
  place = @landmarks.get(next)?.input else @input.code.size
  Sighting {
    fault: :comment_added,
    sides: @output.sides_at(now.comment.place),
    detail: "{now.quoted()} is new",
    input_offset: @input.offset_of(place),
    output_offset: now.comment.span.start,
  }
}

// A fault belongs to the gap that the comment came from, since that's the one that's mishandled.
fn Scene.sighting(self, was: Mention, fault: Fault, how: Str, output_offset: Size) -> Sighting {
  Sighting {
    fault,
    sides: @input.sides_at(was.comment.place),
    detail: "{was.quoted()} {how}",
    input_offset: was.comment.span.start,
    output_offset,
  }
}
