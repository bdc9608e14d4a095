// Follows each comment from a formatter's input to its output.

part proofs/comment_changes

import unicode
import ./alignments { Pair, align }
import ./allowances { Allowance, canonical }
import ./comment_rules {
  Appearance, appearances, appearances_in, is_in_place, is_kept, keeps_comments, wording,
}
import ./documents { Comment, Document, Lexeme }
import ./faults { Fault, Sighting, quoted }
import ./lookalikes { Lookalike }
import ./planting { Markers }
import ./token_rules { pairs_required }

pub data CommentRules { markers: Markers, allowed: List<Allowance>, pins_to_lines: Bool }

// A planted comment is known by its marker, and one of the sample's own by its text.
pub type Name = planted(Text) | own(Lexeme)

// What has to stay the same. Unless entries were reordered, `zone` is the number of landmarks
// before the comment. Those are the tokens that are in both texts, and that a comment may not
// cross. Lookalikes aren't counted, since whether a comment has passed one depends on both of its
// places. `starts_line` is none unless comments are pinned to their lines.
pub data Standing { name: Name, zone: Size, starts_line: Bool? }

// One appearance of a name. A comment that was merged with others has several.
pub data Mention { standing: Standing, comment: Comment, form: Lexeme }

// What a mention has in both texts if it comes out as it went in, wherever that is.
data Identity { name: Name, form: Lexeme }

fn Mention.identity(self) -> Identity { Identity { name: @standing.name, form: @form } }

pub fn compare(
  input: Document,
  output: Document,
  survivors: [Pair],
  rules: CommentRules,
  lookalikes: [Lookalike],
) -> List<Sighting> {
  spec is_exact =
    lookalikes.is_empty() and pairs_required(survivors, input.code, output.code, rules.allowed)

  claim if is_exact { result.is_empty() == keeps_comments(input, output, rules) }

  landmarks = landmarks_among(survivors, input, rules.allowed)
  unsure = unsure_among(lookalikes, input, rules.allowed)
  sure = without_lookalikes(landmarks, unsure)
  before = mentions(input, sure.map(pair => pair.input), rules)
  after = mentions(output, sure.map(pair => pair.output), rules)
  prove if is_exact { agree(before, after) == keeps_comments(input, output, rules) } by {
    landmarks_decide(survivors, landmarks, input, output, rules.allowed)
    mentions_decide(input, before, output, after, landmarks, rules)
  }

  differences(input, before, output, after, landmarks, unsure)
}

pub fn without_lookalikes(landmarks: [Pair], lookalikes: [Lookalike]) -> List<Pair> {
  claim if lookalikes.is_empty() { result == landmarks }

  if lookalikes.is_empty() { return landmarks }
  left_out = Set.of(lookalikes.map(each => each.pair))
  landmarks.filter(pair => not left_out.has(pair))
}

pub fn differences(
  input: Document,
  before: [Mention],
  output: Document,
  after: [Mention],
  landmarks: [Pair],
  lookalikes: [Lookalike],
) -> List<Sighting> {
  claim if lookalikes.is_empty() { result.is_empty() == agree(before, after) }

  known = Set.of(before.map(was => was.identity()))
  variants = unchanged_variants(known, after)
  alignment = align(before.map(was => was.key(variants)), after.map(now => now.key(variants)))
  missing = alignment.hunks.flat_map(hunk => before[hunk.input.start..hunk.input.end])
  var extra = alignment.hunks.flat_map(hunk => after[hunk.output.start..hunk.output.end])

  var sightings = List<Sighting>()
  for done, pair in alignment.pairs {
    invariant if alignment.hunks.is_empty() and lookalikes.is_empty() {
      sightings.is_empty() == every at in 0..done { before[at].form == after[at].form }
    }

    was = before[pair.input]
    now = after[pair.output]
    if was.key(variants) != now.key(variants) { continue }
    if has_passed_a_token(was, now, lookalikes) {
      sightings.push(moved(input, was, output, now, lookalikes))
    }

    if was.form != now.form { sightings.push(changed(input, was, now)) }
  }

  spec rewritten = sightings.size
  spec unexplained = extra.size
  for done, was in missing {
    invariant if done == 0 {
      sightings.size == rewritten and extra.size == unexplained
    } else {
      sightings.size > 0
    }

    if extra.find_where(now => is_same_comment(was, now, variants)) is some(at) {
      now = extra.remove(at)
      sightings.push(moved(input, was, output, now, lookalikes))
      if was.form != now.form { sightings.push(changed(input, was, now)) }
    } else if extra.find_where(now => is_reworded(was, now, known)) is some(at) {
      sightings.push(changed(input, was, extra.remove(at)))
    } else if after.first_where(now => is_merged(was, now, known)) is some(now) {
      sightings.push(changed(input, was, now))
    } else {
      sightings.push(lost(input, was, output, landmarks))
    }
  }

  sightings + extra.map(now => unexpected(input, before, output, now, landmarks))
}

// An earlier pass may have copied a marker into comments with different texts. This returns those
// of them that came out unchanged, which have to be known by their texts too.
fn unchanged_variants(known: Set<Identity>, after: [Mention]) -> Set<Identity> {
  var texts = Map<Name, Int>()
  for each in known { texts.increment(each.name) }
  copied = after.filter(now => texts.get(now.standing.name) is some(count) and count > 1)
  Set.of(copied.map(now => now.identity())).intersection(known)
}

fn Mention.variant(self, variants: Set<Identity>) -> Lexeme? {
  if variants.has(@identity()) { @form } else { none }
}

fn Mention.key(self, variants: Set<Identity>) -> (Standing, Lexeme?) {
  (@standing, @variant(variants))
}

fn is_same_comment(was: Mention, now: Mention, variants: Set<Identity>) -> Bool {
  now.standing.name == was.standing.name and now.variant(variants) == was.variant(variants)
}

pub fn landmarks_among(survivors: [Pair], input: Document, allowed: [Allowance]) -> List<Pair> {
  claim are_landmarks(result, survivors, input, allowed)

  survivors.filter(pair => not may_cross(input.code[pair.input].kind, allowed))
}

pub fn unsure_among(
  lookalikes: [Lookalike],
  input: Document,
  allowed: [Allowance],
) -> List<Lookalike> {
  lookalikes.filter(each => not may_cross(input.code[each.pair.input].kind, allowed))
}

fn may_cross(kind: Str, allowed: [Allowance]) -> Bool {
  allowed.any(allowance => allowance is :comments_cross(crossed) and crossed == kind)
}

pub fn mentions(document: Document, landmarks: [Size], rules: CommentRules) -> List<Mention> {
  claim if is_ascending(landmarks) {
    describe_all(result, appearances(document.comments, rules.markers), document, landmarks, rules)
  }

  var found = List<Mention>()
  for at, comment in document.comments {
    invariant if is_ascending(landmarks) {
      describe_all(
        found,
        appearances(document.comments[..at], rules.markers),
        document,
        landmarks,
        rules,
      )
    }

    found.append(mentions_in(comment, document, landmarks, rules))
  }

  found
}

fn mentions_in(
  comment: Comment,
  document: Document,
  landmarks: [Size],
  rules: CommentRules,
) -> List<Mention> {
  claim if is_ascending(landmarks) {
    describe_all(result, appearances_in(comment, rules.markers), document, landmarks, rules)
  }

  form = canonical(without_layout(comment.lexeme), rules.allowed)
  var names = rules.markers.found_in(comment.lexeme.text).map(marker => Name.planted(marker))
  if names.is_empty() { names.push(:own(form)) }

  zone = landmarks.partition_point(position => position < comment.place)
  starts_line = if rules.pins_to_lines { document.starts_line(comment.span.start) } else { none }
  names.map(name => Mention { standing: Standing { name, zone, starts_line }, comment, form })
}

// The indentation and line endings inside a comment are layout, like those around it.
pub fn without_layout(comment: Lexeme) -> Lexeme {
  lines = comment.text.lines().map(line => unicode.trim(line))
  Lexeme { kind: comment.kind, text: lines.join("\n") }
}

// Returns whether an unknown comment stands where one of the sample's own stood.
fn is_reworded(was: Mention, now: Mention, known: Set<Identity>) -> Bool {
  was.standing.name is :own(_)
    and now.standing.name is :own(_)
    and now.standing.zone == was.standing.zone
    and not known.has(now.identity())
}

// Returns whether one of the sample's own comments has become part of a neighbor.
fn is_merged(was: Mention, now: Mention, known: Set<Identity>) -> Bool {
  was.standing.name is :own(_)
    and now.standing.zone == was.standing.zone
    and now.form.text.contains(was.form.text)
    and not known.has(now.identity())
}

fn changed(input: Document, was: Mention, now: Mention) -> Sighting {
  was.sighting(input, :comment_changed, "became {now.quoted()}", now.comment.span.start)
}

fn has_passed_a_token(was: Mention, now: Mention, lookalikes: [Lookalike]) -> Bool {
  now.standing.zone != was.standing.zone
    or lookalikes.any(each => each.is_passed(was.comment.place, now.comment.place))
}

fn moved(
  input: Document,
  was: Mention,
  output: Document,
  now: Mention,
  lookalikes: [Lookalike],
) -> Sighting {
  how = if has_passed_a_token(was, now, lookalikes) {
    "is now {output.sides_at(now.comment.place)}"
  } else if now.standing.starts_line == was.standing.starts_line {
    "changed places with another comment"
  } else if now.standing.starts_line == true {
    "now starts a line"
  } else {
    "no longer starts a line"
  }

  was.sighting(input, :comment_moved, how, now.comment.span.start)
}

fn lost(input: Document, was: Mention, output: Document, landmarks: [Pair]) -> Sighting {
  was.sighting(
    input,
    :comment_lost,
    "is gone",
    expected_offset(was.comment.place, output, landmarks),
  )
}

// Returns where in the output to look for one of the input's places.
pub fn expected_offset(place: Size, output: Document, landmarks: [Pair]) -> Size {
  next = landmarks.partition_point(pair => pair.input < place)
  output.offset_of(landmarks.get(next)?.output else output.code.size)
}

// Describes a comment of the output that none in the input accounts for.
fn unexpected(
  input: Document,
  before: [Mention],
  output: Document,
  now: Mention,
  landmarks: [Pair],
) -> Sighting {
  if before.first_where(each => each.standing.name == now.standing.name) is some(was) {
    return was.sighting(input, :comment_repeated, "has an extra copy", now.comment.span.start)
  }

  next = landmarks.partition_point(pair => pair.output < now.comment.place)
  place = landmarks.get(next)?.input else input.code.size
  Sighting {
    fault: :comment_added,
    sides: output.sides_at(now.comment.place),
    detail: "{now.quoted()} is new",
    input_offset: input.offset_of(place),
    output_offset: now.comment.span.start,
  }
}

// A fault belongs to the gap that the comment came from, since that's the one that's mishandled.
fn Mention.sighting(
  self,
  input: Document,
  fault: Fault,
  how: Str,
  output_offset: Size,
) -> Sighting {
  Sighting {
    fault,
    sides: input.sides_at(@comment.place),
    detail: "{@quoted()} {how}",
    input_offset: @comment.span.start,
    output_offset,
  }
}

fn Mention.quoted(self) -> Text { quoted(@comment.lexeme.text) }
