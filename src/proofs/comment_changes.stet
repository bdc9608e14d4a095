part of comment_changes

spec fn agree(before: [Mention], after: [Mention]) -> Bool {
  before.size == after.size and every at, was in before { is_match(was, after[at]) }
}

spec fn is_match(was: Mention, now: Mention) -> Bool {
  stand_alike(was, now) and was.form == now.form
}

spec fn stand_alike(was: Mention, now: Mention) -> Bool {
  was.marker == now.marker and was.location == now.location and was.starts_line == now.starts_line
}

spec fn is_as_it_was(before: [Mention], after: [Mention], pair: Pair) -> Bool {
  before.get(pair.input) is some(was)
    and after.get(pair.output) is some(now)
    and was.location == now.location
    and was.form == now.form
}

// A comment is in place just when it's on the same side of each of these landmarks.
spec fn decide_places(
  landmarks: [Pair],
  input: Document,
  output: Document,
  allowed: [Allowance],
) -> Bool {
  every was: Size {
    every now: Size {
      is_in_place(input.code, was, output.code, now, allowed) == has_same_sides(landmarks, was, now)
    }
  }
}

spec fn has_same_sides(landmarks: [Pair], was: Int, now: Int) -> Bool {
  every pair in landmarks { (pair.input < was) == (pair.output < now) }
}

spec fn are_landmarks(
  landmarks: [Pair],
  survivors: [Pair],
  input: Document,
  allowed: [Allowance],
) -> Bool {
  landmarks == survivors.filter(pair => is_landmark(pair, input, allowed))
}

spec fn is_landmark(pair: Pair, input: Document, allowed: [Allowance]) -> Bool {
  input.code.get(pair.input) is some(token) and not comment_rules.is_crossable(token.kind, allowed)
}

proof fn landmarks_decide(
  survivors: [Pair],
  landmarks: [Pair],
  input: Document,
  output: Document,
  allowed: [Allowance],
) {
  require pairs_required(survivors, input.code, output.code, allowed)
  require are_landmarks(landmarks, survivors, input, allowed)

  claim is_ascending(landmarks.map(pair => pair.input))
  claim is_ascending(landmarks.map(pair => pair.output))
  claim decide_places(landmarks, input, output, allowed)

  prove every j in 0..survivors.size {
    every i in 0..j {
      survivors[i].input < survivors[j].input and survivors[i].output < survivors[j].output
    }
  }
}

proof fn counting_finds_crossings(landmarks: [Pair], was: Int, before: Int, now: Int, after: Int) {
  require splits(landmarks.map(pair => pair.input), before, was)
  require splits(landmarks.map(pair => pair.output), after, now)

  claim (before == after) == has_same_sides(landmarks, was, now)
}

proof fn mentions_decide(
  input: Document,
  before: [Mention],
  output: Document,
  after: [Mention],
  landmarks: [Pair],
  rules: CommentRules,
) {
  require decide_places(landmarks, input, output, rules.allowed)
  require describe_all(
    before,
    appearances(input.comments, rules.markers),
    input,
    landmarks.map(pair => pair.input),
    rules,
  )
  require describe_all(
    after,
    appearances(output.comments, rules.markers),
    output,
    landmarks.map(pair => pair.output),
    rules,
  )

  claim agree(before, after) == keeps_comments(input, output, rules)

  was = appearances(input.comments, rules.markers)
  now = appearances(output.comments, rules.markers)
  if before.size == after.size {
    prove every at in 0..before.size {
      is_match(before[at], after[at])
        == (was[at].marker == now[at].marker
          and is_kept(input, was[at].comment, output, now[at].comment, rules))
    } by {
      if before[at].location is :zone(from) and after[at].location is :zone(to) {
        counting_finds_crossings(landmarks, was[at].comment.place, from, now[at].comment.place, to)
      }
    }
  }
}
