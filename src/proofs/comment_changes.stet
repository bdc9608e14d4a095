part of comment_changes

spec fn is_ascending(positions: [Size]) -> Bool {
  every j in 0..positions.size {
    every i in 0..j { positions[i] < positions[j] }
  }
}

// Just the first `count` landmarks come before `place`.
spec fn splits(landmarks: [Size], count: Int, place: Int) -> Bool {
  0 <= count <= landmarks.size
    and every at, position in landmarks { (at < count) == (position < place) }
}

spec fn describes(
  mention: Mention,
  appearance: Appearance,
  document: Document,
  landmarks: [Size],
  rules: CommentRules,
) -> Bool {
  comment = appearance.comment
  is_named = match mention.standing.name {
    :planted(marker) => appearance.marker == marker
    :own(form) => appearance.marker is none and form == mention.form
  }

  is_named
    and mention.form == wording(comment, rules.allowed)
    and splits(landmarks, mention.standing.zone, comment.place)
    and if rules.pins_to_lines {
      mention.standing.starts_line == document.starts_line(comment.span.start)
    } else {
      mention.standing.starts_line is none
    }
}

spec fn describe_all(
  found: [Mention],
  expected: [Appearance],
  document: Document,
  landmarks: [Size],
  rules: CommentRules,
) -> Bool {
  found.size == expected.size
    and every at, mention in found { describes(mention, expected[at], document, landmarks, rules) }
}

spec fn agree(before: [Mention], after: [Mention]) -> Bool {
  before.size == after.size and every at, was in before {
    was.standing == after[at].standing and was.form == after[at].form
  }
}

// A comment is in place just when it's on the same side of each of these landmarks.
spec fn decide_places(
  landmarks: [Pair],
  input: Document,
  output: Document,
  allowed: [Allowance],
) -> Bool {
  every was: Size {
    every now: Size {
      is_in_place(input.code, was, output.code, now, allowed) == has_same_sides(landmarks, was, now)
    }
  }
}

spec fn has_same_sides(landmarks: [Pair], was: Int, now: Int) -> Bool {
  every pair in landmarks { (pair.input < was) == (pair.output < now) }
}

spec fn are_landmarks(
  landmarks: [Pair],
  survivors: [Pair],
  input: Document,
  allowed: [Allowance],
) -> Bool {
  landmarks == survivors.filter(pair => is_landmark(pair, input, allowed))
}

spec fn is_landmark(pair: Pair, input: Document, allowed: [Allowance]) -> Bool {
  input.code.get(pair.input) is some(token) and not comment_rules.is_crossable(token.kind, allowed)
}

proof fn landmarks_decide(
  survivors: [Pair],
  landmarks: [Pair],
  input: Document,
  output: Document,
  allowed: [Allowance],
) {
  require pairs_required(survivors, input.code, output.code, allowed)
  require are_landmarks(landmarks, survivors, input, allowed)

  claim is_ascending(landmarks.map(pair => pair.input))
  claim is_ascending(landmarks.map(pair => pair.output))
  claim decide_places(landmarks, input, output, allowed)

  prove every j in 0..survivors.size {
    every i in 0..j {
      survivors[i].input < survivors[j].input and survivors[i].output < survivors[j].output
    }
  }
}

proof fn counting_finds_crossings(landmarks: [Pair], was: Int, before: Int, now: Int, after: Int) {
  require splits(landmarks.map(pair => pair.input), before, was)
  require splits(landmarks.map(pair => pair.output), after, now)

  claim (before == after) == has_same_sides(landmarks, was, now)
}

proof fn mentions_decide(
  input: Document,
  before: [Mention],
  output: Document,
  after: [Mention],
  landmarks: [Pair],
  rules: CommentRules,
) {
  require decide_places(landmarks, input, output, rules.allowed)
  require describe_all(
    before,
    appearances(input.comments, rules.markers),
    input,
    landmarks.map(pair => pair.input),
    rules,
  )
  require describe_all(
    after,
    appearances(output.comments, rules.markers),
    output,
    landmarks.map(pair => pair.output),
    rules,
  )

  claim agree(before, after) == keeps_comments(input, output, rules)

  was = appearances(input.comments, rules.markers)
  now = appearances(output.comments, rules.markers)
  if before.size == after.size {
    prove every at in 0..before.size {
      (before[at].standing == after[at].standing and before[at].form == after[at].form)
        == (was[at].marker == now[at].marker
          and is_kept(input, was[at].comment, output, now[at].comment, rules))
    } by {
      counting_finds_crossings(
        landmarks,
        was[at].comment.place,
        before[at].standing.zone,
        now[at].comment.place,
        after[at].standing.zone,
      )
    }
  }
}
