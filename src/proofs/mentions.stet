part of mentions

pub spec fn is_ascending(positions: [Size]) -> Bool {
  every j in 0..positions.size {
    every i in 0..j { positions[i] < positions[j] }
  }
}

// Just the first `count` landmarks come before `place`.
pub spec fn splits(landmarks: [Size], count: Int, place: Int) -> Bool {
  0 <= count <= landmarks.size
    and every at, position in landmarks { (at < count) == (position < place) }
}

spec fn describes(
  mention: Mention,
  appearance: Appearance,
  document: Document,
  landmarks: [Size],
  rules: CommentRules,
) -> Bool {
  comment = appearance.comment
  mention.marker == appearance.marker
    and mention.form == wording(comment, rules.allowed)
    and mention.location is :zone(zone)
    and splits(landmarks, zone, comment.place)
    and if rules.pins_to_lines {
      mention.starts_line == document.starts_line(comment.span.start)
    } else {
      mention.starts_line is none
    }
}

pub spec fn describe_all(
  found: [Mention],
  expected: [Appearance],
  document: Document,
  landmarks: [Size],
  rules: CommentRules,
) -> Bool {
  found.size == expected.size
    and every at, mention in found { describes(mention, expected[at], document, landmarks, rules) }
}
