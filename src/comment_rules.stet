// What has to happen to comments, for claims to use. All that it shares with the code that it
// judges is how one comment is read: its markers, its text without layout, and whether it starts a
// line.

part proofs/comment_rules

import ./allowances { Allowance }
import ./documents { Comment, Document, Lexeme }
import ./mentions { CommentRules, without_layout }
import ./planting { Markers }
import ./token_rules { form_of, lined_up }

// The output has the input's comments and no others, in order, each unchanged and in its place.
pub spec fn keeps_comments(input: Document, output: Document, rules: CommentRules) -> Bool {
  before = appearances(input.comments, rules.markers)
  after = appearances(output.comments, rules.markers)
  before.size == after.size and every at, was in before {
    was.marker == after[at].marker and is_kept(input, was.comment, output, after[at].comment, rules)
  }
}

// Whatever their order, the output has each of the input's comments as often as the input does, and
// no others.
pub spec fn keeps_each_comment(input: Document, output: Document, rules: CommentRules) -> Bool {
  is_permutation(contents(input, rules), contents(output, rules))
}

// What can't change about an appearance, wherever it goes.
pub spec data Content { marker: Text?, wording: Lexeme }

pub spec fn contents(document: Document, rules: CommentRules) -> [Content] {
  appearances(document.comments, rules.markers)
    .map(each => Content { marker: each.marker, wording: wording(each.comment, rules.allowed) })
}

pub spec data Appearance { marker: Text?, comment: Comment }

// A comment appears once for each marker in it, or once with none if it's the sample's own.
pub spec fn appearances(comments: [Comment], markers: Markers) -> [Appearance] {
  last = comments.last() else return []
  appearances(comments[..comments.size - 1], markers) + appearances_in(last, markers)
}

pub spec fn appearances_in(comment: Comment, markers: Markers) -> [Appearance] {
  found = markers.found_in(comment.lexeme.text)
  if found.size == 0 { return [Appearance { marker: none, comment }] }
  found.map(marker => Appearance { marker, comment })
}

// `now` says what `was` said, and stands where it stood.
pub spec fn is_kept(
  input: Document,
  was: Comment,
  output: Document,
  now: Comment,
  rules: CommentRules,
) -> Bool {
  wording(was, rules.allowed) == wording(now, rules.allowed)
    and is_in_place(input.code, was.place, output.code, now.place, rules.allowed)
    and (not rules.pins_to_lines
      or input.starts_line(was.span.start) == output.starts_line(now.span.start))
}

pub spec fn wording(comment: Comment, allowed: [Allowance]) -> Lexeme {
  form_of(without_layout(comment.lexeme), allowed)
}

// Each required token is on the same side of a comment as it was, unless comments may cross it.
pub spec fn is_in_place(
  input: [Lexeme],
  was: Int,
  output: [Lexeme],
  now: Int,
  allowed: [Allowance],
) -> Bool {
  lined_up(input, 0, output, 0, allowed) is some(pairs) and every pair in pairs {
    is_crossable(input[pair.0].kind, allowed) or (pair.0 < was) == (pair.1 < now)
  }
}

pub spec fn is_crossable(kind: Str, allowed: [Allowance]) -> Bool {
  any allowance in allowed { allowance is :comments_cross(named) and named == kind }
}

// How many times a marker is in a text's comments.
spec fn copies(marker: Text, comments: [Comment], markers: Markers) -> Int {
  comments.sum(comment => markers.found_in(comment.lexeme.text).count(found => found == marker))
}

// Whatever is allowed, a planted comment that goes in once comes out exactly once.
pub proof fn none_is_lost_or_repeated(
  input: Document,
  output: Document,
  rules: CommentRules,
  marker: Text,
) {
  require keeps_comments(input, output, rules)

  claim copies(marker, output.comments, rules.markers)
    == copies(marker, input.comments, rules.markers)

  // Each text's copies are among its appearances, and those have the same markers.
  copies_appear(marker, output.comments, rules.markers)
  copies_appear(marker, input.comments, rules.markers)
  prove appearances(input.comments, rules.markers).map(each => each.marker)
    == appearances(output.comments, rules.markers).map(each => each.marker)
}

// That's so even if entries were reordered.
pub proof fn sorting_loses_or_repeats_none(
  input: Document,
  output: Document,
  rules: CommentRules,
  marker: Text,
) {
  require keeps_each_comment(input, output, rules)

  claim copies(marker, output.comments, rules.markers)
    == copies(marker, input.comments, rules.markers)

  // Each text's copies are among its appearances, and those have the same markers in some order.
  copies_appear(marker, output.comments, rules.markers)
  copies_appear(marker, input.comments, rules.markers)
  before = appearances(input.comments, rules.markers).map(each => each.marker)
  after = appearances(output.comments, rules.markers).map(each => each.marker)
  prove before == contents(input, rules).map(each => each.marker)
  prove after == contents(output, rules).map(each => each.marker)
  permutation_map(contents(input, rules), contents(output, rules), each => each.marker)
}

// Every comment, planted or not, comes out in its place.
pub proof fn each_stays_in_place(
  input: Document,
  output: Document,
  rules: CommentRules,
  was: Comment,
) {
  require keeps_comments(input, output, rules), input.comments.has(was)

  claim any now in output.comments { is_kept(input, was, output, now, rules) }

  // That's where its marker is, too, even if an allowance makes all comments look alike.
  claim every marker in rules.markers.found_in(was.lexeme.text) {
    any now in output.comments {
      rules.markers.found_in(now.lexeme.text).has(marker)
        and is_kept(input, was, output, now, rules)
    }
  } by {
    reappears(input, output, rules, Appearance { marker, comment: was })
  }

  reappears(input, output, rules, Appearance {
    marker: rules.markers.found_in(was.lexeme.text).first(),
    comment: was,
  })
}
