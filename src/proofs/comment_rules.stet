part of comment_rules

spec fn is_real(appearance: Appearance, markers: Markers) -> Bool {
  found = markers.found_in(appearance.comment.lexeme.text)
  if appearance.marker is some(marker) { found.has(marker) } else { found.size == 0 }
}

proof fn reappears(input: Document, output: Document, rules: CommentRules, was: Appearance) {
  require keeps_comments(input, output, rules),
    input.comments.has(was.comment),
    is_real(was, rules.markers)

  claim any now in output.comments {
    is_real(Appearance { marker: was.marker, comment: now }, rules.markers)
      and is_kept(input, was.comment, output, now, rules)
  }

  what_appears(was, input.comments, rules.markers)
  if appearances(input.comments, rules.markers).find_where(each => each == was) is some(at) {
    now = appearances(output.comments, rules.markers)[at]
    what_appears(now, output.comments, rules.markers)
    prove now.marker == was.marker and is_kept(input, was.comment, output, now.comment, rules)
    prove output.comments.has(now.comment) and is_real(now, rules.markers)
    prove is_real(Appearance { marker: was.marker, comment: now.comment }, rules.markers)
  }
}

proof fn what_appears(appearance: Appearance, comments: [Comment], markers: Markers) {
  claim appearances(comments, markers).has(appearance)
    == (comments.has(appearance.comment) and is_real(appearance, markers))

  if comments.last() is some(last) {
    what_appears(appearance, comments[..comments.size - 1], markers)
  }
}

proof fn copies_appear(marker: Text, comments: [Comment], markers: Markers) {
  claim copies(marker, comments, markers)
    == appearances(comments, markers).map(each => each.marker).count(found => found == marker)

  if comments.last() is some(last) {
    copies_appear(marker, comments[..comments.size - 1], markers)
    prove appearances_in(last, markers).map(each => each.marker).count(found => found == marker)
      == markers.found_in(last.lexeme.text).count(found => found == marker)
  }
}
