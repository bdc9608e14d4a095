// Reads a text's comments, in the form in which they're compared.

part proofs/mentions

import unicode
import ./allowances { Allowance, canonical }
import ./comment_rules { Appearance, appearances, appearances_in, wording }
import ./documents { Comment, Document, Lexeme }
import ./faults { quoted }
import ./planting { Markers }

pub data CommentRules { markers: Markers, allowed: List<Allowance>, pins_to_lines: Bool }

// Where a comment is, in terms that mean the same in both texts of a pass.
pub type Location =
  // After this many landmarks. Those are the tokens that are in both texts, and that a comment may
  // not cross. Lookalikes aren't counted, since whether a comment has passed one depends on both of
  // its places.
  | zone(Size)

  // If entries were reordered, the landmarks are too, so they can't be counted. traveling then
  // numbers the groups of comments that belong together, such as those that lead one entry.
  | group(Size)

// A comment is mentioned once for each marker in it, so one that was merged with others has several
// mentions. One of the sample's own is mentioned once, with no marker.
pub data Mention {
  marker: Text?,

  // Its kind and text, without their layout or what the formatter is allowed to change.
  form: Lexeme,
  location: Location,

  // This is none unless comments are pinned to their lines.
  starts_line: Bool?,
  comment: Comment,
}

pub fn Mention.quoted(self) -> Text { quoted(@comment.lexeme.text) }

// `landmarks` has the positions of those tokens in this text.
pub fn find_mentions(document: Document, landmarks: [Size], rules: CommentRules) -> List<Mention> {
  claim if is_ascending(landmarks) {
    describe_all(result, appearances(document.comments, rules.markers), document, landmarks, rules)
  }

  var found = List<Mention>()
  for at, comment in document.comments {
    invariant if is_ascending(landmarks) {
      describe_all(
        found,
        appearances(document.comments[..at], rules.markers),
        document,
        landmarks,
        rules,
      )
    }

    found.append(mentions_in(comment, document, landmarks, rules))
  }

  found
}

fn mentions_in(
  comment: Comment,
  document: Document,
  landmarks: [Size],
  rules: CommentRules,
) -> List<Mention> {
  claim if is_ascending(landmarks) {
    describe_all(result, appearances_in(comment, rules.markers), document, landmarks, rules)
  }

  form = canonical(without_layout(comment.lexeme), rules.allowed)
  location = Location.zone(landmarks.partition_point(position => position < comment.place))
  starts_line = if rules.pins_to_lines { document.starts_line(comment.span.start) } else { none }
  markers = rules.markers.found_in(comment.lexeme.text)
  if markers.is_empty() {
    return [Mention { marker: none, form, location, starts_line, comment }]
  }

  markers.map(marker => Mention { marker, form, location, starts_line, comment })
}

// The indentation and line endings inside a comment are layout, like those around it.
pub fn without_layout(comment: Lexeme) -> Lexeme {
  lines = comment.text.lines().map(line => unicode.trim(line))
  Lexeme { kind: comment.kind, text: lines.join("\n") }
}
