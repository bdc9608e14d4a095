// Proposes numbered comments for a sample's gaps, and recognizes them again afterward.

import random
import ./documents { Document }
import ./editing { Edit }
import ./gap_rules { suits }
import ./line_breaks { indentation_steps }

// How the language writes a comment, as in `:line("#")` or `:block("/*", "*/")`.
pub type CommentStyle = line(Text) | block(Text, Text)

pub type Placement =
  | end_of_line
  | own_line
  // On the line just above the next token, after any blank lines or filler. If that token didn't
  // start a line, it's indented further, since that's how some languages continue a statement.
  | above_next
  | against_left
  | against_right
  | between_spaces

// Where a comment goes in a gap that takes no other of its style.
pub type Fallback = end_of_line | first_column

// A marker is the word in a planted comment, such as "probe12x". It has only letters and digits, so
// that it can't close a comment. The "x" ends the number even if the comment swallows a digit.
pub type Markers { prefix: Text }

// Chooses a prefix that isn't in the sample, which may have been pasted from an earlier report.
pub fn Markers.new(sample: Str) -> Markers {
  lowered = sample.lower_ascii()
  var prefix = "probe"
  while lowered.contains(prefix) { prefix.add("z") }
  Markers { prefix }
}

// Returns each marker in a comment, even if the formatter has changed its case.
pub fn Markers.found_in(self, comment: Str) -> List<Text> {
  lowered = comment.lower_ascii()
  var found = List<Text>(), rest = lowered[..]
  while rest.cut_text(@prefix).1 is some(after) {
    number_end = after.skip(0, digits)
    if number_end > 0 and after.get(number_end) == 'x' {
      found.push("{@prefix}{after[..number_end]}x")
    }

    rest = after
  }

  found
}

const digits = ascii_set("0123456789")

pub fn CommentStyle.around(self, words: Str) -> Text {
  match self {
    :line(open) => "{open} {words}"
    :block(open, close) => "{open} {words} {close}"
  }
}

// A comment that the code continues after has to have an end.
pub fn placements(style: CommentStyle) -> List<Placement> {
  claim every placement: Placement { result.has(placement) == suits(placement, style) }

  match style {
    :line(_) => [:end_of_line, :own_line, :above_next]
    :block(_, _) => Placement.all
  }
}

// Puts a comment in a gap, and numbers it by that gap. A token that starts a line keeps its
// indentation, and the first two placements use a line break that's there already, since both
// matter in some languages.
pub fn Markers.plant(
  self,
  sample: Document,
  gap: Size,
  style: CommentStyle,
  placement: Placement,
) -> Edit {
  claim result.gap == gap and result.comment == @comment_for(gap, style)

  comment = @comment_for(gap, style)
  span = sample.gaps[gap]
  space = sample.text[span.start..span.end]
  indentation = sample.indentation(span.end)
  break_before = if sample.starts_line(span.start) { "" } else { "\n" }
  break_after: Text = if sample.ends_line(span.start) { space } else { "\n{indentation}" }
  next_starts_line = sample.starts_line(span.end)
  filler = match placement {
    :end_of_line => " {comment}{break_after}"
    :own_line => "{break_before}{indentation}{comment}{break_after}"
    :above_next if next_starts_line => "{space}{comment}\n{indentation}"
    :above_next => " {comment}\n{indentation} "
    :against_left => "{comment}{space}"
    :against_right => "{space}{comment}"
    :between_spaces if next_starts_line => "{space}{comment} "
    :between_spaces => " {comment} "
  }

  Edit { gap, filler, comment }
}

// Puts a comment in a gap so that the next token starts a line, in the column that it has now.
pub fn Markers.plant_fallback(
  self,
  sample: Document,
  gap: Size,
  style: CommentStyle,
  fallback: Fallback,
) -> Edit {
  comment = @comment_for(gap, style)
  span = sample.gaps[gap]
  line_start = sample.line_start(span.end)
  padding =
    sample.text[line_start..span.end].chars.map(c => if c == '\t' { "\t" } else { " " }).join("")
  filler = match fallback {
    :end_of_line => " {comment}\n{padding}"
    // The gap's own filler stays, since it may be what continues the line.
    :first_column if line_start >= span.start =>
      "{sample.text[span.start..line_start]}{comment}\n{sample.text[line_start..span.end]}"
    :first_column => "\n{comment}\n{padding}"
  }

  Edit { gap, filler, comment }
}

pub fn Markers.comment_for(self, gap: Size, style: CommentStyle) -> Text {
  style.around("{@prefix}{gap}x")
}

// Returns the ways to put a comment on a line of its own, just after a continuation, with the
// plainest first. The later ones keep what's in the gap, which may have to end an earlier comment.
pub fn Markers.ways_to_plant_after(
  self,
  continuation: Str,
  sample: Document,
  gap: Size,
  style: CommentStyle,
) -> List<Edit> {
  claim every way in result { way.gap == gap and way.comment == @comment_for(gap, style) }

  comment = @comment_for(gap, style)
  span = sample.gaps[gap]
  line_end = if continuation.ends_with("\r\n") { "\r\n" } else { "\n" }
  var ways = List<Edit>()
  for kept in ["", sample.text[span.start..span.end]] {
    for step in indentation_steps.sorted_by(each => each.size) {
      indentation = "{sample.indentation(span.end)}{step}"
      filler = "{kept}{continuation}{indentation}{comment}{line_end}{indentation}"
      ways.push_unique(Edit { gap, filler, comment })
    }
  }

  ways
}

// Each edit puts a comment of its own style in this gap.
pub spec fn Markers.are_in_gap(self, ways: [(CommentStyle, Edit)], gap: Size) -> Bool {
  every way in ways {
    way.1.gap == gap and way.1.comment == @comment_for(gap, way.0)
  }
}

// Returns each different edit that puts a comment in this gap.
pub fn Markers.ways_to_plant(
  self,
  sample: Document,
  gap: Size,
  styles: [CommentStyle],
) -> List<(CommentStyle, Edit)> {
  claim every style in styles {
    every placement: Placement {
      if suits(placement, style) { result.has((style, @plant(sample, gap, style, placement))) }
    }
  }

  claim @are_in_gap(result, gap)

  var ways = List<(CommentStyle, Edit)>()
  for style in styles {
    suitable = placements(style)
    for at, placement in suitable {
      invariant every earlier in suitable[..at] {
        ways.has((style, @plant(sample, gap, style, earlier)))
      }

      ways.push_unique((style, @plant(sample, gap, style, placement)))
    }
  }

  ways
}

// Returns each different edit to try in a gap that has taken no comment of these styles.
pub fn Markers.fallbacks(
  self,
  sample: Document,
  gap: Size,
  styles: [CommentStyle],
) -> List<(CommentStyle, Edit)> {
  claim every style in styles {
    every fallback: Fallback {
      result.has((style, @plant_fallback(sample, gap, style, fallback)))
    }
  }

  var ways = List<(CommentStyle, Edit)>()
  for style in styles {
    for at, fallback in Fallback.all {
      invariant every earlier in Fallback.all[..at] {
        ways.has((style, @plant_fallback(sample, gap, style, earlier)))
      }

      ways.push_unique((style, @plant_fallback(sample, gap, style, fallback)))
    }
  }

  ways
}

pub fn Markers.plant_everywhere(
  self,
  sample: Document,
  style: CommentStyle,
  placement: Placement,
) -> List<Edit> {
  List.filled_by(sample.gaps.size, gap => @plant(sample, gap, style, placement))
}

// Plants comments of mixed styles and placements in some of the gaps.
pub fn Markers.plant_randomly(
  self,
  sample: Document,
  styles: [CommentStyle],
  edit rng: random.Rng,
) -> List<Edit> {
  share = rng.float()
  var planted = List<Edit>()
  for gap in 0..sample.gaps.size {
    if rng.chance(share)
        and rng.choice(@ways_to_plant(sample, gap, styles)) is some((_, gap_edit)) {
      planted.push(gap_edit)
    }
  }

  planted
}
