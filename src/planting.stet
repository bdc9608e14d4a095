// Proposes numbered comments for a sample's gaps, and recognizes them again afterward.

import random
import ./documents { Document }
import ./editing { Edit }
import ./gap_rules { suits, tier_of }
import ./line_breaks { indentation_steps }

// How the language writes a comment, as in `:line("#")` or `:block("/*", "*/")`.
pub type CommentStyle = line(Text) | block(Text, Text)

pub type Placement =
  | end_of_line
  | own_line
  // On the line just above the next token, after any blank lines or filler. If that token didn't
  // start a line, it's indented further, since that's how some languages continue a statement.
  | above_next
  | against_left
  | against_right
  | between_spaces
  // These two start a line with the next token, in the column that it has now. The comment is at
  // the end of the line above, or in the first column of a line of its own.
  | aligned_after_code
  | aligned_first_column

// The fallbacks are only tried in a gap that takes no usual placement of a style.
pub type Tier = usual | fallback

// An edit that plants a comment in this style.
pub data Proposal { style: CommentStyle, gap_edit: Edit }

// A marker is the word in a planted comment, such as "probe12x". It has only letters and digits, so
// that it can't close a comment. The "x" ends the number even if the comment swallows a digit.
pub type Markers { prefix: Text }

// Chooses a prefix that isn't in the sample, which may have been pasted from an earlier report.
pub fn Markers.new(sample: Str) -> Markers {
  lowered = sample.lower_ascii()
  var prefix = "probe"
  while lowered.contains(prefix) { prefix.add("z") }
  Markers { prefix }
}

// Returns each marker in a comment, even if the formatter has changed its case.
pub fn Markers.found_in(self, comment: Str) -> List<Text> {
  lowered = comment.lower_ascii()
  var found = List<Text>(), rest = lowered[..]
  while rest.cut_text(@prefix).1 is some(after) {
    number_end = after.skip(0, digits)
    if number_end > 0 and after.get(number_end) == 'x' {
      found.push("{@prefix}{after[..number_end]}x")
    }

    rest = after
  }

  found
}

const digits = ascii_set("0123456789")

pub fn CommentStyle.around(self, words: Str) -> Text {
  match self {
    :line(open) => "{open} {words}"
    :block(open, close) => "{open} {words} {close}"
  }
}

// A comment that the code continues after has to have an end.
pub fn placements(style: CommentStyle, tier: Tier) -> List<Placement> {
  claim every placement: Placement {
    result.has(placement) == (suits(placement, style) and tier_of(placement) == tier)
  }

  if tier == :fallback { return [:aligned_after_code, :aligned_first_column] }
  match style {
    :line(_) => [:end_of_line, :own_line, :above_next]
    :block(_, _) => {
      [:end_of_line, :own_line, :above_next, :against_left, :against_right, :between_spaces]
    }
  }
}

// Puts a comment in a gap, and numbers it by that gap. A token that starts a line keeps its
// indentation, and the first two placements use a line break that's there already, since both
// matter in some languages.
pub fn Markers.plant(
  self,
  sample: Document,
  gap: Size,
  style: CommentStyle,
  placement: Placement,
) -> Edit {
  claim result.gap == gap and result.comment == @comment_for(gap, style)

  comment = @comment_for(gap, style)
  span = sample.gaps[gap]
  space = sample.filler(gap)
  indentation = sample.indentation(span.end)
  break_before = if sample.starts_line(span.start) { "" } else { "\n" }
  break_after: Text = if sample.ends_line(span.start) { space } else { "\n{indentation}" }
  next_starts_line = sample.starts_line(span.end)
  filler = match placement {
    :end_of_line => " {comment}{break_after}"
    :own_line => "{break_before}{indentation}{comment}{break_after}"
    :above_next if next_starts_line => "{space}{comment}\n{indentation}"
    :above_next => " {comment}\n{indentation} "
    :against_left => "{comment}{space}"
    :against_right => "{space}{comment}"
    :between_spaces if next_starts_line => "{space}{comment} "
    :between_spaces => " {comment} "
    :aligned_after_code => " {comment}\n{padding_to(span.end, sample)}"
    :aligned_first_column => match Size.of(sample.line_start(span.end) - span.start) {
      // The line starts in the gap, whose own filler stays, since it may be what continues a line.
      some(start) => "{space[..start]}{comment}\n{space[start..]}"
      none => "\n{comment}\n{padding_to(span.end, sample)}"
    }
  }

  Edit { gap, filler, comment }
}

// Returns the indentation that reaches the column of `offset`.
fn padding_to(offset: Size, sample: Document) -> Text {
  before = sample.text[sample.line_start(offset)..offset]
  before.chars.map(c => if c == '\t' { "\t" } else { " " }).join("")
}

pub fn Markers.comment_for(self, gap: Size, style: CommentStyle) -> Text {
  style.around("{@prefix}{gap}x")
}

// Returns the ways to put a comment on a line of its own, just after a continuation, with the
// plainest first. The later ones keep what's in the gap, which may have to end an earlier comment.
pub fn Markers.ways_to_plant_after(
  self,
  continuation: Str,
  sample: Document,
  gap: Size,
  style: CommentStyle,
) -> List<Edit> {
  claim every way in result { way.gap == gap and way.comment == @comment_for(gap, style) }

  comment = @comment_for(gap, style)
  line_end = if continuation.ends_with("\r\n") { "\r\n" } else { "\n" }
  var ways = List<Edit>()
  for kept in ["", sample.filler(gap)] {
    for step in indentation_steps.sorted_by(each => each.size) {
      indentation = "{sample.indentation(sample.gaps[gap].end)}{step}"
      filler = "{kept}{continuation}{indentation}{comment}{line_end}{indentation}"
      ways.push_unique(Edit { gap, filler, comment })
    }
  }

  ways
}

// Each proposal puts a comment of its own style in this gap.
pub spec fn Markers.are_in_gap(self, proposals: [Proposal], gap: Size) -> Bool {
  every each in proposals {
    each.gap_edit.gap == gap and each.gap_edit.comment == @comment_for(gap, each.style)
  }
}

// Returns each different way to put a comment in this gap, with the placements of one tier.
pub fn Markers.propose(
  self,
  sample: Document,
  gap: Size,
  styles: [CommentStyle],
  tier: Tier,
) -> List<Proposal> {
  claim every style in styles {
    every placement: Placement {
      if suits(placement, style) and tier_of(placement) == tier {
        result.has(Proposal { style, gap_edit: @plant(sample, gap, style, placement) })
      }
    }
  }

  claim @are_in_gap(result, gap)

  var proposals = List<Proposal>()
  for style in styles {
    suitable = placements(style, tier)
    for at, placement in suitable {
      invariant every earlier in suitable[..at] {
        proposals.has(Proposal { style, gap_edit: @plant(sample, gap, style, earlier) })
      }

      proposals.push_unique(Proposal { style, gap_edit: @plant(sample, gap, style, placement) })
    }
  }

  proposals
}

pub fn Markers.plant_everywhere(
  self,
  sample: Document,
  style: CommentStyle,
  placement: Placement,
) -> List<Edit> {
  List.filled_by(sample.gaps.size, gap => @plant(sample, gap, style, placement))
}

// Plants comments of mixed styles and placements in some of the gaps.
pub fn Markers.plant_randomly(
  self,
  sample: Document,
  styles: [CommentStyle],
  edit rng: random.Rng,
) -> List<Edit> {
  share = rng.float()
  var planted = List<Edit>()
  for gap in 0..sample.gaps.size {
    if rng.chance(share) and rng.choice(@propose(sample, gap, styles, :usual)) is some(chosen) {
      planted.push(chosen.gap_edit)
    }
  }

  planted
}
