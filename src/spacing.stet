// Proposes other whitespace for a sample's gaps.

import random
import ./documents { Document }
import ./editing { Edit }

pub type Spacing = tight | one_line | wide | tabs | own_lines | blank_lines | trailing_spaces | crlf

// Returns what this spacing makes of a gap. Those that widen a gap keep its line breaks, so that
// they're legal in more languages.
fn Spacing.fill(self, gap: Str, is_before_lf: Bool) -> Text {
  match self {
    :tight => ""
    :one_line => " "
    :wide => "{gap}   "
    :tabs => "{gap.replace(" ", "")}\t"
    :own_lines => "\n"
    :blank_lines => "\n\n\n{gap}"
    :trailing_spaces => "  {gap}"
    :crlf => gap.replace("\r", "").replace("\n", "\r\n") + if is_before_lf { "\r" } else { "" }
  }
}

// Gives every gap the same spacing.
pub fn respace(sample: Document, spacing: Spacing) -> List<Edit> {
  respace_by(sample, () => spacing)
}

// Gives some of the gaps a spacing of their own. The share that it changes varies from call to
// call, since some bugs need the rest of the text to be tidy.
pub fn respace_randomly(sample: Document, edit rng: random.Rng) -> List<Edit> {
  share = rng.float()
  respace_by(sample, () => if rng.chance(share) { rng.choice(Spacing.all) } else { none })
}

fn respace_by(sample: Document, next_spacing: fn() -> Spacing?) -> List<Edit> {
  var edits = List<Edit>()
  for gap in 0..sample.gaps.size {
    spacing = next_spacing() else continue
    current = sample.filler(gap)
    filler = spacing.fill(current, next_token_starts_with_lf(sample, gap))
    if filler != current { edits.push(Edit { gap, filler }) }
  }

  edits
}

// An LF that follows an empty token isn't that token's, and gets its CR in the gap that it's in.
fn next_token_starts_with_lf(sample: Document, gap: Size) -> Bool {
  next_gap = sample.gaps.get(gap + 1) else return false
  sample.text[sample.gaps[gap].end..next_gap.start].starts_with("\n")
}
