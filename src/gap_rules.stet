// Which comments have to be tried in a sample, and which of them are legal, for claims to use.

import ./callbacks { Formatter, Reader }
import ./disturbing
import ./documents { Document }
import ./editing { Edit }
import ./options { Options }
import ./planting { CommentStyle, Markers, Placement, Tier }
import ./trials { Bench }

// The sample has had a trial as it is, and comments have been proposed for all of its gaps.
pub spec fn is_covered(original: Document, styles: [CommentStyle]) -> Bool {
  Bench.run_trial(start: original) called and has_proposed(original, original.gaps.size, styles)
}

// In each of the first `count` gaps, each style of comment has been proposed alone, in each
// usual placement. So has each fallback, unless the gap has taken a comment of that style.
pub spec fn has_proposed(original: Document, count: Size, styles: [CommentStyle]) -> Bool {
  every gap in 0..count { has_proposed_in(original, gap, styles) }
}

pub spec fn has_proposed_in(original: Document, gap: Size, styles: [CommentStyle]) -> Bool {
  has_usual = every style in styles { has_proposed_tier(original, gap, style, :usual) }
  has_fallbacks = every style in styles {
    was_planted(original, gap, Markers(original.text).comment_for(gap, style))
      or has_proposed_tier(original, gap, style, :fallback)
  }

  has_usual and has_fallbacks
}

pub spec fn has_proposed_tier(
  original: Document,
  gap: Size,
  style: CommentStyle,
  tier: Tier,
) -> Bool {
  every placement: Placement {
    if suits(placement, style) and tier_of(placement) == tier {
      was_proposed(original, Markers(original.text).plant(original, gap, style, placement))
    }
  }
}

// A version with just this comment, in this gap, has turned out to be legal.
pub spec fn was_planted(original: Document, gap: Size, comment: Text?) -> Bool {
  any disturbing.disturb(sample, edits) returned some(_) {
    sample == original
      and edits is [gap_edit]
      and gap_edit.gap == gap
      and gap_edit.comment == comment
  }
}

pub spec fn was_proposed(original: Document, gap_edit: Edit) -> Bool {
  any disturbing.disturb(sample, edits) returned _ { sample == original and edits == [gap_edit] }
}

// A line comment can't have code after it.
pub spec fn suits(placement: Placement, style: CommentStyle) -> Bool {
  style is :block(_, _) or placement is not :against_left | :against_right | :between_spaces
}

pub spec fn tier_of(placement: Placement) -> Tier {
  if placement is :aligned_after_code | :aligned_first_column { :fallback } else { :usual }
}

// The sample after one edit, if that changes no token, and adds just the edit's own comment.
pub spec fn legal_version(
  original: Document,
  gap_edit: Edit,
  options: Options,
  format: Formatter,
  read: Reader,
) -> Document? {
  text = editing.rewrite(original, [gap_edit])
  version = read(text) catch _ { return none }
  if options.allowed.has(:refusal) and format(text) fails _ { return none }

  is_legal = version.code == original.code and adds_only(gap_edit.comment, original, version)
  if is_legal { version } else { none }
}

pub spec fn adds_only(planted: Text?, original: Document, version: Document) -> Bool {
  own = original.comments.map(comment => comment.lexeme.text)
  found = version.comments.map(comment => comment.lexeme.text)
  found.count(text => planted == text) == (if planted is none { 0 } else { 1 })
    and found.filter(text => planted != text) == own
}
