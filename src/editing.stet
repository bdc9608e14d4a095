// Rewrites the gaps of a sample, and lets the user's tokenizer decide whether that was legal.

import ./callbacks { Reader }
import ./documents { BadTokens, Document, Refusal }
import ./gap_rules

// Replaces a gap with `filler`. If that holds a planted comment, `comment` is its text.
pub data Edit { gap: Size, filler: Text, comment: Text? = none }

// A disturbed text, and the edits that made it.
pub data Version { document: Document, edits: List<Edit> }

// Makes all of the edits, or returns none if the sample would then mean something else. The edits
// must be in the order of their gaps. Several for one gap are written one after the other.
//
// `accepts` has the last word. It may call the formatter, so it's only asked about a text that has
// the original's tokens.
pub fn apply_all(
  original: Document,
  edits: [Edit],
  read: Reader,
  accepts: fn(Str) -> Bool = accepts_any,
) -> Document? {
  claim if succeeds and result is some(disturbed) { disturbed.code == original.code }

  disturbed = read(rewrite(original, edits)) catch Refusal(_) { return none }
  if disturbed.code != original.code or not has_comments(disturbed, original, edits) { return none }
  if accepts(disturbed.text) { disturbed } else { none }
}

// Makes the edits that are legal together, or returns none if none of them is.
pub fn apply_most(
  original: Document,
  edits: [Edit],
  read: Reader,
  accepts: fn(Str) -> Bool = accepts_any,
) -> Version? {
  claim if succeeds and result is some(version) { version.document.code == original.code }

  if edits.size == 1 {
    return Version { document: try apply_all(original, edits, read, accepts), edits }
  }

  var legal = List<Edit>()
  add_legal(edit legal, original, edits, read, accepts)
  if legal.is_empty() { return none }
  Version { document: try apply_all(original, legal, read, accepts), edits: legal }
}

pub fn accepts_any(_text: Str) -> Bool { true }

// Most edits are legal, so they're tried together, and only split in half when that fails.
fn add_legal(
  edit legal: List<Edit>,
  original: Document,
  candidates: [Edit],
  read: Reader,
  accepts: fn(Str) -> Bool,
) fails BadTokens {
  decreases candidates.size

  known = legal.size
  legal.extend(candidates)
  if apply_all(original, legal, read, accepts) is not none { return }

  legal.truncate(known)
  if candidates.size > 1 {
    half = candidates.size / 2
    add_legal(edit legal, original, candidates[..half], read, accepts)
    add_legal(edit legal, original, candidates[half..], read, accepts)
  }
}

pub fn rewrite(original: Document, edits: [Edit]) -> Text {
  claim if edits is [gap_edit] and original.gaps.get(gap_edit.gap) is some(gap) {
    result == original.text[..gap.start] + gap_edit.filler + original.text[gap.end..]
  }

  var text = "", copied = 0, previous: Size? = none
  for gap_edit in edits {
    gap = original.gaps[gap_edit.gap]
    if previous != gap_edit.gap { text.add(original.text[copied..gap.start]) }
    text.add(gap_edit.filler)
    copied = gap.end
    previous = gap_edit.gap
  }

  text.add(original.text[copied..])
  text
}

// Returns whether the comments are just the original's and the planted ones, each of them whole.
// One comment can swallow another without changing any meaningful token.
fn has_comments(disturbed: Document, original: Document, edits: [Edit]) -> Bool {
  claim if edits is [gap_edit] {
    result == gap_rules.adds_only(gap_edit.comment, original, disturbed)
  }

  planted = edits.filter_map(each => each.comment)
  planted_set = Set.of(planted)
  found = disturbed.comments.map(comment => comment.lexeme.text)
  own = original.comments.map(comment => comment.lexeme.text)
  prove if edits is [gap_edit] {
    found.filter(text => planted_set.has(text)).size
      == found.count(text => gap_edit.comment == text)
  }

  prove if edits is [gap_edit] {
    every text in found.filter(text => planted_set.has(text)) { gap_edit.comment == text }
  }

  prove if edits is [gap_edit] {
    if gap_edit.comment is some(text) { planted == [text] } else { planted.size == 0 }
  }

  found.filter(text => planted_set.has(text)) == planted
    and found.filter(text => not planted_set.has(text)) == own
}
