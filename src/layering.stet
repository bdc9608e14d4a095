// A mixed version is made in two steps, since its comments are planted in a respaced text. This
// turns those into one list of edits to the sample, so that each of its gaps can be put back alone.
//
// The two texts usually have the same gaps. But a line break that's added before one of the
// sample's comments can become the token that used to follow it, as when `a # c\n` is respaced to
// `a\n# c\n`. Such a *stray* token is filler to the sample, whose own token is in the later filler.

import ./documents { Document }
import ./editing { Edit }

// Returns edits to just the gaps that differ from the sample's.
pub fn flatten(sample: Document, respaced: Document, planted: [Edit]) -> List<Edit> {
  displaced = strays(sample, respaced)
  var edits = List<Edit>(), gap = 0
  for stretch in stretches(sample, respaced, planted) {
    for piece in stretch {
      var rest = piece.filler[..]
      while piece.comment is none
          and displaced.get(gap) is some(token)
          and rest.cut_text(token) is (before, some(after)) {
        edits.push(Edit { gap, filler: before })
        rest = after
        gap += 1
      }

      edits.push(Edit { gap, filler: rest, comment: piece.comment })
    }

    // If planting wrote over a displaced token, it comes back with the gap that follows it.
    while displaced.has(gap) { gap += 1 }
    gap += 1
  }

  edits
    .chunks_by(each => each.gap)
    .filter(in_gap => in_gap.map(each => each.filler).join("") != sample.filler(in_gap[0].gap))
    .flat_map(in_gap => copy in_gap)
}

// A planted comment, or some of the filler around one.
data Piece { filler: Text, comment: Text? = none }

// Returns what the mixed version has between the tokens and comments that kept their order.
fn stretches(sample: Document, respaced: Document, planted: [Edit]) -> List<List<Piece>> {
  stray = strays(respaced, sample)
  planted_in = Map.of(planted, each => (each.gap, each))
  var found = List<List<Piece>>(), pieces = List<Piece>()
  for gap in 0..respaced.gaps.size {
    gap_edit = planted_in.get(gap) else Edit { gap, filler: respaced.filler(gap) }
    if gap_edit.comment is some(comment)
        and gap_edit.filler.cut_text(comment) is (before, some(after)) {
      pieces.extend([
        Piece { filler: before },
        Piece { filler: comment, comment },
        Piece { filler: after },
      ])
    } else {
      pieces.push(Piece { filler: gap_edit.filler })
    }

    if stray.get(gap) is some(token) {
      pieces.push(Piece { filler: token })
    } else {
      found.push(replace(edit pieces, []))
    }
  }

  found
}

// Returns the tokens that have other comments before them than they do in `other`, each under the
// gap that leads up to it.
fn strays(document: Document, other: Document) -> Map<Size, Text> {
  var found = Map<Size, Text>()
  for position, token in document.code {
    gap = document.gap_before(position)
    if gap != other.gap_before(position) { found[gap] = token.text }
  }

  found
}
