// Where one of several equal tokens in a row is lost or added, nobody can tell which one it was.

import ./alignments { Hunk, Pair }
import ./allowances { Essentials }
import ./documents { Span }

// A token that's in both texts, and in such a row.
pub data Lookalike { pair: Pair, input_row: Row, output_row: Row }

// A run of equal tokens, which may have optional ones between them. The places `first..=last` are
// among or beside them. It's whole if each of them has a partner in the other text.
pub data Row { first: Size, last: Size, is_whole: Bool }

// Returns whether a comment went past this token, on its way from one place to the other.
pub fn Lookalike.is_passed(self, was: Size, now: Size) -> Bool {
  stays_close = @input_row.touches(was) and @output_row.touches(now)
  not stays_close and (@pair.input < was) != (@pair.output < now)
}

fn Row.touches(self, place: Size) -> Bool { @first <= place <= @last }

// `pairs` has indexes into `before` and `after`, which have the tokens of this part of the texts.
pub fn find_lookalikes(
  pairs: [Pair],
  before: Essentials,
  after: Essentials,
  part: Hunk,
) -> List<Lookalike> {
  input_rows = rows(before, part.input, pairs.map(pair => pair.input))
  output_rows = rows(after, part.output, pairs.map(pair => pair.output))
  all = pairs.map(pair => Lookalike {
    pair: Pair { input: before.positions[pair.input], output: after.positions[pair.output] },
    input_row: input_rows[pair.input],
    output_row: output_rows[pair.output],
  })

  all.filter(each => not each.input_row.is_whole or not each.output_row.is_whole)
}

// Returns the row that each token is in.
fn rows(tokens: Essentials, part: Span, paired: [Size]) -> List<Row> {
  var has_partner = List.filled(tokens.forms.size, false)
  for at in paired { has_partner[at] = true }

  var found = List<Row>()
  for end in 1..=tokens.forms.size {
    start = found.size
    if end < tokens.forms.size and tokens.forms[end] == tokens.forms[start] { continue }
    found.grow_to(end, Row {
      first: if start == 0 { part.start } else { tokens.positions[start - 1] + 1 },
      last: if end == tokens.forms.size { part.end } else { tokens.positions[end] },
      is_whole: not has_partner[start..end].has(false),
    })
  }

  found
}
