// In a pass with a token fault, finds the tokens that stay although they're optional in one text.
// A diff of the required tokens alone would say that each of those was lost or added.

import diff
import ./alignments { Pair }
import ./documents { Lexeme }
import ./matching { Comparable, stays }

// Chooses the pairs that leave the fewest required tokens without a partner.
pub fn find_staying(before: [Comparable], after: [Comparable]) -> List<Pair> {
  if not before.any(token => token.is_optional) and not after.any(token => token.is_optional) {
    return []
  }

  var numbers = Map<Lexeme, Size>()
  var was = halves(before, :input, edit numbers), now = halves(after, :output, edit numbers)
  loop {
    pairs = match_halves(was, now).filter(pair => {
      before[pair.input].is_optional or after[pair.output].is_optional
    })

    barred = pairs.filter(pair => not stays(before, pair.input, after, pair.output))
    if barred.is_empty() { return pairs }

    // The diff can't know that the first of two trailing commas needs a required partner.
    for pair in barred {
      if before[pair.input].is_optional {
        was.retain(half => half.position != pair.input)
      } else {
        now.retain(half => half.position != pair.output)
      }
    }
  }
}

type WhichText = input | output

// A diff makes as many matches as it can, so a token has a half for each text in which it could
// account for a required token. Two required tokens then make two matches, a required one and an
// optional one make one, and two optional ones make none. A label stands for a form and a text.
data Half { label: Int, position: Size }

fn halves(tokens: [Comparable], own: WhichText, edit numbers: Map<Lexeme, Size>) -> List<Half> {
  var found = List<Half>()
  for position, token in tokens {
    form = numbers.get_or_insert(token.form, numbers.size)
    for text in WhichText.all {
      if text != own or not token.is_optional {
        found.push(Half { label: 2 * form + Int(text), position })
      }
    }
  }

  found
}

// Returns the pairs of tokens that make just one match.
fn match_halves(all_before: [Half], all_after: [Half]) -> List<Pair> {
  was = matchable(all_before, all_after)
  now = matchable(all_after, all_before)
  changes = diff.items(was.map(half => half.label), now.map(half => half.label))
  matched = changes.filter_map(change => match change {
    :same(left, right) => Pair { input: was[left].position, output: now[right].position }
    else => none
  })

  var found = List<Pair>()
  for at, pair in matched {
    has_second_match = [at - 1, at + 1].any(next => {
      matched.get(next) is some(other)
        and (other.input == pair.input or other.output == pair.output)
    })

    if not has_second_match { found.push(pair) }
  }

  found
}

// A diff is faster, and is exact on longer texts, if it has fewer items to leave out.
fn matchable(own: [Half], others: [Half]) -> List<Half> {
  labels = Set.of(others.map(half => half.label))
  own.filter(half => labels.has(half.label))
}
