// Lines up the tokens, or the comments, of a formatter's input with those of its output.

import diff
import ./documents { Span }

// The positions of one item in the input and in the output.
pub data Pair { input: Size, output: Size }

// A run of the input's items, and the run that replaced it. One of them may be empty.
pub data Hunk { input: Span, output: Span }

pub fn Hunk.between(start: Pair, end: Pair) -> Hunk {
  Hunk {
    input: Span { start: start.input, end: end.input },
    output: Span { start: start.output, end: end.output },
  }
}

pub fn Hunk.start(self) -> Pair { Pair { input: @input.start, output: @output.start } }

pub fn Hunk.end(self) -> Pair { Pair { input: @input.end, output: @output.end } }

// Converts positions that count from the hunk's start to ones in the whole texts.
pub fn Hunk.locate(self, pair: Pair) -> Pair {
  Pair { input: @input.start + pair.input, output: @output.start + pair.output }
}

// `pairs` has the items that stayed the same, and those that were replaced one for one.
pub data Alignment { pairs: List<Pair> = [], hunks: List<Hunk> = [] }

// The diff only proposes pairs. Whatever lies between two that really match is a hunk.
pub fn align<T: Key>(before: [T], after: [T]) -> Alignment {
  claim result.hunks.is_empty() == (before == after)
  claim every hunk in result.hunks {
    hunk.input.start != hunk.input.end or hunk.output.start != hunk.output.end
  }

  claim if before == after {
    result.pairs.size == before.size
      and every at, pair in result.pairs { pair.input == at and pair.output == at }
  }

  if before == after {
    return Alignment { pairs: List.filled_by(before.size, at => Pair { input: at, output: at }) }
  }

  var alignment = Alignment {}, next = Pair { input: 0, output: 0 }
  for change in diff.items(before, after) {
    invariant if alignment.hunks.is_empty() { before[..next.input] == after[..next.output] }

    if change is :same(input, output) and before[input] == after[output] {
      alignment.add_hunk(next, Pair { input, output })
      alignment.pairs.push(Pair { input, output })
      next = Pair { input: input + 1, output: output + 1 }
    }
  }

  alignment.add_hunk(next, Pair { input: before.size, output: after.size })
  alignment
}

fn Alignment.add_hunk(edit self, start: Pair, end: Pair) {
  claim @hunks.is_empty() == ((old @hunks).is_empty() and start == end)

  if start == end { return }
  @hunks.push(Hunk.between(start, end))

  // Tokens that were replaced one for one still show whether a comment has moved.
  size = end.input - start.input
  if size == end.output - start.output {
    for at in 0..size {
      @pairs.push(Pair { input: start.input + at, output: start.output + at })
    }
  }
}
