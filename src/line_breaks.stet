// Decides where a line can be broken.

import ./callbacks { Formatter, Reader, is_accepted }
import ./documents { Document, Lexeme }
import ./editing { Edit }

// What a new line may add to the indentation. Some languages continue a statement by indenting it
// further, and some only allow a certain step, or none.
pub const indentation_steps: List<Text> = [" ", "  ", "    ", "\t", ""]

// Returns whether a continuation is a legal break in any gap of a sample.
pub fn can_continue(sample: Document, continuation: Str, format: Formatter, read: Reader) -> Bool {
  for gap in 0..sample.gaps.size {
    ways = breaks_in(sample, gap, continuation)
    if ways.any(way => is_legal(sample, way, format, read)) { return true }
  }

  false
}

// The legal breaks in the outputs of one sample. Asking the formatter about every break of every
// output would make the work grow with the cube of the sample's size, so outputs that are alike at
// a break share the answer.
pub type KnownBreaks {
  continuations: List<Text>,
  sample_tokens: Size,
  sample_comments: Size,
  answers: Map<BreakSite, Bool> = Map(),
}

pub fn KnownBreaks.new(sample: Document, continuations: [Text]) -> KnownBreaks {
  KnownBreaks {
    continuations,
    sample_tokens: sample.code.size,
    sample_comments: sample.comments.size,
  }
}

// Returns whether an output's line can be broken before the meaningful token at `position`.
// `is_refused` says whether the formatter went on to refuse this output.
pub fn KnownBreaks.can_break(
  edit self,
  output: Document,
  is_refused: Bool,
  position: Size,
  format: Formatter,
  read: Reader,
) -> Bool {
  site = @site(output, is_refused, position)
  if @answers.get(site) is some(remembered) { return remembered }

  ways = breaks_before(output, position, @continuations)
  answer = ways.any(way => is_legal(output, way, format, read))
  @answers[site] = answer
  answer
}

// A break is legal if it leaves the tokens as they are, and the formatter accepts the result.
fn is_legal(document: Document, way: Edit, format: Formatter, read: Reader) -> Bool {
  editing.apply_all(document, [way], read, text => is_accepted(text, format)) is not none
}

// Returns the ways to break the line before a token.
pub fn breaks_before(output: Document, position: Size, continuations: [Text]) -> List<Edit> {
  gap = output.gap_before(position)
  breaks_in(output, gap, "\n") + continuations.flat_map(each => breaks_in(output, gap, each))
}

fn breaks_in(document: Document, gap: Size, line_end: Str) -> List<Edit> {
  indentation = document.indentation(document.gaps[gap].end)
  indentation_steps.map(step => Edit { gap, filler: "{line_end}{indentation}{step}" })
}

// What's taken to decide whether a line may be broken before a token.
data BreakSite {
  position: Size,
  left: Lexeme,
  between: Text,
  right: Lexeme,
  indentation: Text,

  // These stand for the rest of the output, where brackets or a comment may make the difference.
  // The first two are -1, 0 or 1, for fewer than the sample has, as many, or more. Exact counts
  // could differ in every trial, and then no answer would be shared.
  token_growth: Int,
  comment_growth: Int,
  is_refused: Bool,
}

fn KnownBreaks.site(self, output: Document, is_refused: Bool, position: Size) -> BreakSite {
  start = output.offset_of(position)
  BreakSite {
    position,
    left: output.code[position - 1],
    between: output.text[output.code_spans[position - 1].end..start],
    right: output.code[position],
    indentation: output.indentation(start),
    token_growth: (output.code.size - @sample_tokens).sign(),
    comment_growth: (output.comments.size - @sample_comments).sign(),
    is_refused,
  }
}
