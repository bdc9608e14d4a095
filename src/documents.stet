// A text together with its tokens, which is the form that every check works on.

import unicode

// What a token counts as. Only `code` is meaningful. A tokenizer may leave whitespace out, so
// `space` is only needed for other filler, such as a backslash that continues a line.
pub type Role = code | comment | space

// What the user's tokenizer returns. The token is the bytes `start..end` of the text, and may be
// empty, as a dedent is. Reports and allowances call it by its `kind`.
pub data Token { kind: Text, start: Int, end: Int, role: Role = :code }

// A token apart from its position.
pub data Lexeme { kind: Text, text: Text }

pub data Span { start: Size, end: Size }

pub fn Span.positions(self) -> List<Size> { List.filled_by(@end - @start, at => @start + at) }

// `place` is the number of meaningful tokens before the comment.
pub data Comment { lexeme: Lexeme, span: Span, place: Size }

// The kinds of the meaningful tokens around something. None stands for the edge of the text.
pub data Sides { left: Text?, right: Text? }

Sides is Shown {
  fn text(self) -> Text {
    "between {@left else "the start"} and {@right else "the end"}"
  }
}

pub type Document {
  pub readonly text: Text,
  pub readonly code: List<Lexeme> = [],
  pub readonly code_spans: List<Span> = [],
  pub readonly comments: List<Comment> = [],

  // The space before each meaningful token or comment, and after the last. A gap may be empty.
  pub readonly gaps: List<Span> = [],

  // Searching back for these from each token of a very long line would be slow.
  line_starts: List<Size>,
}

pub table Flaw | wording: Str {
  out_of_order | "gave a token that's out of order or overlaps another"
  bad_range    | "gave a token that isn't a run of the text's characters"
  skipped_text | "skipped something other than whitespace"
}

// The tokens don't describe the text, so a loss could go unseen.
pub data BadTokens { flaw: Flaw, offset: Int, text: Text }

// The user's tokenizer or formatter failed.
pub data Refusal { reason: Text }

pub fn Document.new(text: Str, tokens: [Token]) -> Document fails BadTokens {
  claim if succeeds { result.text == text and result.holds(tokens) }
  claim if fails BadTokens(bad) { bad.text == text }
  claim if succeeds {
    result.has_gaps_around(tokens.filter(token => token.role != :space))
  }

  check_tokens(text, tokens)

  var document = Document { text, line_starts: line_starts(text) }, gap_start = 0
  for token in tokens {
    written = text[token.start..token.end]
    spelling = match token.role {
      :space => continue
      :code => written
      // Tokenizers differ on whether a line comment includes its line ending.
      :comment => written.trim_end()
    }

    lexeme = Lexeme { kind: token.kind, text: spelling }
    span = Span { start: token.start, end: token.start + spelling.size }
    if token.role == :comment {
      document.comments.push(Comment { lexeme, span, place: document.code.size })
    } else {
      document.code.push(lexeme)
      document.code_spans.push(span)
    }

    document.gaps.push(Span { start: gap_start, end: span.start })
    gap_start = span.end
  }

  document.gaps.push(Span { start: gap_start, end: text.size })
  document
}

// The document has just these tokens and comments, as they're spelled, and each comment in its
// place.
spec fn Document.holds(self, tokens: [Token]) -> Bool {
  @code.size == count_with(:code, tokens)
    and @comments.size == count_with(:comment, tokens)
    and every at, token in tokens {
      @holds_one(token, count_with(:code, tokens[..at]), count_with(:comment, tokens[..at]))
    }
}

spec fn Document.holds_one(self, token: Token, code_before: Int, comments_before: Int) -> Bool {
  written = @text.slice(token.start, token.end) else return false
  match token.role {
    :space => true
    :code => @code.get(code_before) is some(lexeme)
      and lexeme.kind == token.kind
      and lexeme.text == written
    :comment => @comments.get(comments_before) is some(comment)
      and comment.lexeme.kind == token.kind
      and comment.lexeme.text == written.trim_end()
      and comment.span.start == token.start
      and comment.place == code_before
  }
}

// A gap leads up to each of these tokens, and one more to the end of the text.
spec fn Document.has_gaps_around(self, tokens: [Token]) -> Bool {
  @gaps.map(gap => Int(gap.end)) == tokens.map(token => token.start) + [@text.size]
}

spec fn count_with(role: Role, tokens: [Token]) -> Int { tokens.count(token => token.role == role) }

fn check_tokens(text: Str, tokens: [Token]) fails BadTokens {
  var covered = 0
  for token in tokens {
    offset = token.start
    if text.slice(offset, token.end) is none { fail BadTokens { flaw: :bad_range, offset, text } }
    if offset < covered { fail BadTokens { flaw: :out_of_order, offset, text } }
    check_blank(text, covered, offset)
    covered = token.end
  }

  check_blank(text, covered, text.size)
}

fn check_blank(text: Str, start: Int, end: Int) fails BadTokens {
  if not unicode.trim(text[start..end]).is_empty() {
    fail BadTokens { flaw: :skipped_text, offset: start, text }
  }
}

// Returns the kinds on either side of the meaningful tokens `start..end`.
pub fn Document.sides_around(self, start: Int, end: Int) -> Sides {
  Sides { left: @code.get(start - 1)?.kind, right: @code.get(end)?.kind }
}

// Returns the kinds on either side of the point that follows `place` meaningful tokens.
pub fn Document.sides_at(self, place: Int) -> Sides { @sides_around(place, place) }

// Returns where the meaningful token at `place` starts, or the text's end if it's past the last.
pub fn Document.offset_of(self, place: Int) -> Size {
  if place == @code_spans.size { @text.size } else { @code_spans[place].start }
}

// Returns the number of meaningful tokens that end by `offset`.
pub fn Document.place_at(self, offset: Size) -> Size {
  @code_spans.partition_point(span => span.end <= offset)
}

// Returns the index of the gap just before a meaningful token.
pub fn Document.gap_before(self, position: Size) -> Size {
  position + @comments.partition_point(comment => comment.place <= position)
}

// Returns what's in a gap.
pub fn Document.filler(self, gap: Size) -> Str { @text[@gaps[gap].start..@gaps[gap].end] }

// Returns the end of the gap that `offset` is in, or `offset` itself if it isn't in one.
pub fn Document.skip_gap(self, offset: Size) -> Size {
  gap = @gaps.get(@gaps.partition_point(each => each.end <= offset)) else return offset
  if gap.start <= offset { gap.end } else { offset }
}

// Returns the end of the last comment that ends by `offset`, or 0 if there's none.
pub fn Document.end_of_comments(self, offset: Size) -> Size {
  count = @comments.partition_point(comment => comment.span.end <= offset)
  if count == 0 { 0 } else { @comments[count - 1].span.end }
}

// Returns whether only whitespace and filler come before `offset` on its line.
pub fn Document.starts_line(self, offset: Size) -> Bool {
  @text[..offset].trim_end().size <= @end_of_indentation(offset)
}

// Returns where the indentation ends on the line that `offset` is on. It may be a token, or include
// other whitespace than spaces and tabs. On a blank line, it runs on past the line's end.
pub fn Document.end_of_indentation(self, offset: Size) -> Size {
  @skip_gap(@text.skip(@line_start(offset), blanks))
}

// Returns whether only whitespace comes after `offset` on its line.
pub fn Document.ends_line(self, offset: Size) -> Bool { @text[offset..].cut('\n').0.is_blank() }

// Returns the spaces and tabs that begin the line that `offset` is on.
pub fn Document.indentation(self, offset: Size) -> Str {
  start = @line_start(offset)
  @text[start..@text.skip(start, blanks)]
}

const blanks = ascii_set(" \t")

pub fn Document.line_start(self, offset: Size) -> Size { @line_starts[@line_of(offset)] }

pub fn Document.line_of(self, offset: Size) -> Size {
  @line_starts.partition_point(start => start <= offset) - 1
}

fn line_starts(text: Str) -> List<Size> {
  var starts = List<Size>(), start = 0
  for line in text.split('\n') {
    starts.push(start)
    start += line.size + 1
  }

  starts
}
