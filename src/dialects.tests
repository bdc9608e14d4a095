// Variations on the toy language, which differ in where a comment or a line break is legal.

import ./documents { BadTokens, Document, Refusal, Token }
import ./toy

pub type Dialect =
  // Line breaks mean nothing.
  | free
  // A line break ends a statement, as it does in all of those below.
  | lines
  // A line that's indented further than its statement continues it, as in Haskell.
  | hanging
  // A statement continues after a ~, as it does after a backslash in a Dockerfile.
  | spliced
  // A comment needs whitespace on both sides, as in Forth.
  | spaced

pub fn Dialect.tokenize(self, text: Str) -> List<Token> fails Refusal {
  tokens = toy.tokenize_lines(text) catch problem { fail Refusal { reason: "{problem}" } }
  if self == :spaced and tokens.any(token => token.role == :comment and is_touched(token, text)) {
    fail Refusal { reason: "a comment needs whitespace around it" }
  }

  var kept = List<Token>(), statement: Token? = none
  for at, token in tokens {
    if token.kind == "newline" {
      first = statement else panic("a newline token follows code")
      if not @ends_statement(text, first, tokens[at - 1], tokens[at + 1..]) { continue }
      statement = none
    } else if token.role == :code and statement is none {
      statement = token
    }

    kept.push(token)
  }

  kept
}

pub fn Dialect.read(self, text: Str) -> Document fails Refusal | BadTokens {
  Document(text, @tokenize(text))
}

// Returns whether the line break between `previous` and `rest` ends the statement of `first`.
fn Dialect.ends_statement(self, text: Str, first: Token, previous: Token, rest: [Token]) -> Bool {
  match self {
    :free => false
    :lines | :spaced => true
    :spliced => previous.kind != "~"
    :hanging => {
      next = rest.first_where(token => token.role == :code) else return true
      depth(next, text) <= depth(first, text)
    }
  }
}

fn depth(token: Token, text: Str) -> Int {
  line = text[..token.start].cut_last('\n').1 else text[..token.start]
  line.size - line.trim_start().size
}

fn is_touched(token: Token, text: Str) -> Bool {
  [token.start - 1, token.end].any(at => text.get(at) is some(byte) and not byte.is_space())
}
