// A language like a Dockerfile's, for the tests of continued lines: words, and # comments.

import scan
import ./documents { Refusal, Token }

pub const backslash: Text = " \\\n"

// The line break that ends a statement is a token. A backslash and LF are filler, which continues
// the statement past any lines that are only comments. Any other backslash is refused.
pub fn tokenize(text: Str) -> List<Token> fails Refusal {
  var scanner = scan.new(text), tokens = List<Token>()
  var has_statement = false, is_continued = false
  while not scanner.is_at_end() {
    start = scanner.offset()
    if scanner.eat("\\") {
      if not scanner.eat("\n") { fail Refusal { reason: "a stray backslash" } }
      tokens.push(Token { kind: "continuation", start, end: scanner.offset(), role: :space })
      is_continued = true
    } else if scanner.eat("#") {
      _ = scanner.eat_until('\n')
      tokens.push(Token { kind: "comment", start, end: scanner.offset(), role: :comment })
      if is_continued { _ = scanner.eat("\n") }
    } else if scanner.eat("\n") {
      if has_statement {
        tokens.push(Token { kind: "newline", start, end: scanner.offset() })
      }

      has_statement = false
      is_continued = false
    } else if scanner.eat_chars_while(c => c.is_space() and c != '\n').is_empty() {
      _ = scanner.eat_chars_while(c => not c.is_space() and c != '\\' and c != '#')
      tokens.push(Token { kind: "word", start, end: scanner.offset() })
      has_statement = true
      is_continued = false
    }
  }

  tokens
}
