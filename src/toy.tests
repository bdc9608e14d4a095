// A small language for the tests: words, strings, punctuation, and # and /* */ comments.
// A ~ is filler, which means no more than whitespace does.

import scan
import ./documents { BadTokens, Document, Lexeme, Refusal, Sides, Token }
import ./faults { Fault, Sighting }

pub data Unclosed { what: Text }

Unclosed is Shown {
  fn text(self) -> Text { "unclosed {@what}" }
}

// Line breaks mean nothing. A punctuation mark's kind is the mark itself.
pub fn tokenize(text: Str) -> List<Token> fails Unclosed {
  tokenize_lines(text).filter(token => token.kind != "newline")
}

// The line break that ends a line of code is a meaningful token.
pub fn tokenize_lines(text: Str) -> List<Token> fails Unclosed {
  var scanner = scan.new(text), tokens = List<Token>(), has_code = false
  while not scanner.is_at_end() {
    start = scanner.offset()
    kind = eat_token(edit scanner)
    if kind == "comment" {
      tokens.push(Token { kind, start, end: scanner.offset(), role: :comment })
    } else if kind == "~" {
      tokens.push(Token { kind, start, end: scanner.offset(), role: :space })
    } else if kind != "space" and (kind != "newline" or has_code) {
      has_code = kind != "newline"
      tokens.push(Token { kind, start, end: scanner.offset() })
    }
  }

  tokens
}

fn eat_token(edit scanner: scan.Scanner) -> Text fails Unclosed {
  if scanner.eat("#") {
    _ = scanner.eat_until('\n')
    "comment"
  } else if scanner.eat("/*") {
    _ = scanner.eat_until_text("*/")
    if not scanner.eat("*/") { fail Unclosed { what: "comment" } }
    "comment"
  } else if scanner.eat("'") {
    _ = scanner.eat_until_text("'")
    if not scanner.eat("'") { fail Unclosed { what: "string" } }
    "string"
  } else if not scanner.eat_chars_while(is_in_word).is_empty() {
    "word"
  } else {
    mark = scanner.next() else panic("the caller checked for the end")
    if mark == '\n' { "newline" } else if mark.is_space() { "space" } else { "{mark}" }
  }
}

fn is_in_word(c: Char) -> Bool {
  c is 'a'..='z' | 'A'..='Z' | '0'..='9' or (Int(c) > 127 and not c.is_space())
}

pub fn read_free(text: Str) -> Document fails Refusal | BadTokens {
  tokens = tokenize(text) catch problem { fail Refusal { reason: "{problem}" } }
  Document(text, tokens)
}

pub fn read_lines(text: Str) -> Document fails Refusal | BadTokens {
  tokens = tokenize_lines(text) catch problem { fail Refusal { reason: "{problem}" } }
  Document(text, tokens)
}

// Makes a string the same as the word that's in it, for `:same_after`.
pub fn unquoted(lexeme: Lexeme) -> Lexeme {
  if lexeme.kind != "string" { return lexeme }
  Lexeme { kind: "word", text: lexeme.text.trim_chars("'") }
}

// Shows a fault with ^ and $ for the edges of the text.
pub fn in_one_line(fault: Fault, sides: Sides, detail: Str) -> Text {
  "{fault.title} ({sides.left else "^"} {sides.right else "$"}): {detail}"
}

pub fn summarize(sighting: Sighting) -> Text {
  in_one_line(sighting.fault, sighting.sides, sighting.detail)
}
