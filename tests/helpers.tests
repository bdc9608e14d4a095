// What the tests that call `check` share: small formatters, and ways to read what happened.

import behave { Options, Report, Token }
import ../src/toy

// What a test's formatter or tokenizer fails with, when it refuses a text.
pub data Unwelcome {}

pub fn unchanged(text: Str) -> Text { text }

// A formatter that leaves a text alone, and adds it to those that it has been given.
pub fn record(text: Str, edit given: List<Text>) -> Text {
  given.push(text)
  text
}

// Returns every text that the formatter is given, in order.
pub fn texts_tried<E: Shown>(
  samples: [Text],
  tokenize: fn(Str) -> List<Token> fails E,
  options: Options,
) -> List<Text> {
  var given = List<Text>()
  _ = behave.check(samples, text => record(text, edit given), tokenize, options)
  given
}

// Returns the first comment that comes just after a token with this spelling.
pub fn comment_after(spelling: Str, text: Str) -> Token? {
  tokens = toy.tokenize(text).filter(token => token.role != :space)
  for at, token in tokens {
    previous = tokens.get(at - 1) else continue
    if token.role == :comment and text[previous.start..previous.end] == spelling { return token }
  }

  none
}

pub fn drop_comment_after(spelling: Str, text: Str) -> Text {
  comment = comment_after(spelling, text) else return text
  "{text[..comment.start]}{text[comment.end..]}"
}

pub fn refuse_comment_after(spelling: Str, text: Str) -> Text {
  if comment_after(spelling, text) is not none { fail Unwelcome {} }
  text
}

// Returns the meaningful tokens as they're written.
pub fn spellings(text: Str, tokens: [Token]) -> List<Text> {
  tokens.filter(token => token.role == :code).map(token => "{text[token.start..token.end]}")
}

// Returns each finding's kind and sides.
pub fn summary(report: Report) -> List<Text> {
  report.findings.map(finding => "{finding.fault.title} {finding.sides}")
}
