// Checks, from outside the package, that a sample is tried with CR LF line ends.

import behave { Options, Token }
import ./helpers { texts_tried }
import ../src/dialects { Dialect }
import ../src/toy

const options = Options { comments: [], random_rounds: 0 }
const sample = "a b\nc d\n"

fn drop_word_before_cr(text: Str) -> Text {
  var kept = copy text
  for token in reverse toy.tokenize(text) {
    if text.get(token.end) == '\r' { kept = "{kept[..token.start]}{kept[token.end..]}" }
  }

  kept
}

test "CR LF is tried where each line break is a token" {
  report = behave.check([sample], drop_word_before_cr, toy.tokenize_lines, options)
  expect report.findings.map(each => (each.fault, each.example.disturbance, each.example.input))
    == [(:token_lost, :respaced, "a b\r\nc d\r\n")]

  trimming = Options { ..options, trims_examples: true }
  trimmed = behave.check([sample], drop_word_before_cr, toy.tokenize_lines, trimming)
  expect trimmed.findings.map(each => each.example.trimmed_to) == [1]
}

fn tokenize_cr_in_newline(text: Str) -> List<Token> {
  toy.tokenize_lines(text).map(token => {
    has_cr = token.kind == "newline" and text.get(token.start - 1) == '\r'
    if has_cr { Token { ..token, start: token.start - 1 } } else { token }
  })
}

test "it isn't tried if the CR would be part of that token" {
  report = behave.check(
    [sample],
    text => {
      if text.has('\r') { panic("the formatter was given other tokens") }
      drop_word_before_cr(text)
    },
    tokenize_cr_in_newline,
    Options { ..options, random_rounds: each(0, 20) },
  )

  expect report.is_clean()
}

table Piece     | text: Str {
  word          | "a"
  space         | " "
  newline       | "\n"
  crlf          | "\r\n"
  indented      | "\n  "
  splice        | "~\n"
  line_comment  | " # b\n"
  block_comment | " /* b */ "
}

type Pieces = List<Piece> where it.size <= 10

test "a sample is tried with CR LF at the end of every line, whichever of them are tokens" (
  pieces: Pieces,
  dialect: Dialect,
  are_newlines_empty: Bool,
) {
  drawn = pieces.map(piece => piece.text).join("")
  seen = texts_tried(
    [drawn],
    text => dialect.tokenize(text).map(token => {
      is_empty = are_newlines_empty and token.kind == "newline"
      if is_empty { Token { ..token, end: token.start } } else { token }
    }),
    options,
  )

  expect seen.has(drawn.replace("\r\n", "\n").replace("\n", "\r\n"))
}
