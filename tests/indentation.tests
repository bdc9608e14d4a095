// Checks, from outside the package, a language whose indentation is a token.

import behave { Options, Token }
import ../src/toy

// As in Python, each line of code starts with its indentation, and ends with an empty token.
fn tokenize_blocks(text: Str) -> List<Token> {
  var tokens = List<Token>(), starts_line = true
  for token in toy.tokenize_lines(text) {
    if token.role == :code and starts_line {
      line = text[..token.start].cut_last('\n').1 else text[..token.start]
      tokens.push(Token { kind: "indent", start: token.start - line.size, end: token.start })
    }

    if token.role == :code { starts_line = token.kind == "newline" }
    tokens.push(if token.kind == "newline" { Token { ..token, end: token.start } } else { token })
  }

  tokens
}

const blocks: List<Text> = ["server:\n  host = one two three four # c\n  port = 80\n"]
const block_options = Options { comments: [:line("#")], max_width: 20 }

test "a line that can't be broken isn't too long, and comments go only between lines" {
  report = behave.check(
    blocks,
    text => text.split('\n').map(line => line.trim_end()).join("\n"),
    tokenize_blocks,
    block_options,
  )
  expect report.findings == []
  expect 0 < report.planted_gaps < report.gaps
}

test "changing meaningful indentation changes a token" {
  report =
    behave.check(blocks, text => text.replace("\n  port", "\nport"), tokenize_blocks, block_options)
  expect report.findings.map(finding => "{finding.detail}, {finding.sides}")
    == ["`  ` became ``, between newline and word"]
}
