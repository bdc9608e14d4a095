// Uses the package from outside, on other kinds of language and bug.

import behave { Options, Token }
import ./helpers { comment_after, summary }
import ../src/toy

// As in Python, each line of code starts with its indentation, and ends with an empty token.
fn tokenize_blocks(text: Str) -> List<Token> {
  var tokens = List<Token>(), starts_line = true
  for token in toy.tokenize_lines(text) {
    if token.role == :code and starts_line {
      line = text[..token.start].cut_last('\n').1 else text[..token.start]
      tokens.push(Token { kind: "indent", start: token.start - line.size, end: token.start })
    }

    if token.role == :code { starts_line = token.kind == "newline" }
    tokens.push(if token.kind == "newline" { Token { ..token, end: token.start } } else { token })
  }

  tokens
}

const blocks: List<Text> = ["server:\n  host = one two three four # c\n  port = 80\n"]
const block_options = Options { comments: [:line("#")], max_width: 20 }

test "a line that can't be broken isn't too long, and comments go only between lines" {
  report = behave.check(
    blocks,
    text => text.split('\n').map(line => line.trim_end()).join("\n"),
    tokenize_blocks,
    block_options,
  )
  expect report.findings == []
  expect 0 < report.planted_gaps < report.gaps
}

test "changing meaningful indentation changes a token" {
  report =
    behave.check(blocks, text => text.replace("\n  port", "\nport"), tokenize_blocks, block_options)
  expect report.findings.map(finding => "{finding.detail}, {finding.sides}")
    == ["`  ` became ``, between newline and word"]
}

fn shout(text: Str) -> Text { text.upper_ascii() }

test "a formatter may change the case only of the kinds that are allowed" {
  options = Options {
    comments: [:block("/*", "*/")],
    allowed: [:any_case("word"), :any_case("comment")],
  }

  expect behave.check(["select a from b"], shout, toy.tokenize, options).is_clean()

  report = behave.check(["select 'a' from b"], shout, toy.tokenize, options)
  expect report.findings.map(finding => finding.detail) == ["`'a'` became `'A'`"]
}

// Returns the simplest disturbance that shows a bug, which needs some comments and some whitespace.
fn simplest_trigger(comments: Size, whitespace: Text) -> behave.Disturbance {
  report = behave.check(
    ["a = [b, c]"],
    text => if text.count("#") >= comments and text.contains(whitespace) {
      text.replace("=", ":")
    } else {
      text
    },
    toy.tokenize,
    Options { comments: [:line("#")] },
  )
  report.findings[0].example.disturbance
}

test simplest_trigger {
  0, ""   => :undisturbed
  1, ""   => :one_comment
  0, "\t" => :respaced
  2, ""   => :many_comments
  1, "\t" => :mixed
}

// Takes for granted that each line is a whole setting, as it is in any text with the sample's
// tokens.
fn trusting(text: Str) -> Text {
  kinds = toy.tokenize_lines(text).filter(token => token.role == :code).map(token => token.kind)
  if kinds.join(" ") != "word = word word newline" { panic("this isn't a setting") }
  text
}

test "a formatter that may refuse isn't asked about a text with other tokens" {
  options = Options { comments: [:line("#")], allowed: [:refusal] }
  expect behave.check(["key = one two\n"], trusting, toy.tokenize_lines, options).findings == []
}

test "a formatter isn't asked about a line break that changes the tokens" {
  options = Options { comments: [:line("#")], max_width: 10 }
  expect behave.check(["key = one two\n"], trusting, toy.tokenize_lines, options).findings == []
}

test "adding a final line break doesn't make the semicolon before it count as lost" {
  allowed: List<behave.Allowance> = [:optional_before(";", "newline"), :optional_at_end("newline")]
  report = behave.check(["a = 1;"], text => "{text.trim_end()}\n", toy.tokenize_lines, Options {
    comments: [:line("#")],
    allowed,
  })

  expect report.findings.map(finding => finding.detail) == []
}

test "a real token fault doesn't make a semicolon that stays count as lost" {
  allowed: List<behave.Allowance> = [:optional_before(";", "newline"), :optional_at_end("newline")]
  report = behave.check(
    ["a = 01; b = 2;"],
    text => "{text.replace("01", "1").trim_end()}\n",
    toy.tokenize_lines,
    Options { comments: [:line("#")], allowed },
  )

  expect report.findings.map(finding => finding.detail) == ["`01` became `1`"]
}

// Removes the first closing bracket of a text that has two.
fn drop_bracket(text: Str) -> Text {
  first = text.find(']') else return text
  if text.count("]") == 2 { text[..first] + text[first + 1..] } else { text }
}

fn bracket_report(format: fn(Str) -> Text) -> behave.Report {
  behave.check(["k = [[a]]"], format, toy.tokenize, Options { comments: [:line("#")] })
}

test "a comment between two brackets hasn't moved when one of them is lost" {
  expect bracket_report(drop_bracket).findings.map(finding => finding.detail) == ["`]` is gone"]
}

test "a comment that does move is reported along with a lost bracket" {
  report = bracket_report(text => {
    (key, rest) = drop_bracket(text).cut('=')
    value = rest else panic("a setting has an equals sign")
    (lead, comments) = key.cut('k')
    "{lead}k={comments else panic("the key is k")}{value}"
  })

  expect summary(report) == ["token lost between ] and the end", "comment moved between word and ="]
}

// Skips the slashes, which it doesn't know.
fn tokenize_carelessly(text: Str) -> List<Token> {
  toy.tokenize(text).filter(token => token.kind != "/")
}

// Drops a leading zero, and starts a comment just after an equals sign in the wrong way.
fn garble(text: Str) -> Text {
  comment = comment_after("=", text) else return text.replace("01", "1")
  "{text[..comment.start]}//{text[comment.start + 1..]}"
}

test "an output that the tokens don't fit is a finding, and the check goes on" {
  options = Options { comments: [:line("#")] }
  findings = behave.check(["a = 1", "b 01"], garble, tokenize_carelessly, options).findings
  expect findings.any(finding => finding.detail == "`01` became `1`")

  garbled = findings.filter(finding => "{finding.sides}" == "between = and word")
  expect garbled.map(finding => "{finding.fault.title}: {finding.detail}") == [
    "unreadable output: the tokens don't fit it: "
      + "the tokenizer skipped something other than whitespace, at byte 3",
  ]
  expect garbled[0].example.output == "a = // probe2x\n1" and garbled[0].output_offset == 3
}

test "tokens that don't fit any other text are still a setup error" {
  options = Options { comments: [:line("#")] }
  expect behave.check(["a / b"], garble, tokenize_carelessly, options) fails :bad_tokens(_)

  slashes = Options { comments: [:line("//")] }
  expect behave.check(["a"], garble, tokenize_carelessly, slashes) fails :bad_tokens(_)
}
