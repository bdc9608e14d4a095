// Checks, from outside the package, languages that take more than an LF to break a line.

import behave { Options, Token }
import ../src/shell { backslash }
import ../src/toy

data Unwelcome {}

const plain = Options { comments: [], max_width: 80 }
const continued = Options { ..plain, continuations: [backslash] }
const install = "RUN{" package".repeat(30)}\n"

fn unchanged(text: Str) -> Text { text }

fn summary(report: behave.Report) -> List<Text> {
  report.findings.map(finding => "{finding.fault.title} {finding.sides}")
}

const long_line: List<Text> = ["long line between word and word"]

test "a line that only a backslash can break is too long, if that's a continuation" {
  expect summary(behave.check([install], unchanged, shell.tokenize, continued)) == long_line
  expect behave.check([install], unchanged, shell.tokenize, plain).is_clean()
}

// Returns the findings for a formatter that always writes `sample`.
fn findings_for(sample: Text) -> List<Text> {
  summary(behave.check([sample], _ => sample, shell.tokenize, continued))
}

fn word(width: Size) -> Text { "w".repeat(width) }

test findings_for {
  "RUN {word(90)}\n"                     => []
  "RUN {word(90)}{backslash} z\n"        => []

  // A continuation's own columns don't count, whether it's there or would have to be added.
  "{word(40)} {word(39)}{backslash} z\n" => []
  "{word(40)} {word(41)}{backslash} z\n" => long_line
  "{word(80)} {word(80)}\n"              => long_line
}

// Refuses an LF without a CR before it.
fn tokenize_dos(text: Str) -> List<Token> {
  if text.count("\n") != text.count("\r\n") { fail Unwelcome {} }
  toy.tokenize(text)
}

test "a line can be broken by any of the continuations, such as CR LF" {
  sample = "{word(50)} {word(50)}"
  expect behave.check([sample], unchanged, tokenize_dos, plain).is_clean()

  options = Options { ..plain, continuations: ["\r\n"] }
  expect summary(behave.check([sample], unchanged, tokenize_dos, options)) == long_line

  // A bare CR LF would end the statement.
  both = Options { ..plain, continuations: each(["\r\n", backslash], [backslash, "\r\n"]) }
  expect summary(behave.check([install], unchanged, shell.tokenize, both)) == long_line
}

test "a continuation is tried with each step of indentation" {
  step = each("", " ", "  ", "    ", "\t")
  report = behave.check([install], text => {
    for line in text.split_text("\\\n").list()[1..] {
      if line[..line.size - line.trim_start().size] != step { fail Unwelcome {} }
    }

    install
  }, shell.tokenize, continued)

  expect summary(report) == long_line
}

test "a line isn't too long if the formatter would refuse it continued" {
  report = behave.check([install, "FROM a\n"], text => {
    if text.contains("RUN") and text.has('\\') { fail Unwelcome {} }
    "{text}"
  }, shell.tokenize, continued)

  expect report.is_clean()
}

fn without_backslashes(text: Str) -> List<Token> {
  if text.has('\\') { fail Unwelcome {} }
  toy.tokenize(text)
}

test "a continuation that's a legal break nowhere is a setup error" {
  options = Options { comments: [], continuations: ["\r\n", backslash] }
  expect behave.check(["a b"], unchanged, without_backslashes, options) fails :no_legal_break(
    " \\\n"
  )

  // Here the backslash is a meaningful token.
  expect behave.check(["a b"], unchanged, toy.tokenize, options) fails :no_legal_break(" \\\n")

  expect behave.check(["a b"], text => {
    if text.has('\\') { fail Unwelcome {} }
    "{text}"
  }, shell.tokenize, options) fails :no_legal_break(" \\\n")
}

test "one gap of one sample is enough for a continuation" {
  report = behave.check(["a b", "a b c d", "a"], text => {
    if text.has('\\') and not text.contains("c \\\n\td") { fail Unwelcome {} }
    "{text}"
  }, shell.tokenize, continued)

  expect report.is_clean()
}

test "a continuation that doesn't end in LF is a setup error, with any tokenizer" {
  continuation: Text = each(" ", "", " \\", "\r", "\n ")
  options = Options { comments: [], continuations: ["\n", continuation] }
  expect behave.check([each("a b", "'")], unchanged, toy.tokenize, options) fails :bad_continuation(
    named
  ) and named == continuation
}

test "a setup error names its continuation" {
  expect "{behave.SetupError.bad_continuation(" ")}" == "the continuation ` ` doesn't end in LF"
  expect "{behave.SetupError.no_legal_break(backslash)}"
    == "no gap in the samples can be broken by the continuation ` \\\\\\n`"
}
