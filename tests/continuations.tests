// Checks, from outside the package, languages that take more than an LF to break a line.

import behave { Options, Token }
import ./helpers { Unwelcome, record, spellings, summary, texts_tried, unchanged }
import ../src/dialects { Dialect }
import ../src/shell { backslash }
import ../src/toy

const plain = Options { comments: [], max_width: 80 }
const continued = Options { ..plain, continuations: [backslash] }
const install = "RUN{" package".repeat(30)}\n"

const long_line: List<Text> = ["long line between word and word"]

test "a line that only a backslash can break is too long, if that's a continuation" {
  expect summary(behave.check([install], unchanged, shell.tokenize, continued)) == long_line
  expect behave.check([install], unchanged, shell.tokenize, plain).is_clean()
}

// Returns the findings for a formatter that always writes `sample`.
fn findings_for(sample: Text) -> List<Text> {
  summary(behave.check([sample], _ => sample, shell.tokenize, continued))
}

fn word(width: Size) -> Text { "w".repeat(width) }

test findings_for {
  "RUN {word(90)}\n"                     => []
  "RUN {word(90)}{backslash} z\n"        => []

  // A continuation's own columns don't count, whether it's there or would have to be added.
  "{word(40)} {word(39)}{backslash} z\n" => []
  "{word(40)} {word(41)}{backslash} z\n" => long_line
  "{word(80)} {word(80)}\n"              => long_line
}

// Refuses an LF without a CR before it.
fn tokenize_dos(text: Str) -> List<Token> {
  if text.count("\n") != text.count("\r\n") { fail Unwelcome {} }
  toy.tokenize(text)
}

test "a line can be broken by any of the continuations, such as CR LF" {
  sample = "{word(50)} {word(50)}"
  expect behave.check([sample], unchanged, tokenize_dos, plain).is_clean()

  options = Options { ..plain, continuations: ["\r\n"] }
  expect summary(behave.check([sample], unchanged, tokenize_dos, options)) == long_line

  // A bare CR LF would end the statement.
  both = Options { ..plain, continuations: each(["\r\n", backslash], [backslash, "\r\n"]) }
  expect summary(behave.check([install], unchanged, shell.tokenize, both)) == long_line
}

test "a continuation is tried with each step of indentation" {
  step = each("", " ", "  ", "    ", "\t")
  report = behave.check([install], text => {
    for line in text.split_text("\\\n").list()[1..] {
      if line[..line.size - line.trim_start().size] != step { fail Unwelcome {} }
    }

    install
  }, shell.tokenize, continued)

  expect summary(report) == long_line
}

test "a line isn't too long if the formatter would refuse it continued" {
  report = behave.check([install, "FROM a\n"], text => {
    if text.contains("RUN") and text.has('\\') { fail Unwelcome {} }
    "{text}"
  }, shell.tokenize, continued)

  expect report.is_clean()
}

fn without_backslashes(text: Str) -> List<Token> {
  if text.has('\\') { fail Unwelcome {} }
  toy.tokenize(text)
}

test "a continuation that's a legal break nowhere is a setup error" {
  options = Options { comments: [], continuations: ["\r\n", backslash] }
  expect behave.check(["a b"], unchanged, without_backslashes, options) fails :no_legal_break(
    " \\\n"
  )

  // Here the backslash is a meaningful token.
  expect behave.check(["a b"], unchanged, toy.tokenize, options) fails :no_legal_break(" \\\n")

  expect behave.check(["a b"], text => {
    if text.has('\\') { fail Unwelcome {} }
    "{text}"
  }, shell.tokenize, options) fails :no_legal_break(" \\\n")
}

test "one gap of one sample is enough for a continuation" {
  report = behave.check(["a b", "a b c d", "a"], text => {
    if text.has('\\') and not text.contains("c \\\n\td") { fail Unwelcome {} }
    "{text}"
  }, shell.tokenize, continued)

  expect report.is_clean()
}

test "a continuation that doesn't end in LF is a setup error, with any tokenizer" {
  continuation: Text = each(" ", "", " \\", "\r", "\n ")
  options = Options { comments: [], continuations: ["\n", continuation] }
  expect behave.check([each("a b", "'")], unchanged, toy.tokenize, options) fails :bad_continuation(
    named
  ) and named == continuation
}

test "a setup error names its continuation" {
  expect "{behave.SetupError.bad_continuation(" ")}" == "the continuation ` ` doesn't end in LF"
  expect "{behave.SetupError.no_legal_break(backslash)}"
    == "no gap in the samples can be broken by the continuation ` \\\\\\n`"
}

const commented = Options { comments: [:line("#")], continuations: [backslash], random_rounds: 0 }

// Drops each comment line that follows a backslash.
fn drop_inner_comments(text: Str) -> Text {
  var kept = List<Str>()
  for line in text.split('\n') {
    is_inner = kept.last() is some(previous) and previous.ends_with("\\")
    if not is_inner or not line.trim_start().starts_with("#") { kept.push(line) }
  }

  kept.join("\n")
}

test "a comment that's lost inside a continued command is found, given the continuation" {
  options = Options { comments: [:line("#")] }
  expect behave.check(["RUN a b\n"], drop_inner_comments, shell.tokenize, options).is_clean()

  report = behave.check(["RUN a b\n"], drop_inner_comments, shell.tokenize, commented)
  expect summary(report).has("comment lost between word and word")
  expect report.findings.all(finding => finding.fault == :comment_lost)
  expect report.planted_gaps == report.gaps
}

test "each gap gets one more trial for each style and continuation, with the same line ending" {
  options = Options { comments: [:line("#"), :block("/*", "*/")] }
  both = Options { ..options, continuations: [" ~\n", "\r\n"] }
  seen = texts_tried(["a b"], text => Dialect.free.tokenize(text), both)
  for (gap, (before, after)) in [(0, ("", "a b")), (1, ("a", "b")), (2, ("a b", ""))] {
    for comment in ["# probe{gap}x", "/* probe{gap}x */"] {
      expect seen.has("{before} ~\n{comment}\n{after}")
      expect seen.has("{before}\r\n{comment}\r\n{after}")
    }
  }

  expect behave.check(["a b"], unchanged, toy.tokenize, both).trials
    == behave.check(["a b"], unchanged, toy.tokenize, options).trials + 3 * 2 * 2
}

test "a comment after a continuation is indented like its line, and further only if it has to be" {
  expect texts_tried(["\ta b\n"], shell.tokenize, commented).has("\ta \\\n\t# probe1x\n\tb\n")

  options = Options { ..commented, continuations: ["\r\n"] }
  expect texts_tried(["a b\n"], text => Dialect.hanging.tokenize(text), options)
    .has("a\r\n # probe1x\r\n b\n")
}

test "a continuation goes after the line break that ends one of the sample's own comments" {
  expect texts_tried(["# own\na"], shell.tokenize, commented).has("# own\n \\\n# probe1x\na")
}

test "a style is legal if it can only follow a continuation" {
  options = Options { ..commented, continuations: ["\r\n"] }
  report = behave.check(["a b"], unchanged, tokenize_dos, options)
  expect report.is_clean() and report.planted_gaps == 3
}

test "refusing a comment after a continuation is a fault, unless that's allowed" {
  allowed: List<behave.Allowance> = each([], [:refusal])
  report = behave.check(
    ["a b"],
    text => {
      if text.contains("a \\\n") and text.has('#') { fail Unwelcome {} }
      "{text}"
    },
    shell.tokenize,
    Options { ..commented, allowed },
  )

  expected: List<Text> = if allowed.is_empty() {
    ["input refused between word and word"]
  } else {
    []
  }

  expect summary(report) == expected
}

table Piece | text: Str {
  word      | "a"
  space     | " "
  newline   | "\n"
  crlf      | "\r\n"
  splice    | "\\\n"
  comment   | "# c\n"
}

type Pieces = List<Piece> where it.size <= 6
type Continuations = List<(List<Piece>, Bool)> where it.size <= 2
type Narrow = Int where 1 <= it <= 6

test "the formatter sees only the sample's tokens, whatever the continuations" (
  pieces: Pieces,
  drawn: Continuations,
  may_refuse: Bool,
  max_width: Narrow?,
) {
  sample = pieces.map(piece => piece.text).join("")
  continuations = drawn.map(((start, is_spliced)) => {
    start.first_items(2).map(piece => piece.text).join("") + if is_spliced { "\\\n" } else { "\n" }
  })

  allowed: List<behave.Allowance> = if may_refuse { [:refusal] } else { [] }
  options = Options { ..commented, continuations, allowed, max_width, random_rounds: 2 }
  var seen = List<Text>()
  findings = behave.check(
    [sample],
    text => record(text, edit seen),
    shell.tokenize,
    options,
  ).findings catch :no_legal_break(_) {
    List<behave.Finding>()
  }

  expect findings.all(finding => finding.fault == :long_line)
  for text in seen {
    expect spellings(text, shell.tokenize(text)) == spellings(sample, shell.tokenize(sample))
  }
}
