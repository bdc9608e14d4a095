// Checks, from outside the package, which long lines reach the report.

import behave { Options }
import ./helpers { Unwelcome, summary }
import ../src/toy

// Returns the findings for a formatter that aims for 80 columns, and always writes `line`.
fn findings_for(line: Text) -> List<Text> {
  report = behave.check([line], _ => line, toy.tokenize, Options { comments: [], max_width: 80 })
  summary(report)
}

// The width includes the quotes.
fn string(width: Size) -> Text { "'{"s".repeat(width - 2)}'" }

fn spaces(width: Size) -> Text { " ".repeat(width) }

test "a list that one break would make fit is a long line" {
  line = "urls = ['https://mirror.example.org/releases/stable/index.json', "
    + "'https://backup.example.org/archive/releases/stable/latest/index.json']"
  expect findings_for(line) == ["long line between , and string"]
}

test findings_for {
  "{string(45)} {string(45)}"             => ["long line between string and string"]
  "{string(45)} {string(46)}"             => ["long line between string and string"]

  // All but the widest piece may take half of the room, and no more.
  "{string(39)} {string(60)}"             => []
  "{string(40)} {string(60)}"             => ["long line between string and string"]
  "{string(60)} {string(40)}"             => ["long line between string and string"]
  "{spaces(20)}{string(29)} {string(40)}" => []
  "{spaces(20)}{string(30)} {string(40)}" => ["long line between string and string"]
  "description = {string(75)}"            => []
  "hostname{spaces(75)}= b"               => ["long line between word and ="]

  // No line could hold the second string, and the rest fits.
  "k = [{string(60)}, {string(90)}]"      => []
}

test "no-break spaces and the tokenizer's own filler push code past the margin too" {
  padding = each("\u{a0}", "~")
  expect findings_for("hostname{padding.repeat(75)}= b") == ["long line between word and ="]
  expect findings_for("{padding.repeat(20)}{string(29)} {string(40)}") == []
  expect findings_for("{padding.repeat(20)}{string(30)} {string(40)}")
    == ["long line between string and string"]
}

test "a long line counts in every trial that shows it, and keeps the report from being clean" {
  line = "{string(45)} {string(45)}"
  report = behave.check([line], _ => line, toy.tokenize, Options { comments: [], max_width: 80 })
  expect report.findings.map(finding => finding.count) == [report.trials]
  expect not report.is_clean()
}

// Returns the faults of a formatter that aims for 20 columns and always writes `line`. It refuses
// any indentation that isn't a whole number of steps.
fn faults_if_indented_by(step: Str, line: Text) -> List<behave.Fault> {
  options = Options { comments: [], max_width: 20, allowed: [:refusal], random_rounds: 0 }
  report = behave.check([line], text => {
    indentations = text.lines().map(each => each[..each.size - each.trim_start().size])
    if not indentations.all(each => [0, 1, 2, 3].any(steps => each == step.repeat(steps))) {
      fail Unwelcome {}
    }

    line
  }, toy.tokenize, options)

  report.findings.map(finding => finding.fault)
}

test "a long line is reported in a language that's only indented by tabs" {
  expect faults_if_indented_by("\t", "aaaaaa bbbbbb cccccc dddddd") == [:long_line]
}

test "a long line is reported at any depth, whichever usual step a language is indented by" {
  step = each("", " ", "  ", "    ", "\t")
  line = "{step.repeat(each(0..=2))}aaaaaa bbbbbb cccccc dddddd"
  expect faults_if_indented_by(step, line) == [:long_line]
}

// Returns the faults of a formatter that puts all the words on one line. It refuses a text unless
// each line after the first has an indentation that `is_legal` accepts.
fn faults_if_continued(is_legal: fn(Str) -> Bool) -> List<behave.Fault> {
  options = Options { comments: [], max_width: 20, allowed: [:refusal] }
  report = behave.check(["aaaaaa bbbbbb cccccc dddddd"], text => {
    indentations = text.lines().map(each => each[..each.size - each.trim_start().size])
    if not indentations[1..].all(is_legal) { fail Unwelcome {} }
    text.words().list().join(" ")
  }, toy.tokenize, options)

  report.findings.map(finding => finding.fault)
}

test "a break is tried with a tab, and with four more spaces" {
  step = each("\t", "    ")
  expect faults_if_continued(indentation => indentation.starts_with(step)) == [:long_line]
}

test "each step of indentation is tried for a break, when no other would do" {
  step = each("", " ", "  ", "    ", "\t")
  expect faults_if_continued(indentation => indentation == step) == [:long_line]
}

// Puts each word on its own line, but leaves a text alone if a comment follows the first word. It
// refuses a line break just after a comment.
fn timid(text: Str) -> Text {
  if text.contains("*/\n") { fail Unwelcome {} }
  tokens = toy.tokenize(text)
  if tokens[0].role == :code and tokens.size > 2 { return text }
  tokens.map(token => text[token.start..token.end]).join("\n").replace("*/\n", "*/ ")
}

test "a comment that blocks a break in one trial doesn't hide a long line in another" {
  options = Options { comments: [:block("/*", "*/")], max_width: 10, allowed: [:refusal] }
  report = behave.check(["aaaaaa bbbbbb"], timid, toy.tokenize, options)
  expect report.findings.map(finding => finding.example.input) == ["aaaaaa bbbbbb/* probe2x */"]
}

// Returns the findings for a formatter that always writes the sample.
fn findings_within(max_width: Size, sample: Text, indentation: Str = "") -> List<Text> {
  options = Options { comments: [], max_width, random_rounds: 0 }
  summary(
    behave.check(
      [sample],
      _ => sample,
      text => {
        if not text.split('\n').list()[1..].all(line => line.starts_with(indentation)) {
          fail Unwelcome {}
        }

        toy.tokenize(text)
      },
      options,
    )
  )
}

test "a lone CR doesn't end a line" {
  expect findings_within(12, "aaaa bbbb\rcccc dddd") == ["long line between word and word"]
  expect findings_within(12, "aaaa bbbb\r\ncccc dddd") == []
}

test "a break that needs more than four further spaces isn't found" {
  sample = "aaaaaa bbbbbb cccccc dddddd"
  expect findings_within(20, sample, spaces(4)) == ["long line between word and word"]
  expect findings_within(20, sample, spaces(5)) == []
}
