// Checks, from outside the package, how examples are trimmed.

import behave { Options, Report }
import ./helpers {
  Unwelcome, comment_after, drop_comment_after, record, refuse_comment_after, summary,
}
import ../src/dialects { Dialect }
import ../src/toy { tokenize }

const plain = Options { comments: [], random_rounds: 0, trims_examples: true }
const commented = Options { ..plain, comments: [:line("#")] }

fn untrimmed(options: Options) -> Options { Options { ..options, trims_examples: false } }

fn counts(report: Report) -> List<Size> { report.findings.map(each => each.count) }

fn inputs(report: Report) -> List<Text> { report.findings.map(each => each.example.input) }

// Returns the line that introduces each example.
fn headings(report: Report) -> List<Text> {
  "{report}".lines().filter(line => line.starts_with("    samples[")).map(line => "{line.trim()}")
}

fn loses_second_comment(text: Str) -> Text {
  if comment_after("a", text) is none { text } else { drop_comment_after("c", text) }
}

test "an example keeps the two comments that matter, with their numbers" {
  report = behave.check(["a b c d"], loses_second_comment, tokenize, commented)
  expect report.trials == 24 and report.findings[0].example.trimmed_to == 2
  expect "{report}" == """
    1 finding in 24 trials. Comments were planted in 5 of 5 gaps.

    between word and word
      comment lost, in 3 trials: `# probe3x` is gone
        samples[0] with many comments planted, trimmed to 2 gaps, pass 1
        in:  `a\\n# probe1x\\nb c\\n# probe3x\\nd`
        out: `a\\n# probe1x\\nb c\\n\\nd`
    """
}

fn loses_c_after_tab(text: Str) -> Text { text.replace("\tc", "\t") }

test "a respaced example is trimmed, but only if the option is on" {
  report = behave.check(["a b c d"], loses_c_after_tab, tokenize, plain)
  expect report.trials == 7
  expect summary(report) == ["token lost between word and word"] and counts(report) == [1]
  expect headings(report) == ["samples[0] respaced, trimmed to 1 gap, pass 1"]

  finding = report.findings[0]
  expect finding.example.input == "a b\tc d" and finding.example.output == "a b\t d"
  expect (finding.input_offset, finding.output_offset) == (4, 5)

  whole = behave.check(["a b c d"], loses_c_after_tab, tokenize, untrimmed(plain))
  expect headings(whole) == ["samples[0] respaced, pass 1"] and inputs(whole) == ["\ta\tb\tc\td\t"]
  expect whole.findings[0].example.trimmed_to is none
}

fn refuses_comment_after_b(text: Str) -> Text { refuse_comment_after("b", text) }

test "a refusal stays where it was filed, and an example with no gap to spare is as before" {
  report = behave.check(["a b c d"], refuses_comment_after_b, tokenize, commented)
  expect summary(report)
    == ["input refused between word and word", "input refused between the start and the end"]
  expect counts(report) == [3, 3]
  expect inputs(report) == ["a b # probe2x\nc d", "a b\n# probe2x\nc d"]
  expect headings(report) == [
    "samples[0] with one comment planted, pass 1",
    "samples[0] with many comments planted, trimmed to 1 gap, pass 1",
  ]

  whole = behave.check(["a b c d"], refuses_comment_after_b, tokenize, untrimmed(commented))
  expect report.findings[0] == whole.findings[0]
}

fn capitalizes_after_tab(text: Str) -> Text {
  text.replace("\ta", "\tA").replace("\tb", "\tB").replace("\tc", "\tC")
}

test "findings that share a trial are each trimmed to their own gap" {
  report = behave.check(["a, b, c"], capitalizes_after_tab, tokenize, plain)
  expect report.findings.all(each => each.fault == :token_changed)
  expect inputs(report) == ["\ta, b, c", "a,\tb, c", "a, b,\tc"]
}

fn expands_tabs_first(text: Str) -> Text {
  if text.has('\t') { text.replace("\t", "     ") } else { text.replace("     c", "     ") }
}

test "a fault on a later pass is trimmed from the version that its trial began with" {
  report = behave.check(["a b c d"], expands_tabs_first, tokenize, plain)
  expect report.findings.map(each => each.fault) == [:token_lost, :settles_late]
  expect headings(report) == List.filled(2, "samples[0] respaced, trimmed to 1 gap, pass 2")
  expect inputs(report) == ["a b     c d", "a b     c d"]
}

fn report_and_calls(options: Options) -> (Report, Int) {
  var given = List<Text>()
  report = behave.check(["a b c d"], text => record(text, edit given), tokenize, options)
  (report, given.size)
}

test "a clean report costs nothing more" {
  expect report_and_calls(commented).0.is_clean()
  expect report_and_calls(commented) == report_and_calls(untrimmed(commented))
}

test "a gap isn't put back if the tokens would change, and the formatter never sees that" {
  // If only the second line were indented, it would continue the first.
  var seen = List<Text>()
  report = behave.check(
    ["a\nb"],
    text => record(text, edit seen).replace("\n   b", "\n   B"),
    text => Dialect.hanging.tokenize(text),
    plain,
  )

  expect inputs(report) == ["   a\n   b"]
  expect seen.all(text => Dialect.hanging.tokenize(text).count(each => each.kind == "newline") >= 1)
}

test "tokens that don't fit a trimmed text only rule that text out" {
  report = behave.check(
    ["a b c d"],
    loses_c_after_tab,
    text => if text.contains("b\tc") and not text.starts_with("\t") { [] } else { tokenize(text) },
    plain,
  )
  expect inputs(report) == ["\ta b\tc d"]
}

test "a fault that only trimming meets adds no finding" {
  report = behave.check(
    ["a b c d"],
    text => if text == "a b\tc d" { "a b\t D" } else { loses_c_after_tab(text) },
    tokenize,
    plain,
  )
  expect summary(report) == ["token lost between word and word"] and counts(report) == [1]
  expect report.trials == 7 and report.findings[0].example.trimmed_to == 2
}

test "an unreadable output that the sample shows by itself is trimmed to 0 gaps" {
  report = behave.check(["a"], _ => "'", tokenize, commented)
  expect inputs(report) == ["a", "a", "a"]
  expect headings(report) == [
    "samples[0] undisturbed, pass 1",
    "samples[0] with one comment planted, trimmed to 0 gaps, pass 1",
    "samples[0] with one comment planted, trimmed to 0 gaps, pass 1",
  ]
}

test "the pass number is the trimmed version's own" {
  report = behave.check(
    ["a b c d"],
    text => if text.starts_with("\t") { text.trim_start() } else { loses_c_after_tab(text) },
    tokenize,
    plain,
  )
  expect report.findings[0].fault == :token_lost
  expect headings(report)[0] == "samples[0] respaced, trimmed to 1 gap, pass 1"
}

test "an example is trimmed toward its own sample" {
  report = behave.check(["a b", "b  c  d"], loses_c_after_tab, tokenize, plain)
  expect headings(report) == ["samples[1] respaced, trimmed to 1 gap, pass 1"]
  expect inputs(report) == ["b\tc  d"]
}

// A line can only be broken in a text that ends with a tab.
fn needs_last_tab(text: Str) -> Text {
  if text.has('\n') and not text.ends_with("\t") { fail Unwelcome {} }
  text
}

test "a long line keeps the gap that makes its break legal" {
  options = Options { ..plain, max_width: 13, allowed: [:refusal] }
  report = behave.check(["aaaa bbbb cccc"], needs_last_tab, tokenize, options)
  expect inputs(report) == ["aaaa bbbb cccc\t"]
}

test "a mixed example is trimmed of both its spacing and its comments" {
  // With line breaks as tokens, respacing can move one to before the sample's own comment.
  report = behave.check(
    ["a b # own\nc d\n"],
    text => if text.contains("/*") and text.contains("a\tb") {
      text.replace("d", "D")
    } else {
      text
    },
    toy.tokenize_lines,
    Options { ..plain, comments: [:block("/*", "*/")], random_rounds: 100, seed: each(0..10) },
  )
  expect headings(report)
    == ["samples[0] respaced, with comments planted, trimmed to 2 gaps, pass 1"]
  expect inputs(report)[0].count("probe") == 1 and inputs(report)[0].count("\t") <= 2
}

test "entries that are reordered while trimming aren't counted" {
  report = behave.check(
    ["d, c"],
    text => if text.contains("\tc") { "c, d x" } else { text },
    tokenize,
    Options { ..plain, allowed: [:any_order(["word"], ",", none)] },
  )
  expect inputs(report) == ["d,\tc"] and report.reordered_trials == 1
}

data Cost { formats: Int = 0, reads: Int = 0 }

// The formatter loses a word if it has a tab on both sides.
fn report_and_cost(sample: Text, word: Str, options: Options) -> (Report, Cost) {
  var formats = 0, reads = 0
  report = behave.check(
    [sample],
    text => {
      formats += 1
      text.replace("\t{word}\t", "\t")
    },
    text => {
      reads += 1
      Dialect.hanging.tokenize(text)
    },
    options,
  )

  (report, Cost { formats, reads })
}

test "trimming is quick where an indented line continues the one above" {
  sample = List.filled_by(125, at => "key{at} = value{at}\n").join("")
  word = each("value0", "value100")
  (report, cost) = report_and_cost(sample, word, plain)
  expect report.findings.map(each => (each.fault, each.example.trimmed_to)) == [(:token_lost, 2)]

  base = report_and_cost(sample, word, untrimmed(plain)).1
  expect cost.formats - base.formats <= 200
  expect cost.reads - base.reads <= 600
}
