// Draws formatters with bugs, and checks their trimmed reports against the rules.

import ../behave
import ../tests/helpers { record }
import ./dialects { Dialect }
import ./documents { BadTokens, Refusal }
import ./spacing

table Word      | text: Str {
  word          | "aaa "
  comma         | ","
  newline       | "\n"
  indented      | "\n  "
  splice        | "~\n"
  line_comment  | " # own\n"
  block_comment | " /* own */ "
}

table Sign    | text: Str {
  tab         | "\t"
  blank_line  | "\n\n"
  two_spaces  | "  "
  after_word  | "a #"
  own_line    | "\n#"
  block       | "/* p"
  after_comma | ",\n"
  probe       | "probe"
}

type Harm = loses_token | changes_comment | refuses | garbles | grows | shrinks | expands_tabs

// A bug strikes any text that has both of its signs.
data Bug { sign: Sign, other_sign: Sign, harm: Harm }

type Words = List<Word> where it.size <= 6
type Bugs = List<Bug> where it.size <= 3
type Narrow = Int where 6 <= it <= 16

fn misformat(text: Str, bugs: [Bug]) -> Text fails Refusal {
  bug = bugs.first_where(
    each => text.contains(each.sign.text) and text.contains(each.other_sign.text)
  ) else return text

  match bug.harm {
    :loses_token => text.replace(",", " ")
    :changes_comment => text.replace("1x", "1y")
    :refuses => fail Refusal { reason: "no" }
    :garbles => "'{text}"
    :grows => "{text} "
    :shrinks => text.replace("  ", " ")
    :expands_tabs => text.replace("\t", "  ")
  }
}

data Case { words: Words, bugs: Bugs, max_width: Narrow?, may_refuse: Bool, seed: Int }

fn Case.sample(self) -> Text { "aaa, " + @words.map(word => word.text).join("") }

fn Case.options(self) -> Options {
  Options {
    comments: [:line("#"), :block("/*", "*/")],
    max_width: @max_width,
    allowed: if @may_refuse { [:refusal] } else { [] },
    max_passes: 4,
    random_rounds: 4,
    seed: @seed,
  }
}

// Returns the report, and each text that the formatter was given, or none for a setup error.
fn Case.run(self, dialect: Dialect, trims_examples: Bool) -> (behave.Report, List<Text>)? {
  var given = List<Text>()
  report = behave.check(
    [@sample()],
    text => misformat(record(text, edit given), @bugs),
    text => dialect.tokenize(text),
    Options { ..@options(), trims_examples },
  ) catch _ {
    return none
  }

  (report, given)
}

// Returns the findings of one trial that begins with `text`, and words failures as `check` does.
fn Case.trial(self, dialect: Dialect, text: Str) -> List<Finding> {
  var bench = Bench(0, dialect.read(@sample()), @options()), tally = Tally()
  bench.run_trial(
    dialect.read(text),
    [],
    :mixed,
    edit tally,
    each => misformat(each, @bugs) catch problem { fail Refusal { reason: "{problem}" } },
    each => dialect.read(each) catch Refusal(problem) { fail Refusal { reason: "{problem}" } },
  )

  tally.findings()
}

fn is_kept(finding: Finding, by: Finding) -> Bool {
  has_no_position = finding.fault.title.contains("refused") or finding.fault == :unreadable_output
  by.fault == finding.fault and (has_no_position or by.sides == finding.sides)
}

fn story(finding: Finding) -> (Int, Text, Text?, Text, Int, Int) {
  Pass { number, input, output, .. } = finding.example
  (number, input, output, finding.detail, finding.input_offset, finding.output_offset)
}

// Returns the given texts with the sample's tokens whose trials tell just what the example does.
fn Case.sources(self, dialect: Dialect, finding: Finding, given: [Text]) -> List<Text> {
  code = dialect.read(@sample()).code
  Set.of(given).keys().filter(text => {
    var passed = copy text
    for _ in 1..finding.example.number {
      passed = misformat(passed, @bugs) catch _ { return false }
    }

    passed == finding.example.input
      and dialect.read(text).code == code
      and @trial(dialect, text)
        .any(each => is_kept(finding, each) and story(each) == story(finding))
  })
}

test "trimming changes only examples, and each trimmed one is real" (case: Case, dialect: Dialect) {
  set_time_limit(120s)
  (whole, tried) = case.run(dialect, false) else {
    expect case.run(dialect, true) is none
    return
  }

  (report, given) = case.run(dialect, true) else panic("trimming made a setup error")
  expect given.first_items(tried.size) == tried
  expect behave.Report { ..report, findings: whole.findings } == whole
  expect report.findings.size == whole.findings.size
  for at, finding in report.findings {
    was = whole.findings[at]
    expect (finding.fault, finding.sides, finding.count) == (was.fault, was.sides, was.count)
    expect finding.example.disturbance == was.example.disturbance
    if finding.example.trimmed_to is none {
      expect finding == was
    } else {
      expect case.sources(dialect, finding, given[tried.size..]) != []
    }
  }
}

// Where line breaks mean nothing, a version's gaps can be read from its text. This returns what's
// in each of them and each token between them, in turn.
fn cut_up(text: Str) -> List<Text> {
  var parts = List<Text>(), end = 0
  for token in Dialect.free.tokenize(text) {
    written = text[token.start..token.end].trim_end()
    if token.role == :space or written.contains("probe") { continue }
    parts.extend(["{text[end..token.start]}", "{written}"])
    end = token.start + written.size
  }

  parts + ["{text[end..]}"]
}

// Returns the version with each of its changed gaps put back, one at a time.
fn put_back_each(version: Str, sample: Str) -> List<Text> {
  parts = cut_up(version)
  var found = List<Text>()
  for at, part in cut_up(sample) {
    if part != parts[at] {
      found.push((parts[..at] + [part] + parts[at + 1..]).join(""))
    }
  }

  found
}

test "no single gap of a trimmed example can be put back, and they're counted rightly" (
  case: Case,
) {
  set_time_limit(120s)
  (report, given) = case.run(:free, true) else return
  for finding in report.findings {
    sources = case.sources(:free, finding, given)

    // The trials share answers about breaks, so one may call a line long that a lone trial doesn't.
    if finding.fault == :long_line and finding.example.trimmed_to is none and sources == [] {
      continue
    }

    expect sources.any(version => {
      fewer = put_back_each(version, case.sample())
      (finding.example.trimmed_to else fewer.size) == fewer.size
        and fewer.all(text => not case.trial(:free, text).any(each => is_kept(finding, each)))
    })
  }
}

test "the last statement's gaps come first, and a line's come before those indented under it" {
  // The gap before each word has that word's number.
  sample = Dialect.free.read("0 1\n 2\n  3\n 4 5\n6\n# 7\n 8\n9")
  expect gaps_in_order(sample) == [9, 10, 6, 7, 8, 0, 1, 4, 5, 2, 3]
}

// Which lines can lose their added indentation first: any, only the last, or only the first.
type Layout = free | hanging | never_dedents

fn Layout.read(self, text: Str) -> Document fails Refusal | BadTokens {
  if self == :never_dedents {
    keys = text.lines().filter(line => line.contains("key"))
    if not keys.map(line => line.size - line.trim_start().size).is_sorted() {
      fail Refusal { reason: "a key is indented less than the one above" }
    }
  }

  (if self == :hanging { Dialect.hanging } else { Dialect.free }).read(text)
}

table Statement | text: Str {
  one_line      | "key = VALUE;\n"
  continued     | "key = a,\n b,\n VALUE,\n c\n"
  commented     | "# about\nkey = a, # own\n# own\n  VALUE;\n"
  nested        | "key\n  a = 1,\n    2\n  b =\n    VALUE;\n"
}

const statements = 80

// The formatter loses a token if each of these statements has had spaces added after its value.
fn calls_to_trim(layout: Layout, statement: Statement, needed: [Size]) -> Int {
  text = List.filled_by(statements, at => statement.text.replace("VALUE", "v{at}")).join("")
  sample = layout.read(text)
  edits = spacing.respace(sample, :wide)
  version = editing.apply_all(sample, edits, each => layout.read(each)) else panic("it's legal")
  options = Options { comments: [] }
  var bench = Bench(0, sample, options), tally = Tally(), formats = 0, reads = 0
  bench.run_trial(
    version,
    edits,
    :respaced,
    edit tally,
    each => lose_value(each, needed),
    each => layout.read(each),
  )
  trimmed = trim_examples(
    tally.findings(),
    tally,
    [sample],
    options,
    each => {
      formats += 1
      lose_value(each, needed)
    },
    each => {
      reads += 1
      layout.read(each)
    },
  )

  expect trimmed.map(each => each.example.trimmed_to) == [needed.size]
  formats + reads
}

fn lose_value(text: Str, needed: [Size]) -> Text {
  is_struck = needed.all(at => text.contains("v{at}   "))
  if is_struck { text.replace("v{needed[0]} ", " ") } else { text }
}

test "a few gaps are found in a few calls, whichever lines have to be put back first" {
  needed: List<Size> = each([0], [45], [79], [10, 11, 70])
  expect calls_to_trim(each(Layout.all), each(Statement.all), needed) <= 200 * needed.size
}
