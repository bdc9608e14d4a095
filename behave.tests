import sim
import tasks
import ./src/toy { tokenize, tokenize_lines }
import ./tests/helpers {
  comment_after, record, refuse_comment_after, spellings, summary, unchanged,
}

const both_styles = Options { comments: [:line("#"), :block("/*", "*/")], random_rounds: 5 }

// Writes each token on a line of its own, but forgets a comment that's just before a comma.
fn forgetful(text: Str) -> Text {
  var lines = List<Str>(), next_kind = ""
  for token in reverse tokenize(text) {
    if token.role == :code { next_kind = token.kind }
    if token.role == :code or next_kind != "," { lines.push(text[token.start..token.end]) }
  }

  lines.reversed().join("\n")
}

fn fussy(text: Str) -> Text { refuse_comment_after("=", text) }

test "a lost comment is traced to its gap, with an example that repeats it" {
  report = check(["k = [a, 'b', c]"], forgetful, tokenize, both_styles)
  expect summary(report) == ["comment lost between word and ,", "comment lost between string and ,"]
  expect report.gaps == 10 and report.planted_gaps == 10

  example = report.findings[0].example
  expect example.input == "k = [a # probe4x\n, 'b', c]"
  expect example.output == forgetful(example.input)
}

table Piece     | text: Str {
  word          | "a"
  string        | "'é #'"
  slash         | "/"
  star          | "*"
  space         | " "
  newline       | "\n"
  crlf          | "\r\n"
  line_comment  | "# probe1x"
  block_comment | "/* b\n c */"
}

type Pieces = List<Piece> where it.size <= 10
type Narrow = Int where 1 <= it <= 12

test "the formatter sees only the sample's tokens, and one that changes nothing is clean" (
  pieces: Pieces,
  seed: Int,
  may_refuse: Bool,
  max_width: Narrow?,
) {
  sample = pieces.map(piece => piece.text).join("")
  allowed: List<Allowance> = if may_refuse { [:refusal] } else { [] }
  options = Options { ..both_styles, seed, allowed, max_width }
  tokens = tokenize_lines(sample) catch _ {
    expect check([sample], unchanged, tokenize_lines, options) fails :bad_sample(0, _)
    return
  }

  var seen = List<Text>()
  report = check([sample], text => record(text, edit seen), tokenize_lines, options)

  expect report.findings.all(finding => max_width is not none and finding.fault == :long_line)
  for text in seen {
    expect spellings(text, tokenize_lines(text)) == spellings(sample, tokens)
  }
}

test "whatever a formatter writes, the report can be printed, and shows any change of tokens" (
  before: Pieces,
  after: Pieces,
  noise: Text,
  max_width: Narrow,
  pins_comments_to_lines: Bool,
) {
  // The noise can be a line of thousands of tokens, and each break in it is tried.
  set_time_limit(120s)
  sample = before.map(piece => piece.text).join(" ")
  output = after.map(piece => piece.text).join("") + noise
  options = Options { ..both_styles, max_width, pins_comments_to_lines, random_rounds: 1 }
  report = check([sample], _ => output, tokenize_lines, options)
  expect "{report}".contains("between")

  found = report.findings.map(finding => finding.fault)
  tokens = tokenize_lines(output) catch _ {
    expect found.all(fault => fault == :unreadable_output)
    return
  }

  expect found.has(:comment_lost)
  expect found.any(fault => fault is :token_lost | :token_added | :token_changed)
    == (spellings(output, tokens) != spellings(sample, tokenize_lines(sample)))
}

test "whatever tokens an output gets, there's a report, which says if they don't fit" (
  noise: Text,
  drawn: List<Token>,
) {
  // The formatter writes this on its first pass, or on its second.
  output = "!{noise}"
  pass = each(1, 2)
  tokens = each(drawn, as_one_token(output))
  report = check(
    ["a"],
    text => if pass == 1 or text.starts_with("?") or text == output { output } else { "?" },
    text => if text == output { tokens } else { tokenize(text) },
    Options { comments: [], random_rounds: 0 },
  )

  expect "{report}".contains("between")
  unreadable = report.findings.filter(finding => finding.fault == :unreadable_output)
  _ = Document(output, tokens) catch bad {
    expect unreadable.map(finding => (finding.count, finding.example.number))
      == [(report.trials, pass)]
    expect unreadable[0].example.output == output
    expect unreadable[0].detail.ends_with("{bad.flaw.wording}, at byte {bad.offset}")
    return
  }

  expect unreadable == []
}

test "a formatter that changes its mind on each pass oscillates" {
  report = check(
    ["k = []"],
    text => if text.contains("[]") { text.replace("[]", "[ ]") } else { text.replace("[ ]", "[]") },
    tokenize,
    both_styles,
  )
  expect summary(report) == ["oscillates between [ and ]"]
}

fn on_own_lines(text: Str) -> Text {
  tokenize(text).map(token => text[token.start..token.end]).join("\n")
}

test "giving comments their own lines is a fault only if they're pinned" {
  expect check(["a"], on_own_lines, tokenize, both_styles).is_clean()

  pinned = Options { ..both_styles, pins_comments_to_lines: true }
  expect summary(check(["a"], on_own_lines, tokenize, pinned))
    == ["comment moved between word and the end"]
}

test "a line comment is planted at each legal gap, and at no other" {
  var seen = List<Text>()
  options = Options { comments: [:line("#")], random_rounds: 0 }
  report = check(["a b\nc"], text => record(text, edit seen), tokenize_lines, options)

  expect report.gaps == 5 and report.planted_gaps == 4
  for text in ["# probe0x\na b\nc", "a b # probe2x\nc", "a b\n# probe3x\nc", "a b\nc # probe4x"] {
    expect seen.has(text)
  }

  expect not seen.any(text => text.contains("probe1x"))
}

test "respacing shows a formatter that removes one blank line on each pass" {
  report = check(["a\nb"], text => text.replace("\n\n\n", "\n\n"), tokenize, both_styles)
  expect not report.is_clean() and report.findings.all(finding => finding.fault == :settles_late)
}

test "refusing a legal comment is a fault, unless that's allowed" {
  expect summary(check(["a = b"], fussy, tokenize, both_styles))
    == ["input refused between = and word", "input refused between the start and the end"]

  report = check(["a = b"], fussy, tokenize, Options { ..both_styles, allowed: [:refusal] })
  expect report.is_clean() and report.gaps == 4 and report.planted_gaps == 3
}

test "a refusal points at the one comment that was planted" {
  finding = check(["a = b"], fussy, tokenize, both_styles).findings[0]
  expect finding.example.input[finding.input_offset..] == "# probe2x\nb"
}

test "a formatter's panic is reported, if the caller isolates it" {
  sim.allow_panics(1000)
  report = check(
    ["a = b"],
    text => tasks.isolated(() => if comment_after("=", text) is not none {
      panic("oh")
    } else {
      "{text}"
    }),
    tokenize,
    both_styles,
  )
  expect summary(report).has("input refused between = and word")
}

test "a language may have no comments, and a sample may be empty" {
  report = check(["a b", ""], unchanged, tokenize, Options { comments: [] })
  expect report.is_clean() and report.gaps == 4 and report.planted_gaps == 0
}

test "a check that would show nothing fails instead" {
  expect check([], unchanged, tokenize, both_styles) fails :no_samples
  expect check(["a", "'b"], unchanged, tokenize, both_styles) fails :bad_sample(
    1,
    "unclosed string",
  )
  expect check(["a = # c"], fussy, tokenize, both_styles) fails :bad_sample(0, _)

  misspelled = Options { comments: [:line("#"), :line("//")] }
  expect check(["a"], unchanged, tokenize, misspelled) fails :no_legal_gap(:line("//"))
}

fn without_comments(text: Str) -> List<Token> {
  tokenize(text).filter(token => token.role == :code)
}

test "a tokenizer that hides comments is refused" {
  expect check(["a"], unchanged, without_comments, both_styles) fails :bad_tokens(BadTokens {
    flaw: :skipped_text,
    ..,
  })
}

fn as_one_token(text: Str) -> List<Token> { [Token { kind: "all", start: 0, end: text.size }] }

test "a tokenizer that allows no disturbance is refused" {
  samples: List<Text> = List.filled_by(each(1..=3), _ => "a b")
  expect check(samples, unchanged, as_one_token, Options { comments: [] }) fails :nothing_disturbed
}

test "a setup error says what to look at" {
  expect "{SetupError.no_legal_gap(:line("//"))}" == "no gap in the samples can take `// a comment`"
  expect "{SetupError.bad_tokens(BadTokens { flaw: :skipped_text, offset: 1, text: "a #\n" })}"
    == "the tokenizer skipped something other than whitespace, at byte 1 of `a #\\n`"
}
