// Checks, from outside the package, which versions of a sample the formatter is given. No gap and
// no sample goes without its trials, and no text with other tokens gets one.

import behave { Options, Token }
import ./helpers { Unwelcome, drop_comment_after, record, summary, texts_tried, unchanged }
import ../src/dialects { Dialect }
import ../src/toy

const options = Options { comments: [:line("#"), :block("/*", "*/")], random_rounds: 0 }
const words = List.filled_by(130, at => "w{at}")

// Each word is a kind of its own, so each gap gets its own finding.
fn by_spelling(text: Str, tokens: [Token]) -> List<Token> {
  tokens.map(token => Token { ..token, kind: text[token.start..token.end] })
}

fn tokenize(text: Str) -> List<Token> { by_spelling(text, toy.tokenize(text)) }

// Only a trial with a single comment shows this bug.
fn drop_lone_comment(text: Str) -> Text {
  [comment] = toy.tokenize(text).filter(token => token.role == :comment) else return text
  "{text[..comment.start]} {text[comment.end..]}"
}

test "every gap of a long sample gets a trial for each style and placement" {
  report = behave.check([words.join(" ")], drop_lone_comment, tokenize, options)
  expect report.findings.size == report.gaps == report.planted_gaps == words.size + 1
  for gap, finding in report.findings {
    expect finding.fault == :comment_lost and finding.example.disturbance == :one_comment
    expect finding.sides == behave.Sides { left: words.get(gap - 1), right: words.get(gap) }

    // The gaps at the edges are empty, so against the left is the same as against the right. In
    // the first, a comment on its own line is also just above the next token.
    expect finding.count == if gap == 0 { 6 } else if gap == words.size { 8 } else { 9 }
  }
}

test "an illegal gap doesn't keep the later ones from their trials" {
  lines = List.filled_by(30, at => "k{at} v{at}\n")
  report = behave.check(
    [lines.join("")],
    drop_lone_comment,
    text => by_spelling(text, toy.tokenize_lines(text)),
    Options { ..options, comments: [:line("#")] },
  )

  // A line comment can go anywhere but between a key and its value.
  expect report.gaps == 91 and report.planted_gaps == 61
  expect report.findings.map(finding => "{finding.sides.right else "the end"}")
    == List.filled_by(60, at => if at % 2 == 0 { "k{at / 2}" } else { "\n" }) + ["the end"]
}

test "each of many samples is tried, and named in its own findings" {
  report = behave.check(words, drop_lone_comment, tokenize, options)
  expect report.findings.size == report.gaps == report.planted_gaps == 2 * words.size
  for finding in report.findings {
    expect (finding.sides.left else finding.sides.right) == words[finding.example.sample]
  }
}

test "respacing, and planting everywhere, reach every gap of a long sample at once" {
  seen = Set.of(texts_tried([words.join(" ")], toy.tokenize, options))
  for (edge, between) in [(" ", " "), ("\t", "\t"), ("\n", "\n"), ("\n\n\n", "\n\n\n ")] {
    expect seen.has("{edge}{words.join(between)}{edge}")
  }

  expect seen.count(text => text.count("# probe") == words.size + 1) == 3
  expect seen.count(text => text.count("/* probe") == words.size + 1) == 6
}

test "random rounds reach every gap of a long sample, in both styles" {
  seen = texts_tried([words.join(" ")], toy.tokenize, Options { ..options, random_rounds: 100 })

  // No other version has both a tab and a comment.
  mixed = seen.filter(text => text.contains("\t") and text.contains("probe")).join("")
  for gap in 0..=words.size {
    expect mixed.contains("# probe{gap}x") and mixed.contains("/* probe{gap}x")
  }

  expect words.all(word => mixed.contains("{word}\t") or mixed.contains("{word}\n\n\n"))
}

test "a sample gets each of the eight spacings, and one that changes nothing is passed over" {
  no_comments = Options { ..options, comments: [] }
  expect Set.of(texts_tried(["a \n;"], toy.tokenize, no_comments)).keys() == [
    "a \n;",
    "a;",
    " a ; ",
    "   a \n   ;   ",
    "\ta\n\t;\t",
    "\na\n;\n",
    "\n\n\na\n\n\n \n;\n\n\n",
    "  a   \n;  ",
    "a \r\n;",
  ]

  // This is tight already, and has no line ending to change.
  expect behave.check(["a;"], unchanged, toy.tokenize, no_comments).trials == 1 + 6
}

test "a placement that's illegal doesn't keep the others from their trials" {
  var accepted = List<Text>()
  _ = behave.check(
    ["a"],
    text => {
      if text.contains("/*") and (text.contains(" /*") or text.contains("\n")) { fail Unwelcome {} }

      record(text, edit accepted)
    },
    toy.tokenize,
    Options { ..options, comments: [:block("/*", "*/")], allowed: [:refusal] },
  )

  expect Set.of(accepted).keys().filter(text => text.contains("/*"))
    == ["/* probe0x */a", "/* probe0x */ a", "a/* probe1x */", "/* probe0x */a/* probe1x */"]
}

// Returns the findings for a formatter that loses any comment just after an equals sign.
fn findings_in(sample: Str, dialect: Dialect, style: behave.CommentStyle) -> List<Text> {
  report = behave.check(
    [sample],
    text => drop_comment_after("=", text),
    text => dialect.tokenize(text),
    Options { ..options, comments: [style] },
  )

  summary(report)
}

const lost_after_equals: List<Text> = ["comment lost between = and word"]

test "a line comment is planted where the rest of the statement has to be indented" {
  expect findings_in("k = v\n", :hanging, :line("#")) == lost_after_equals
}

test "a line comment is planted after the filler that continues a line" {
  expect findings_in("k = ~\n  v\n", :spliced, :line("#")) == lost_after_equals
}

test "a block comment is planted where it needs a space on both sides" {
  expect findings_in("k = v\n", :spaced, :block("/*", "*/")) == lost_after_equals
}

// Returns the simplest disturbance that shows a bug, which needs some comments and some whitespace.
fn simplest_trigger(comments: Size, whitespace: Text) -> behave.Disturbance {
  report = behave.check(
    ["a = [b, c]"],
    text => if text.count("#") >= comments and text.contains(whitespace) {
      text.replace("=", ":")
    } else {
      text
    },
    toy.tokenize,
    Options { comments: [:line("#")] },
  )
  report.findings[0].example.disturbance
}

test simplest_trigger {
  0, ""   => :undisturbed
  1, ""   => :one_comment
  0, "\t" => :respaced
  2, ""   => :many_comments
  1, "\t" => :mixed
}

// Takes for granted that each line is a whole setting, as it is in any text with the sample's
// tokens.
fn trusting(text: Str) -> Text {
  kinds = toy.tokenize_lines(text).filter(token => token.role == :code).map(token => token.kind)
  if kinds.join(" ") != "word = word word newline" { panic("this isn't a setting") }
  text
}

test "a formatter that may refuse isn't asked about a text with other tokens" {
  chosen = Options { comments: [:line("#")], allowed: [:refusal] }
  expect behave.check(["key = one two\n"], trusting, toy.tokenize_lines, chosen).findings == []
}

test "a formatter isn't asked about a line break that changes the tokens" {
  chosen = Options { comments: [:line("#")], max_width: 10 }
  expect behave.check(["key = one two\n"], trusting, toy.tokenize_lines, chosen).findings == []
}
