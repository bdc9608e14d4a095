// Checks, from outside the package, that comments travel with the entries that are sorted.

import behave { Options }
import ./helpers { summary }
import ./sorting_helpers { allowing, faults, findings, lines, plain, report_on }
import ../src/toy

test "a comment has to trail or lead the same entry in both texts" {
  sample = "\{b: 1, # x\n # y\n a: 2}"
  options = each(plain, allowing([:comments_cross(",")]))
  expect faults(sample, "\{# y\n a: 2, b: 1 # x\n}", options) == []
  expect findings(sample, "\{# y\n a: 2, # x\n b: 1}", options)
    == ["comment moved (, word): `# x` is now between , and word, and has left the entry `b`"]
  expect findings(sample, "\{# y\n a: 2, b: 1}") == ["comment lost (, word): `# x` is gone"]
  expect findings(sample, "\{# y\n a: 2,\n # x\n b: 1}")
    == ["comment moved (, word): `# x` is now between , and word, though still with the entry `b`"]
}

test faults {
  // At the edges of a run.
  "\{# x\n b: 1, a: 2\n # y\n}", "\{# x\n a: 2, b: 1\n # y\n}" => []
  "\{# x\n b: 1, a: 2\n # y\n}", "\{a: 2, # y\n # x\n b: 1}"   => []
  "\{b: 1, a: 2 # y\n}", "\{a: 2, b: 1 # y\n}"                 => [:comment_moved]
  "\{b, a # y\n}", "\{a, b\n # y\n}"                           => [:comment_moved]
  "\{b, a\n # y\n}", "\{a, b # y\n}"                           => [:comment_moved]
  "\{b, a\n # y\n,}", "\{a, b,\n # y\n}"                       => []
  "\{b, a,\n # y\n}", "\{a, # y\n b,}"                         => [:comment_moved]
  "\{b, a\n # y\n}", "\{a, b}\n # y"                           => [:comment_moved]
  "\{b,\n # x\n a}", "# x\n\{a, b}"                            => [:comment_moved]
  "\{[s], # x\n b, a}", "\{[s],\n # x\n a, b}"                 => []
  "\{[s], # x\n b, a}", "\{[s], a,\n # x\n b}"                 => [:comment_moved]
  "\{[s], b,\n # x\n a}", "\{[s], # x\n a, b}"                 => [:comment_moved]

  // Inside an entry.
  "\{b: # x\n 1, a: 2}", "\{a: 2, b: # x\n 1}"                 => []
  "\{b: # x\n 1, a: 2}", "\{a: # x\n 2, b: 1}"                 => [:comment_moved]
  "\{b: # x\n 1, a: 2}", "\{a: 2, b # x\n : 1}"                => [:comment_moved]

  // In a run whose order is unchanged, beside or inside one that's reordered.
  "\{a, # x\n b} \{d, c}", "\{a,\n # x\n b} \{c, d}"           => []
  "\{d \{a, # x\n b}, c}", "\{c, d \{a,\n # x\n b}}"           => []
  "\{d \{a, # x\n b}, c}", "\{c, d \{a # x\n, b}}"             => [:comment_moved]

  // Several on one side, in either text.
  "\{# x\n b,\n # y\n a}", "\{# x\n # y\n a, b}"               => []
  "\{# x\n b,\n # y\n a}", "\{# y\n # x\n a, b}"               => [:comment_moved]
  "\{# x\n # y\n b,\n # y\n a}", "\{# y\n # x\n # y\n a, b}"   => [:comment_moved]
  "\{# x\n # y\n b, a}", "\{# y\n a,\n # x\n b}"               => [:comment_moved]
  "\{# x\n # y\n b, a}", "\{# x\n a,\n # y\n b}"               => []
  "\{# x\n # y\n b, a}", "\{a,\n # y\n # x\n b}"               => [:comment_moved]
  "\{# x\n # y\n a, c, b}", "\{# y\n # x\n a, b, c}"           => [:comment_moved]
  "\{b /* x */, /* y */\n a}", "\{a, b /* y */ /* x */}"       => [:comment_moved]

  // Equal comments, and equal entries.
  "\{# x\n b,\n # x\n a}", "\{# x\n a,\n # x\n b}"             => []
  "\{# x\n b,\n # x\n a}", "\{# x\n # x\n a, b}"               => []
  "\{# x\n # y\n # x\n b, a}", "\{# x\n # y\n a,\n # x\n b}"   => []
  "\{b, # x\n b, # y\n a}", "\{a, b, # x\n b # y\n}"           => []
  "\{b, # x\n b, a}", "\{a, b, b # x\n}"                       => [:comment_moved]

  // Other faults.
  "\{b\n # x\n, a\n # y\n}", "\{a\n # y\n, b\n #x\n}"          => [:comment_changed]
  "\{b, #x\n a}", "\{a, b # x\n}"                              => [:comment_changed]
  "\{#x\n b, a}", "\{# x\n a, b}"                              => [:comment_changed]
  "\{# x\n b, a}", "\{# x\n a,\n # x\n b}"                     => [:comment_repeated]
  "\{b, a}", "\{a, # x\n b}"                                   => [:comment_added]

  // With a token fault.
  "\{c, # x\n b 01, # y\n a}", "\{a, b 1, # y\n c # x\n}"      => [:token_changed]
  "\{c, # x\n b,\n # y\n a}", "\{# y\n a, c # x\n}"            => [:token_lost]
  "\{c, b, # x\n a}", "\{a, # x\n c}"                          => [:token_lost, :comment_moved]
  "\{c, b, # x\n a}", "\{a, B, # x\n c}"                       => [:token_lost, :token_added]
  "\{c, # x\n b, a # y\n}", "\{a, # y\n, b, c # x\n}"          => [:token_added]
  "\{b + /* x */ +, a}", "\{a, b /* x */ +}"                   => [:token_lost]
  "\{b /* x */ + + - -, a}", "\{a, b + - /* x */}"             => [:token_lost, :token_lost, :comment_moved]
}

test "in a run whose order is unchanged, a comment is judged as without the allowance" {
  sample = "\{a: 1, # x\n b: 2}"
  report = report_on(sample, "\{a: 1,\n # x\n b: 2}")
  expect report.is_clean() and report.reordered_trials == 0
  expect findings(sample, "\{a: 1 # x\n, b: 2}")
    == ["comment moved (, word): `# x` is now between word and ,"]
}

test "optional and crossable tokens only excuse a move that stays with the entry, or the run" {
  options = allowing([
    :optional(";"),
    :optional_before(",", `}`),
    :comments_cross(":"),
    :comments_cross(`{`),
  ])

  expect faults("\{b # x\n;, a}", "\{a, b, # x\n}", options) == []
  expect faults("\{b # x\n: 1, a}", "\{a, b: # x\n 1}", options) == []
  expect faults("# x\n\{b, a}", "\{# x\n a, b}", options) == []
  expect faults("\{b, a, # x\n}", "\{a, b # x\n}", options) == [:comment_moved]

  anything = allowing([:comments_cross("word"), :comments_cross(",")])
  expect faults("\{b /* x */, a}", "\{a /* x */, b}", anything) == [:comment_moved]
  expect faults("\{/* x */ b, a}", "\{a /* x */, b}", anything) == [:comment_moved]
}

test "a pinned comment keeps its kind of line, whether it travels or stays" {
  pinned = Options { ..plain, pins_comments_to_lines: true }
  expect faults("\{b, # x\n a}", "\{a, b # x\n}", pinned) == []
  expect findings("\{b, # x\n a}", "\{a, b\n # x\n}", pinned)
    == ["comment moved (, word): `# x` now starts a line"]
  expect findings("\{# x\n b, a}", "\{\n# x\n a, b}", pinned)
    == ["comment moved (\{ word): `# x` now starts a line"]
}

test "a comment's detail names each entry that it left" {
  sample = "\{b \{d, c # x\n}, a}"
  expect findings(sample, "\{a, b \{c, d # x\n}}")[0].ends_with("left the entry `c`")
  expect findings(sample, "\{a, # x\n b \{c, d}}")[0].ends_with("left the entry `c` in `b`")
}

test "a lost comment is traced to where its entry went" {
  output = `{a 1, b 2, c 3}`
  expect report_on(`{b /* x */ 2, c 3, a 1}`, output).findings[0].output_offset == 8
  expect report_on(`{c 3 /* x */, a 1, b 2}`, output).findings[0].output_offset == 14
}

const by_line = Options { ..plain, allowed: [lines], random_rounds: 20 }

test "lines may be sorted within a section, but can't leave it" {
  sample = "[s]\nb = 1\na = 2\n[t]\nc = 3\n"
  cases: List<(Text, List<Text>)> = [
    ("[s]\na = 2\nb = 1\n[t]\nc = 3\n", []),
    (
      "[s]\na = 2\n[t]\nb = 1\nc = 3\n",
      ["`b = 1` (and 1 more) is gone", "`b = 1` (and 1 more) is new"],
    ),
  ]

  for (output, details) in cases {
    report = report_on(sample, output, by_line, :lines)
    expect report.findings.map(each => each.detail) == details
  }
}

fn tidy_lines(text: Str) -> List<Text> {
  text.lines().filter(line => not line.is_blank()).map(line => "{line.trim()}\n")
}

fn sort_with_comments(text: Str) -> Text {
  var blocks = List<(Text, Text)>(), above = ""
  for line in tidy_lines(text) {
    if line.starts_with("#") {
      above.add(line)
    } else {
      blocks.push((line, replace(edit above, "")))
    }
  }

  blocks.sorted_by(block => block.0).map(((line, comments)) => comments + line).join("") + above
}

fn sort_between_comments(text: Str) -> Text {
  all = tidy_lines(text)
  var code = all.filter(line => not line.starts_with("#")).sorted()
  all.map(line => if line.starts_with("#") { line } else { code.remove(0) }).join("")
}

test "planted comments show whether a formatter takes them along" {
  samples: List<Text> = ["c = 1\nb = 2\na = 3\n"]
  options = Options { ..by_line, comments: [:line("#")] }
  expect behave.check(samples, sort_with_comments, toy.tokenize_lines, options).findings == []

  report = behave.check(samples, sort_between_comments, toy.tokenize_lines, options)
  expect summary(report) == ["comment moved between newline and word"]
}

// Line breaks are optional here, and an entry may begin with one.
const with_line_breaks = Options {
  ..plain,
  allowed: [
    :optional("newline"),
    :optional_before(",", `}`),
    :any_order(["word", "newline"], ",", `{`),
  ],
}

fn faults_by_line(sample: Text, output: Text) -> List<behave.Fault> {
  faults(sample, output, with_line_breaks, :lines)
}

test faults_by_line {
  "\{\nb, # about b\na,\n}", "\{\na,\nb, # about b\n}"                   => []
  "\{\nb, # about b\na,\n}", "\{ # about b\na,\nb,\n}"                   => [:comment_moved]
  "\{\nb, # about b\na,\n}", "\{\na, # about b\nb,\n}"                   => [:comment_moved]

  "\{\nb, # about b\na # about a\n}", "\{\na, # about a\nb # about b\n}" => []
  "\{\nb, # about b\na # about a\n}", "\{\na, # about b\nb # about a\n}" => [:comment_moved, :comment_moved]

  "\{\nb,\n# about a\na,\n}", "\{\n# about a\na,\nb,\n}"                 => []
  "\{\nb,\n# about a\na,\n}", "\{\na,\n# about a\nb,\n}"                 => [:comment_moved]

  // An entry that's just a line break has no line, so this is on a later one than the last entry.
  "\{\nb,\na\n, # end\n}", "\{\na,\nb,\n# end\n}"                        => []
  "\{\nb,\na, # about a\n}", "\{\na,\nb,\n# about a\n}"                  => [:comment_moved]
}

test "a comment after the line break that begins an entry has to go with that entry" {
  sample = "\{\n# head\nb,\na\n}"
  output = "\{\n# head\na,\nb\n}"
  expect summary(report_on(sample, output, with_line_breaks, :lines))
    == ["comment moved between newline and word"]
  expect report_on(sample, output, with_line_breaks, :free).is_clean()
}
