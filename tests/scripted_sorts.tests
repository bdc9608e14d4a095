// Checks, from outside the package, each rule about sorted entries, with formatters whose outputs
// are written out here.

import behave { Allowance, Options, Report }
import ./helpers { unchanged }
import ./sorting_helpers { allowing, brackets, faults, findings, keys, lines, plain, report_on }
import ../src/toy { unquoted }

fn setup_error(allowed: List<Allowance>, more_brackets: List<(Text, Text)>) -> Text? {
  options = Options { comments: [], brackets: brackets + more_brackets, allowed }
  _ = behave.check(["a b"], unchanged, toy.tokenize, options) catch error { return "{error}" }
  none
}

test "a mistake in the brackets is a setup error that names it" {
  expect setup_error([keys], [("<", `}`)]) == "the kind `}` appears twice in `brackets`"
  expect setup_error([], [("|", "|")]) == "the kind `|` appears twice in `brackets`"

  kind = each("[", "]")
  expect setup_error([keys, :optional(kind)], [])
    == "the bracket `{kind}` is also allowed as `:optional`"
}

test "a mistake in an allowance to sort is a setup error that names it" {
  expect setup_error([:any_order(["word"], ",", "(")], [])
    == "`within` is `(`, which isn't an opening kind in `brackets`"
  expect setup_error([:any_order(["word"], ",", "]")], [])
    == "`within` is `]`, which isn't an opening kind in `brackets`"
  expect setup_error([keys, lines, :any_order(["string"], ";", `{`)], [])
    == "two `:any_order` allowances sort within `\{`"
  expect setup_error([lines, lines], []) == "two `:any_order` allowances sort within the top level"
  expect setup_error([:any_order([], ",", "[")], []) == "`starts` is empty for sorting within `[`"
  expect setup_error([:any_order(["word"], "]", none)], []) == "the separator `]` is also a bracket"
  expect setup_error([keys, :optional(",")], [])
    == "the separator `,` is also allowed as `:optional`"
}

test "several allowances may share a separator, which may be optional at the end" {
  items: Allowance = :any_order(["word"], ",", "[")
  expect setup_error([keys, lines, items, :optional_before(",", "]")], [("(", ")")]) is none
}

test "entries may be sorted at any depth, but nothing else may" {
  sample = `{b: [1, 2], a: {d: 0, c: 0}}`
  expect findings(sample, `{a: {c: 0, d: 0}, b: [1, 2]}`) == []
  expect faults(sample, `{a: {c: 0, d: 0}, b: [2, 1]}`) == [:token_lost, :token_added]
  expect findings(`{a: {c: 0}, b: {d: 0}}`, `{a: {d: 0}, b: {c: 0}}`)
    == ["token lost (\{ }): `c : 0` is gone", "token added (\{ }): `d : 0` is new"]
}

test "a real fault brings no finding about entries that only moved" {
  sample = `{c: 3, b: 01, a: 1}`
  expect findings(sample, `{a: 1, b: 1, c: 3}`) == ["token changed (: ,): `01` became `1`"]
  expect findings(sample, `{a: 1, c: 3}`) == ["token lost (, word): `b : 01` (and 1 more) is gone"]
  expect findings(sample, `{a: 1, a: 1, b: 01, c: 3}`)
    == ["token added (, word): `a : 1` (and 1 more) is new"]
  expect findings(`x {b, a} y {d, c: 01}`, `y {c: 1, d}`) == [
    "token lost (^ word): `x \{ b` (and 3 more) is gone",
    "token changed (: }): `01` became `1`",
  ]
}

test "entries are compared under the other allowances" {
  sample = `{B: 1, a: 2}`
  output = `{a: 2, b: 1,}`
  expect findings(sample, output, allowing([:any_case("word")]))
    == ["token added (word }): `,` is new"]
  expect faults(sample, output, allowing([:any_case("word"), :optional_before(",", `}`)])) == []
}

test "whether a token is optional is decided in the text where it stands" {
  last = allowing([:optional_before(";", `}`), :optional_before(",", `}`)])
  expect faults(`{b, a;}`, `{a, b}`, last) == []
  expect faults(`{b;, a}`, `{a, b;}`, last) == []
  expect faults(`{b;, a}`, `{a, b}`, last) == [:token_lost]
  expect faults(`{b, a}`, `{a;, b}`, last) == [:token_added]
  expect faults(`{b, a,,}`, `{a, b,}`, last) == [:token_lost]

  // The first entry is equal to both of the output's, and has to leave one for the second.
  expect faults(`{a, a;}`, `{a;, a}`, allowing([:optional_before(";", ",")])) == []
}

test "the runs are the input's, even if an allowed change makes the output's differ" {
  options = allowing([:same_after(unquoted)])
  expect faults(`{c, b, 'a'}`, `{'b', c, a}`, options) == []
  expect faults(`{c 01, b, 'a'}`, `{b, c 1, a}`, options) == [:token_changed]
  expect faults(`{c, b, 'a'}`, `{a, b, c}`, options) == [:token_lost, :token_added]
}

test "an optional separator may go from a list that isn't sorted, while another one is" {
  expect faults(`{a, b} {d, c}`, `{a b} {c, d}`, allowing([:optional_before(",", "word")])) == []
}

test "if either text's brackets don't pair up, the pass is judged as without the allowance" {
  (before, after) = each((`{b, a}`, `{a, b`), (`{b, a]`, `{a, b]`), (`{b, a}}`, `{a, b}`))
  expect report_on(before, after).findings
    == report_on(before, after, Options { ..plain, allowed: [] }).findings
}

test "a sorted output still has to settle" {
  report = behave.check(
    [`{a, b}`],
    text => if text == `{a, b}` { `{b, a}` } else { `{a, b}` },
    toy.tokenize,
    plain,
  )
  expect report.findings.map(each => each.fault) == [:oscillates]
}

test "a sorted output's long line is traced to where its entry came from" {
  sample = "\{ccc,\nbbb,\naaa}"
  output = `{aaa, bbb, ccc}`
  report = behave.check([sample], _ => output, toy.tokenize, Options { ..plain, max_width: 10 })
  expect report.findings.map(each => (each.fault, each.input_offset, each.output_offset))
    == [(:long_line, 1, 11)]
}

fn first_line(report: Report) -> Text { "{report}".lines()[0] }

test "the first line counts the trials that reordered entries, if that's allowed" {
  sample = `{b: [1, 2], a: {d: 0, c: 0}}`
  output = each(`{a: {c: 0, d: 0}, b: [1, 2]}`, `{a: {c: 0, d: 0}, b: [2, 1]}`)
  expect first_line(report_on(sample, output)).ends_with("gaps. Entries were reordered in 1 trial.")
  expect first_line(report_on(sample, sample)).ends_with("Entries were reordered in 0 trials.")
  expect first_line(report_on(sample, output, Options { ..plain, allowed: [] })).ends_with("gaps.")
  expect report_on(`{a, b, c}`, `{b, c}`).reordered_trials == 0
}

test "a trial counts once, whichever of its passes reorder entries" {
  script: List<Text> = [`{c, b, a}`, `{c,b, a}`, `{b,c, a}`, `{a,b, c}`]
  report = behave.check(
    [script[0], script[0]],
    text => if script[..3].find(text) is some(at) { script[at + 1] } else { text },
    toy.tokenize,
    plain,
  )
  expect report.reordered_trials == 2
  expect report.findings.map(each => each.fault) == [:settles_late]
}

test "an entry that begins with an optional token stays put, unless that kind is in `starts`" {
  expect faults(`{; b, a}`, `{a, b}`, allowing([:optional(";")])) == [:token_lost, :token_added]

  either: Allowance = :any_order(["word", ";"], ",", `{`)
  expect faults(`{; b, a}`, `{a, b}`, Options { ..plain, allowed: [either, :optional(";")] }) == []
}

test "an optional separator that joins entries is reported if they also move" {
  options = allowing([:optional_before(",", "word")])
  expect faults(`{c, b, a}`, `{c b, a}`, options) == []
  expect faults(`{c, b, a}`, `{a, c b}`, options) == [:token_lost, :token_added]
}

test "a trial has reordered entries even if its last change only respaced them" {
  report = behave.check(
    [`{b, a}`],
    text => match text {
      `{b, a}` => `{a,  b}`
      `{a,  b}` => `{a, b}`
      else => text
    },
    toy.tokenize,
    plain,
  )
  expect report.findings.map(each => each.fault) == [:settles_late]
  expect report.reordered_trials == 1
}

test "swapping duplicate keys is only a reordering" {
  report = report_on(`{a: 1, a: 2}`, `{a: 2, a: 1}`)
  expect report.is_clean() and report.reordered_trials == 1
}
