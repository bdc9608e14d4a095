// Checks, from outside the package, that an allowance excuses its own change and no other.

import behave { Options }
import ../src/toy

fn shout(text: Str) -> Text { text.upper_ascii() }

test "a formatter may change the case only of the kinds that are allowed" {
  options = Options {
    comments: [:block("/*", "*/")],
    allowed: [:any_case("word"), :any_case("comment")],
  }

  expect behave.check(["select a from b"], shout, toy.tokenize, options).is_clean()

  report = behave.check(["select 'a' from b"], shout, toy.tokenize, options)
  expect report.findings.map(finding => finding.detail) == ["`'a'` became `'A'`"]
}

test "adding a final line break doesn't make the semicolon before it count as lost" {
  allowed: List<behave.Allowance> = [:optional_before(";", "newline"), :optional_at_end("newline")]
  report = behave.check(["a = 1;"], text => "{text.trim_end()}\n", toy.tokenize_lines, Options {
    comments: [:line("#")],
    allowed,
  })

  expect report.findings.map(finding => finding.detail) == []
}

test "a real token fault doesn't make a semicolon that stays count as lost" {
  allowed: List<behave.Allowance> = [:optional_before(";", "newline"), :optional_at_end("newline")]
  report = behave.check(
    ["a = 01; b = 2;"],
    text => "{text.replace("01", "1").trim_end()}\n",
    toy.tokenize_lines,
    Options { comments: [:line("#")], allowed },
  )

  expect report.findings.map(finding => finding.detail) == ["`01` became `1`"]
}

// Returns the faults of a formatter that always writes `output`.
fn faults_in_any_case(sample: Text, output: Text) -> List<behave.Fault> {
  options = Options { comments: [], allowed: [:any_case("word")], random_rounds: 0 }
  behave.check([sample], _ => output, toy.tokenize, options).findings.map(each => each.fault)
}

test faults_in_any_case {
  "maße", "MASSE" => []
  "maße", "masse" => []
  "maße", "mase"  => [:token_changed]
}
