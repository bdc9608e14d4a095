fn faults_with(bugs: List<conf.Bug>) -> List<behave.Fault> {
  Set.of(check_with(bugs).findings.map(finding => finding.fault)).keys()
}

test faults_with {
  []                           => []
  [:collapses_empty_lists]     => [:comment_lost]
  [:removes_one_blank_line]    => [:settles_late]
  [:forgets_punctuation_width] => [:long_line]
}

test "the mended formatter is clean with any seed" (seed: Int) {
  seeded = behave.Options { ..options, seed }
  expect behave.check(samples, text => conf.format(text, []), conf.tokenize, seeded).findings == []
}

test "removing a trailing comma is a fault unless it's allowed" {
  strict = behave.Options { ..options, allowed: [] }
  report = behave.check(samples, text => conf.format(text, []), conf.tokenize, strict)
  expect report.findings.map(finding => "{finding.detail}, {finding.sides}")
    == ["`,` is gone, between word and close"]
}
