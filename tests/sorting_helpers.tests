// What the tests of sorting share: their options, and a formatter that follows a script.

import behave { Allowance, Fault, Options, Report }
import ../src/dialects { Dialect }
import ../src/toy

pub const brackets: List<(Text, Text)> = [(`{`, `}`), ("[", "]")]
pub const keys: Allowance = :any_order(["word"], ",", `{`)
pub const lines: Allowance = :any_order(["word"], "newline", none)

pub const plain = Options { comments: [], brackets, allowed: [keys], random_rounds: 0 }

pub fn allowing(more: List<Allowance>) -> Options {
  Options { ..plain, allowed: plain.allowed + more }
}

// The formatter turns exactly `before` into `after`, and leaves any other text alone.
pub fn report_on(
  before: Text,
  after: Text,
  options: Options = plain,
  dialect: Dialect = :free,
) -> Report {
  behave.check(
    [before],
    text => if text == before { after } else { text },
    text => dialect.tokenize(text),
    options,
  )
}

// Returns the findings of that formatter, each with its detail.
pub fn findings(before: Text, after: Text, options: Options = plain) -> List<Text> {
  report_on(before, after, options).findings
    .map(each => toy.in_one_line(each.fault, each.sides, each.detail))
}

pub fn faults(
  before: Text,
  after: Text,
  options: Options = plain,
  dialect: Dialect = :free,
) -> List<Fault> {
  report_on(before, after, options, dialect).findings.map(each => each.fault)
}
