// Checks, from outside the package, comments among equal tokens of which one is lost.

import behave { Options }
import ./helpers { summary }
import ../src/toy

// Removes the first closing bracket of a text that has two.
fn drop_bracket(text: Str) -> Text {
  first = text.find(']') else return text
  if text.count("]") == 2 { text[..first] + text[first + 1..] } else { text }
}

fn bracket_report(format: fn(Str) -> Text) -> behave.Report {
  behave.check(["k = [[a]]"], format, toy.tokenize, Options { comments: [:line("#")] })
}

test "a comment between two brackets hasn't moved when one of them is lost" {
  expect bracket_report(drop_bracket).findings.map(finding => finding.detail) == ["`]` is gone"]
}

test "a comment that does move is reported along with a lost bracket" {
  report = bracket_report(text => {
    (key, rest) = drop_bracket(text).cut('=')
    value = rest else panic("a setting has an equals sign")
    (lead, comments) = key.cut('k')
    "{lead}k={comments else panic("the key is k")}{value}"
  })

  expect summary(report) == ["token lost between ] and the end", "comment moved between word and ="]
}
