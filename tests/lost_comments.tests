// Checks, from outside the package, that a lost comment is told apart from a changed one.

import behave { Options }
import ../src/toy

const options = Options { comments: [:line("#")], random_rounds: 0 }

fn drop_comment(comment: Str, text: Str) -> Text {
  var kept = copy text
  for token in reverse toy.tokenize(text) {
    if text[token.start..token.end].trim() == comment {
      kept = "{kept[..token.start]}{kept[token.end..]}"
    }
  }

  kept
}

test "a lost comment hasn't become a planted one that happens to contain it" {
  (comment, sample) = each(("#", "# Title\n#\n# More\na b\n"), ("# p", "# p\nx y\n"))
  chosen = Options { ..options, random_rounds: each(0, 20) }
  report = behave.check([sample], text => drop_comment(comment, text), toy.tokenize, chosen)
  expect report.findings.map(each => (each.fault, each.count)) == [(:comment_lost, report.trials)]
}

test "comments that really were merged are changed" {
  report = behave.check(
    ["# a\n# b\nx y\n"],
    text => text.replace("# a\n# b", "# a # b"),
    toy.tokenize,
    options,
  )

  expect report.findings.map(each => (each.fault, each.detail))
    == [(:comment_changed, "`# a` became `# a # b`")]
}
