// Checks, from outside the package, what happens when the tokens don't fit a text.

import behave { Options, Token }
import ./helpers { comment_after }
import ../src/toy

// Skips the slashes, which it doesn't know.
fn tokenize_carelessly(text: Str) -> List<Token> {
  toy.tokenize(text).filter(token => token.kind != "/")
}

// Drops a leading zero, and starts a comment just after an equals sign in the wrong way.
fn garble(text: Str) -> Text {
  comment = comment_after("=", text) else return text.replace("01", "1")
  "{text[..comment.start]}//{text[comment.start + 1..]}"
}

test "an output that the tokens don't fit is a finding, and the check goes on" {
  options = Options { comments: [:line("#")] }
  findings = behave.check(["a = 1", "b 01"], garble, tokenize_carelessly, options).findings
  expect findings.any(finding => finding.detail == "`01` became `1`")

  garbled = findings.filter(finding => "{finding.sides}" == "between = and word")
  expect garbled.map(finding => "{finding.fault.title}: {finding.detail}") == [
    "unreadable output: the tokens don't fit it: "
      + "the tokenizer skipped something other than whitespace, at byte 3",
  ]
  expect garbled[0].example.output == "a = // probe2x\n1" and garbled[0].output_offset == 3
}

test "tokens that don't fit any other text are still a setup error" {
  options = Options { comments: [:line("#")] }
  expect behave.check(["a / b"], garble, tokenize_carelessly, options) fails :bad_tokens(_)

  slashes = Options { comments: [:line("//")] }
  expect behave.check(["a"], garble, tokenize_carelessly, slashes) fails :bad_tokens(_)
}
