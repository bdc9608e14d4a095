# Notes

## Open questions about the spec
- Should a token be excused if it stays, but is optional in only one of the two texts? With `:optional("]")` and `:optional_before(",", "]")`, turning `a,] b` into `a, b` only removes the bracket, yet the comma is reported as new. The same happens if `:same_after` turns a required kind into an optional one. Rule 3 suggests excusing these, but the same reasoning would excuse `[a,,]` to `[a,]`. For now they're faults, since that can't hide a bug.

## Rules that must always hold
1. My formatter is only judged on a disturbed sample whose meaningful tokens equal the original's.
2. I'm told whenever a planted comment doesn't come out exactly once, or comes out somewhere else.
3. I'm told whenever a token changes in a way that I haven't allowed, and never about a change that I have.
4. I'm told whenever formatting an output changes it again.
5. A line made too long by one unbreakable token, as README.md defines that, is never a fault.
6. I'm told about every other line whose code overflows and could be broken.
7. I never get a clean report because nothing was tried.

## Other rules
- The samples' own comments are checked like the planted ones, and a comment that the formatter adds is a fault.
- A comment's text has to stay the same, apart from the whitespace at either end of each of its lines. `#note` to `# note` needs an allowance.
- Comments between the same two tokens have to stay in the same order.
- A comment may move past an optional token, such as a trailing comma, even if that token stays.
- Only the last of two trailing commas is optional, so `[a,,]` to `[a,]` is a fault.
- Optional tokens of other kinds may stand between a trailing token and what it has to come before. What comes after that makes no difference.
- Several `:same_after` functions are applied one after the other, in the order given.
- Every pass is compared with its own input, so a loss on a later pass is reported too.
- Output that the tokenizer or the formatter refuses is always a fault.
- Lines are measured in terminal columns. A comment is left out along with the whitespace before it, or after it if it starts the line, so `a /* x */ b` measures the same as `a b`.
- Unicode whitespace, and filler that the tokenizer gives `role: :space`, are measured like any other whitespace. A comment with only those before it starts its line.
- A line can be broken where a line break keeps the tokens the same and the formatter accepts the result. That's found out once for each pair of neighboring tokens at each position in a sample.
- A comment's fault is filed under the gap that it came from, an output that doesn't settle under the first difference that its last change made, and a long line under the legal break just before the first overflow.
- A refusal has no position, so it's filed under the planted comment if there's just one, and otherwise "between the start and the end".
- A finding counts each trial once. Its example is the one with the simplest disturbance, then the earliest pass, then the shortest input.
