# Notes

## Open questions about the spec
- **When is a line "made too long by one unbreakable token"?** Any line that's slightly too long would fit without its last token, so that can't be the whole test. Here a token is blamed if it wouldn't fit on a line of its own at that indentation, or if it's wider than the line's other tokens together. So `key = "a long string"` is no fault, even if the string would just fit on the next line. A line that overflows even without such tokens is still a fault.
- **When is a comment "in place"?** Here, when it's between the same two meaningful tokens, and in the same order among the comments there. Moving from the end of a line to a line of its own is a fault only if the user asks for that.
- **Which gaps are "legal"?** Here the tokenizer decides. If the formatter then refuses the text, that's a fault, unless the user says that it may refuse.

## Rules that must always hold
1. My formatter is only judged on a disturbed sample whose meaningful tokens equal the original's.
2. I'm told whenever a planted comment doesn't come out exactly once, or comes out somewhere else.
3. I'm told whenever a token changes in a way that I haven't allowed, and never about a change that I have.
4. I'm told whenever formatting an output changes it again.
5. A line made too long by one unbreakable token is never a fault.
6. I never get a clean report because nothing was tried.

## Other rules
- The samples' own comments are checked like the planted ones, and a comment that the formatter adds is a fault.
- A comment's text has to stay the same, apart from the whitespace at either end of each of its lines. `#note` to `# note` needs an allowance.
- A comment may move past an optional token, such as a trailing comma, even if that token stays.
- Only the last of two trailing commas is optional, so `[a,,]` to `[a,]` is a fault.
- Every pass is compared with its own input, so a loss on a later pass is reported too.
- Output that the tokenizer or the formatter refuses is always a fault.
- Lines are measured in terminal columns. Comments and trailing whitespace never make a line too long.
- A line can be broken where a line break keeps the tokens the same and the formatter accepts the result. That's found out once for each pair of neighboring tokens at each position in a sample.
- A comment's fault is filed under the gap that it came from, an output that doesn't settle under the first difference that its last change made, and a long line under the legal break just before the first overflow.
- A refusal has no position, so it's filed under the planted comment if there's just one, and otherwise "between the start and the end".
- A finding counts each trial once. Its example is the one with the simplest disturbance, then the earliest pass, then the shortest input.
