# Notes

## Open questions about the spec
- **When is a line "made too long by one unbreakable token"?** Any line that's slightly too long would fit without its last token, so that can't be the whole test. Here a token is blamed if it wouldn't fit on a line of its own at that indentation, or if it's more than half of the line's text. So `key = "a long string"` is no fault, even if the string would just fit on the next line.
- **When is a comment "in place"?** Here, when it's between the same two meaningful tokens, and in the same order among the comments there. Moving from the end of a line to a line of its own is a fault only if the user asks for that.
- **Which gaps are "legal"?** Here the tokenizer decides. If the formatter then refuses the text, that's a fault, unless the user says that it may refuse.

## Rules that must always hold
1. My formatter is only judged on a disturbed sample whose meaningful tokens equal the original's.
2. I'm told whenever a planted comment doesn't come out exactly once, or comes out somewhere else.
3. I'm told whenever a token changes in a way that I haven't allowed, and never about a change that I have.
4. I'm told whenever formatting an output changes it again.
5. A line made too long by one unbreakable token is never a fault.
6. I never get a clean report because nothing was tried.
