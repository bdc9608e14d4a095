# Notes

## Rules that must always hold
README.md defines the terms.

1. My formatter is only given a disturbed sample whose meaningful tokens equal the original's, whatever continuations I name.
2. A gap gets a comment whenever one of the placements is legal there, and I never get a clean report because nothing was tried.
3. I'm told whenever a comment doesn't come out exactly once and in its place. In a reordered run, its place is with its entry.
4. I'm never told that a comment became one that went in and came out unchanged.
5. I'm told whenever a token is lost, added or changed in a way that I haven't allowed, and never about a change that I have. Sorting excuses only the order of entries within their run.
6. `:any_order` never spoils a clean report, and without it `brackets` changes no report.
7. I'm told whenever formatting an output changes it again.
8. A line made too long by one unbreakable token is never a fault. I'm told about every other line whose code overflows and could be broken.
9. Trimming changes only examples, with their details and offsets, and only if I ask for it. It leaves each one real and with no gap to spare: my formatter gave that answer for that input, it shows the finding's fault, and no single further gap can be put back and keep the finding.

## Other rules

### Versions of a sample
- The two placements that keep the next token's column, and a comment after a continuation, are only planted alone, and not in the random or many-comment versions.
- To keep a token's column, each character before it on its line becomes a space, but a tab stays a tab. If the token already starts a line, a comment in the first column goes just above it, and the rest of the gap stays.
- After a continuation, the comment's line and the next take the least legal one of the indentations that are tried for a break. The continuation replaces the gap's whitespace, or follows it if only that is legal.
- A version with CR LF line ends is "respaced". The random versions have CR LF at some of their line ends too.

### Passes and findings
- Every pass is compared with its own input, so a loss on a later pass is reported too.
- Output that the tokenizer or the formatter refuses is always a fault.
- A comment's fault is filed under the gap that it came from, an output that doesn't settle under the first difference that its last change made, and a long line under the legal break just before the first overflow.
- A refusal or an unreadable output is filed under the planted comment if there's just one, and otherwise "between the start and the end".
- A finding counts each trial once. Its example is the one with the simplest disturbance, then the earliest pass, then the shortest input. It's chosen before any trimming.

### Tokens
- A token that stays is no fault, even if it's optional in only one of the two texts, and even if the pass has other faults.
- Only the last of two trailing commas is optional, so `[a,,]` to `[a,]` is a fault.
- Optional tokens of other kinds may stand between a trailing token and what it has to come before. What comes after that makes no difference.
- Several `:same_after` functions are applied one after the other, in the order given.
- In a pass with a token fault, the texts are lined up by a diff. It's the shortest unless there are hundreds of changes. If it has a choice that README.md's rule for equal tokens in a row doesn't cover, as when `a, a, a` loses `a,`, it may say that a comment there has moved. Faults with only optional tokens between them are listed as one, which quotes those too.

### Comments
- The samples' own comments are checked like the planted ones, and a comment that the formatter adds is a fault.
- A comment's text has to stay the same, apart from the whitespace at either end of each of its lines. `#note` to `# note` needs an allowance.
- One of the sample's own comments that's missing has "changed" if a new text stands in its place, or a changed comment there now contains it. Otherwise it's "lost". A comment counts as unchanged if it only changed as I've allowed.
- Comments between the same two tokens have to stay in the same order.

### Sorted entries
- A trial counts as reordered once, if any of its passes changed the order of the entries that a run kept, even in a pass with faults.
- Separators don't travel with their entries. If they're spelled differently, the first is compared with the first, and so on.
- Changed entries are matched by their first token that isn't optional. Neighboring entries that are lost, or added, are listed as one fault.
- If a lost heading joins two runs, the fewest entries that would have to move back between them are listed as lost and added.
- In a pass with several faults, which bracket or heading became which is a guess. A wrong guess can list entries that only moved.
- A kind that's twice in `brackets`, or a bracket that's `:optional`, is a setup error even without `:any_order`.

### Comments in a reordered run
- A comment may pass an optional token or a `:comments_cross` kind, so long as it stays with its entry, or stays before or after the run.
- A comment that trails the entry just before a run may stay before the run, but doesn't lead its first entry. An entry that's empty or just whitespace has no line, so a comment past a trailing separator trails the last entry if it's on that entry's line.
- A comment whose entry is lost has moved if it ends up with an entry that was kept, but not if it ends up with one that's new in that run.
- Two comments have to keep their order if they're on the same side of an entry in either text. So one that stays before a run has to come before those that lead its new first entry.

### Long lines
- Lines are measured in terminal columns. A comment is left out along with the whitespace before it, or after it if it starts the line, so `a /* x */ b` measures the same as `a b`.
- Unicode whitespace, and filler that the tokenizer gives `role: :space`, are measured like any other whitespace. A comment with only those before it starts its line.
- A break is tried with the new line at the same indentation, and with 1, 2 or 4 more spaces, or a tab.
- A continuation may be a legal break in any gap of a sample, even the first or the last. One that the formatter always refuses is a setup error, whether or not `:refusal` is allowed.
- An output with a line break added, to see if that's legal, isn't the formatter's, so tokens that don't fit it are a setup error.

### Trimming
- Trimming starts with the sample's last statement, which is a line and those that are indented under it, and works toward the first. Each time that it puts some gaps back, it tries twice as many at once. Each time that one has to stay, it carries on from the other end. It goes round until no more can be put back.
- A gap isn't put back if that would change the tokens, spoil a comment that remains, or give a text that the tokenizer refuses or its tokens don't fit. The formatter isn't given such a text, and it's no setup error.
- A refusal or an unreadable output that the sample shows by itself is "trimmed to 0 gaps".
- Where a line break is a token, a comment belongs to the gap that it was planted in, and so does the whitespace that came with it, even if a new line break before it has become that token. So the gaps on both sides of the token are put back, and counted, separately.
