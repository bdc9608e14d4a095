# Reviews

## 2027-01-08, after trimmed examples (9814a7f)
One bug, about speed. I saw no wrong report and no panic.

### What I tried
- 34,000 drawn samples, formatters and options, with ten tokenizers. Those had line breaks as tokens, empty semicolons, Python's indents and dedents, and comments that include their LF. Trimming never changed a finding's kind, sides or count, a mixed version's gaps always rebuilt its text, and a formatter that changes nothing was always clean without a `max_width`.
- A correct line sorter on 1,500 samples of imports, with repeated lines, repeated comments and a missing last LF. All were clean.
- By hand: swapped values, a comment left beside the wrong key, an empty sample, a sample pasted from a report, tokens that don't fit an output, and a formatter that panics under `tasks.isolated`.
- Times with trimming on and off, on up to 4,000 tokens.

### Bug 1: trimming takes minutes where an indented line continues the one above
That's the rule in INI files and Haskell, and in `Dialect.hanging` in src/dialects.tests.

**Input.** The tokenizer is `Dialect.hanging`, the formatter is `text.replace("\tvalue0\t", "\t")`, and the options are `comments: [], random_rounds: 0, trims_examples: true`. The one sample has the lines `key0 = value0\n`, `key1 = value1\n` and so on.

**Right answer.** The one finding is trimmed to 2 gaps, in what README.md promises under "Speed": "some dozens of calls of your formatter, even among thousands of gaps". `Dialect.lines` does that on the same samples, in 34 to 38 calls.

**What it did.** The example is right, but these are the calls that trimming added:

| Lines | Formatter | Tokenizer |
|-|-|-|
| 125 | 1,254 | 9,248 |
| 250 | 2,504 | 34,123 |
| 500 | 5,004 | 130,748 |

Each such finding costs that again. I timed a built program with an INI tokenizer of my own, `comments: [:line("#")]` and `random_rounds: 0`. Its formatter capitalizes each word after a tab, as in the ticket's case 4. The sample's lines were like `key1 = a , b , c` and `key2 = [ a , b ]`, which gave 16 findings, each trimmed to 1 or 2 gaps:

| Lines | Tokens | Option off | Option on |
|-|-|-|-|
| 160 | 1,020 | 0.4 s | 12 s |
| 320 | 2,040 | 1.7 s | 70 s |
| 480 | 3,060 | 3.9 s | 222 s |

The default `random_rounds` spared most of those findings (14 s instead of 5 at 320 lines), but not the first input's. With the default, that tokenizer and those comments, its one finding took 109 s instead of 23 at 1,000 lines. A formatter or a tokenizer that runs another program would make all of this far slower.

### For the owner to decide
Each of these gave a clean report, and none breaks a written rule. README.md names all but the last.
- **Swapped duplicate keys.** Under `:any_order`, `[a: 1, a: 2]` became `[a: 2, a: 1]`, which changes the meaning where the last key wins.
- **The first entry's comment left behind.** `[\n# about b\nb,\na\n]` became `[\n# about b\na,\nb\n]`, since it may be a heading for the whole run.
- **A comment moved to the line above.** With line breaks `:optional` and comments not pinned, `a\n# about b\nb\n` became `a # about b\nb\n`.
- **A long line missed through a shared answer about a break.** The sample was `aaaa bbbb cccc`, with `max_width: 13` and `:refusal`. The formatter tidied spaces, kept a last tab, and only took a line break in a text that ended with one. It wrote `aaaa bbbb cccc\t`, which could have been broken.
- **A block that's never re-indented.** With a tokenizer like Python's, the sample was `if a:\n  b\n  c\n  d\n  e\n`, and the formatter changed `d` whenever it was indented by four or more spaces. With no comments and 200 random rounds, none of the 185 trials showed that. So a bug that depends on a block's indentation may need a sample that already has it.

## 2027-01-08, a second look (414772c)
Three more bugs, and no panic. The code hasn't changed, so the one above is still open too.

### What I tried
The first review looked mostly at trimming, so I looked at planting, nested sorting, long lines and the report, from a separate project that added the package.
- Languages that care which column a comment or a value starts in, and samples with empty or repeated comments.
- 12,000 drawn setups whose formatter swapped, dropped and added tokens and entries, with nested brackets, Unicode and odd mixes of allowances. I only looked for panics there.
- A nested sorter on thousands of drawn samples, with headings, duplicate keys, trailing commas, optional semicolons and case changes. It was never blamed for a token or a comment.
- A correct line wrapper on 3,000 samples, with wide characters, emoji, tabs and CR LF. All were clean.
- Extreme seeds and limits, and the times for 14 kinds of sample and formatter, at two or more sizes each.

### Bug 1: some legal gaps never get a comment, so a formatter that eats comments there is clean
**Input.** The language is like a Debian control file: a comment is a line with `#` in the first column, an indented line continues a field, and any other line has to be blank or begin with `Name:`. Line breaks aren't tokens. The formatter deletes any comment that's inside a field. The options are `comments: [:line("#")]`, and the sample is `Source: foo\nDepends: a,\n b,\n c\n`.

**Right answer.** "comment lost", between comma and word. SPEC.md says that comments are inserted "at each legal gap", and `Source: foo\nDepends: a,\n# why\n b,\n c\n` has the same tokens. Given that as the sample, the package does report the loss.

**What it did.** "0 findings in 40 trials. Comments were planted in 3 of 11 gaps." It's also clean with 2,000 random rounds, and with `continuations: ["\n"]`.

**A second input.** The language is like YAML: a value may be on a later line if it's indented further than its key. The formatter deletes a comment that follows a colon, and the sample is `- name: web\n`. Although `- name: # why\n    web\n` is legal, the report is "0 findings in 37 trials. Comments were planted in 3 of 5 gaps." The random rounds found the loss with only 10 of 100 seeds. With the sample `name: web\n`, it's found at once.

### Bug 2: a lost empty comment is said to have become a planted one
**Input.** Comments are `#` to the end of the line, and the formatter deletes each one that's just `#`. The options are `comments: [:line("#")]`, and the sample is `# Title\n#\n# More\na b\n`.

**Right answer.** One finding, "comment lost", in all 53 trials. The formatter never changes a comment.

**What it did.** It counted the loss in only 32 trials, and added this false finding, whose own example shows `# probe0x` going in and coming out untouched:

```text
  comment changed, in 21 trials: `#` became `# probe0x`
    samples[0] with one comment planted, pass 1
    in:  `# probe0x\n# Title\n#\n# More\na b\n`
    out: `# probe0x\n# Title\n\n# More\na b\n`
```

### Bug 3: a long line takes minutes if the formatter aligns new lines with a bracket
**Input.** The sample is one line, `[[0, 0], [1, 1], [2, 2], …]`, and the options are `comments: [:line("#")], max_width: 80`. Line breaks mean nothing. The formatter puts one space between tokens, keeps the author's line breaks and adds none, and indents each new line to just inside the innermost open bracket.

**Right answer.** Its long lines are reported in seconds. README.md says under "Speed" that the work grows with the square of a sample's size, and it does for a formatter that returns its input, which leaves the same line too long.

**What it did.** The time grew with the cube. These are the formatter's calls, and the times in a built program:

| Tokens | Returns its input | Aligns with a bracket |
|-|-|-|
| 601 | 8,485 in 0.5 s | 40,154 in 2.3 s |
| 1,201 | 16,810 in 2 s | 139,266 in 16 s |
| 2,401 | 33,524 in 10 s | 518,945 in 155 s |

Without `max_width`, the last of those takes 5 s.

### For the owner to decide
Each of these gave a clean report that could hurt a user, but I found no written rule that it breaks.
- **A sorter is judged the wrong way round if an entry begins with a line break.** Line breaks were optional tokens and in `starts`, as README.md suggests for optional tokens, and trailing commas were optional. From `{\nb, # about b\na,\n}`, the right output `{\na,\nb, # about b\n}` was "comment moved", and the wrong `{ # about b\na,\nb,\n}` was clean. By README.md's rule of thumb, the next entry begins on the comment's line.
- **CR LF is never tried where each line break is a token.** On `a b\nc d\n`, none of 326 trials had a CR, so a formatter that loses a word before one was clean. The tokenizer took CR as whitespace, and the sample `a b\r\nc d\r\n` did show the loss.
- **A break that needs more than four further spaces is never found.** NOTES.md names that limit. In the language like YAML, `- - - kkkkkkkkkk: vvvvvvvvvv` was clean with `max_width: 20`, although it can be broken after the colon.
