# Reviews

## 2027-01-08, after trimmed examples (9814a7f)
One bug, about speed. I saw no wrong report and no panic.

### What I tried
- 34,000 drawn samples, formatters and options, with ten tokenizers. Those had line breaks as tokens, empty semicolons, Python's indents and dedents, and comments that include their LF. Trimming never changed a finding's kind, sides or count, a mixed version's gaps always rebuilt its text, and a formatter that changes nothing was always clean without a `max_width`.
- A correct line sorter on 1,500 samples of imports, with repeated lines, repeated comments and a missing last LF. All were clean.
- By hand: swapped values, a comment left beside the wrong key, an empty sample, a sample pasted from a report, tokens that don't fit an output, and a formatter that panics under `tasks.isolated`.
- Times with trimming on and off, on up to 4,000 tokens.

### Bug 1: trimming takes minutes where an indented line continues the one above
That's the rule in INI files and Haskell, and in `Dialect.hanging` in src/dialects.tests.

**Input.** The tokenizer is `Dialect.hanging`, the formatter is `text.replace("\tvalue0\t", "\t")`, and the options are `comments: [], random_rounds: 0, trims_examples: true`. The one sample has the lines `key0 = value0\n`, `key1 = value1\n` and so on.

**Right answer.** The one finding is trimmed to 2 gaps, in what README.md promises under "Speed": "some dozens of calls of your formatter, even among thousands of gaps". `Dialect.lines` does that on the same samples, in 34 to 38 calls.

**What it did.** The example is right, but these are the calls that trimming added:

| Lines | Formatter | Tokenizer |
|-|-|-|
| 125 | 1,254 | 9,248 |
| 250 | 2,504 | 34,123 |
| 500 | 5,004 | 130,748 |

Each such finding costs that again. I timed a built program with an INI tokenizer of my own, `comments: [:line("#")]` and `random_rounds: 0`. Its formatter capitalizes each word after a tab, as in the ticket's case 4. The sample's lines were like `key1 = a , b , c` and `key2 = [ a , b ]`, which gave 16 findings, each trimmed to 1 or 2 gaps:

| Lines | Tokens | Option off | Option on |
|-|-|-|-|
| 160 | 1,020 | 0.4 s | 12 s |
| 320 | 2,040 | 1.7 s | 70 s |
| 480 | 3,060 | 3.9 s | 222 s |

The default `random_rounds` spared most of those findings (14 s instead of 5 at 320 lines), but not the first input's. With the default, that tokenizer and those comments, its one finding took 109 s instead of 23 at 1,000 lines. A formatter or a tokenizer that runs another program would make all of this far slower.

### For the owner to decide
Each of these gave a clean report, and none breaks a written rule. README.md names all but the last.
- **Swapped duplicate keys.** Under `:any_order`, `[a: 1, a: 2]` became `[a: 2, a: 1]`, which changes the meaning where the last key wins.
- **The first entry's comment left behind.** `[\n# about b\nb,\na\n]` became `[\n# about b\na,\nb\n]`, since it may be a heading for the whole run.
- **A comment moved to the line above.** With line breaks `:optional` and comments not pinned, `a\n# about b\nb\n` became `a # about b\nb\n`.
- **A long line missed through a shared answer about a break.** The sample was `aaaa bbbb cccc`, with `max_width: 13` and `:refusal`. The formatter tidied spaces, kept a last tab, and only took a line break in a text that ended with one. It wrote `aaaa bbbb cccc\t`, which could have been broken.
- **A block that's never re-indented.** With a tokenizer like Python's, the sample was `if a:\n  b\n  c\n  d\n  e\n`, and the formatter changed `d` whenever it was indented by four or more spaces. With no comments and 200 random rounds, none of the 185 trials showed that. So a bug that depends on a block's indentation may need a sample that already has it.
