# behave

This is a Stet package for people who write formatters. A formatter often works on tidy files, and then eats a comment in an odd place, or changes its mind on a second pass. This package finds such bugs for you.

You give it your formatter, a tokenizer and a few sample texts. It makes many versions of each sample, by changing the whitespace and by planting numbered comments between the tokens, and it formats each version until the output settles. It then reports lost or changed tokens, lost or wandering comments, outputs that don't settle and avoidably long lines.

## Running a check

To see it work, run the demo from this folder. It finds three bugs in a formatter for settings, and then checks the mended formatter.

```sh
stet run demo/main.stet
```

To check a formatter of your own, add the package to your project. It needs no permissions.

```sh
stet add PATH/TO/THIS/FOLDER tools/behave
```

Then call `behave.check`. This whole program checks a formatter with a classic bug:

```stet
import scan
import tools/behave { Options, Token }

fn tokenize(text: Str) -> List<Token> {
  var scanner = scan.new(text), tokens = List<Token>()
  while scanner.skip_to_token() is not none {
    start = scanner.offset()
    if scanner.eat("#") {
      _ = scanner.eat_until('\n')
      tokens.push(Token { kind: "comment", start, end: scanner.offset(), role: :comment })
    } else if scanner.eat(",") {
      tokens.push(Token { kind: "comma", start, end: scanner.offset() })
    } else {
      _ = scanner.eat_chars_while(c => not c.is_space() and c != ',' and c != '#')
      tokens.push(Token { kind: "word", start, end: scanner.offset() })
    }
  }

  tokens
}

// Puts each item on a line of its own, with its comma.
fn format(text: Str) -> Text {
  tokenize(text).map(token => text[token.start..token.end]).join("\n").replace("\n,", ",")
}

fn main() -> u8 {
  report = behave.check(["tea, milk"], format, tokenize, Options { comments: [:line("#")] })
  Console.print("{report}")
  if report.is_clean() { 0 } else { 1 }
}
```

Save it as src/main.stet, and run `stet run src/main.stet`. It prints:

```text
2 findings in 54 trials. Comments were planted in 4 of 4 gaps.

between word and word
  token lost, in 16 trials: `,` is gone
    samples[0] with one comment planted, pass 1
    in:  `tea # probe1x\n, milk`
    out: `tea\n# probe1x,\nmilk`

between word and comma
  comment changed, in 16 trials: `# probe1x` became `# probe1x,`
    samples[0] with one comment planted, pass 1
    in:  `tea # probe1x\n, milk`
    out: `tea\n# probe1x,\nmilk`
```

The formatter has pulled the comma up into the comment. In a test, write `expect report.findings == []`.

### Reading the report
- A *gap* is the space between two tokens or comments, or at either end of a sample.
- A *trial* formats one version of a sample again and again, and each of those calls is a *pass*.
- A *finding* is one kind of fault between two kinds of token. It has its `fault`, its `sides` and an `example`, whose `input` is a whole text that shows the bug.
- A report is *clean* if it has no findings.

If `check` can't judge your formatter at all, as when your tokenizer refuses a sample, it fails with a `SetupError` that says why.

### Writing the tokenizer
- Return every token and comment in order, with its range of bytes. Leave whitespace out, or give it `role: :space`.
- If line breaks or indentation mean something, return them as tokens, but only where they do: a blank line shouldn't add one. A disturbance is only used if it leaves the tokens as they were.
- Either of your functions may fail, or run another program. A panic in one ends the check, so to have it reported, pass `text => tasks.isolated(() => format(text))`.

### Options
Only `comments` is required. The quoted sections are under "The rules in detail".

| Option | Default | Meaning |
|-|-|-|
| `comments` | required | The styles to plant, such as `[:line("--"), :block("/*", "*/")]`, or `[]` for a language with none |
| `max_width` | `none` | The longest line that the formatter aims for. With `none`, lines aren't measured |
| `tab_width` | 4 | Columns between tab stops, from 1 to 1,000 |
| `continuations` | `[]` | Other ways to break a line, such as `[" \\\n"]` or `["\r\n"]` (see "Continued lines") |
| `brackets` | `[]` | Pairs of opening and closing kinds, such as `[("open", "close")]`, for "Sorted entries" |
| `allowed` | `[]` | What the formatter may change (see the next table) |
| `pins_comments_to_lines` | `false` | Also report a comment that moves from after code to the start of a line, or back |
| `max_passes` | 8 | How many passes to try before saying that an output keeps changing |
| `random_rounds`, `seed` | 20, 0 | How many random disturbances each sample gets, and which |
| `trims_examples` | `false` | Trim each finding's example to the gaps that matter (see "Trimmed examples") |

Any change to a token is a fault unless you list it in `allowed`. The names in quotes are kinds of token, as your tokenizer gives them.

| Allowance | The formatter may |
|-|-|
| `:any_case("keyword")` | change the case of this kind. It uses full case folding, so `maße` may become `MASSE` or `masse` |
| `:same_after(normalize)` | replace a token or a comment with any other for which your `fn(Lexeme) -> Lexeme` gives the same kind and text |
| `:optional("semicolon")` | add or remove this kind anywhere |
| `:optional_before("comma", "close")` | add or remove the first kind just before the second |
| `:optional_at_end("newline")` | add or remove this kind at the end of the text |
| `:comments_cross("comma")` | move a comment past this kind |
| `:any_order(["word"], "comma", "open")` | reorder the entries that begin with one of the first kinds, and are separated by the second, directly within this opening bracket. With `none` for the bracket, it's the top level |
| `:refusal` | fail on a disturbed sample, which then isn't used |

Nothing allows a comment to be lost or repeated.

## What you can rely on

The first list is proved for every input, the second is checked each time that you call `check`, and everything else is only tested.

The proofs about your formatter's and your tokenizer's answers are for functions without effects. If yours use ports or run another program, those proofs rest on their giving the same answer for the same text.

### What is proved
**What gets tried**
- Every sample gets a trial as it is.
- Every gap gets a trial for each style and placement of a lone comment that's legal there, apart from the placement after a continuation. The two placements that keep the next token's column are only passed over in a gap that took another comment of that style.
- Such a comment is legal exactly when the tokenizer then finds the same tokens and comments, and that one more. If you allow `:refusal`, the formatter also has to accept the text.
- A trial only starts from a text whose meaningful tokens have the same kinds and spellings as the sample's.
- There's no report unless there were more trials than samples.

**What a clean report means**
- Every fault that's seen in a trial reaches the report, under its kind and its sides. A report is only clean if every trial was.
- A trial is only clean if the formatter accepts the text, the tokenizer accepts the output, and a second pass gives the same output. The output also has to keep the tokens and the comments, unless the pass may have sorted (see below).
- Without a `max_width`, a trial that does all of that, and keeps its tokens and comments, never spoils a clean report.
- The tokens and comments that are compared are the ones in your tokenizer's answer.

**Tokens and comments, unless the pass may have sorted**
- A pass has a token fault exactly when its input and output differ by more than your allowances excuse. They agree if leaving out some of their optional tokens makes them the same, except that one of two trailing commas can't be added or removed. src/token_rules.stet states that rule in full.
- With nothing allowed, any difference in the tokens is a fault. Unless you allow a `:same_after`, the tokens whose kinds you haven't made optional or given any case have to come out exactly as they went in, and in order.
- A pass that keeps its tokens has a comment fault exactly when its output doesn't have the input's comments and no others, in order, each unchanged and in place, apart from what you've allowed. src/comment_rules.stet states that rule in full.
- So in a clean pass, each planted comment's number comes out as many times as it went in. It's also on the same side of every token that isn't optional or allowed to be crossed.

**Sorting**
- A pass *may have sorted* only if you allow `:any_order`, and your other allowances don't explain what happened to its tokens. In any other pass, the tokens are compared just as they are with no `brackets`, and no entries are taken to be reordered.
- A pass that may have sorted is only clean if each comment comes out as often as it went in, with its wording and its number, and no other comment comes out.

**Long lines**
- Given a line's pieces and its room, it's judged too long exactly when the rule under "Long lines" says so. If each piece would fit, the line never passes with more than one and a half times its room.

**Trimming**
- Nothing is trimmed unless you ask. Trimming keeps the findings, their order, their kinds, their sides and their counts. A finding whose `trimmed_to` is `none` is just as it was.
- A trimmed example's output is what your formatter gives for its input, or `none` if it refuses that.
- Trimming only starts from texts that have the meaningful tokens of one of the samples.
- The search for the gaps that matter doesn't stop until it has tried putting back each remaining gap alone, and been told that none of those keeps the finding.

### What is checked on every call
- The tokens fit their text.
- Each comment style and each continuation is legal somewhere.
- Before a pass that may have sorted is called clean, its tokens are counted, to see that none was lost or added apart from optional ones.

### What is only tested
Anything that isn't listed above is only tested. These are the main parts.

**What gets tried**
- Your functions and your options are handed on to the trials as you gave them.
- A planted comment and the whitespace around it are written as described, and each number goes in just once. One of the placements fits any gap that can take a comment, and a comment is tried after each continuation.
- The respaced, random and many-comment versions are made as described, and a respaced version differs from its sample.
- Outside the trials too, your formatter is never given a disturbed text that has other tokens.

**Tokens and comments**
- A single comment is read correctly, which means finding the numbers in it, trimming its lines and telling whether it starts a line. The proofs take that as given, as they do the `unicode` library's case folding.
- In a pass with a token fault, the right changes are listed, and the allowed ones are left out. The right things are said about its comments too, including those among equal tokens in a row.
- Further faults are found in the later passes of an output that doesn't settle.

**Sorting**
- Tokens stay in their entries, entries stay in their runs and comments stay with their entries, or you're told. A correct sort is clean. The tests compare these with models that try every order.
- The right faults are listed, pinned comments keep their kind of line, and a mistake in `brackets` or `:any_order` is a setup error.

**Long lines**
- Every line is looked at, and its legal breaks are found, with or without a continuation.
- Its pieces and its room are measured correctly, and the right break is reported.

**Trimming**
- A trimmed example comes from its own sample and shows its finding's fault. Its detail, offsets, pass number and count of gaps are right.
- An example has no gap to spare. For that, every example has to be searched, the search has to be given the right gaps and a right answer about each version, and the report has to show the version where it stopped.

**The report**
- Each change is called the right kind of fault, and is filed under the right sides.
- The report's counts, its text and its untrimmed examples are right.

## The rules in detail

### Comments
A comment is in place if it's between the same two meaningful tokens. It may move past an optional token, such as a trailing comma, even if that token stays, so `a # c\n;` may become `a; # c` under `:optional(";")`. To hold it to its line too, set `pins_comments_to_lines`. Your tokenizer decides which gaps are legal, and a formatter that refuses one is at fault unless you allow `:refusal`.

Where one of several equal tokens in a row is lost or added, nobody can tell which. So a comment that's among or beside them in both texts hasn't moved past any of them, and `[[a] # c\n]` to `[[a # c\n]` is only a lost bracket. Optional tokens don't break a row, or keep a comment from being beside it.

### Line ends
A sample is also tried with CR LF line ends, wherever that keeps its tokens and comments. If a line break is a token, that takes a tokenizer that leaves the CR out of it.

### Where comments are planted
Each gap gets a trial for each style in each of these placements that's legal there:

- At the end of the line, and on a line of its own that's indented like the next token's line. Any code that followed the gap on its line goes on a new one, with that indentation.
- On a line of its own just above the next token, if that starts a line. Otherwise at the end of the line, with the next token indented by one more space.
- For a block comment, against each neighbor and between spaces.
- Just after each of your `continuations` (below).

If a gap takes no comment of a style in those ways, two more are tried: at the end of the line, and on a line of its own in the first column. In both, the next token starts a line and keeps its old column. That suits languages like YAML, and Debian's control files.

A gap that needs anything else gets no comment. The report's first line says how many gaps got one.

### Sorted entries
If your formatter sorts keys or imports, name your language's `brackets`, and give an `:any_order(starts, separator, within)` for each place where it sorts. Use samples that aren't sorted, since only those can show a comment left beside the wrong key. The report's first line then ends with, for example, "Entries were reordered in 12 trials." That count is `report.reordered_trials`.

Directly within such a bracket, the separators divide the tokens into *entries*. Separators inside inner brackets don't. Neighboring entries of a pass's input that each begin with a kind in `starts` form a *run*. Any other entry, such as a section heading or an empty one, stays put and ends the run.

- The formatter may put a run's entries in any order, at any depth, with the separators still between them. No entry may leave its run.
- Entries are compared under your other allowances. Whether a token is optional is decided in the text where it stands.
- Equal entries are taken to keep their order. Of a run's remaining entries, those that begin with the same token are compared, in order, and the rest are lost or added. So a real fault brings no finding about entries that only moved, or the comments that traveled with them.
- If either text's brackets don't pair up, the pass is judged as it is without this allowance.
- An optional token at the start of an entry isn't skipped to see what the entry begins with. So in `{; b, a}` the first entry stays put, unless `;` is in `starts`.
- A separator may be `:optional_before` something other than a closing bracket, but adding or removing one there splits or joins entries. So it may be reported if the entries around it also move, or have a fault.
- **Swapping duplicate keys goes unnoticed.** `{a: 1, a: 2}` may become `{a: 2, a: 1}`, even if the last one wins in your language.

In a run whose order is unchanged, comments follow the rules under "Comments" above. In a reordered run, a comment inside an entry stays between the same two of its tokens. One beside an entry has to trail the same entry in both texts, or lead the same entry in both. That's decided by rules of thumb, which may not be your formatter's:

- A comment just after an entry's last token *trails* it. Just past the separator, it trails if it begins on the line where the entry ends, and the next entry doesn't begin on that line.
- Any other comment just before an entry *leads* it.
- A comment before the run's first entry may instead stay before the run. One on a later line than its last entry's end may instead stay after the run, on a later line.
- For these rules, an entry begins and ends on the lines of its first and last tokens that aren't just whitespace, as a line break is. An entry with no such token has no line.

Anything else is "comment moved", and its detail quotes the first token of any entry that it left. Comments on the same side of an entry keep their order. Optional tokens and `:comments_cross` never excuse a move to another entry, and `pins_comments_to_lines` still applies.

### Long lines
A line made too long by one unbreakable token is never a fault. Whether one token is to blame is decided by a rule of thumb, so it may excuse a line that you'd have broken, or report one that you'd have left.

A line's *room* is `max_width` less its indentation. A *piece* is a token, or a run of tokens with no legal break inside. Comments and trailing whitespace don't count.

- If every piece would fit in the room by itself, a line that overflows is excused only when everything other than its widest piece takes at most half of the room. All the whitespace between pieces counts toward that, on both sides of the widest piece too. Otherwise the line is a fault.
- If any pieces are wider than the room, they're left out, each with the whitespace before it. The line is a fault only if the other pieces, measured from the first of them, still overflow.

So with a room of 80, `description = ` and a string of 75 columns is excused. Strings of 40 and 60 columns with a space between them are a fault. A line whose indentation alone reaches `max_width` has no room, and is no fault.

A break is legal if it keeps the tokens the same and the formatter accepts the result. One that adds a token never counts, even if that token is optional.

To save time, a sample's outputs share an answer about a break if they're alike there: they have the same two tokens at the same position, the same text between them and the same indentation. They also have to agree on whether they've gained or lost tokens or comments, and on whether the formatter refuses them. If a break is legal or not because of something else, such as just where an earlier comment stands, a long line can be missed or wrongly reported.

### Continued lines
If your language takes more than an LF to break a line, as a Dockerfile or a shell script does, name each way in `continuations`. Have your tokenizer give a backslash `role: :space`.

- A line can then also be broken where a continuation, followed by indentation, is a legal break. A continuation's own columns don't count, like any other filler at the end of a line.
- Each gap also gets a comment of each style on a line of its own, just after each continuation, where that's legal. The comment's line ends as the continuation does, in LF or CR LF.
- A continuation has to end in LF, and be a legal break in some gap of some sample. Otherwise it's a setup error.

### Trimmed examples
An example may have a comment in every gap, when only one or two matter. With `trims_examples`, its gaps are put back until no single further one can be put back and keep the finding. To *put back* a gap is to give it exactly what the sample has there, which also removes any comment planted in it. The comments that remain keep their numbers.

- Trimming starts from the version that the example's trial began with. It only tries versions that keep the sample's tokens and own comments, and it gives the same result each time. That may not be the smallest example there is.
- A version keeps the finding if, formatted as in a trial, it shows the same kind of fault between the same sides on any pass. For a refusal or an unreadable output, the same kind is enough, and the finding stays where it was filed.
- The example's input, output, pass number, offsets and detail describe the trimmed version's earliest such pass. What's formatted while trimming isn't a trial, and adds no finding.

The example keeps the name of its disturbance. If any gap was put back, it also says how many still differ from the sample. That number is `finding.example.trimmed_to`, which is otherwise `none`.

```text
samples[0] with many comments planted, trimmed to 2 gaps, pass 1
```

### Setup errors
`check` fails with a `SetupError` if it can't judge the formatter: there are no samples, one is refused as it is, the tokens don't fit a text that the formatter didn't write, a comment style or a continuation is legal nowhere, a continuation doesn't end in LF, or nothing could be disturbed.

It also fails, with `:bad_sorting`, if a kind appears twice in `brackets`, a `within` isn't an opening kind there, two `:any_order` allowances share a `within`, `starts` is empty, a separator is a bracket, or a separator or a bracket is also allowed as `:optional`.

If the tokens don't fit one of the formatter's outputs, that's an "unreadable output" finding, which says what didn't fit and at which byte, and the check goes on.

### Speed
Every gap gets its own trials, so the work grows with the square of a sample's size. With the demo's formatter, a thousand one-line samples take about a second, as does one sample of 1,000 tokens, and one of 4,000 takes 12. A line that only a continuation can break costs more: one of 500 words takes 4 seconds. So does sorting: with a formatter that reorders every entry, a sample of 1,000 tokens takes 5 seconds, and one of 4,000 takes about a minute. Many short samples also give clearer examples.

Trimming an example that needs only a few gaps takes some dozens of calls of your formatter for each of them, even among thousands of gaps, and even if an indented line continues the one above. It takes more for a long line, whose breaks are tried afresh in each version, and at least one call for every gap that's needed. With a bug that needs half of the gaps in a sample of 1,000 tokens, a check took 8 seconds instead of 1.5.

### Limits
- A long line costs far more if your formatter aligns new lines with a bracket. With `max_width`, the work then grows with the cube of the line's size: one of 2,400 tokens took 155 seconds instead of 10.
- A block is never re-indented as a whole. So a bug that depends on a block's indentation may need a sample that already has it.
- A break that needs more than four further spaces isn't found, so a long line that has no other is clean.
- A lone CR doesn't end a line.
- If a sorted entry begins with a line break that's a token, a comment after that line break is inside the entry, and has to go with it. So `{\n# head\nb,\na\n}` to `{\n# head\na,\nb\n}` is "comment moved", although it's clean where line breaks aren't tokens.
