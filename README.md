# behave

Does the formatter behave? Give this package your formatter, a tokenizer and a few sample texts. It respaces the samples, plants a numbered comment in each legal gap, and formats every version until the output settles. It reports lost or changed tokens, lost or wandering comments, outputs that don't settle and avoidably long lines, grouped by the kinds of token on either side.

## Using it

Add it to your project with `stet add PATH/TO/THIS/FOLDER tools/behave`. It needs no permissions. This whole program checks a formatter with a classic bug:

```stet
import scan
import tools/behave { Options, Token }

fn tokenize(text: Str) -> List<Token> {
  var scanner = scan.new(text), tokens = List<Token>()
  while scanner.skip_to_token() is not none {
    start = scanner.offset()
    if scanner.eat("#") {
      _ = scanner.eat_until('\n')
      tokens.push(Token { kind: "comment", start, end: scanner.offset(), role: :comment })
    } else if scanner.eat(",") {
      tokens.push(Token { kind: "comma", start, end: scanner.offset() })
    } else {
      _ = scanner.eat_chars_while(c => not c.is_space() and c != ',' and c != '#')
      tokens.push(Token { kind: "word", start, end: scanner.offset() })
    }
  }

  tokens
}

// Puts each item on a line of its own, with its comma.
fn format(text: Str) -> Text {
  tokenize(text).map(token => text[token.start..token.end]).join("\n").replace("\n,", ",")
}

fn main() -> u8 {
  report = behave.check(["tea, milk"], format, tokenize, Options { comments: [:line("#")] })
  Console.print("{report}")
  if report.is_clean() { 0 } else { 1 }
}
```

It prints:

```text
2 findings in 54 trials. Comments were planted in 4 of 4 gaps.

between word and word
  token lost, in 16 trials: `,` is gone
    samples[0] with one comment planted, pass 1
    in:  `tea # probe1x\n, milk`
    out: `tea\n# probe1x,\nmilk`

between word and comma
  comment changed, in 16 trials: `# probe1x` became `# probe1x,`
    samples[0] with one comment planted, pass 1
    in:  `tea # probe1x\n, milk`
    out: `tea\n# probe1x,\nmilk`
```

In a test, write `expect report.findings == []`. Each finding has its `fault`, its `sides` and an `example`, whose `input` is a whole text that shows the bug. demo/main.stet is a larger program, which finds three bugs in a formatter for settings.

### The tokenizer
- Return every token and comment in order, with its range of bytes. Leave whitespace out, or give it `role: :space`.
- If line breaks or indentation mean something, return them as tokens, but only where they do: a blank line shouldn't add one. A disturbance is only used if it leaves the tokens as they were.
- A sample is also tried with CR LF line ends, wherever that keeps its tokens and comments. If a line break is a token, that takes a tokenizer that leaves the CR out of it.
- Either of your functions may fail, or run another program. A panic in one ends the check, so to have it reported, pass `text => tasks.isolated(() => format(text))`.

### Options
| Option | Default | Meaning |
|-|-|-|
| `comments` | required | The styles to plant, such as `[:line("--"), :block("/*", "*/")]`, or `[]` for a language with none |
| `max_width` | `none` | The longest line that the formatter aims for. With `none`, lines aren't measured |
| `tab_width` | 4 | Columns between tab stops, from 1 to 1,000 |
| `continuations` | `[]` | Other ways to break a line, such as `[" \\\n"]` or `["\r\n"]` (below) |
| `brackets` | `[]` | Pairs of opening and closing kinds, such as `[("open", "close")]`, for sorted entries (below) |
| `allowed` | `[]` | What the formatter may change (below) |
| `pins_comments_to_lines` | `false` | Also report a comment that moves from after code to the start of a line, or back |
| `max_passes` | 8 | How many passes to try before saying that an output keeps changing |
| `random_rounds`, `seed` | 20, 0 | How many random disturbances each sample gets, and which |
| `trims_examples` | `false` | Trim each finding's example to the gaps that matter (below) |

| Allowance | The formatter may |
|-|-|
| `:any_case("keyword")` | change the case of this kind. It uses full case folding, so `maße` may become `MASSE` or `masse` |
| `:same_after(normalize)` | replace a token or a comment with any other for which your `fn(Lexeme) -> Lexeme` gives the same kind and text |
| `:optional("semicolon")` | add or remove this kind anywhere |
| `:optional_before("comma", "close")` | add or remove the first kind just before the second |
| `:optional_at_end("newline")` | add or remove this kind at the end of the text |
| `:comments_cross("comma")` | move a comment past this kind |
| `:any_order(["word"], "comma", "open")` | reorder the entries that begin with one of the first kinds, and are separated by the second, directly within this opening bracket. With `none` for the bracket, it's the top level |
| `:refusal` | fail on a disturbed sample, which then isn't used |

Nothing allows a comment to be lost or repeated.

### Comments
A comment is in place if it's between the same two meaningful tokens. It may move past an optional token, such as a trailing comma, even if that token stays, so `a # c\n;` may become `a; # c` under `:optional(";")`. To hold it to its line too, set `pins_comments_to_lines`. Your tokenizer decides which gaps are legal, and a formatter that refuses one is at fault unless you allow `:refusal`.

Where one of several equal tokens in a row is lost or added, nobody can tell which. So a comment that's among or beside them in both texts hasn't moved past any of them, and `[[a] # c\n]` to `[[a # c\n]` is only a lost bracket. Optional tokens don't break a row, or keep a comment from being beside it.

### Where comments are planted
Each gap gets a trial for each style in each of these placements that's legal there:

- At the end of the line, and on a line of its own that's indented like the next token's line. Any code that followed the gap on its line goes on a new one, with that indentation.
- On a line of its own just above the next token, if that starts a line. Otherwise at the end of the line, with the next token indented by one more space.
- For a block comment, against each neighbor and between spaces.
- Just after each of your `continuations` (below).

If a gap takes no comment of a style in those ways, two more are tried: at the end of the line, and on a line of its own in the first column. In both, the next token starts a line and keeps its old column. That suits languages like YAML, and Debian's control files.

A gap that needs anything else gets no comment. The report's first line says how many gaps got one.

### Sorted entries
If your formatter sorts keys or imports, name your language's `brackets`, and give an `:any_order(starts, separator, within)` for each place where it sorts. Use samples that aren't sorted, since only those can show a comment left beside the wrong key. The report's first line then ends with, for example, "Entries were reordered in 12 trials." That count is `report.reordered_trials`.

Directly within such a bracket, the separators divide the tokens into *entries*. Separators inside inner brackets don't. Neighboring entries of a pass's input that each begin with a kind in `starts` form a *run*. Any other entry, such as a section heading or an empty one, stays put and ends the run.

- The formatter may put a run's entries in any order, at any depth, with the separators still between them. No entry may leave its run.
- Entries are compared under your other allowances. Whether a token is optional is decided in the text where it stands.
- Equal entries are taken to keep their order. Of a run's remaining entries, those that begin with the same token are compared, in order, and the rest are lost or added. So a real fault brings no finding about entries that only moved, or the comments that traveled with them.
- If either text's brackets don't pair up, the pass is judged as it is without this allowance.
- An optional token at the start of an entry isn't skipped to see what the entry begins with. So in `{; b, a}` the first entry stays put, unless `;` is in `starts`.
- A separator may be `:optional_before` something other than a closing bracket, but adding or removing one there splits or joins entries. So it may be reported if the entries around it also move, or have a fault.
- **Swapping duplicate keys goes unnoticed.** `{a: 1, a: 2}` may become `{a: 2, a: 1}`, even if the last one wins in your language.

In a run whose order is unchanged, comments follow the rules under "Comments" above. In a reordered run, a comment inside an entry stays between the same two of its tokens. One beside an entry has to trail the same entry in both texts, or lead the same entry in both. That's decided by rules of thumb, which may not be your formatter's:

- A comment just after an entry's last token *trails* it. Just past the separator, it trails if it begins on the line where the entry ends, and the next entry doesn't begin on that line.
- Any other comment just before an entry *leads* it.
- A comment before the run's first entry may instead stay before the run. One on a later line than its last entry's end may instead stay after the run, on a later line.
- For these rules, an entry begins and ends on the lines of its first and last tokens that aren't just whitespace, as a line break is. An entry with no such token has no line.

Anything else is "comment moved", and its detail quotes the first token of any entry that it left. Comments on the same side of an entry keep their order. Optional tokens and `:comments_cross` never excuse a move to another entry, and `pins_comments_to_lines` still applies.

### Long lines
A line made too long by one unbreakable token is never a fault. Whether one token is to blame is decided by a rule of thumb, so it may excuse a line that you'd have broken, or report one that you'd have left.

A line's *room* is `max_width` less its indentation. A *piece* is a token, or a run of tokens with no legal break inside. Comments and trailing whitespace don't count.

- If every piece would fit in the room by itself, a line that overflows is excused only when everything other than its widest piece takes at most half of the room. All the whitespace between pieces counts toward that, on both sides of the widest piece too. Otherwise the line is a fault.
- If any pieces are wider than the room, they're left out, each with the whitespace before it. The line is a fault only if the other pieces, measured from the first of them, still overflow.

So with a room of 80, `description = ` and a string of 75 columns is excused. Strings of 40 and 60 columns with a space between them are a fault. A line whose indentation alone reaches `max_width` has no room, and is no fault.

A break is legal if it keeps the tokens the same and the formatter accepts the result. One that adds a token never counts, even if that token is optional.

To save time, a sample's outputs share an answer about a break if they're alike there: they have the same two tokens at the same position, the same text between them and the same indentation. They also have to agree on whether they've gained or lost tokens or comments, and on whether the formatter refuses them. If a break is legal or not because of something else, such as just where an earlier comment stands, a long line can be missed or wrongly reported.

### Continued lines
If your language takes more than an LF to break a line, as a Dockerfile or a shell script does, name each way in `continuations`. Have your tokenizer give a backslash `role: :space`.

- A line can then also be broken where a continuation, followed by indentation, is a legal break. A continuation's own columns don't count, like any other filler at the end of a line.
- Each gap also gets a comment of each style on a line of its own, just after each continuation, where that's legal. The comment's line ends as the continuation does, in LF or CR LF.
- A continuation has to end in LF, and be a legal break in some gap of some sample. Otherwise it's a setup error.

### Trimmed examples
An example may have a comment in every gap, when only one or two matter. With `trims_examples`, its gaps are put back until no single further one can be put back and keep the finding. To *put back* a gap is to give it exactly what the sample has there, which also removes any comment planted in it. The comments that remain keep their numbers.

- Trimming starts from the version that the example's trial began with. It only tries versions that keep the sample's tokens and own comments, and it gives the same result each time. That may not be the smallest example there is.
- A version keeps the finding if, formatted as in a trial, it shows the same kind of fault between the same sides on any pass. For a refusal or an unreadable output, the same kind is enough, and the finding stays where it was filed.
- The example's input, output, pass number, offsets and detail describe the trimmed version's earliest such pass. What's formatted while trimming isn't a trial, and adds no finding.

The example keeps the name of its disturbance. If any gap was put back, it also says how many still differ from the sample. That number is `finding.example.trimmed_to`, which is otherwise `none`.

```text
samples[0] with many comments planted, trimmed to 2 gaps, pass 1
```

### When it fails
`check` fails with a `SetupError` if it can't judge the formatter: there are no samples, one is refused as it is, the tokens don't fit a text that the formatter didn't write, a comment style or a continuation is legal nowhere, a continuation doesn't end in LF, or nothing could be disturbed.

It also fails, with `:bad_sorting`, if a kind appears twice in `brackets`, a `within` isn't an opening kind there, two `:any_order` allowances share a `within`, `starts` is empty, a separator is a bracket, or a separator or a bracket is also allowed as `:optional`.

If the tokens don't fit one of the formatter's outputs, that's an "unreadable output" finding, which says what didn't fit and at which byte, and the check goes on.

### Speed
Every gap gets its own trials, so the work grows with the square of a sample's size. With the demo's formatter, a thousand one-line samples take about a second, as does one sample of 1,000 tokens, and one of 4,000 takes 12. A line that only a continuation can break costs more: one of 500 words takes 4 seconds. So does sorting: with a formatter that reorders every entry, a sample of 1,000 tokens takes 5 seconds, and one of 4,000 takes about a minute. Many short samples also give clearer examples.

Trimming an example that needs only a few gaps takes some dozens of calls of your formatter for each of them, even among thousands of gaps, and even if an indented line continues the one above. It takes more for a long line, whose breaks are tried afresh in each version, and at least one call for every gap that's needed. With a bug that needs half of the gaps in a sample of 1,000 tokens, a check took 8 seconds instead of 1.5.

### Limits
- A long line costs far more if your formatter aligns new lines with a bracket. With `max_width`, the work then grows with the cube of the line's size: one of 2,400 tokens took 155 seconds instead of 10.
- A block is never re-indented as a whole. So a bug that depends on a block's indentation may need a sample that already has it.
- A break that needs more than four further spaces isn't found, so a long line that has no other is clean.
- A lone CR doesn't end a line.
- If a sorted entry begins with a line break that's a token, a comment after that line break is inside the entry, and has to go with it. So `{\n# head\nb,\na\n}` to `{\n# head\na,\nb\n}` is "comment moved", although it's clean where line breaks aren't tokens.

## What's proved
**What's tried**
- Every sample gets a trial as it is. So does every legal gap of it, for each style and placement of a lone comment. The two that keep the next token's column are only passed over in a gap that took another comment of that style. One is legal exactly when the tokenizer then finds the same tokens and comments, and that one more, and if you allow `:refusal`, the formatter accepts it. Writing the comment and the whitespace around it is only tested, and so is that one of the placements fits a gap that can take a comment. Choosing the comment that follows a continuation is only tested too.
- A trial only starts from a text whose meaningful tokens have the same kinds and spellings as the original's. That no other disturbed text reaches the formatter is only tested.
- There's no report unless there were more trials than samples. That a respaced version differs from its sample is only tested.

**What a clean report means**
- Every fault that's seen in a trial reaches the report, under its kind and its sides. A report is only clean if every trial was.
- A trial is only clean if the formatter accepts the text, the tokenizer accepts the output, the output keeps the tokens and the comments, and a second pass gives the same output. Without a `max_width`, a trial in which all that holds never spoils a clean report, with or without `:any_order`.
- Under `:any_order`, a pass whose tokens aren't in order can be clean too. "Sorting" below covers those passes. "Keeping tokens" and "Keeping comments" cover all the others.

**Keeping tokens**
- A pass has a token fault exactly when its input and output differ by more than the allowances excuse. They agree if leaving out some of their optional tokens makes them the same, except that one of two trailing commas can't be added or removed. src/token_rules.stet says what each allowance excuses, apart from the code that applies them. Both use the `unicode` library's case folding.
- With nothing allowed, that's any difference. Unless you allow a `:same_after`, the tokens whose kinds you haven't made optional or given any case have to come out exactly as they went in, and in order.
- Which changes are listed for a pass that has a token fault is only tested, and so is that the allowed ones are left out of that list.

**Keeping comments**
- A pass that keeps its tokens has a comment fault exactly when its output doesn't have the input's comments and no others, in order, each unchanged and in place, apart from what you've allowed (src/comment_rules.stet).
- So in a clean pass, each planted comment's number comes out as many times as it went in. Unless entries were reordered, it's also on the same side of every token that isn't optional or allowed to be crossed.
- Reading a single comment is only tested: finding the numbers in it, trimming its lines, and telling whether it starts a line. So is that each number goes in just once, and what's said about comments in a pass that has a token fault too, which includes the rule for equal tokens in a row. Such a pass is never clean.

**Sorting**
- Without `:any_order`, or if a pass keeps its tokens in order under your other allowances, its tokens are compared just as they are with no `brackets`, and no run is taken to be reordered.
- Any other pass is only clean if each comment comes out as often as it went in, with its wording and its number, and no other comment comes out.
- That such a pass loses or adds no token, apart from optional ones, is checked by counting them each time, before it's called clean.
- That tokens stay in their entries, that entries stay in their runs and that comments stay with their entries are only tested, and so is that a correct sort is clean. Those are compared with models that try every order. Which faults are listed, pinned comments and the setup errors are only tested too.

**Long lines**
- Given its pieces, a line is judged too long exactly when the rule under "Long lines" above says so. If its pieces would each fit, it never passes with more than one and a half times its room. That every line is looked at is only tested, and so are finding its legal breaks, with or without a continuation, splitting it into pieces, measuring those and the room, and choosing the break to report.

**Trimming**
- Nothing is trimmed unless you ask. Trimming keeps the findings, their order, their kinds, their sides and their counts. A finding that doesn't say "trimmed" is just as it was.
- A trimmed example's output is what your formatter gives for its input, or none if it refuses that. That it shows the finding's fault is only tested, and so are its detail, offsets, pass number and count of gaps.
- Like a trial, trimming only starts from texts that have a sample's meaningful tokens. That it's the example's own sample is only tested.
- That an example has no gap to spare is only partly proved. The proved part is the search, which doesn't stop until it has tried putting back each remaining gap alone, and none kept the finding. It's only tested that every example is searched, that the search is given the right gaps and a right answer about each version, and that the report shows the version where it stopped.

The tokens and comments that are compared are proved to be the ones in the tokenizer's answer. What's said above about the answers of your two functions is proved for functions without effects. If yours use ports or run another program, it rests on their giving the same answer for the same text.

It's checked on every call that the tokens fit their text, and that each comment style and each continuation is legal somewhere.

Everything else is only tested. That includes the respaced, random and many-comment versions, handing your functions and options on to the trials, which kind of fault a change is called and where it's filed, further faults in the later passes of an output that doesn't settle, and the report's counts, text and untrimmed examples.
