// Checks a formatter that sorts nested entries and takes their comments along, with and without a
// fault.

import behave { Fault, Options }
import random
import ./sorting_helpers { allowing, report_on }
import ../src/toy

data Item { text: Text, is_comment: Bool, line: Size }

fn items(text: Str) -> List<Item> {
  var line = 0, counted = 0
  toy.tokenize(text).map(token => {
    line += text[counted..token.start].count("\n")
    counted = token.start
    Item { text: text[token.start..token.end].trim(), is_comment: token.role == :comment, line }
  })
}

// Each token and comment goes on a line of its own.
data Entry { key: Text = "", lines: List<Text> = [] }

// Reads up to a closing brace. `rest` has the next item last.
fn sorted_entries(edit rest: List<Item>) -> Text {
  var entries = List<Entry>(), entry = Entry {}, last_line = 0
  while rest.last()?.text != `}` and rest.pop() is some(item) {
    if item.text == "," {
      next_line = rest.last_where(each => not each.is_comment)?.line
      while next_line != last_line
          and rest.last()?.line == last_line
          and rest.pop() is some(comment) {
        entry.lines.push(comment.text)
      }

      entries.push(replace(edit entry, Entry {}))
      continue
    }

    entry.lines.push(item.text)
    if item.is_comment { continue }
    if entry.key == "" { entry.key = item.text }
    last_line = item.line
    if item.text == `{` {
      entry.lines.push(sorted_entries(edit rest))
      closing = rest.pop() else panic("the samples' braces pair up")
      entry.lines.push(closing.text)
      last_line = closing.line
    }
  }

  entries.push(entry)
  entries.sorted_by(each => each.key).map(each => each.lines.join("\n")).join("\n,\n")
}

fn sort(text: Str) -> Text {
  var rest = items(text).reversed()
  sorted_entries(edit rest)
}

const keys: List<Text> = ["a", "b", "c", "d"]

// Every object has its keys from the same few, and the comments are alike too.
fn draw_object(depth: Size, edit rng: random.Rng) -> Text {
  var chosen = copy keys
  rng.shuffle(edit chosen)
  entries = chosen[..2 + rng.below(3)].map(key => {
    value = match if depth == 0 { 2 } else { rng.below(4) } {
      0 => draw_object(depth - 1, edit rng)
      1 => "[{draw_object(depth - 1, edit rng)}; {draw_object(depth - 1, edit rng)}]"
      else => "0"
    }

    "{draw_comment(edit rng)}{key}:{draw_comment(edit rng)}{value}{draw_comment(edit rng)}"
  })

  "\{{entries.join(",")}}"
}

fn draw_comment(edit rng: random.Rng) -> Text {
  if rng.chance(0.2) { "\n# {rng.below(2)}\n" } else { "" }
}

// It puts a trailing comment before its comma even in a run that was sorted, which needs allowing.
test "a formatter that takes comments along is clean, wherever they're planted" {
  options = Options {
    ..allowing([:comments_cross(",")]),
    comments: [:line("#"), :block("/*", "*/")],
    random_rounds: 20,
  }

  sample = "\{c: [\{e: 1, d: 2}], # own\n b: \{x, y},\n a: 3}"
  report = behave.check([sample], sort, toy.tokenize, options)
  expect report.findings == [] and report.reordered_trials == report.trials
}

table Slip         | was: Str | now: Str    | faults: [Fault] {
  value            | ":0"     | ":00"       | [:token_changed]
  lost             | ",b:0,"  | ","         | [:token_lost]
  repeated         | ",b:0,"  | ",b:0,b:0," | [:token_added]
  renamed          | ",b:0,"  | ",B:0,"     | [:token_lost, :token_added]
  added_object     | "["      | `[{z:0};`   | [:token_added]
  lost_comment     | "# 0"    | ""          | [:comment_lost]
  repeated_comment | "# 0"    | "# 0\n# 0"  | [:comment_repeated]
  reworded         | "# 0"    | "#0"        | [:comment_changed]
}

test "one slip of such a formatter brings no other finding" (seed: Int) {
  var rng = random.new(seed)
  sample = draw_object(2, edit rng)
  slip = Slip.all[rng.below(Slip.all.size)]
  offsets = List.filled_by(sample.size, at => at).filter(at => sample[at..].starts_with(slip.was))
  at = rng.choice(offsets) else return
  output = sort("{sample[..at]}{slip.now}{sample[at + slip.was.size..]}")
  expect report_on(sample, output).findings.map(each => each.fault) == slip.faults
}

test "respelling every value brings no other finding either" (seed: Int) {
  var rng = random.new(seed)
  sample = draw_object(2, edit rng)
  findings = report_on(sample, sort(sample.replace(":0", ":00"))).findings
  expect findings.is_empty() == not sample.contains(":0")
  expect findings.all(each => each.detail == "`0` became `00`")
}
