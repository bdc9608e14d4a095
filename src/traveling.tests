// Compares with a model of README.md's rules, on one run of three entries.

import random
import ./allowances { Allowance }
import ./entry_changes
import ./planting { Markers }
import ./toy { read_free, read_lines }

// A token or a comment, and its line.
data Item { text: Text, line: Int }

fn Item.is_comment(self) -> Bool { @text.starts_with("/*") }

fn Item.is_key(self) -> Bool { @text[0].is_letter() }

fn lay_out(code: Str, comments: [Text], edit rng: random.Rng) -> List<Item> {
  var texts = code.words().map(word => "{word}"), line = 0
  for comment in comments { texts.insert(1 + rng.below(texts.size - 1), comment) }
  texts.map(text => {
    if rng.chance(0.4) { line += 1 }
    Item { text, line }
  })
}

fn written(items: [Item]) -> Text {
  items.chunks_by(item => item.line).map(line => line.map(item => item.text).join(" ")).join("\n")
}

// Says what's true of the comment at `at`.
fn roles(items: [Item], at: Size) -> List<Text> {
  line = items[at].line
  earlier = items[..at].filter(item => not item.is_comment()).reversed()
  later = items[at..].filter(item => not item.is_comment())
  var found = List<Text>()
  if earlier[0].is_key() {
    found.push("trails {earlier[0].text}")
  } else if earlier[0].text == ","
      and earlier[1].line == line
      and not (later[0].is_key() and later[0].line == line) {
    found.push("trails {earlier[1].text}")
  } else if later[0].is_key() {
    found.push("leads {later[0].text}")
  }

  last = earlier.first_where(item => item.is_key()) else return found + ["before the run"]
  if line > last.line and not later.any(item => item.is_key()) { found.push("after the run") }
  found
}

data Remark { text: Text, roles: List<Text> }

fn remarks(items: [Item]) -> List<Remark> {
  keyed(items, item => if item.is_comment() { some(item.text) } else { none })
    .map(((at, text)) => Remark { text, roles: roles(items, at) })
}

fn Remark.shares_role(self, other: Remark) -> Bool { @roles.any(role => other.roles.has(role)) }

// Tries every way to give the rest of the input's comments partners.
fn can_explain(was: [Remark], now: [Remark], partners: [Size]) -> Bool {
  next = was.get(partners.size) else return true
  for at, other in now {
    if partners.has(at) or other.text != next.text or not next.shares_role(other) { continue }
    var is_in_order = true
    for earlier, partner in partners {
      share_a_side = was[earlier].shares_role(next) or now[partner].shares_role(other)
      if partner > at and share_a_side { is_in_order = false }
    }

    if is_in_order and can_explain(was, now, partners + [at]) { return true }
  }

  false
}

// Only the first of these makes a difference in a reordered run.
const allowed: List<Allowance> = [
  :any_order(["word"], ",", "("),
  :optional_before(",", ")"),
  :comments_cross(","),
]

const other_orders: List<Text> = ["a , c , b", "b , a , c", "b , c , a", "c , a , b", "c , b , a"]

test "a reordered run is clean just when each comment keeps a role, and its order there" (
  seed: Int,
) {
  var rng = random.new(seed)
  rules = CommentRules {
    markers: Markers(""),
    allowed: allowed[..1 + rng.below(3)],
    pins_to_lines: false,
  }

  ending = if rng.chance(0.5) { ", )" } else { ")" }
  comments: List<Text> = List.filled_by(1 + rng.below(3), _ => "/* {rng.below(3)} */")
  before = lay_out("( a , b , c {ending}", comments, edit rng)
  input = read_free(written(before))
  for _ in 0..50 {
    after = lay_out("( {other_orders[rng.below(5)]} {ending}", comments, edit rng)
    output = read_free(written(after))
    changes = entry_changes.compare(input, output, rules.allowed, [("(", ")")])
    reordering = changes.reordering else panic("the order has changed")
    is_clean = compare(input, output, changes.tokens, reordering, rules).is_empty()
    shown = "{input.text} to {output.text} is clean:"
    expect "{shown} {is_clean}" == "{shown} {can_explain(remarks(before), remarks(after), [])}"
  }
}

const by_line: List<Allowance> = [
  :any_order(["word", "newline"], ",", "("),
  :optional_before(",", ")"),
  :optional("newline"),
]

// The model doesn't know that a line break can be part of a run, and so move the run's edges.
fn is_at_edge(role: Str) -> Bool { role.ends_with("the run") }

test "a comment trails or leads the same entry if the line breaks are optional tokens" (seed: Int) {
  var rng = random.new(seed)
  rules = CommentRules { markers: Markers(""), allowed: by_line, pins_to_lines: false }
  endings: List<Text> = [")", ", )"]
  before = lay_out("( a , b , c {endings[rng.below(2)]}", ["/* c */"], edit rng)
  input = read_lines(written(before))
  for _ in 0..50 {
    after = lay_out("( {other_orders[rng.below(5)]} {endings[rng.below(2)]}", ["/* c */"], edit rng)
    kept = remarks(before)[0].roles.filter(role => remarks(after)[0].roles.has(role))
    if not kept.is_empty() and kept.all(is_at_edge) { continue }

    output = read_lines(written(after))
    changes = entry_changes.compare(input, output, rules.allowed, [("(", ")")])
    reordering = changes.reordering else panic("the order has changed")
    is_clean = compare(input, output, changes.tokens, reordering, rules).is_empty()
    shown = "{input.text} to {output.text} is clean:"
    expect "{shown} {is_clean}" == "{shown} {not kept.is_empty()}"
  }
}
