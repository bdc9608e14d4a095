// Compares with a model that tries every order. Each character of its texts is a token.

import random
import ./toy { read_free }

const brackets: List<(Text, Text)> = [("(", ")"), ("[", "]")]

const allowed: List<Allowance> = [
  :any_order(["word"], ",", "("),
  :any_order(["word", "("], ";", none),
  :any_case("word"),
  :optional_before(",", ")"),
  :optional_before(".", ";"),
  :optional_at_end(";"),
]

fn changes(before: Str, after: Str) -> Changes {
  input = read_free(before.char_list().map(c => "{c}").join(" "))
  output = read_free(after.char_list().map(c => "{c}").join(" "))
  compare(input, output, allowed, brackets)
}

data Mark { sign: Char, is_optional: Bool, is_doubled: Bool }

fn marks(text: Str) -> List<Mark> {
  ended = "{text.lower_ascii()}$"
  List.filled_by(text.size, at => Mark {
    sign: Char(ended[at]),
    is_optional: [",)", ".;", ";$"].any(start => ended[at..].starts_with(start)),
    is_doubled: [",,)", "..;", ";;$", ";.;$"].any(start => ended[at..].starts_with(start)),
  })
}

// Returns the first position of this sign that isn't inside brackets.
fn find_outside(all: [Mark], sign: Char) -> Size? {
  var depth = 0
  for at, mark in all {
    if depth == 0 and mark.sign == sign { return at }
    if mark.sign is '(' | '[' { depth += 1 }
    if mark.sign is ')' | ']' { depth -= 1 }
  }

  none
}

fn followed_by(firsts: [List<Mark>], middle: Mark, rests: [List<Mark>]) -> List<List<Mark>> {
  firsts.flat_map(first => rests.map(rest => first + [middle] + rest))
}

fn orders(all: [Mark], separator: Char, starts: Str) -> List<List<Mark>> {
  var entries = List<List<Mark>>(), separators = List<Mark>(), rest = all
  while find_outside(rest, separator) is some(at) {
    entries.push(rest[..at])
    separators.push(rest[at])
    rest = rest[at + 1..]
  }

  entries.push(rest)
  orders_of_entries(entries, separators, starts)
}

fn orders_of_entries(entries: [List<Mark>], separators: [Mark], starts: Str) -> List<List<Mark>> {
  if entries is [only] { return orders_inside(only) }
  run = entries.find_where(entry => entry.is_empty() or not starts.contains("{entry[0].sign}"))
  var found = List<List<Mark>>()
  for first in 0..max(run else entries.size, 1) {
    rests = orders_of_entries(entries[..first] + entries[first + 1..], separators[1..], starts)
    found.append(followed_by(orders_inside(entries[first]), separators[0], rests))
  }

  found
}

fn orders_inside(entry: [Mark]) -> List<List<Mark>> {
  open = entry.find_where(mark => mark.sign is '(' | '[') else return [copy entry]
  (closing, starts) = if entry[open].sign == '(' { (')', "ab") } else { (']', "") }
  close = open + 1 + (find_outside(entry[open + 1..], Char(closing)) else panic("it's closed"))
  inside = orders(entry[open + 1..close], ',', starts)
  opened = followed_by([copy entry[..open]], entry[open], inside)
  followed_by(opened, entry[close], orders_inside(entry[close + 1..]))
}

fn agree(was: [Mark], now: [Mark]) -> Bool {
  if was is [first, ..] and first.is_optional and agree(was[1..], now) { return true }
  if now is [first, ..] and first.is_optional and agree(was, now[1..]) { return true }
  if was.is_empty() or now.is_empty() { return was == now }
  was[0].sign == now[0].sign
    and not (was[0].is_doubled and now[0].is_optional)
    and not (now[0].is_doubled and was[0].is_optional)
    and agree(was[1..], now[1..])
}

const short_entries: List<Text> = ["a", "b", "A", "a.", "b.", "ab", "ba", "+", "+a", ""]

fn draw_entries(separator: Str, depth: Size, edit rng: random.Rng) -> Text {
  List
    .filled_by(1 + rng.below(depth + 2), _ => {
      start = short_entries[rng.below(short_entries.size)]
      match if depth == 0 { 3 } else { rng.below(6) } {
        0 | 1 => "{start}({draw_entries(",", depth - 1, edit rng)})"
        2 => "{start}[{draw_entries(",", depth - 1, edit rng)}]"
        else => start
      }
    })
    .join(separator)
}

// Adds, removes or moves a few tokens that aren't brackets.
fn damage(text: Str, edit rng: random.Rng) -> Text {
  start = rng.below(text.size + 1)
  cut = text[start..].first_bytes(rng.below(3))
  if cut.find_in(ascii_set("()[]")) is not none { return text }
  rest = text[..start] + text[start + cut.size..]
  at = rng.below(rest.size + 1)
  additions: List<Str> = if cut.is_empty() { [",", ";", ".", "a,"] } else { [cut, ""] }
  "{rest[..at]}{additions[rng.below(additions.size)]}{rest[at..]}"
}

// Returns the drawn passes that the model judges differently.
fn disagreements(seed: Int) -> List<Text> {
  var rng = random.new(seed), found = List<Text>()
  for _ in 0..10 {
    before = draw_entries(";", 2, edit rng)
    all = orders(marks(before), ';', "ab(")
    var after = all[rng.below(all.size)].map(mark => "{mark.sign}").join("")
    for _ in 0..3 {
      now = marks(after)
      Changes { tokens, reordering } = changes(before, after)
      is_clean = tokens.sightings.is_empty()
      if is_clean != all.any(order => agree(order, now))
          or (is_clean and (reordering is none) != agree(marks(before), now)) {
        found.push("{before} to {after} has {tokens.sightings.size} faults")
      }

      after = damage(after, edit rng)
    }
  }

  found
}

test "a pass is clean just when some order of the input's runs agrees with the output" (seed: Int) {
  expect disagreements(seed) == []
}

test "deep nesting and long runs are compared without trying every pair" {
  deep =
    changes("{"b(".repeat(200)}+{"),a".repeat(200)}", "b({"a,b(".repeat(199)}-{")".repeat(200)},a")
  expect deep.tokens.sightings.map(each => each.detail) == ["`+` became `-`"]

  long = changes("b;a;".repeat(1000), "a;".repeat(1000) + "b;".repeat(999))
  expect long.tokens.sightings.map(each => each.detail) == ["`b ;` is gone"]
}

type Slip = loses_heading | changes_heading | adds_heading | adds_separator | loses_entry

fn is_heading(entry: Str) -> Bool { entry.starts_with("[") }

fn sort_sections(entries: [Text]) -> List<Text> {
  entries.chunks_by(entry => is_heading(entry)).flat_map(chunk => chunk.sorted())
}

test "one slip among sorted sections is one finding, even if they're all alike" (seed: Int) {
  var rng = random.new(seed), before = List<Text>()
  for _ in 0..2 + rng.below(3) {
    before.push("[{rng.below(2)}]")
    for _ in 0..2 + rng.below(3) { before.push("{Char(u8(97 + rng.below(4)))}") }
  }

  var after = sort_sections(before)
  at = rng.below(after.size)
  heading = after[..at + 1].find_last_where(entry => is_heading(entry)) else panic("one is first")
  match each(Slip.all) {
    :loses_heading => _ = after.remove(heading)
    :changes_heading => after[heading] = "[9]"
    :adds_heading => after.insert(at, "[9]")
    :adds_separator => after.insert(at, "")
    :loses_entry => _ = after.remove(max(at, heading + 1))
  }

  details = changes(before.join(";"), after.join(";")).tokens.sightings.map(found => found.detail)
  shown = "{before.join(";")} to {after.join(";")}"
  expect "{shown} {details}" == "{shown} {details[..1]}"
}
