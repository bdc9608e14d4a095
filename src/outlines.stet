// Divides a text's tokens into entries, wherever the formatter may sort.

import ./documents { Lexeme, Span }
import ./sorting { Sorting }

// Spans count meaningful tokens here. An entry can move if it begins with a kind in `starts`, and
// `has_separator` says whether one follows it.
pub data Entry { span: Span, can_move: Bool, has_separator: Bool }

// What's directly within a pair of brackets, or at the top level. An empty last entry is left out,
// so that a trailing separator makes no difference to the count.
pub data Listing { span: Span, entries: List<Entry> }

// `inner` has each listing under the position of its opening bracket.
pub data Outline { top: Listing?, inner: Map<Size, Listing> }

pub fn Outline.entries(self) -> List<Entry> {
  var found = List<Entry>()
  if @top is some(listing) { found.extend(listing.entries) }
  for _, listing in @inner { found.extend(listing.entries) }
  found
}

// A bracket that's still open, or the top level.
data Level { start: Size, closing: Text?, sorting: Sorting?, separators: List<Size> = [] }

// Returns none if the brackets don't pair up.
pub fn outline(code: [Lexeme], brackets: [(Text, Text)], sortings: [Sorting]) -> Outline? {
  top = copy sortings.first_where(each => each.within is none)
  var level = Level { start: 0, closing: none, sorting: top }
  var enclosing = List<Level>(), inner = Map<Size, Listing>()
  for at, token in code {
    if brackets.first_where(each => each.0 == token.kind) is some(pair) {
      sorting = copy sortings.first_where(each => each.within == token.kind)
      enclosing.push(replace(edit level, Level { start: at + 1, closing: pair.1, sorting }))
    } else if level.closing == token.kind {
      if level.close(code, at) is some(listing) { inner[level.start - 1] = listing }
      level = enclosing.pop() else panic("no token closes the top level")
    } else if brackets.any(each => each.1 == token.kind) {
      return none
    } else if level.sorting?.separator == token.kind {
      level.separators.push(at)
    }
  }

  if not enclosing.is_empty() { return none }
  Outline { top: level.close(code, code.size), inner }
}

fn Level.close(self, code: [Lexeme], level_end: Size) -> Listing? {
  sorting = try @sorting
  var entries = List<Entry>(), start = @start
  for end in @separators + [level_end] {
    if start == level_end { break }
    can_move = start < end and sorting.starts.has(code[start].kind)
    entries.push(Entry { span: Span { start, end }, can_move, has_separator: end < level_end })
    start = end + 1
  }

  Listing { span: Span { start: @start, end: level_end }, entries }
}

// Returns the indexes of each run, and of each entry that stays put.
pub fn blocks(entries: [Entry]) -> List<Span> {
  var found = List<Span>(), start = 0
  for end in 1..=entries.size {
    if end < entries.size and entries[start].can_move and entries[end].can_move { continue }
    found.push(Span { start, end })
    start = end
  }

  found
}
