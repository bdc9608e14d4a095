// Finds the lines that are too long, and that the formatter could have broken.

import unicode
import ./documents { BadTokens, Document, Span }
import ./faults { Sighting }

pub type Columns = Size where it >= 1
pub type TabWidth = Size where 1 <= it <= 1000

pub data Page { max_width: Columns, tab_width: TabWidth }

// A token, or a run of them with no legal line break inside. `position` is that of its first token,
// and `lead` is the width of the whitespace before it.
data Piece { position: Size, lead: Size, width: Size }

// `can_break` says whether a line may be broken before the meaningful token at a position.
pub fn find(
  output: Document,
  page: Page,
  can_break: fn(Size) -> Bool fails BadTokens,
) -> List<LongLine> {
  var found = List<LongLine>(), start = 0
  for line in output.text.split('\n') {
    visible = line.trim_end()
    width = page.column_after(0, visible)
    if width > page.max_width {
      end = start + visible.size
      content = Span { start: min(output.end_of_indentation(start), end), end }
      indent = page.column_after(0, output.text[start..content.start])
      pieces = split_line(output, content, indent, page, can_break)
      room = page.max_width - indent
      if is_avoidable(pieces, room) {
        found.push(LongLine { width, missed_break: first_past_margin(pieces, room).position })
      }
    }

    start += line.size + 1
  }

  found
}

// `missed_break` is the position of a token that should have started a new line.
pub data LongLine { width: Size, missed_break: Size }

pub fn LongLine.sighting(self, output: Document, page: Page, input_offset: Size) -> Sighting {
  Sighting {
    fault: :long_line,
    sides: output.sides_at(@missed_break),
    detail: "a line of {@width} columns could be broken here, and the limit is {page.max_width}",
    input_offset,
    output_offset: output.offset_of(@missed_break),
  }
}

// A line that overflows is the formatter's fault, unless a long piece is to blame. `room` is the
// limit less the line's indentation.
fn is_avoidable(pieces: [Piece], room: Int) -> Bool {
  // It's never a fault if there's nowhere to break it, or if it fits.
  claim if result { pieces.size >= 2 and extent(pieces) > room }

  // If every piece fits, a line that overflows is a fault unless one of them excuses it.
  claim if pieces.size >= 1 and every piece in pieces { piece.width <= room } {
    result == (extent(pieces) > room and not any piece in pieces { excuses(piece, pieces, room) })
  }

  // So no line gets away with more than one and a half times its room, if breaks could make it fit.
  claim if pieces.size >= 2 and 2 * extent(pieces) > 3 * room {
    result or any piece in pieces { piece.width > room }
  }

  // It's never a fault if it would fit without one piece that no line could hold.
  claim every piece in pieces {
    if piece.width > room and with_leads(pieces) - piece.lead - piece.width <= room { not result }
  }

  // If that's the first piece, the space after it goes too.
  claim if pieces.size >= 2 and pieces[0].width > room and extent(pieces[1..]) <= room {
    not result
  }

  // But such pieces don't excuse the others, if those overflow by themselves.
  spec others = pieces.filter(piece => piece.width <= room)

  claim if any piece in pieces { piece.width > room } {
    result == (others.size >= 2 and extent(others) > room)
  }

  fitting = pieces.filter(piece => piece.width <= room)
  if fitting.size < 2 { return false }

  // Whichever piece is now first has no space before it.
  length = fitting.sum(piece => piece.lead + piece.width) - fitting[0].lead
  if fitting.size < pieces.size { return length > room }

  widest = pieces.max_by(piece => piece.width) else panic("there are at least two pieces")
  length > room and length - widest.width > room / 2
}

// Everything else on the line, with all of its whitespace, takes at most half of the room.
spec fn excuses(piece: Piece, pieces: [Piece], room: Int) -> Bool {
  2 * (extent(pieces) - piece.width) <= room
}

// The columns from the start of the first piece to the end of the last.
spec fn extent(pieces: [Piece]) -> Int {
  if pieces.size == 0 { 0 } else { with_leads(pieces) - pieces[0].lead }
}

spec fn with_leads(pieces: [Piece]) -> Int { pieces.sum(piece => piece.lead + piece.width) }

// The line's first piece is passed over, since a break before it would achieve nothing.
fn first_past_margin(pieces: [Piece], room: Int) -> Piece {
  var used = pieces[0].width
  for piece in pieces[1..] {
    used += piece.lead + piece.width
    if used > room { return piece }
  }

  panic("an avoidably long line passes the margin")
}

// Comments are left out. Each is unbreakable and has to stay in place, and a planted one would
// otherwise push a line over the limit.
fn split_line(
  output: Document,
  content: Span,
  indent: Size,
  page: Page,
  can_break: fn(Size) -> Bool fails BadTokens,
) -> List<Piece> {
  var pieces = List<Piece>(), column = indent, measured = content.start
  for position in output.place_at(content.start)..output.code.size {
    // A token may be empty, or have only a part on this line.
    span = output.code_spans[position]
    start = max(span.start, content.start)
    end = min(span.end, content.end)
    if start >= content.end { break }
    if start == end { continue }

    space_start = max(measured, output.end_of_comments(start))
    space = if pieces.is_empty() { "" } else { output.text[space_start..start] }
    left = page.column_after(column, space)
    right = page.column_after(left, output.text[start..end])
    if pieces.is_empty() or can_break(position) {
      pieces.push(Piece { position, lead: left - column, width: right - left })
    } else {
      pieces[pieces.size - 1].width += right - column
    }

    column = right
    measured = end
  }

  pieces
}

fn Page.column_after(self, start: Size, text: Str) -> Size {
  var column = start, is_after_tab = false
  for part in text.split('\t') {
    if is_after_tab { column += @tab_width - column % @tab_width }
    column += unicode.display_width(part)
    is_after_tab = true
  }

  column
}
