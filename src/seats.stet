// Says which entry a comment goes with, in a pass that has reordered some runs.

import unicode
import ./alignments { Hunk, Pair }
import ./documents { Comment, Document, Lexeme, Span }
import ./outlines { Outline }
import ./runs { Run }

// The innermost reordered run that something is in, and where. It's the same in both texts.
pub type Home =
  | outside
  | entry(Hunk)
  // The separators of the run with this index, and the entries that it lost or gained.
  | unpaired(Size)

// Only the landmarks with the same home are counted, and a reordered run counts as one.
pub data Spot { home: Home, landmarks_before: Size }

// A comment is in place if it has one of the same anchors in both texts.
pub type Anchor = at(Spot) | before_run(Size) | after_run(Size)

// `place` is the comment's own, or the end of the entry that it trails.
pub data Seat { place: Size, spot: Spot, anchors: List<Anchor> }

// Returns the anchors at which comments keep their order. An unpaired spot stands for any number of
// entries, so it isn't one.
pub fn Seat.ordered_anchors(self) -> List<Anchor> {
  @anchors.filter(anchor => anchor is not :at(Spot { home: :unpaired(_), .. }))
}

// The homes in one of the texts.
pub type Homes { of_tokens: List<Home>, of_places: List<Home>, runs: List<Site> = [] }

data Site { span: Span, home: Home }

// `span_of` picks the text. The outer runs have to come first.
pub fn Homes.new(code_size: Size, runs: [Run], span_of: fn(Hunk) -> Span) -> Homes {
  var homes = Homes {
    of_tokens: List.filled(code_size, Home.outside),
    of_places: List.filled(code_size + 1, Home.outside),
  }

  for index, run in runs {
    span = span_of(run.extent())
    homes.runs.push(Site { span, home: homes.of_places[span.start] })
    homes.assign(span, :unpaired(index))
    for pair in run.pairs { homes.assign(span_of(pair), :entry(pair)) }
  }

  homes
}

fn Homes.assign(edit self, span: Span, home: Home) {
  @of_tokens[span.start..span.end].fill(home)
  @of_places[span.start..span.end + 1].fill(home)
}

// Returns the home of a token that's in both texts, or none if it's a reordered run's separator.
pub fn home_of(token: Pair, input: Homes, output: Homes) -> Home? {
  home = input.of_tokens[token.input]
  if home == output.of_tokens[token.output] and home is not :unpaired(_) { home } else { none }
}

// Returns the seat of each comment, under the offset where it starts.
pub fn find_seats(
  document: Document,
  outline: Outline,
  homes: Homes,
  landmarks: [Size],
) -> Map<Size, Seat> {
  chart = Chart(document, outline, homes, landmarks)
  Map.of(document.comments, comment => (comment.span.start, chart.seat(comment, document, homes)))
}

// What's looked up for each comment. `past_separators` has the places just past one that follows
// an entry, and `beside` has the runs that each spot is just before or after.
type Chart {
  // The lines that each entry begins and ends on, under the places where it starts and ends. Tokens
  // that are just whitespace don't count, so an entry with no others isn't here.
  first_lines: Map<Size, Size> = Map(),
  last_lines: Map<Size, Size> = Map(),

  past_separators: Set<Size> = Set(),
  landmarks: Map<Home, List<Size>> = Map(),
  beside: Map<Spot, List<Anchor>> = Map(),
}

fn Chart.new(document: Document, outline: Outline, homes: Homes, landmarks: [Size]) -> Chart {
  var chart = Chart {}
  for entry in outline.entries().filter(each => each.span.start < each.span.end) {
    chart.add_lines(entry.span, document)
    if entry.has_separator { chart.past_separators.add(entry.span.end + 1) }
  }

  for at in landmarks {
    chart.landmarks.get_or_insert(homes.of_tokens[at], []).push(at)
  }

  for run in homes.runs {
    chart.landmarks.get_or_insert(run.home, []).push(run.span.start)
  }

  for _, edit positions in chart.landmarks { positions.sort() }

  for index, run in homes.runs {
    Span { start, end } = run.span
    chart.add_anchor(run.home, start, :before_run(index))
    chart.add_anchor(homes.of_places[start], start, :before_run(index))
    chart.add_anchor(homes.of_places[end], end, :after_run(index))
    chart.add_anchor(run.home, end, :after_run(index))
    if chart.past_separators.has(end + 1) { chart.add_anchor(run.home, end + 1, :after_run(index)) }
  }

  chart
}

fn Chart.add_lines(edit self, entry: Span, document: Document) {
  tokens = document.code[entry.start..entry.end]
  first = tokens.find_where(is_visible) else return
  last = tokens.find_last_where(is_visible) else return
  @first_lines[entry.start] = document.line_of(document.offset_of(entry.start + first))
  @last_lines[entry.end] = last_line(document, entry.start + last)
}

fn is_visible(token: Lexeme) -> Bool { not unicode.trim(token.text).is_empty() }

fn Chart.add_anchor(edit self, home: Home, place: Size, anchor: Anchor) {
  @beside.get_or_insert(@spot(home, place), []).push_unique(anchor)
}

fn Chart.spot(self, home: Home, place: Size) -> Spot {
  positions = @landmarks.get(home) else return Spot { home, landmarks_before: 0 }
  Spot { home, landmarks_before: positions.partition_point(at => at < place) }
}

fn Chart.seat(self, comment: Comment, document: Document, homes: Homes) -> Seat {
  line = document.line_of(comment.span.start)
  trails_past_separator = @past_separators.has(comment.place)
    and @last_lines.get(comment.place - 1) == line
    and @first_lines.get(comment.place) != line

  place = if trails_past_separator { comment.place - 1 } else { comment.place }
  spot = @spot(homes.of_places[place], comment.place)
  var anchors: List<Anchor> = [:at(spot)]
  if @beside.get(spot) is some(nearby) {
    anchors += nearby.filter(anchor => match anchor {
      :before_run(run) => comment.place <= homes.runs[run].span.start
      :after_run(run) => @ends_above(homes.runs[run].span, line)
      :at(_) => false
    })
  }

  Seat { place, spot, anchors }
}

// Returns whether each of a run's entries that has a line ends on an earlier one than this.
fn Chart.ends_above(self, run: Span, line: Size) -> Bool {
  for place in reverse run.start..=run.end {
    if @last_lines.get(place) is some(last) { return last < line }
  }

  true
}

// Returns the line of a token's last character, which may be the LF that ends that line.
fn last_line(document: Document, position: Size) -> Size {
  span = document.code_spans[position]
  document.line_of(max(span.start, span.end - 1))
}
