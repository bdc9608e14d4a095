import ./editing
import ./line_breaks { breaks_before }
import ./toy { read_free, read_lines }

const page = Page { max_width: 10, tab_width: 4 }

// Returns the token that each avoidably long line should have been broken before.
fn missed_breaks(text: Text) -> List<Text> {
  output = read_free(text)
  find(output, page, _ => true).map(line => output.code[line.missed_break].text)
}

test missed_breaks {
  "aa bb cc d"                      => []
  "aa bb cc dd"                     => ["dd"]
  "aa bb cc d  \r\n"                => []
  "a\n  b c d e f\n[1,2,3,4,5,6]"   => ["f", ","]
  "\t\ta b"                         => ["b"]
  "a\tb\tcc"                        => []
  "éé éé éé é"                      => []
  "日本 日本 語"                    => ["語"]
  "  a\tbbbbb cc d"                 => ["cc"]

  // Only the part of a token that's on the line counts.
  "aa bb cc 'ddd\nfar too long'"    => ["'ddd\nfar too long'"]
  "'far too long\nddd' aa bb cc"    => ["cc"]

  // One token is to blame.
  "'far too long' aa bb cc d"       => []
  "'far too long'"                  => []
  "k = ['far too long'];"           => []
  "id = 'fits'"                     => []
  "a  'it fits' b"                  => []
  "             a b"                => []
  "'far too long' 'and so is this'" => []
  "k = 'a\nb c d e f g h i j\nk'"   => []

  // Every token would fit, and the rest takes over half of the room.
  "key = 'fits'"                    => ["'fits'"]
  "a   'it fits' b"                 => ["'it fits'"]
  "a 'it fits'   b"                 => ["'it fits'"]
  "'just fit' 'just fit'"           => ["'just fit'"]

  // Comments don't count.
  "id = /* x */ 'fits'"             => []
  "aa bb cc d # a long comment"     => []
  "aa /* x */ bb cc d"              => []
  "/* x */ aa bb cc d"              => []
  "aa bb cc dd # x"                 => ["dd"]

  // These are too long even without their long token.
  "a b c d e f 'far too long'"      => ["f"]
  "'far too long' a b c d e f"      => ["a"]
}

test "a line with no legal break isn't a fault" {
  output = read_lines("aa /* x */ bb cc dd ee\n")
  expect find(output, page, position => {
    breaks_before(output, position, [])
      .any(way => editing.apply_all(output, [way], read_lines) is not none)
  }).is_empty()
}

test "the break that's reported is a legal one" {
  expect find(read_free("aa bb cc dd"), page, position => position == 2)
    == [LongLine { width: 11, missed_break: 2 }]
}

test "indentation that's a token takes from the room, and an empty token isn't a piece" {
  spans = [(0, 6), (6, 8), (9, 9), (9, 11)]
  tokens = spans.map(((start, end)) => documents.Token { kind: "token", start, end })
  output = Document("      aa bb", tokens)
  expect find(output, page, _ => true) == [LongLine { width: 11, missed_break: 3 }]
  expect find(output, page, position => position < 3).is_empty()
}

type Small = Int where 0 <= it <= 12

test "one more token is never a fault if no line could hold it, or the rest takes half the room" (
  indent: Small,
  sizes: List<Small>,
  at: Small,
  excess: Small,
) {
  var words = sizes.map(size => "w".repeat(size + 1))
  margin = " ".repeat(indent)
  length = words.join(" ").size
  snug = Page { max_width: max(1, indent + length), tab_width: 4 }
  roomy = Page { max_width: indent + 2 * (length + 1), tab_width: 4 }
  words.insert(at % (words.size + 1), "x".repeat(length + 1 + excess))
  expect find(read_free(margin + words.join(" ")), snug, _ => true).is_empty()
  expect find(read_free(margin + words.join(" ")), roomy, _ => true).is_empty()
}

// A string of `letters` in quotes, after `padding` spaces.
data Drawn { padding: Small, letters: Small, follows_break: Bool, follows_comment: Bool }

type DrawnLine = List<Drawn> where 1 <= it.size <= 5

fn Drawn.string(self) -> Text { "'{"s".repeat(@letters)}'" }

// A plain model of the rule, which works on the text of the line without its comments.
fn expected_break(tokens: DrawnLine, room: Int) -> Size? {
  // Each piece has the spaces before it.
  var pieces = List<Text>(), positions = List<Size>()
  for position, token in tokens {
    if position == 0 or token.follows_break {
      pieces.push("")
      positions.push(position)
    }

    pieces[pieces.size - 1].add(" ".repeat(token.padding) + token.string())
  }

  length = pieces.join("").trim().size
  widest = pieces.map(piece => piece.trim().size).max() else panic("a line has a token")
  is_fault = if widest <= room {
    length > room and length - widest > room / 2
  } else {
    others = pieces.filter(piece => piece.trim().size <= room)
    not others.is_empty() and others.join("").trim().size > room
  }

  if not is_fault { return none }
  for last in 1..pieces.size {
    if pieces[..last + 1].join("").trim().size > room { return positions[last] }
  }

  panic("a line that's a fault overflows")
}

test "at every limit, a line is reported just when the model says, and at the same break" (
  tokens: DrawnLine,
  indent: Small,
  trailing: Small,
  ends_in_comment: Bool,
) {
  space = each(" ", "\u{a0}", "~")
  var line = space.repeat(indent)
  for position, token in tokens {
    if token.follows_comment {
      line.add(if position == 0 { "/* x */ " } else { " /* x */" })
    }

    if position > 0 { line.add(space.repeat(token.padding)) }
    line.add(token.string())
  }

  line.add(space.repeat(trailing))
  if ends_in_comment { line.add("# x") }

  output = read_free(line)
  for max_width in 1..=line.size {
    found = find(output, Page { ..page, max_width }, position => tokens[position].follows_break)
    expect found.size <= 1
    expect found.first()?.missed_break == expected_break(tokens, max_width - indent)
  }
}
