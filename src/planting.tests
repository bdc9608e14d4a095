import ./dialects { Dialect }
import ./toy { read_free, read_lines }

const hash = CommentStyle.line("#")
const block = CommentStyle.block("/*", "*/")

fn planted(text: Text, gap: Size, style: CommentStyle, placement: Placement) -> Text? {
  sample = read_lines(text)
  editing.apply_all(sample, [Markers(text).plant(sample, gap, style, placement)], read_lines)?.text
}

test planted {
  "a b", 1, block, :against_left   => "a/* probe1x */ b"
  "a b", 1, block, :against_right  => "a /* probe1x */b"
  "a b", 1, block, :between_spaces => "a /* probe1x */ b"
  "\ta", 0, block, :between_spaces => "\t/* probe0x */ a"
  "a\n\n  b", 2, hash, :above_next => "a\n\n  # probe2x\n  b"
  "a b", 0, hash, :own_line        => "# probe0x\na b"
  "a b", 2, hash, :end_of_line     => "a b # probe2x"
  "a\n  b", 1, hash, :end_of_line  => "a # probe1x\n  b"
  "a\n  b", 2, hash, :own_line     => "a\n  # probe2x\n  b"
  "", 0, hash, :own_line           => "# probe0x"
  "# probe0x", 0, hash, :own_line  => "# probez0x\n# probe0x"

  // This would end the statement early.
  "a b", 1, hash, :end_of_line     => none
}

fn fallen_back(text: Text, gap: Size, placement: Placement) -> Text {
  sample = read_free(text)
  editing.rewrite(sample, [Markers(text).plant(sample, gap, hash, placement)])
}

test fallen_back {
  "- é: b", 3, :aligned_after_code       => "- é: # probe3x\n     b"
  "\ta\tb", 1, :aligned_first_column     => "\ta\n# probe1x\n\t \tb"
  "  a", 0, :aligned_first_column        => "# probe0x\n  a"
  "a ~\n\n  b", 1, :aligned_first_column => "a ~\n\n# probe1x\n  b"
}

test "every gap gets a comment with its own number" {
  sample = read_free("a=b")
  comments = Markers(sample.text).plant_everywhere(sample, hash, :end_of_line)
  expect editing.apply_all(sample, comments, read_free)?.text
    == " # probe0x\na # probe1x\n= # probe2x\nb # probe3x"
}

test "markers are found whole, in any case" {
  markers = Markers("")
  expect markers.found_in("# probe1x2 /*PROBE12X*/ probe1x") == ["probe1x", "probe12x", "probe1x"]
  expect markers.found_in("# probe probex probe3 probé").is_empty()
}

test "no two randomly planted comments share a marker" (seed: u32) {
  sample = read_free("a = [b, c] # probe1x")
  markers = Markers(sample.text)
  var rng = random.new(seed)
  comments = markers.plant_randomly(sample, [hash, block], edit rng)
  disturbed = editing.apply_most(sample, comments, read_free)?.document else return
  found = markers.found_in(disturbed.text)
  expect Set.of(found).size == found.size == disturbed.comments.size - 1
}

test "each gap's comment holds its own marker once, which none of the sample's own do" {
  own = each("", "# probe7x", "# PROBE7X", "# probe7x probez7x Probezz7x")
  sample = read_free("a ".repeat(120) + own)
  markers = Markers(sample.text)
  comments = markers.plant_everywhere(sample, each(hash, block), :own_line)
  found = comments.map(each => markers.found_in(each.comment else panic("it plants a comment")))
  expect found.all(in_one => in_one.size == 1) and Set.of(found).size == sample.gaps.size
  expect markers.found_in(sample.text).is_empty()
}

table Piece | text: Str {
  word      | "a"
  slash     | "/"
  space     | " "
  newline   | "\n"
  indented  | "\n  "
  splice    | "~\n"
  comment   | " /* b */ "
}

type Pieces = List<Piece> where it.size <= 8

// Returns whether the comment can be typed into the gap, at any point and with any whitespace.
fn can_take(sample: Document, gap: Size, comment: Text, dialect: Dialect) -> Bool {
  space = sample.filler(gap)
  paddings: List<Text> = ["", " ", "\n", "\n{" ".repeat(sample.text.size)}"]
  for cut in 0..=space.size {
    for before in paddings {
      for after in paddings {
        filler = "{space[..cut]}{before}{comment}{after}{space[cut..]}"
        if lands_in_gap(sample, Edit { gap, filler, comment }, dialect) { return true }
      }
    }
  }

  false
}

// A line break before the comment could become the token that should have come after it.
fn lands_in_gap(sample: Document, gap_edit: Edit, dialect: Dialect) -> Bool {
  version = editing.apply_all(sample, [gap_edit], text => dialect.read(text)) else return false
  version.comments.find_where(comment => gap_edit.comment == comment.lexeme.text) is some(at)
    and at + version.comments[at].place == gap_edit.gap
}

test "every gap that can take a comment has a placement that fits it" (
  pieces: Pieces,
  dialect: Dialect,
) {
  sample = dialect.read(pieces.map(piece => piece.text).join(""))
  style = each(hash, block)
  for gap in 0..sample.gaps.size {
    if can_take(sample, gap, style.around("new"), dialect) {
      proposals = Markers(sample.text).propose(sample, gap, [style], :usual)
      expect proposals.any(each => lands_in_gap(sample, each.gap_edit, dialect))
    }
  }
}
