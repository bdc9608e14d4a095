import ./toy { read_free, summarize }

fn changes(input: Text, output: Text) -> List<Text> {
  allowed: List<Allowance> = [:optional_before(",", "]")]
  compare(read_free(input), read_free(output), allowed).sightings.map(summarize)
}

test changes {
  "a = [b,] # c", "a=[b]" => []
  "a = b;", "a = ;"       => ["token lost (= ;): `b` is gone"]
  "a", "a;"               => ["token added (word $): `;` is new"]
  "= 'a  b'", "= 'a b'"   => ["token changed (= $): `'a  b'` became `'a b'`"]
  "a b;", "ab;"           => ["token changed (^ ;): `a b` became `ab`"]
  "[a,] b c", "[a] c"     => ["token lost (] word): `b` is gone"]
  "a b c d e", ""         => ["token lost (^ $): `a b c` (and 2 more) is gone"]
  "a # c\nb", "a # c b"   => ["token lost (word $): `b` is gone"]
}

test "separate changes are reported separately" {
  expect changes("a = b; c = d;", "= b; c = ;")
    == ["token lost (^ =): `a` is gone", "token lost (= ;): `d` is gone"]
}

test "a token may not change its kind either" {
  output = Document("a", [documents.Token { kind: "keyword", start: 0, end: 1 }])
  expect compare(read_free("a"), output, []).sightings.map(summarize)
    == ["token changed (^ $): `a` is now tokenized differently"]
}

test "survivors include respelled tokens, and leave out optional ones" {
  comparison = compare(read_free("a ; b c"), read_free("a B ; c"), [:optional(";")])
  expect comparison.survivors.map(pair => (pair.input, pair.output)) == [(0, 0), (2, 1), (3, 3)]
}

table Piece | text: Str {
  lower     | "a"
  upper     | "A"
  other     | "b"
  comma     | ","
  close     | "]"
}

test "agrees with comparing tidied strings" (before: List<Piece>, changes: List<(u8, Piece?)>) {
  var after = copy before
  for (position, piece) in changes.first_items(2) {
    at = Int(position) % (after.size + 1)
    if piece is some(added) {
      after.insert(at, added)
    } else if at < after.size {
      _ = after.remove(at)
    }
  }

  input = before.map(piece => piece.text).join(" ")
  output = after.map(piece => piece.text).join(" ")
  allowed: List<Allowance> = [:any_case("word"), :optional_before(",", "]")]
  expect compare(read_free(input), read_free(output), allowed).sightings.is_empty()
    == (input.lower_ascii().replace(", ]", "]") == output.lower_ascii().replace(", ]", "]"))
}

table Mark  | text: Str {
  word      | "a"
  comma     | ","
  close     | "]"
  semicolon | ";"
  period    | "."
}

// This goes by README.md's table of allowances, and not by token_rules.
test "adding or removing one token where that's allowed is never a fault" (marks: List<Mark>) {
  allowed: List<Allowance> = [
    :optional("]"),
    :optional_before(",", "]"),
    :optional_before(";", "."),
    :optional_at_end("."),
  ]

  // A trailing token isn't optional next to another of its kind, so those are kept apart.
  var text = ""
  for mark in marks {
    since_word = text.cut_last('a').1 else text
    if mark != :close and since_word.contains(mark.text) { text.add("a ") }
    text.add("{mark.text} ")
  }

  longer = read_free(text)
  for at, span in longer.code_spans {
    if (longer.code[at].kind, longer.code.get(at + 1)?.kind else "end") is ("]", _)
        | (",", "]")
        | (";", ".")
        | (".", "end") {
      shorter = read_free(text[..span.start] + text[span.end..])
      expect compare(longer, shorter, allowed).sightings.map(summarize) == []
      expect compare(shorter, longer, allowed).sightings.map(summarize) == []
    }
  }
}

const trailing_marks: List<Allowance> = [
  :optional("]"),
  :optional_before(",", "]"),
  :optional_before(";", "."),
  :optional("."),
]

// What a formatter does to a number, and to the words that keep it apart from any mark.
table Slip | input: Str | output: Str | detail: Str {
  changes  | "a 01 a"   | "a 1 a"     | "`01` became `1`"
  loses    | "a 2 a"    | "a a"       | "`2` is gone"
  adds     | "a a"      | "a 3 a"     | "`3` is new"
}

type Step = keep(Mark) | remove(Mark) | add(Mark) | slip(Slip)

// Returns the texts that the steps stand for, with or without their slips.
fn texts_after(steps: [Step], has_slips: Bool) -> (Document, Document) {
  parts = steps.map(step => match step {
    :keep(mark) => (mark.text, mark.text)
    :remove(mark) => (mark.text, "")
    :add(mark) => ("", mark.text)
    :slip(slip) => (slip.input, if has_slips { slip.output } else { slip.input })
  })

  (read_free(parts.map(part => part.0).join(" ")), read_free(parts.map(part => part.1).join(" ")))
}

fn details_after(steps: [Step], has_slips: Bool) -> List<Text> {
  (input, output) = texts_after(steps, has_slips)
  compare(input, output, trailing_marks).sightings.map(sighting => sighting.detail)
}

test "what's excused in a faithful pass is still excused among faults" (drawn: List<Step>) {
  // Only the additions and removals that are allowed are made.
  var steps = drawn.map(step => match step {
    :remove(mark) | :add(mark) => Step.keep(mark)
    else => step
  })

  for at, step in drawn {
    kept = replace(edit steps[at], step)
    if not details_after(steps, false).is_empty() { steps[at] = kept }
  }

  expect details_after(steps, true)
    == steps.filter_map(step => if step is :slip(slip) { "{slip.detail}" } else { none })
}

test "the first of two trailing commas doesn't take another token's partner" {
  input = read_free("01 a ,,] ,,] ,")
  expect compare(input, read_free("1 a ,,] ,,]"), trailing_marks).sightings.map(summarize)
    == ["token changed (^ word): `01` became `1`"]
  expect changes("01 [a,,]", "1 [a,]")
    == ["token changed (^ [): `01` became `1`", "token lost (word ,): `,` is gone"]
}

test "a token that stays isn't counted in with the faults on either side of it" {
  found = compare(read_free("a ; b"), read_free("; ."), trailing_marks).sightings
  expect found.map(sighting => sighting.detail) == ["`a` is gone", "`b` is gone"]
}

test "hundreds of faults bring no false ones" {
  input = read_free("k = 01; k = 01; . ".repeat(300))
  output = read_free("k = 1; . k = 1; ".repeat(300))
  expect compare(input, output, trailing_marks).sightings.map(sighting => sighting.detail)
    == List.filled(600, "`01` became `1`")
}

// Compares what's inside the outer brackets.
fn inner_changes(before: Text, after: Text) -> List<Text> {
  allowed: List<Allowance> = [:optional_before(",", "]")]
  input = read_free(before)
  output = read_free(after)
  end = Pair { input: input.code.size - 1, output: output.code.size - 1 }
  part = Hunk.between(Pair { input: 1, output: 1 }, end)
  was = matching.comparables(input.code, allowed)
  now = matching.comparables(output.code, allowed)
  compare_part(input, was, output, now, part, allowed).sightings.map(summarize)
}

test inner_changes {
  "[a,]", "(a)"   => []
  "(a,)", "[a,]"  => []
  "(a,)", "[a]"   => ["token lost (word )): `,` is gone"]
  "(a,)", "[b,]"  => ["token changed (( ,): `a` became `b`"]
  "[a,,]", "[a,]" => ["token lost (word ,): `,` is gone"]
  "[]", "[a]"     => ["token added ([ ]): `a` is new"]
}
