import ./planting { Markers }
import ./token_changes
import ./toy { read_free, summarize }

fn sightings(
  before: Str,
  after: Str,
  allowed: List<Allowance> = [],
  pins_to_lines: Bool = false,
) -> List<Sighting> {
  input = read_free(before)
  output = read_free(after)
  tokens = token_changes.compare(input, output, allowed)
  rules = CommentRules { markers: Markers(""), allowed, pins_to_lines }
  compare(input, output, tokens.survivors, rules, tokens.lookalikes)
}

fn faults_of(before: Text, after: Text) -> List<Fault> {
  sightings(before, after).map(sighting => sighting.fault)
}

test faults_of {
  "a # probe1x\nb", "a\n  # probe1x  \r\nb"      => []
  "/* one\n two */", "  /* one\r\n     two */"   => []
  "a # probe1x\nb", "a b"                        => [:comment_lost]
  "a # probe1x", "a probe1x"                     => [:comment_lost]
  "a # probe1x", "a # probe12x"                  => [:comment_lost, :comment_added]
  "a # probe1x", "# probe1x\na # probe1x"        => [:comment_repeated]
  "a # probe1x", "a # probe1x probe1x"           => [:comment_changed, :comment_repeated]
  "a # probe1x", "a /* probe1x */"               => [:comment_changed]
  "a # probe1x\n2", "a # probe1x2"               => [:comment_changed]
  "a # probe1x\n, b", "a, #probe1x\nb"           => [:comment_moved, :comment_changed]
  "# probe1x\n# probe2x", "# probe2x\n# probe1x" => [:comment_moved]
  "# probe1x\n# probe2x", "# probe1x # probe2x"  => [:comment_changed, :comment_changed]
  "# own\n# probe2x", "# own # probe2x"          => [:comment_changed, :comment_changed]
  "# same\n# same\na", "# same\na"               => [:comment_lost]
  "# one\n# two\na", "# two\n# two\na"           => [:comment_lost, :comment_repeated]
  "#own\na", "# own\na"                          => [:comment_changed]
  "a", "# generated\na"                          => [:comment_added]

  // A comment hasn't moved just because the tokens around it changed.
  "a b c # probe1x\nd", "c # probe1x\nd"         => []
  "a # probe1x\nb", "A B # probe1x"              => [:comment_moved]

  // A row that lost a token only excuses moving past its own tokens.
  "[[ /* c */ ]]", "[] /* c */"                  => []
  "[ /* c */ []]", "[] /* c */"                  => [:comment_moved]
  "/* c */ [[]]", "[] /* c */"                   => [:comment_moved]
  "] /* a */ /* b */ ]", "/* b */ /* a */ ]"     => [:comment_moved]
  "] /* a */ ]", "/* b */ ]"                     => [:comment_changed]
  "] /* c */ ] a", "/* c */ ]]"                  => [:comment_moved]
}

test "a fault is filed under the gap that the comment came from" {
  expect sightings("[a /* probe2x */, b]", "[a, /* probe2x */ b]").map(summarize)
    == ["comment moved (word ,): `/* probe2x */` is now between , and word"]
  expect sightings("# same\n[ # same\n] # same", "# same\n[] # same").map(summarize)
    == ["comment lost ([ ]): `# same` is gone"]
}

test "a comment may cross only the kinds that are allowed" {
  allowed: List<Allowance> = [:comments_cross(",")]
  expect sightings("a /* probe1x */, b", "a, /* probe1x */ b", allowed).is_empty()
  expect sightings("a /* probe1x */, b", "a, b /* probe1x */", allowed).size == 1
}

test "a trailing comma may appear on either side of a comment" {
  output = each("[a, /* probe1x */] # end", "[a /* probe1x */,] # end")
  expect sightings("[a /* probe1x */] # end", output, [:optional_before(",", "]")]).is_empty()
}

test "a comment may cross a token that's optional in one text, in a pass with a fault too" {
  found =
    sightings("01 a /* c */ ;", "1 a ; /* c */ .", [:optional_before(";", "."), :optional(".")])
  expect found == []
}

test "a row may have optional tokens in it, and tokens that are only equal by an allowance" {
  expect sightings("[[a] /* c */,]", "[[a /* c */,]", [:optional_before(",", "]")]) == []
  expect sightings("a /* c */ A", "/* c */ a", [:any_case("word")]) == []
}

test "a pinned comment is still held to its line in a row that lost a token" {
  expect sightings("] # c\n]", "# c\n]", pins_to_lines: true).map(summarize)
    == ["comment moved (] ]): `# c` now starts a line"]
}

test "a comment that's pinned can't leave the end of a line, or join one" {
  expect sightings("a # c\nb", "a\n# c\nb", pins_to_lines: true).map(summarize)
    == ["comment moved (word word): `# c` now starts a line"]
  expect sightings("a\n# c\nb", "a # c\nb", pins_to_lines: true).map(summarize)
    == ["comment moved (word word): `# c` no longer starts a line"]
}

fn erased(lexeme: Lexeme) -> Lexeme { Lexeme { kind: lexeme.kind, text: "" } }

type Slot = Int where 0 <= it <= 3

// The input has comment n in gap n. The output has any comments in any gaps.
test "a planted comment must come out once and in place, whatever else is allowed" (
  placed: List<(Slot, Slot)>,
) {
  var input = "", output = ""
  for gap in 0..4 {
    input.add("/* probe{gap}x */ w ")
    for (number, new_gap) in placed {
      if new_gap == gap { output.add("# PROBE{number}X\n") }
    }

    output.add("w ")
  }

  found = sightings(input, output, [:same_after(erased), :optional("comment")])
  for number in 0..4 {
    gaps = placed.filter(entry => entry.0 == number).map(entry => entry.1)
    about_it = found.filter(each => each.detail.contains("probe{number}x")).map(each => each.fault)
    expect about_it.has(:comment_lost) == gaps.is_empty()
    expect about_it.has(:comment_repeated) == (gaps.size > 1)
    if not gaps.is_empty() and not gaps.has(number) { expect about_it.has(:comment_moved) }

    // It isn't blamed for what happens to the comments of other gaps.
    if gaps == [number] { expect about_it.is_empty() }
  }
}

// The claims take a comment's text without its layout as given, so only this checks what's dropped.
test "only the whitespace at the ends of a comment's lines is layout" {
  changed_text = each(
    "/* one two\nthree */",
    "/* One  two\nthree */",
    "/* one  twothree */",
    "/* one  two three */",
    "/* one  two\n\nthree */",
    "/* one  two\nthere */",
    "/* one  two\nthree*/",
  )

  expect faults_of("/* one  two\nthree */", changed_text) == [:comment_changed]
}

test "a comment may not change its kind" {
  output = Document("# c", [documents.Token { kind: "doc", start: 0, end: 3, role: :comment }])
  rules = CommentRules { markers: Markers(""), allowed: [], pins_to_lines: false }
  expect compare(read_free("# c"), output, [], rules, []).map(each => each.fault)
    == [:comment_changed]
}

test "a lost or an added comment is traced to its gap in both texts" {
  found = sightings("[a /* c */, b]", "[  a, b]") + sightings("[  a, b]", "[a /* c */, b]")
  expect found.map(each => "{summarize(each)}, at {each.input_offset} and {each.output_offset}")
    == [
      "comment lost (word ,): `/* c */` is gone, at 3 and 4",
      "comment added (word ,): `/* c */` is new, at 4 and 3",
    ]
}

test "a pinned comment starts its line after no-break spaces or filler too" {
  indented = "a\n {each("\u{a0}", "~")} # c\nb"
  expect sightings("a # c\nb", indented, pins_to_lines: true).map(summarize)
    == ["comment moved (word word): `# c` now starts a line"]
  expect sightings(indented, "a\n# c\nb", pins_to_lines: true).is_empty()
}

test "Unicode whitespace at the ends of a comment's lines is layout too" {
  expect faults_of("/* one\u{a0}\n\u{3000}two */ # c\u{a0}", "/* one\n two */ # c") == []
}

table Bracket | text: Text {
  open        | "["
  close       | "]"
}

type Brackets = List<Bracket> where 1 <= it.size <= 5

fn with_comment(tokens: [Bracket], place: Size) -> Text {
  var parts = tokens.map(token => token.text)
  parts.insert(place, "/* c */")
  parts.join(" ")
}

test "when one token is lost or added, a comment has moved just when README.md says so" (
  longer: Brackets,
) {
  for gone, token in longer {
    shorter = longer[..gone] + longer[gone + 1..]

    // The row of equal tokens is `longer[start..end]`.
    start = (longer[..gone].find_last_where(other => other != token) else -1) + 1
    end = gone + (longer[gone..].find_where(other => other != token) else longer.size - gone)
    for was in 0..=longer.size {
      for now in 0..=shorter.size {
        has_stayed = if was < start {
          now == was
        } else if was > end {
          now == was - 1
        } else {
          start <= now < end
        }

        expected: List<Fault> = if has_stayed { [] } else { [:comment_moved] }
        expect faults_of(with_comment(longer, was), with_comment(shorter, now)) == expected
        expect faults_of(with_comment(shorter, now), with_comment(longer, was)) == expected
      }
    }
  }
}

// Some of these are part of others, and some share a marker, as they can after an earlier pass.
table Remark | text: Str {
  empty      | "#"
  short      | "# p"
  own        | "# p q"
  planted    | "# probe1x"
  copied     | "# probe1x q"
  other      | "# probe2x"
  merged     | "# probe1x # probe2x"
}

type Remarks = List<Remark> where it.size <= 4

fn around_word(above: [Remark], below: [Remark]) -> Text {
  (above.map(each => each.text) + ["a"] + below.map(each => each.text)).join("\n")
}

test "no comment is said to have become one that went in and came out unchanged" (
  before: (Remarks, Remarks),
  after: (Remarks, Remarks),
) {
  found = sightings(around_word(before.0, before.1), around_word(after.0, after.1))
  for remark in before.0 + before.1 {
    expect found.filter(each => each.detail.ends_with("became `{remark.text}`")).map(summarize)
      == []
  }
}

test "deleting some comments is only ever called losing them" (remarks: List<(Remark, Bool)>) {
  kept = remarks.filter(each => each.1).map(each => each.0)
  found = sightings(around_word(remarks.map(each => each.0), []), around_word(kept, []))
  expect found.is_empty() == (kept.size == remarks.size)
  expect found.filter(each => each.fault != :comment_lost).map(summarize) == []
}
