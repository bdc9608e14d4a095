// Checks, from outside the package, languages that care which column something starts in.

import behave { Options, Token }
import ./helpers { Unwelcome, drop_comment_after, record, summary, texts_tried, unchanged }
import ../src/documents { Document }
import ../src/editing { Edit }
import ../src/toy

const options = Options { comments: [:line("#")], random_rounds: 0 }

fn column(token: Token, text: Str) -> Int {
  (text[..token.start].cut_last('\n').1 else text[..token.start]).char_count()
}

// As in a Debian control file, a comment starts in the first column, and any other line that
// starts there begins with a field's name.
fn tokenize_control(text: Str) -> List<Token> {
  tokens = toy.tokenize(text)
  for token in tokens {
    is_name = token.kind == "word" and text.get(token.end) == ':'
    if token.role == :comment and column(token, text) > 0 { fail Unwelcome {} }
    if token.role == :code and column(token, text) == 0 and not is_name { fail Unwelcome {} }
  }

  tokens
}

fn drop_comments_in_fields(text: Str) -> Text {
  var kept = List<Str>(), is_in_field = false
  for line in reverse text.split('\n').list() {
    if line.starts_with("#") {
      if is_in_field { continue }
    } else if not line.is_blank() {
      is_in_field = line[0].is_space()
    }

    kept.push(line)
  }

  kept.reversed().join("\n")
}

test "a comment is planted where it has to start in the first column" {
  sample = "Source: foo\nDepends: a,\n b,\n c\n"
  report = behave.check([sample], drop_comments_in_fields, tokenize_control, options)
  expect (report.planted_gaps, report.gaps) == (9, 11)
  expect summary(report) == [
    "comment lost between : and word",
    "comment lost between word and ,",
    "comment lost between , and word",
  ]

  harmless = behave.check([sample], unchanged, tokenize_control, options)
  expect harmless.is_clean() and (harmless.planted_gaps, harmless.gaps) == (9, 11)
}

// As in YAML, a value on a later line than its colon starts in a later column than its key.
fn tokenize_mapping(text: Str) -> List<Token> {
  tokens = toy.tokenize(text)
  code = tokens.filter(token => token.role == :code)
  for at, colon in code {
    if colon.kind == ":"
        and code.get(at - 1) is some(key)
        and code.get(at + 1) is some(value)
        and text[colon.end..value.start].has('\n')
        and column(value, text) <= column(key, text) {
      fail Unwelcome {}
    }
  }

  tokens
}

test "a comment is planted where the next token has to stay to the right of its key" {
  (sample, gaps) = each(("- name: web\n", 5), ("- - - name: web\n", 7))
  report = behave.check([sample], text => drop_comment_after(":", text), tokenize_mapping, options)
  expect report.planted_gaps == report.gaps == gaps
  expect summary(report) == ["comment lost between : and word"]
}

test "a gap only gets the further placements if it takes no other comment of that style" {
  both_styles = Options { ..options, comments: [:line("#"), :block("/*", "*/")] }
  seen = Set.of(texts_tried(["- name: web"], tokenize_mapping, both_styles))
  expect seen.keys().filter(text => text.contains("probe") and text.ends_with("\n        web"))
    == ["- name: # probe3x\n        web", "- name:\n# probe3x\n        web"]
  expect not seen.any(text => text.contains("\n  name"))
}

fn refuse_indented_comments(text: Str) -> Text {
  if toy.tokenize(text).any(token => token.role == :comment and column(token, text) > 0) {
    fail Unwelcome {}
  }

  text
}

test "a formatter's refusals only lead to the further placements if they're allowed" {
  may_refuse = each(true, false)
  var given = List<Text>()
  report = behave.check(
    [" a b"],
    text => refuse_indented_comments(record(text, edit given)),
    toy.tokenize,
    Options { ..options, allowed: if may_refuse { [:refusal] } else { [] } },
  )

  expect given.has(" a\n# probe1x\n   b") == may_refuse
  if may_refuse {
    expect report.is_clean() and (report.planted_gaps, report.gaps) == (3, 3)
  } else {
    expect report.findings.map(each => each.fault) == List.filled(4, behave.Fault.input_refused)
  }
}

type CommentRule = anywhere | first_column | after_code

// Where a token may start a line, compared with its column in the sample.
type TokenRule = anywhere | no_further_left | same_column

data Language { comments: CommentRule, tokens: TokenRule, has_newlines: Bool }

fn Language.scan(self, text: Str) -> List<Token> {
  if @has_newlines { toy.tokenize_lines(text) } else { toy.tokenize(text) }
}

fn is_placed(token: Token) -> Bool { token.role == :code and token.kind != "newline" }

fn starts_line(token: Token, text: Str) -> Bool {
  text[..token.start].trim_end_chars(ascii_set(" \t")).bytes.last() is none | some('\n')
}

fn Language.tokenize(self, text: Str, sample: Str) -> List<Token> {
  tokens = @scan(text)
  for comment in tokens.filter(token => token.role == :comment) {
    if @comments == :first_column and column(comment, text) > 0 { fail Unwelcome {} }
    if @comments == :after_code and starts_line(comment, text) { fail Unwelcome {} }
  }

  originals = @scan(sample).filter(is_placed)
  for at, token in tokens.filter(is_placed) {
    if not starts_line(token, text) { continue }
    shift = column(token, text) - column(originals.get(at) else fail Unwelcome {}, sample)
    if @tokens == :no_further_left and shift < 0 { fail Unwelcome {} }
    if @tokens == :same_column and shift != 0 { fail Unwelcome {} }
  }

  tokens
}

// Returns whether a comment can be typed into the gap, with the next token in any column.
fn Language.can_take(self, sample: Document, gap: Size, comment: Text) -> Bool {
  for before in ["", " ", "\n"] {
    for indentation in 0..=sample.text.size {
      gap_edit = Edit { gap, filler: "{before}{comment}\n{" ".repeat(indentation)}", comment }
      text = editing.rewrite(sample, [gap_edit])
      version = Document(text, @tokenize(text, sample.text) catch _ { continue })
      if version.code == sample.code and version.comments.any(each => each.lexeme.text == comment) {
        return true
      }
    }
  }

  false
}

table Piece | text: Str {
  word      | "aaa "
  accented  | "é"
  colon     | ":"
  tab       | "\t"
  newline   | "\n"
  indented  | "\n  "
}

type Pieces = List<Piece> where it.size <= 8

test "a gap that can take a comment gets one, whatever the rules about columns" (
  pieces: Pieces,
  language: Language,
) {
  text = "a " + pieces.map(piece => piece.text).join("")
  sample = Document(text, language.scan(text))
  styles: List<behave.CommentStyle> = [:line("#"), :block("/*", "*/")]
  var given = List<Text>()
  _ = behave.check(
    [text],
    version => record(version, edit given),
    version => language.tokenize(version, text),
    Options { ..options, comments: styles },
  ) catch :no_legal_gap(_) {}

  for gap in 0..sample.gaps.size {
    for style in styles {
      comment = style.around("probe{gap}x")
      if language.can_take(sample, gap, comment) {
        expect given.any(each => each.contains(comment))
      }
    }
  }
}
