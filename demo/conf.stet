// What you bring: a tokenizer and a formatter. These are for settings such as
//
//     ports = [80, 443];  # a comment

import behave { Token }
import scan

pub const max_width = 40

pub fn tokenize(text: Str) -> List<Token> fails scan.ParseError {
  var scanner = scan.new(text), tokens = List<Token>()
  while scanner.skip_to_token() is not none {
    start = scanner.offset()
    kind = eat_token(edit scanner)
    role: behave.Role = if kind == "comment" { :comment } else { :code }
    tokens.push(Token { kind, start, end: scanner.offset(), role })
  }

  tokens
}

const word_bytes = ascii_set_where(c => c is 'a'..='z' | '0'..='9' | '_')
const marks = [("=", "equals"), (",", "comma"), (";", "semicolon"), ("[", "open"), ("]", "close")]

fn eat_token(edit scanner: scan.Scanner) -> Text {
  for (mark, kind) in marks {
    if scanner.eat(mark) { return kind }
  }

  if scanner.eat("#") {
    _ = scanner.eat_until('\n')
    "comment"
  } else if scanner.eat("'") {
    _ = scanner.eat_until_text("'")
    if not scanner.eat("'") { fail scanner.error("expected a closing quote") }
    "string"
  } else if scanner.eat_while(word_bytes).is_empty() {
    fail scanner.error("unexpected character")
  } else {
    "word"
  }
}

// Mistakes that the formatter can be told to make, so that there's something to find.
pub type Bug = collapses_empty_lists | removes_one_blank_line | forgets_punctuation_width

// Puts each setting on its own line, wraps long ones, and removes trailing commas.
pub fn format(text: Str, bugs: [Bug]) -> Text fails scan.ParseError {
  tokens = tidy_lists(tokenize(text), bugs)
  var out = "", indentation = ""
  for at, token in tokens {
    if at > 0 {
      previous = tokens[at - 1]
      breaks = text[previous.end..token.start].count("\n")
      if starts_line(previous, token, breaks) {
        kept = if bugs.has(:removes_one_blank_line) and breaks > 2 {
          breaks - 1
        } else {
          breaks.clamp(1, 2)
        }

        out.add("\n".repeat(kept) + indentation)
      } else if not is_glued(previous, token) {
        needed = if bugs.has(:forgets_punctuation_width) {
          token.end - token.start
        } else {
          glued_width(tokens[at..])
        }

        fits = token.role == :comment or last_line(out).size + 1 + needed <= max_width
        out.add(if fits { " " } else { "\n{indentation}" })
      }
    }

    out.add(text[token.start..token.end])
    if token.role == :code {
      indentation = if token.kind == "semicolon" { "" } else { "  " }
    }
  }

  out + "\n"
}

fn tidy_lists(tokens: [Token], bugs: [Bug]) -> List<Token> {
  var kept = List<Token>()
  for token in tokens {
    if token.kind == "close" and kept.find_last_where(each => each.role == :code) is some(last) {
      if kept[last].kind == "comma" {
        _ = kept.remove(last)
      } else if kept[last].kind == "open" and bugs.has(:collapses_empty_lists) {
        kept.truncate(last + 1)
      }
    }

    kept.push(token)
  }

  kept
}

fn starts_line(previous: Token, token: Token, breaks: Size) -> Bool {
  previous.role == :comment
    or if token.role == :comment { breaks > 0 } else { previous.kind == "semicolon" }
}

fn is_glued(previous: Token, token: Token) -> Bool {
  token.role == :code and (previous.kind == "open" or token.kind is "comma" | "semicolon" | "close")
}

// Returns the width of the first token, together with those that are written against it.
fn glued_width(tokens: [Token]) -> Int {
  var count = 1
  while count < tokens.size and is_glued(tokens[count - 1], tokens[count]) { count += 1 }
  tokens[..count].sum(token => token.end - token.start)
}

fn last_line(text: Str) -> Str { text.cut_last('\n').1 else text }
