// Checks, from outside the package, what's said of formatters that sort.

import behave { Allowance, Options }
import ../src/toy

const brackets: List<(Text, Text)> = [(`{`, `}`), ("[", "]")]
const keys: Allowance = :any_order(["word"], ",", `{`)
const lines: Allowance = :any_order(["word"], "newline", none)

fn setup_error(allowed: List<Allowance>, more_brackets: List<(Text, Text)>) -> Text? {
  options = Options { comments: [], brackets: brackets + more_brackets, allowed }
  _ = behave.check(["a b"], text => text, toy.tokenize, options) catch error { return "{error}" }
  none
}

test "a mistake in the brackets is a setup error that names it" {
  expect setup_error([keys], [("<", `}`)]) == "the kind `}` appears twice in `brackets`"
  expect setup_error([], [("|", "|")]) == "the kind `|` appears twice in `brackets`"

  kind = each("[", "]")
  expect setup_error([keys, :optional(kind)], [])
    == "the bracket `{kind}` is also allowed as `:optional`"
}

test "a mistake in an allowance to sort is a setup error that names it" {
  expect setup_error([:any_order(["word"], ",", "(")], [])
    == "`within` is `(`, which isn't an opening kind in `brackets`"
  expect setup_error([:any_order(["word"], ",", "]")], [])
    == "`within` is `]`, which isn't an opening kind in `brackets`"
  expect setup_error([keys, lines, :any_order(["string"], ";", `{`)], [])
    == "two `:any_order` allowances sort within `\{`"
  expect setup_error([lines, lines], []) == "two `:any_order` allowances sort within the top level"
  expect setup_error([:any_order([], ",", "[")], []) == "`starts` is empty for sorting within `[`"
  expect setup_error([:any_order(["word"], "]", none)], []) == "the separator `]` is also a bracket"
  expect setup_error([keys, :optional(",")], [])
    == "the separator `,` is also allowed as `:optional`"
}

test "several allowances may share a separator, which may be optional at the end" {
  items: Allowance = :any_order(["word"], ",", "[")
  expect setup_error([keys, lines, items, :optional_before(",", "]")], [("(", ")")]) is none
}
