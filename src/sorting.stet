// Where the user lets her formatter sort, and what can be wrong with how she says so.

import ./allowances { Allowance }
import ./faults { quoted }

// An `:any_order` allowance.
pub data Sorting { starts: List<Text>, separator: Text, within: Text? }

pub fn sortings(allowed: [Allowance]) -> List<Sorting> {
  claim result.is_empty() == every allowance in allowed { allowance is not :any_order(_, _, _) }

  allowed.filter_map(allowance => match allowance {
    :any_order(starts, separator, within) => Sorting { starts, separator, within }
    else => none
  })
}

// Each Text is the kind that's at fault, and a `within` of none is the top level.
pub type BadSorting =
  | repeated_bracket(Text)
  | optional_bracket(Text)
  | not_opening(Text)
  | shared_within(Text?)
  | no_starts(within: Text?)
  | separator_is_bracket(Text)
  | optional_separator(Text)

pub BadSorting is Shown {
  fn text(self) -> Text {
    match self {
      :repeated_bracket(kind) => "the kind {quoted(kind)} appears twice in `brackets`"
      :optional_bracket(kind) => "the bracket {quoted(kind)} is also allowed as `:optional`"
      :not_opening(kind) => "`within` is {quoted(kind)}, which isn't an opening kind in `brackets`"
      :shared_within(within) => "two `:any_order` allowances sort {wording(within)}"
      :no_starts(within) => "`starts` is empty for sorting {wording(within)}"
      :separator_is_bracket(kind) => "the separator {quoted(kind)} is also a bracket"
      :optional_separator(kind) => "the separator {quoted(kind)} is also allowed as `:optional`"
    }
  }
}

fn wording(within: Text?) -> Text {
  "within {within.map(kind => quoted(kind)) else "the top level"}"
}

pub fn check_setup(brackets: [(Text, Text)], allowed: [Allowance]) fails BadSorting {
  var kinds = Set<Text>()
  for (opening, closing) in brackets {
    for kind in [opening, closing] {
      if kinds.has(kind) { fail :repeated_bracket(kind) }
      if is_optional(kind, allowed) { fail :optional_bracket(kind) }
      kinds.add(kind)
    }
  }

  all = sortings(allowed)
  for at, sorting in all {
    Sorting { starts, separator, within } = sorting
    if within is some(kind) and not brackets.any(pair => pair.0 == kind) { fail :not_opening(kind) }
    if all[..at].any(earlier => earlier.within == within) { fail :shared_within(within) }
    if starts.is_empty() { fail :no_starts(within) }
    if kinds.has(separator) { fail :separator_is_bracket(separator) }
    if is_optional(separator, allowed) { fail :optional_separator(separator) }
  }
}

fn is_optional(kind: Str, allowed: [Allowance]) -> Bool {
  allowed.any(allowance => allowance is :optional(named) and named == kind)
}
