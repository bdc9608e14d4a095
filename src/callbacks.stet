// The user's two functions, as `check` hands them on. They may be closures, which can't be kept in
// a record, so they're passed to each function that needs them.

import ./documents { BadTokens, Document, Refusal }

pub type Formatter = fn(Str) -> Text fails Refusal

// Tokenizes a text, and checks that the tokens fit it.
pub type Reader = fn(Str) -> Document fails Refusal | BadTokens

pub fn is_accepted(text: Str, format: Formatter) -> Bool {
  _ = format(text) catch _ { return false }
  true
}
