import ./toy { read_free }

const brackets: List<(Text, Text)> = [("(", ")"), ("[", "]")]

const sortings: List<Sorting> = [
  Sorting { starts: ["word"], separator: ";", within: none },
  Sorting { starts: ["word", "(", ","], separator: ",", within: "(" },
]

// Shows each listing, with + between the entries of a run, and | between any others.
fn listings(text: Text) -> List<Text>? {
  code = read_free(text).code
  found = try outline(code, brackets, sortings)
  all = [try found.top] + found.inner.values()
  all.map(listing => {
    entries = listing.entries.map(entry => {
      code[entry.span.start..entry.span.end].map(token => token.text).join("")
    })

    blocks(listing.entries).map(block => entries[block.start..block.end].join("+")).join("|")
  })
}

test listings {
  ""                  => [""]
  "a = 1; b; [s]; c;" => ["a=1+b|[s]|c"]
  "; a;; b;;"         => ["|a||b|"]
  "a [b; c]; d"       => ["a[b;c]+d"]
  "(a; b, [c, d])"    => ["(a;b,[c,d])", "a;b|[c,d]"]
  "([(a, b)], (), c)" => ["([(a,b)],(),c)", "a+b", "", "[(a,b)]|()+c"]
  "(a,, b)"           => ["(a,,b)", "a||b"]
  "(a"                => none
  "a)"                => none
  "([a)]"             => none
}
