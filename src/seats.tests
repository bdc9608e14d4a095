import ./entry_changes
import ./toy { read_free }

// Shows what each comment may stay with: an entry's first token and how many of its tokens come
// before the comment, or an edge of a run.
fn anchors_in(text: Text, sorted: Text) -> List<Text>? {
  input = read_free(text)
  brackets: List<(Text, Text)> = [("(", ")")]
  changes =
    entry_changes.compare(input, read_free(sorted), [:any_order(["word"], ",", "(")], brackets)
  reordering = try changes.reordering
  homes = Homes(input.code.size, reordering.runs, hunk => hunk.input)
  landmarks = changes.tokens.survivors.map(pair => pair.input)
  find_seats(input, reordering.input, homes, landmarks).map((_, seat) => {
    seat.anchors
      .map(anchor => match anchor {
        :at(Spot { home: :entry(entry), landmarks_before }) =>
          "{input.code[entry.input.start].text}{landmarks_before}"
        :at(_) => "outside"
        :before_run(_) => "before"
        :after_run(_) => "after"
      })
      .join(" ")
  })
}

test anchors_in {
  "(b # c\n 1, a)", "(a, b 1)"                 => ["b1"]
  "(b\n # c\n, a)", "(a, b)"                   => ["b1"]
  "(b, # c\n # d\n a)", "(a, b)"               => ["b1", "a0"]
  "(b, /* c */ a)", "(a, b)"                   => ["a0"]
  "(b, /* c\n */ a)", "(a, b)"                 => ["b1"]
  "(b\n, # c\n a)", "(a, b)"                   => ["a0"]
  "(b '\n', # c\n a)", "(a, b '\n')"           => ["b2"]
  "# c\n( # d\n b, a) # e", "(a, b)"           => ["outside", "b0 before", "outside"]
  "(b, a # c\n # d\n)", "(a, b)"               => ["a1", "a1 after"]
  "(b, a, # c\n # d\n)", "(a, b,)"             => ["a1", "outside after"]
  "(b, a, /* c */)", "(a, b,)"                 => ["a1"]
  "(b, a, /* c */ 's')", "(a, b, 's')"         => ["outside"]
  "('s', # c\n # d\n b, a)", "('s', a, b)"     => ["outside before", "b0 before"]
  "(b (d, c # e\n) # f\n, a)", "(a, b (c, d))" => ["c1", "b4"]
}
