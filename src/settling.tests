import ./toy { read_free }

// Each word stands for the output of one pass.
fn judged(outputs: Text) -> (Fault, Text)? {
  var earlier = outputs.words().map(word => "{word}")
  newest = earlier.pop() else panic("each case has outputs")
  verdict(earlier, newest)
}

test judged {
  "a a"       => none
  "a b b"     => (Fault.settles_late, "the output only stays the same after 2 passes")
  "a b a"     => (Fault.oscillates, "the output goes round 2 different texts")
  "a b c d b" => (Fault.oscillates, "the output goes round 3 different texts")
  "a b c"     => (Fault.keeps_changing, "each of 3 passes gave a new text")
}

fn located(input: Text, output: Text) -> Text {
  sighting = locate(:oscillates, "", read_free(input), output)
  "{sighting.sides}, at {sighting.input_offset}"
}

test located {
  "a = [b]", "a = [ b ]" => "between [ and word, at 5"
  "a\n", "a\n\n"         => "between word and the end, at 2"
  "\na", "a"             => "between the start and word, at 0"
  "= é", "= è"           => "between = and word, at 2"
}
