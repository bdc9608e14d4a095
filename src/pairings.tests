fn letters(text: Str) -> List<(Size, u8)> { keyed(text.bytes, letter => some(letter)) }

test "items with the same key keep their order" {
  var partners = Partners(4, 4)
  partners.pair_most(letters("abac"), letters("baaa"), _ => true)
  expect partners.of_input == [1, 0, 2, none]
}

test "an item that has a partner isn't given another" {
  var partners = Partners(2, 2)
  partners.pair_in_order(letters("ab"), letters("ca"), _ => true)
  partners.pair_in_order(letters("xx"), letters("xx"), _ => true)
  expect partners.of_input == [1, 0]
}

type Index = Size where it <= 3

fn most_pairs(fitting: [(Index, Index)], input: Size, taken: [Size]) -> Int {
  if input == 4 { return 0 }
  var most = most_pairs(fitting, input + 1, taken)
  for output in 0..4 {
    if fitting.has((input, output)) and not taken.has(output) {
      most = max(most, 1 + most_pairs(fitting, input + 1, taken + [output]))
    }
  }

  most
}

test "as many pairs are made as by trying every way" (fitting: List<(Index, Index)>) {
  var partners = Partners(4, 4)
  partners.pair_most(
    letters("aaaa"),
    letters("aaaa"),
    pair => fitting.has((pair.input, pair.output)),
  )
  expect partners.pairs().size == most_pairs(fitting, 0, [])
  for pair in partners.pairs() {
    expect fitting.has((pair.input, pair.output)) and partners.of_input[pair.input] == pair.output
  }
}

// Each word is an item, and each letter is a clue.
fn clues(text: Str) -> List<Clue> {
  var found = List<Clue>()
  for item, word in text.words().list() {
    for label in word.bytes { found.push(Clue { label, item }) }
  }

  found
}

fn paired_words(before: Text, after: Text) -> List<(Size, Size)> {
  pair_by_clues(clues(before), clues(after)).map(pair => (pair.input, pair.output))
}

test paired_words {
  "abc def", "abx def" => [(0, 0), (1, 1)]
  "abc adef", "adex"   => [(1, 0)]
  "abcz", "abc defz"   => [(0, 0)]
  "abc", "def"         => []
}
